// Picks a lot for each motif of one color that isn't begun. `scoring` says which arrangement is
// better, `exploring` looks for the best, and `improving` takes over if there are too many.
import ./exploring
import ./improving
import ./scoring { Choice, Job, Scoring, Stitched, Supply, from_supply, waiting }
import ./units { LotId }

// The position of a supply for some of the jobs, and none for those that it leaves open.
pub type Places = List<Size?>

// The jobs have to be in order of rank. One gets none if it has to wait for more thread. If one of
// `known_fits` places all of the first few commissions' jobs and no others, none of them has to
// wait.
pub fn choose_lots(
  jobs: [Job],
  stitched: [Stitched],
  supplies: [Supply],
  known_fits: [Places] = [],
) -> List<LotId?> {
  arrange(jobs, stitched, supplies, known_fits).map(choice => supplies[try choice.supply()].lot)
}

fn arrange(
  jobs: [Job],
  stitched: [Stitched],
  supplies: [Supply],
  known_fits: [Places],
) -> List<Choice> {
  scoring = Scoring(jobs, stitched, supplies)
  explored = exploring.explore(scoring)
  if not explored.is_cut_short { return explored.best.choices }

  // Exploring may have missed a tight fit, so each one that's known is tried too.
  var fits: List<Places> = copy known_fits
  if explored.best.choices.has(waiting) and fit_bought_for(jobs, stitched, supplies) is some(fit) {
    fits.insert(0, fit)
  }

  improving.improve(scoring, explored.best, fits.map(fit => filled_in(scoring, fit)))
}

// She may have just bought the newest lot for the motifs that were waiting. This is the plan as it
// was without that lot, with those motifs put in it.
fn fit_bought_for(jobs: [Job], stitched: [Stitched], supplies: [Supply]) -> Places? {
  if jobs.sum(job => job.need) > supplies.sum(supply => supply.room) { return none }
  newest = try supplies.last()
  older = supplies[..supplies.size - 1]
  before = arrange(jobs, stitched.filter(it => it.lot != newest.lot), older, [])
  before.map(choice => some(choice.supply() else older.size))
}

// Each job that a fit leaves open takes the first lot that still has room for it, or else waits.
fn filled_in(scoring: Scoring, fit: Places) -> List<Choice> {
  var choices = fit.map(place => place.map(from_supply) else waiting)
  var spare = scoring.spare(choices)
  for at, job in scoring.jobs {
    if fit[at] is none and spare.find_where(room => room >= job.need) is some(supply) {
      choices[at] = from_supply(supply)
      spare[supply] -= job.need
    }
  }

  choices
}
