// Goes through the arrangements a job at a time, the most promising first.
import ./scoring { Arrangement, Choice, Cost, Scoring, from_supply, waiting }

// This is enough to try every arrangement of six motifs among three lots, and with pruning usually
// many more. It stops there so that the page never hangs.
const max_steps = 20_000

// Unless it was cut short, no arrangement is better than `best`.
pub data Explored { best: Arrangement, is_cut_short: Bool }

// `spare` is what each lot has after the jobs that are `chosen` so far.
type Explorer {
  scoring: read Scoring,
  spare: List<Int>,
  chosen: List<Choice> = [],
  best: Arrangement? = none,
  steps: Int = 0,
  has_skipped: Bool = false,
}

pub fn explore(scoring: Scoring) -> Explored {
  var explorer = Explorer { scoring, spare: scoring.rooms }, detours = 0

  // The first pass is greedy, and each later one may stray from that more often.
  loop {
    explorer.has_skipped = false
    explorer.finish(scoring.no_cost(), detours)
    is_cut_short = explorer.steps > max_steps
    if is_cut_short or not explorer.has_skipped {
      best = explorer.best else panic("the greedy pass always finds an arrangement")
      return Explored { best, is_cut_short }
    }

    detours += 1 + detours / 2
  }
}

// Tries the ways to finish what's chosen so far. Any choice but the most promising is a detour.
fn Explorer.finish(edit self, cost: Cost, detours: Int) {
  @steps += 1
  if @best is some(best) and (cost >= best.cost or @steps > max_steps) { return }
  if @scoring.leaves_out_what_fits(@chosen, @spare) { return }
  if @chosen.size == @scoring.jobs.size {
    @best = Arrangement { choices: @chosen, cost }
    return
  }

  need = @scoring.jobs[@chosen.size].need
  for place, (next_cost, choice) in @options(cost, need) {
    if place > 0 and detours == 0 {
      @has_skipped = true
      return
    }

    @chosen.push(choice)
    if choice.supply() is some(supply) { @spare[supply] -= need }
    @finish(next_cost, if place == 0 { detours } else { detours - 1 })
    if choice.supply() is some(supply) { @spare[supply] += need }
    @chosen.pop()
  }
}

// The next job's choices, the cheapest first, and of two that cost the same the older lot. Until
// some arrangement is found, waiting for thread comes last, since that can lead to a dead end.
fn Explorer.options(self, cost: Cost, need: Int) -> List<(Cost, Choice)> {
  var options = List<(Cost, Choice)>()
  for supply, room in @spare {
    choice = from_supply(supply)
    if room >= need {
      options.push((@scoring.cost_with(cost, @chosen, choice), choice))
    }
  }

  if @best is none { options.sort_with((a, b) => a.0 < b.0) }
  options.push((@scoring.cost_with(cost, @chosen, waiting), waiting))
  if @best is not none { options.sort_with((a, b) => a.0 < b.0) }
  options
}
