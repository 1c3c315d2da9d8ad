// Makes a whole arrangement better by small changes, where there are too many to try them all.
import ./scoring { Arrangement, Choice, Scoring, SeamTable, from_supply, waiting }

type Improver { scoring: read Scoring, best: Arrangement }

// Starts from `found`, or from the best of `others` if that's better. Then it puts a whole
// commission in one lot, or one job in another, or swaps the lots of two, for as long as any of
// those helps.
pub fn improve(scoring: Scoring, take found: Arrangement, others: [List<Choice>]) -> List<Choice> {
  var improver = Improver { scoring, best: found }
  for choices in others { improver.consider(choices) }
  loop {
    before = copy improver.best.choices
    improver.try_moves()
    if improver.best.choices == before { improver.try_swaps() }
    if improver.best.choices == before { return before }
  }
}

// Keeps an arrangement if it's allowed, and is the best so far.
fn Improver.consider(edit self, choices: [Choice]) {
  if not @scoring.allows(choices) { return }
  cost = @scoring.cost_of(choices)
  if cost < @best.cost { @best = Arrangement { choices, cost } }
}

fn Improver.try_moves(edit self) {
  ranks = Set.of(@scoring.jobs.map(job => job.rank))
  for supply in 0..@scoring.rooms.size {
    for rank in ranks { @try_commission_in(rank, from_supply(supply)) }
    for at in 0..@scoring.jobs.size { @try_job_in(at, from_supply(supply)) }
  }
}

fn Improver.try_commission_in(edit self, rank: Size, choice: Choice) {
  var moved = copy @best.choices
  for at, job in @scoring.jobs {
    if job.rank == rank { moved[at] = choice }
  }

  @consider(moved)
}

// There are too many of these moves to score each afresh. No lot has room for a job that's waiting,
// so only the seams can change.
fn Improver.try_job_in(edit self, at: Size, choice: Choice) {
  gain = @scoring.seams_of(at, @best.choices[at], @best.choices)
    - @scoring.seams_of(at, choice, @best.choices)
  if gain <= 0 { return }
  var moved = copy @best
  moved.choices[at] = choice
  moved.cost.seams -= gain
  if @scoring.allows(moved.choices) { @best = moved }
}

// There are more swaps still, so most are ruled out at a glance.
fn Improver.try_swaps(edit self) {
  var slack = @slack(), table = SeamTable(@scoring, @best.choices)
  for a in 0..@scoring.jobs.size {
    for b in 0..a {
      if @best.choices[a] != @best.choices[b]
          and @may_replace(slack, a, b)
          and @may_replace(slack, b, a)
          and @try_swap(a, b, table.gain_of_swap(@scoring, a, b)) {
        slack = @slack()
        table.swap(@scoring, a, b)
      }
    }
  }
}

// What each lot has to spare in the best arrangement, and the smallest job that's waiting.
data Slack { spare: List<Int>, smallest: Size? }

fn Improver.slack(self) -> Slack {
  waits = List.filled_by(@best.choices.size, at => at).filter(at => @best.choices[at] == waiting)
  Slack {
    spare: @scoring.spare(@best.choices),
    smallest: waits.min_by(at => @scoring.jobs[at].need),
  }
}

// A lot can't take one job in place of another if it hasn't room, or if it would then have room for
// a third that's left waiting. `Scoring.allows` has the last word.
fn Improver.may_replace(self, slack: Slack, leaving: Size, coming: Size) -> Bool {
  supply = @best.choices[leaving].supply() else return true
  jobs = @scoring.jobs
  left = slack.spare[supply] + jobs[leaving].need - jobs[coming].need
  left >= 0 and not (slack.smallest is some(at) and at != coming and jobs[at].need <= left)
}

// Returns whether the swap was made. `gain` is how much less it would show.
fn Improver.try_swap(edit self, a: Size, b: Size, gain: Int) -> Bool {
  // A swap that shows no less helps only if it changes what waits. One that shows more has to
  // change which commission is short.
  is_waiting = @best.choices[a] == waiting or @best.choices[b] == waiting
  if gain <= 0 and not is_waiting { return false }
  if gain < 0 and @scoring.jobs[a].rank == @scoring.jobs[b].rank { return false }

  var choices = copy @best.choices
  choices.swap(a, b)
  cost = @scoring.cost_given_seams(choices, @best.cost.seams - gain)
  if cost >= @best.cost or not @scoring.allows(choices) { return false }
  @best = Arrangement { choices, cost }
  true
}
