// Picks a lot for each motif of one color that isn't begun.
import ./diary { Shade, Spot }
import ./seams
import ./units { LotId }

// `room` is what the lot has to spare after the begun motifs.
pub data Supply { lot: LotId, shade: Shade, room: Int }

// A job is one motif, or several that have to share a lot. `rank` is the place of their commission
// in the queue for thread.
pub data Job { rank: Size, spots: List<Spot>, need: Int }
pub data Stitched { rank: Size, spot: Spot, lot: LotId }

// The lower the better, and each part outranks the next: which commissions are short of thread,
// earliest first, how much the changes of lot show, and how much has to be bought.
data Cost { is_short: List<Bool>, seams: Int, to_buy: Int }
Cost is Ordered

// The position of a supply, or the number of supplies for a lot that has yet to be bought.
type Choice = Size

// This is enough to try every arrangement of six motifs among three lots, and with pruning usually
// many more. Past it, the best so far is tidied and used, so that the page never hangs.
const max_steps = 20_000

type Search {
  jobs: List<Job>,
  rooms: List<Int>,
  contrasts: List<List<Int>>,       // Between each two choices.
  nearness: List<List<Int>>,        // Between each two jobs.
  stitched_seams: List<List<Int>>,  // For each job and choice, against what's on the cloth.
  chosen: List<Choice> = [],
  best: (Cost, List<Choice>)? = none,
  steps: Int = 0,
  has_skipped: Bool = false,
}

// The jobs have to be in order of rank. One gets none if it has to wait for more thread. Each of
// `known_fits` has the position of a supply for some of the jobs. If that's all of the first few
// commissions' jobs and no others, none of them has to wait.
pub fn choose_lots(
  jobs: [Job],
  stitched: [Stitched],
  supplies: [Supply],
  known_fits: [List<Size?>] = [],
) -> List<LotId?> {
  arrange(jobs, stitched, supplies, known_fits).map(choice => supplies.get(choice)?.lot)
}

fn arrange(
  jobs: [Job],
  stitched: [Stitched],
  supplies: [Supply],
  known_fits: [List<Size?>],
) -> List<Choice> {
  var search = Search(jobs, stitched, supplies), detours = 0

  // The first pass is greedy, and each later one may stray from that more often.
  while search.steps <= max_steps {
    search.has_skipped = false
    search.explore(search.no_cost(), detours)
    if not search.has_skipped and search.steps <= max_steps { return search.best_choices() }
    detours += 1 + detours / 2
  }

  // A search that's cut short can miss a tight fit. She may have just bought the newest lot for the
  // motifs that were waiting, so the plan that she bought it for is tried too. The choice that
  // meant waiting there is the newest lot here.
  if search.best_choices().has(supplies.size)
      and jobs.sum(job => job.need) <= supplies.sum(it => it.room)
      and supplies.last() is some(newest) {
    older = supplies[..supplies.size - 1]
    search.consider(arrange(jobs, stitched.filter(it => it.lot != newest.lot), older, []))
  }

  for places in known_fits { search.consider(search.filled_in(places)) }
  search.tidy()
  search.best_choices()
}

fn Search.new(jobs: [Job], stitched: [Stitched], supplies: [Supply]) -> Search {
  contrasts = List.filled_by(supplies.size + 1, a => List.filled_by(supplies.size + 1, b => {
    if a == b {
      0
    } else {
      seams.contrast(supplies.get(a)?.shade, supplies.get(b)?.shade)
    }
  }))

  Search {
    jobs,
    rooms: supplies.map(supply => supply.room),
    nearness: jobs.map(
      job => jobs.map(other => other.spots.sum(spot => nearness(job, other.rank, spot)))
    ),
    stitched_seams: jobs.map(job => contrasts.map(row => seams_with(job, stitched, supplies, row))),
    contrasts,
  }
}

// Two commissions are never seen side by side.
fn nearness(job: Job, rank: Size, spot: Spot) -> Int {
  if job.rank == rank { job.spots.sum(own => seams.nearness(own, spot)) } else { 0 }
}

fn seams_with(job: Job, stitched: [Stitched], supplies: [Supply], contrasts: [Int]) -> Int {
  stitched.sum(other => {
    choice = supplies.find_where(supply => supply.lot == other.lot) else panic("an unknown lot")
    nearness(job, other.rank, other.spot) * contrasts[choice]
  })
}

fn Search.no_cost(self) -> Cost {
  Cost { is_short: List.filled((@jobs.last()?.rank else 0) + 1, false), seams: 0, to_buy: 0 }
}

fn Search.best_choices(self) -> List<Choice> {
  (_, choices) = @best else panic("the greedy pass always finds an arrangement")
  choices
}

// Tries the ways to finish what's chosen so far. Any choice but the most promising is a detour.
fn Search.explore(edit self, cost: Cost, detours: Int) {
  @steps += 1
  if @best is some((lowest, _)) and (cost >= lowest or @steps > max_steps) { return }
  if leaves_out_what_fits(@jobs, @chosen, @rooms) { return }
  if @chosen.size == @jobs.size {
    @best = (cost, copy @chosen)
    return
  }

  need = @jobs[@chosen.size].need
  for place, (next_cost, choice) in @options(cost) {
    if place > 0 and detours == 0 {
      @has_skipped = true
      return
    }

    @chosen.push(choice)
    if choice < @rooms.size { @rooms[choice] -= need }
    @explore(next_cost, if place == 0 { detours } else { detours - 1 })
    if choice < @rooms.size { @rooms[choice] += need }
    @chosen.pop()
  }
}

// The next job's choices, the most promising first. Until some arrangement is found, waiting for
// thread comes last, since that can lead to a dead end.
fn Search.options(self, cost: Cost) -> List<(Cost, Choice)> {
  var options = List<(Cost, Choice)>()
  for choice, room in @rooms {
    if room >= @jobs[@chosen.size].need {
      options.push((@cost_with(cost, @chosen, choice), choice))
    }
  }

  if @best is none { options.sort() }
  options.push((@cost_with(cost, @chosen, @rooms.size), @rooms.size))
  if @best is not none { options.sort() }
  options
}

fn Search.cost_with(self, so_far: Cost, chosen: [Choice], choice: Choice) -> Cost {
  at = chosen.size
  var cost = copy so_far
  cost.seams += @seams_of(at, choice, chosen)
  if choice == @rooms.size { cost.add_wait(@jobs[at]) }
  cost
}

fn Cost.add_wait(edit self, job: Job) {
  @is_short[job.rank] = true
  @to_buy += job.need
}

// How much a job would show with this choice, beside the cloth and the jobs that have `choices`.
fn Search.seams_of(self, at: Size, choice: Choice, choices: [Choice]) -> Int {
  var shows = @stitched_seams[at][choice]
  for other, its_choice in choices {
    if other != at {
      shows += @nearness[at][other] * @contrasts[choice][its_choice]
    }
  }

  shows
}

// Once a commission has had its turn, none of its motifs may be waiting for thread that's there.
fn leaves_out_what_fits(jobs: [Job], chosen: [Choice], rooms: [Int]) -> Bool {
  rank = jobs[..chosen.size].last()?.rank else return false
  if jobs.get(chosen.size)?.rank == rank { return false }
  most = rooms.max() else return false
  any at, choice in chosen { choice == rooms.size and jobs[at].need <= most }
}

// Puts a whole commission in one lot, or one motif in another, or swaps the lots of two, for as
// long as any of those helps.
fn Search.tidy(edit self) {
  loop {
    before = @best_choices()
    for choice in 0..@rooms.size {
      for rank in Set.of(@jobs.map(job => job.rank)) { @try_commission_in(rank, choice) }
      for at in 0..@jobs.size { @try_job_in(at, choice) }
    }

    if @best_choices() == before { @try_swaps() }
    if @best_choices() == before { return }
  }
}

fn Search.try_commission_in(edit self, rank: Size, choice: Choice) {
  var moved = @best_choices()
  for at, job in @jobs {
    if job.rank == rank { moved[at] = choice }
  }

  @consider(moved)
}

// There are too many of these moves to score each afresh. No lot has room for a job that's waiting,
// so only the seams can change.
fn Search.try_job_in(edit self, at: Size, choice: Choice) {
  var (cost, moved) = copy (@best else panic("there's an arrangement to tidy"))
  gain = @seams_of(at, moved[at], moved) - @seams_of(at, choice, moved)
  moved[at] = choice
  cost.seams -= gain
  if gain > 0 and @allows(moved) { @best = (cost, moved) }
}

// There are more swaps still, so most are ruled out at a glance. `shows` has how much each job
// would show with each choice, if the others kept theirs.
fn Search.try_swaps(edit self) {
  var chosen = @best_choices(), slack = @slack(chosen)
  var shows = List.filled_by(
    @jobs.size,
    at => List.filled_by(@contrasts.size, choice => @seams_of(at, choice, chosen)),
  )
  for a in 0..@jobs.size {
    for b in 0..a {
      (one, other) = (chosen[a], chosen[b])
      if one == other or not @may_take(slack, one, a, b) or not @may_take(slack, other, b, a) {
        continue
      }

      // Either move alone would close the seam between the two, but a swap leaves it.
      between = @nearness[a][b] * @contrasts[one][other]
      gain = shows[a][one] - shows[a][other] + shows[b][other] - shows[b][one] - 2 * between
      if not @try_swap(a, b, gain) { continue }
      chosen.swap(a, b)
      slack = @slack(chosen)
      @move_in_table(edit shows, a, one, other)
      @move_in_table(edit shows, b, other, one)
    }
  }
}

// What each lot has to spare in an arrangement, and the smallest job that's waiting.
data Slack { spare: List<Int>, smallest: Size? }

fn Search.slack(self, choices: [Choice]) -> Slack {
  var spare = copy @rooms, waiting = List<Size>()
  for at, choice in choices {
    if choice < spare.size { spare[choice] -= @jobs[at].need } else { waiting.push(at) }
  }

  Slack { spare, smallest: waiting.min_by(at => @jobs[at].need) }
}

// A lot can't take one job in place of another if it hasn't room, or if it would then have room for
// a third that's left waiting. `allows` has the last word.
fn Search.may_take(self, slack: Slack, choice: Choice, leaving: Size, coming: Size) -> Bool {
  spare = slack.spare.get(choice) else return true
  left = spare + @jobs[leaving].need - @jobs[coming].need
  left >= 0 and not (slack.smallest is some(at) and at != coming and @jobs[at].need <= left)
}

// Returns whether the swap was made. `gain` is how much less it would show.
fn Search.try_swap(edit self, a: Size, b: Size, gain: Int) -> Bool {
  (lowest, chosen) = @best else panic("there's an arrangement to tidy")

  // A swap that shows no less helps only if it changes what waits. One that shows more has to
  // change which commission is short.
  is_waiting = chosen[a] == @rooms.size or chosen[b] == @rooms.size
  if gain <= 0 and not is_waiting { return false }
  if gain < 0 and @jobs[a].rank == @jobs[b].rank { return false }

  var swapped = copy chosen, cost = Cost { ..@no_cost(), seams: lowest.seams - gain }
  swapped.swap(a, b)
  for at, choice in swapped {
    if choice == @rooms.size { cost.add_wait(@jobs[at]) }
  }

  if cost >= lowest or not @allows(swapped) { return false }
  @best = (cost, swapped)
  true
}

// Brings `shows` up to date after a job has moved.
fn Search.move_in_table(self, edit shows: List<List<Int>>, moved: Size, from: Choice, to: Choice) {
  for at, edit row in shows {
    if at == moved { continue }
    for choice, edit amount in row {
      amount += @nearness[at][moved] * (@contrasts[choice][to] - @contrasts[choice][from])
    }
  }
}

// Each job that has no place yet takes the first lot that still has room for it, or else waits.
fn Search.filled_in(self, places: [Size?]) -> List<Choice> {
  var choices: List<Choice> = places.map(place => place else @rooms.size)
  var spare = @slack(choices).spare
  for at, job in @jobs {
    if places[at] is none and spare.find_where(room => room >= job.need) is some(choice) {
      choices[at] = choice
      spare[choice] -= job.need
    }
  }

  choices
}

// Keeps a whole arrangement if it's the best so far.
fn Search.consider(edit self, choices: [Choice]) {
  if not @allows(choices) { return }
  var cost = @no_cost()
  for at, choice in choices { cost = @cost_with(cost, choices[..at], choice) }
  if @best is some((lowest, _)) and cost < lowest { @best = (cost, copy choices) }
}

// Whether `explore` could have come to this whole arrangement.
fn Search.allows(self, choices: [Choice]) -> Bool {
  var rooms = copy @rooms
  for at, choice in choices {
    if choice < rooms.size { rooms[choice] -= @jobs[at].need }
    if leaves_out_what_fits(@jobs, choices[..at + 1], rooms) { return false }
  }

  rooms.all(room => room >= 0)
}
