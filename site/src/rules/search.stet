// Picks a lot for each motif of one color that isn't begun.
import ./diary { Shade, Spot }
import ./seams
import ./units { LotId }

// `room` is what the lot has to spare after the begun motifs.
pub data Supply { lot: LotId, shade: Shade, room: Int }

// `rank` is the place of the motif's commission in the queue for thread.
pub data Job { rank: Size, spot: Spot, need: Int }
pub data Stitched { rank: Size, spot: Spot, lot: LotId }

// The lower the better, and each part outranks the next: which commissions are short of thread,
// earliest first, how much the changes of lot show, and how much has to be bought.
data Cost { is_short: List<Bool>, seams: Int, to_buy: Int }
Cost is Ordered

// The position of a supply, or the number of supplies for a lot that has yet to be bought.
type Choice = Size

// This is enough to try every arrangement of six motifs among three lots, and with pruning usually
// many more. Past it, the best so far is used, so that the page never hangs.
const max_steps = 20_000

type Search {
  jobs: List<Job>,
  rooms: List<Int>,
  contrasts: List<List<Int>>,       // Between each two choices.
  nearness: List<List<Int>>,        // Between each job and those before it.
  stitched_seams: List<List<Int>>,  // For each job and choice, against what's on the cloth.
  chosen: List<Choice> = [],
  best: (Cost, List<Choice>)? = none,
  steps: Int = 0,
  has_skipped: Bool = false,
}

// The jobs have to be in order of rank. One gets none if it has to wait for more thread.
pub fn choose_lots(jobs: [Job], stitched: [Stitched], supplies: [Supply]) -> List<LotId?> {
  lots = search_lots(jobs, stitched, supplies)
  if not lots.has(none) or jobs.sum(job => job.need) > supplies.sum(it => it.room) { return lots }

  // A search that's cut short can miss a tight fit. She may have just bought the newest lot for the
  // motifs that were waiting, so the plan that she bought it for is tried too.
  newest = supplies.last() else return lots
  older = supplies[..supplies.size - 1]
  before = choose_lots(jobs, stitched.filter(it => it.lot != newest.lot), older)
  var waiting = 0
  for at, lot in before {
    if lot is none { waiting += jobs[at].need }
  }

  if waiting <= newest.room { before.map(lot => some(lot else newest.lot)) } else { lots }
}

fn search_lots(jobs: [Job], stitched: [Stitched], supplies: [Supply]) -> List<LotId?> {
  ranks = (jobs.last()?.rank else 0) + 1
  var search = Search(jobs, stitched, supplies), detours = 0

  // The first pass is greedy, and each later one may stray from that more often.
  loop {
    search.has_skipped = false
    search.explore(Cost { is_short: List.filled(ranks, false), seams: 0, to_buy: 0 }, detours)
    if not search.has_skipped or search.steps > max_steps { break }
    detours += 1 + detours / 2
  }

  (_, best) = search.best else panic("the greedy pass always finds an arrangement")
  best.map(choice => supplies.get(choice)?.lot)
}

fn Search.new(jobs: [Job], stitched: [Stitched], supplies: [Supply]) -> Search {
  contrasts = List.filled_by(supplies.size + 1, a => List.filled_by(supplies.size + 1, b => {
    if a == b {
      0
    } else {
      seams.contrast(supplies.get(a)?.shade, supplies.get(b)?.shade)
    }
  }))

  Search {
    jobs,
    rooms: supplies.map(supply => supply.room),
    nearness: List.filled_by(jobs.size, at => {
      jobs[..at].map(other => nearness(jobs[at], other.rank, other.spot))
    }),
    stitched_seams: jobs.map(job => contrasts.map(row => seams_with(job, stitched, supplies, row))),
    contrasts,
  }
}

// Two commissions are never seen side by side.
fn nearness(job: Job, rank: Size, spot: Spot) -> Int {
  if job.rank == rank { seams.nearness(job.spot, spot) } else { 0 }
}

fn seams_with(job: Job, stitched: [Stitched], supplies: [Supply], contrasts: [Int]) -> Int {
  stitched.sum(other => {
    choice = supplies.find_where(supply => supply.lot == other.lot) else panic("an unknown lot")
    nearness(job, other.rank, other.spot) * contrasts[choice]
  })
}

// Tries the ways to finish what's chosen so far. Any choice but the most promising is a detour.
fn Search.explore(edit self, cost: Cost, detours: Int) {
  @steps += 1
  if @best is some((lowest, _)) and (cost >= lowest or @steps > max_steps) { return }
  if @leaves_out_what_fits() { return }
  if @chosen.size == @jobs.size {
    @best = (cost, copy @chosen)
    return
  }

  need = @jobs[@chosen.size].need
  for place, (next_cost, choice) in @options(cost) {
    if place > 0 and detours == 0 {
      @has_skipped = true
      return
    }

    @chosen.push(choice)
    if choice < @rooms.size { @rooms[choice] -= need }
    @explore(next_cost, if place == 0 { detours } else { detours - 1 })
    if choice < @rooms.size { @rooms[choice] += need }
    @chosen.pop()
  }
}

// The next job's choices, the most promising first. Until some arrangement is found, waiting for
// thread comes last, since that can lead to a dead end.
fn Search.options(self, cost: Cost) -> List<(Cost, Choice)> {
  var options = List<(Cost, Choice)>()
  for choice, room in @rooms {
    if room >= @jobs[@chosen.size].need { options.push((@cost_with(cost, choice), choice)) }
  }

  if @best is none { options.sort() }
  options.push((@cost_with(cost, @rooms.size), @rooms.size))
  if @best is not none { options.sort() }
  options
}

fn Search.cost_with(self, so_far: Cost, choice: Choice) -> Cost {
  at = @chosen.size
  var cost = copy so_far
  cost.seams += @stitched_seams[at][choice]
  for earlier, other in @chosen {
    cost.seams += @nearness[at][earlier] * @contrasts[choice][other]
  }

  if choice == @rooms.size {
    cost.is_short[@jobs[at].rank] = true
    cost.to_buy += @jobs[at].need
  }

  cost
}

// Once a commission has had its turn, none of its motifs may be waiting for thread that's there.
fn Search.leaves_out_what_fits(self) -> Bool {
  rank = @jobs[..@chosen.size].last()?.rank else return false
  if @jobs.get(@chosen.size)?.rank == rank { return false }
  most = @rooms.max() else return false
  any at, choice in @chosen { choice == @rooms.size and @jobs[at].need <= most }
}
