// Which arrangements of motifs among lots are allowed, and what each one costs.
import ./diary { Shade, Spot }
import ./seams
import ./units { LotId }

// `room` is what the lot has to spare after its begun motifs, and the unbegun ones that are tied to
// it. Neither kind is a job.
pub data Supply { lot: LotId, shade: Shade, room: Int }

// A job is one motif, or several that have to share a lot. `rank` is the place of their commission
// in the queue for thread.
pub data Job { rank: Size, spots: List<Spot>, need: Int }
pub data Stitched { rank: Size, spot: Spot, lot: LotId }

// Where a job's thread comes from: a supply, or else a lot that has yet to be bought. It's kept as
// a column of the tables below, which are read millions of times for one plan.
pub type Choice { column: Size }

pub const waiting = Choice { column: 0 }

pub fn from_supply(position: Size) -> Choice { Choice { column: position + 1 } }

// The position of its supply.
pub fn Choice.supply(self) -> Size? {
  if self == waiting { none } else { @column - 1 }
}

// The lower the better, and each part outranks the next: which commissions are short of thread,
// earliest first, how much the changes of lot show, and how much has to be bought.
pub data Cost { is_short: List<Bool>, seams: Int, to_buy: Int }
pub Cost is Ordered

// A choice for every job.
pub data Arrangement { choices: List<Choice>, cost: Cost }

pub type Scoring {
  pub readonly jobs: List<Job>,
  pub readonly rooms: List<Int>,
  contrasts: List<List<Int>>,       // Between each two choices.
  nearness: List<List<Int>>,        // Between each two jobs.
  stitched_seams: List<List<Int>>,  // For each job and choice, against what's on the cloth.
}

pub fn Scoring.new(jobs: [Job], stitched: [Stitched], supplies: [Supply]) -> Scoring {
  shades = [none] + supplies.map(supply => some(supply.shade))
  contrasts = List.filled_by(shades.size, a => List.filled_by(shades.size, b => {
    if a == b { 0 } else { seams.contrast(shades[a], shades[b]) }
  }))

  Scoring {
    jobs,
    rooms: supplies.map(supply => supply.room),
    nearness: jobs.map(
      job => jobs.map(other => other.spots.sum(spot => nearness(job, other.rank, spot)))
    ),
    stitched_seams: jobs.map(job => contrasts.map(row => seams_with(job, stitched, supplies, row))),
    contrasts,
  }
}

// Two commissions are never seen side by side.
fn nearness(job: Job, rank: Size, spot: Spot) -> Int {
  if job.rank == rank { job.spots.sum(own => seams.nearness(own, spot)) } else { 0 }
}

fn seams_with(job: Job, stitched: [Stitched], supplies: [Supply], contrasts: [Int]) -> Int {
  stitched.sum(other => {
    position = supplies.find_where(supply => supply.lot == other.lot) else panic("an unknown lot")
    nearness(job, other.rank, other.spot) * contrasts[from_supply(position).column]
  })
}

// No lot may be given more than it has, and no job may wait for thread that's there.
pub fn Scoring.allows(self, choices: [Choice]) -> Bool {
  var spare = copy @rooms
  for at, choice in choices {
    if choice.supply() is some(supply) { spare[supply] -= @jobs[at].need }
    if @leaves_out_what_fits(choices[..at + 1], spare) { return false }
  }

  spare.all(room => room >= 0)
}

// Whether the first few choices end a commission, and leave a job waiting that some lot could still
// take. That thread would go to a later commission, or to none.
pub fn Scoring.leaves_out_what_fits(self, chosen: [Choice], spare: [Int]) -> Bool {
  rank = @jobs[..chosen.size].last()?.rank else return false
  if @jobs.get(chosen.size)?.rank == rank { return false }
  most = spare.max() else return false
  any at, choice in chosen { choice == waiting and @jobs[at].need <= most }
}

// What each lot has left once the jobs have had theirs.
pub fn Scoring.spare(self, choices: [Choice]) -> List<Int> {
  var spare = copy @rooms
  for at, choice in choices {
    if choice.supply() is some(supply) { spare[supply] -= @jobs[at].need }
  }

  spare
}

pub fn Scoring.no_cost(self) -> Cost {
  Cost { is_short: List.filled((@jobs.last()?.rank else 0) + 1, false), seams: 0, to_buy: 0 }
}

// The cost once the job after those that are `chosen` has this choice.
pub fn Scoring.cost_with(self, so_far: Cost, chosen: [Choice], choice: Choice) -> Cost {
  at = chosen.size
  var cost = copy so_far
  cost.seams += @seams_of(at, choice, chosen)
  if choice == waiting { cost.add_wait(@jobs[at]) }
  cost
}

pub fn Scoring.cost_of(self, choices: [Choice]) -> Cost {
  var shows = 0
  for at, choice in choices { shows += @seams_of(at, choice, choices[..at]) }
  @cost_given_seams(choices, shows)
}

// The seams take most of the time to score, so this is for when they're known.
pub fn Scoring.cost_given_seams(self, choices: [Choice], shows: Int) -> Cost {
  var cost = Cost { ..@no_cost(), seams: shows }
  for at, choice in choices {
    if choice == waiting { cost.add_wait(@jobs[at]) }
  }

  cost
}

fn Cost.add_wait(edit self, job: Job) {
  @is_short[job.rank] = true
  @to_buy += job.need
}

// How much a job would show with this choice, beside the cloth and the jobs that have `choices`.
pub fn Scoring.seams_of(self, at: Size, choice: Choice, choices: [Choice]) -> Int {
  near = @nearness[at]
  contrast = @contrasts[choice.column]
  var shows = @stitched_seams[at][choice.column]
  for other, its_choice in choices {
    if other != at { shows += near[other] * contrast[its_choice.column] }
  }

  shows
}

// How much each job would show with each choice, if the others kept theirs. It scores a swap
// without going through the other jobs.
pub type SeamTable { shows: List<List<Int>>, choices: List<Choice> }

pub fn SeamTable.new(scoring: Scoring, choices: [Choice]) -> SeamTable {
  every_choice = List.filled_by(scoring.contrasts.size, column => Choice { column })
  SeamTable {
    shows: List.filled_by(
      choices.size,
      at => every_choice.map(choice => scoring.seams_of(at, choice, choices)),
    ),
    choices,
  }
}

// How much less it would show if two jobs swapped their choices.
pub fn SeamTable.gain_of_swap(self, scoring: Scoring, a: Size, b: Size) -> Int {
  (one, other) = (@choices[a].column, @choices[b].column)

  // Either move alone would close the seam between the two, but a swap leaves it.
  between = scoring.nearness[a][b] * scoring.contrasts[one][other]
  @shows[a][one] - @shows[a][other] + @shows[b][other] - @shows[b][one] - 2 * between
}

pub fn SeamTable.swap(edit self, scoring: Scoring, a: Size, b: Size) {
  (one, other) = (@choices[a], @choices[b])
  @move(scoring, a, other)
  @move(scoring, b, one)
}

fn SeamTable.move(edit self, scoring: Scoring, moved: Size, to: Choice) {
  from = replace(edit @choices[moved], to)
  for at, edit row in @shows {
    if at == moved { continue }
    for column, edit amount in row {
      contrast = scoring.contrasts[column]
      amount += scoring.nearness[at][moved] * (contrast[to.column] - contrast[from.column])
    }
  }
}
