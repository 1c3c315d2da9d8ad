// The plain model of the search, which scores whole arrangements. Lots are numbered from 1, and a
// motif that has to wait gets lot 0.
import ./diary { Spot }
import ./scoring { Job, Stitched, Supply }
import ./seams

// Every way to give some jobs one of three lots, or none.
pub fn every_arrangement(jobs: Int) -> List<List<Int>> {
  List.filled_by(1 << (2 * jobs), number => List.filled_by(jobs, at => (number >> (2 * at)) & 3))
}

pub fn can_be_done(jobs: [Job], supplies: [Supply], arrangement: [Int]) -> Bool {
  score(jobs, [], supplies, arrangement) is not none
}

pub fn the_best(
  jobs: [Job],
  stitched: [Stitched],
  supplies: [Supply],
  among: [List<Int>],
) -> List<List<Int>> {
  best = among.filter_map(it => score(jobs, stitched, supplies, it)).min() else return []
  among.filter(it => score(jobs, stitched, supplies, it) == best)
}

pub fn expect_the_best(
  jobs: [Job],
  stitched: [Stitched],
  supplies: [Supply],
  chosen: List<Int>,
  among: [List<Int>],
) {
  best = among.filter_map(it => score(jobs, stitched, supplies, it)).min()
  expect among.has(chosen)
  expect best is not none and score(jobs, stitched, supplies, chosen) == best
}

// However many motifs there are, she can't do better by putting one of them in another lot, or
// all of a commission's in one.
pub fn expect_no_easy_gain(jobs: [Job], stitched: [Stitched], supplies: [Supply], chosen: [Int]) {
  planned = score(jobs, stitched, supplies, chosen) else panic("the plan can't be carried out")
  for lot in 1..=supplies.size {
    for moved in 0..jobs.size {
      alone = List.filled_by(jobs.size, at => if at == moved { lot } else { chosen[at] })
      expect (score(jobs, stitched, supplies, alone) else planned) >= planned
    }

    for rank in Set.of(jobs.map(it => it.rank)) {
      whole = List.filled_by(jobs.size, at => if jobs[at].rank == rank { lot } else { chosen[at] })
      expect (score(jobs, stitched, supplies, whole) else planned) >= planned
    }
  }
}

// Nor can she by swapping the lots of two, even of two commissions, or if one of them is waiting.
pub fn expect_no_better_swap(jobs: [Job], stitched: [Stitched], supplies: [Supply], chosen: [Int]) {
  planned = score(jobs, stitched, supplies, chosen) else panic("the plan can't be carried out")
  for a in 0..jobs.size {
    for b in 0..a {
      if chosen[a] == chosen[b] { continue }
      var swapped: List<Int> = copy chosen
      swapped.swap(a, b)
      expect (score(jobs, stitched, supplies, swapped) else planned) >= planned
    }
  }
}

fn score(
  jobs: [Job],
  stitched: [Stitched],
  supplies: [Supply],
  chosen: [Int],
) -> (List<Bool>, Int, Int)? {
  ranks = (jobs.map(it => it.rank).max() else 0) + 1
  var rooms = supplies.map(it => it.room), is_short = List.filled(ranks, false)
  var shows = 0, to_buy = 0
  for rank in 0..ranks {
    for at, it in jobs {
      if it.rank == rank and chosen[at] > 0 { rooms[chosen[at] - 1] -= it.need }
    }

    for at, it in jobs {
      if it.rank != rank or chosen[at] > 0 { continue }
      if rooms.any(room => room >= it.need) { return none }
      is_short[rank] = true
      to_buy += it.need
    }
  }

  if rooms.any(room => room < 0) { return none }
  shade = List.filled_by(supplies.size + 1, lot => supplies.get(lot - 1)?.shade)
  for a, one in jobs {
    for b, other in jobs[..a] {
      if one.rank != other.rank or chosen[a] == chosen[b] { continue }
      shows += other.spots.sum(spot => nearness(one, spot))
        * seams.contrast(shade[chosen[a]], shade[chosen[b]])
    }

    for other in stitched {
      if one.rank != other.rank or chosen[a] == Int(other.lot) { continue }
      shows += nearness(one, other.spot) * seams.contrast(shade[chosen[a]], shade[Int(other.lot)])
    }
  }

  (is_short, shows, to_buy)
}

fn nearness(job: Job, spot: Spot) -> Int { job.spots.sum(own => seams.nearness(own, spot)) }
