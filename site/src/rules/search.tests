import random
import ./arrangements {
  every_arrangement, expect_no_better_swap, expect_no_easy_gain, expect_the_best,
}
import ./diary { Shade, Spot }

fn supply(lot: Int, room: Int, shade: Shade = 0) -> Supply {
  Supply { lot: LotId(lot), shade, room }
}

fn job(x: Int, need: Int, rank: Size = 0, y: Int = 45) -> Job {
  Job { rank, spots: [Spot { x, y, radius: 3 }], need }
}

// A motif that has to wait gets 0.
fn lots(jobs: [Job], supplies: [Supply], stitched: [Stitched] = []) -> List<Int> {
  choose_lots(jobs, stitched, supplies).map(lot => Int(lot else LotId(0)))
}

test "a design stays in one lot if any lot can do it all" {
  expect lots([job(10, 50), job(90, 50)], [supply(1, 60), supply(2, 100)]) == [2, 2]
}

test "the motif that stands alone takes the change of lot" {
  jobs = [job(100, 50), job(10, 50), job(16, 50)]
  expect lots(jobs, [supply(1, 100), supply(2, 50)]) == [2, 1, 1]
  expect lots(jobs, [supply(1, 100)]) == [0, 1, 1]
}

test "the last of a lot goes beside what's stitched in it, and the nearest shade does the rest" {
  stitched = [Stitched { rank: 0, spot: job(10, 0).spots[0], lot: LotId(1) }]
  supplies = [supply(1, 50), supply(2, 500, shade: 2), supply(3, 500, shade: -1)]
  expect lots([job(100, 50), job(16, 50)], supplies, stitched) == [3, 1]
}

test "an earlier commission has first call, but makes way if that covers both" {
  jobs = [job(10, 50), job(10, 100, rank: 1)]
  expect lots(jobs, [supply(1, 100)]) == [1, 0]
  expect lots(jobs, [supply(1, 100), supply(2, 50)]) == [2, 1]
}

test "there may be no motifs, or no lots" {
  expect lots([], [supply(1, 5)]).is_empty()
  expect lots([job(10, 50)], []) == [0]
}

test "sixty motifs in four clumps change lot only between clumps" {
  jobs = List.filled_by(60, at => job(at % 4 * 34 + at / 4 % 3 * 6, 10, y: 10 + at / 12 * 6))
  chosen = lots(jobs, [supply(1, 330), supply(2, 330)])
  expect every at, lot in chosen { lot != 0 and lot == chosen[at % 4] }
}

test "three large designs stay in one lot that can do them all, beside four lots' leftovers" {
  jobs = List.filled_by(45, at => job(at % 5 * 20, 3000, rank: at / 15, y: 10 + at / 5 % 3 * 20))
  supplies = List.filled_by(5, at => supply(at + 1, if at == 4 { 135_000 } else { 20_000 }))
  expect lots(jobs, supplies) == List.filled(45, 5)
}

type Small = Int where 0 <= it <= 9
data Piece { is_later: Bool, x: Small, need: Small }

fn compare(pieces: [Piece; 6], stitched: [Stitched], stock: [(Small, Shade); 3]) {
  jobs = pieces
    .map(piece => job(piece.x * 7, piece.need + 1, rank: if piece.is_later { 1 } else { 0 }))
    .sorted_by(it => it.rank)
  supplies = List.filled_by(3, at => supply(at + 1, stock[at].0 * 2, shade: stock[at].1))
  expect_the_best(jobs, stitched, supplies, lots(jobs, supplies, stitched), every_arrangement(6))
}

test "the search finds the best arrangement of six motifs" (
  pieces: [Piece; 6],
  stock: [(Small, Shade); 3],
) {
  compare(pieces, [], stock)
}

type LotNumber = Int where 1 <= it <= 3

test "the search finds the best arrangement of six motifs beside four that are stitched" (
  pieces: [Piece; 6],
  done: [(Bool, Small, LotNumber); 4],
  stock: [(Small, Shade); 3],
) {
  stitched = done.map(((is_later, x, lot)) => Stitched {
    rank: if is_later { 1 } else { 0 },
    spot: Spot { x: x * 7, y: 54, radius: 3 },
    lot: LotId(lot),
  })

  compare(pieces, stitched, stock)
}

test "where the search is cut short, no move of a motif or a design helps, and no swap" {
  set_time_limit(2m)
  var rng = random.new(each(0..60))
  commissions = 1 + rng.below(4)
  jobs = List
    .filled_by(
      25 + rng.below(20),
      _ => job(
        rng.below(120),
        1000 + rng.below(5000),
        rank: rng.below(commissions),
        y: rng.below(90),
      ),
    )
    .sorted_by(it => (it.rank, -it.need))

  // The older lots have leftovers, and the newest may or may not be enough.
  count = 2 + rng.below(5)
  supplies = List.filled_by(count, at => {
    most = if at == count - 1 { 200_000 } else { 35_000 }
    supply(at + 1, rng.below(most), shade: rng.below(5) - 2)
  })

  stitched = List.filled_by(rng.below(2) * 6, _ => Stitched {
    rank: rng.below(commissions),
    spot: Spot { x: rng.below(120), y: rng.below(90), radius: 3 },
    lot: LotId(1 + rng.below(count)),
  })

  chosen = lots(jobs, supplies, stitched)
  expect_no_easy_gain(jobs, stitched, supplies, chosen)
  expect_no_better_swap(jobs, stitched, supplies, chosen)
}

// Full lots leave no room for a move, and motifs of a few sizes leave many swaps that fit.
test "where the lots are full or too short, no swap of two motifs helps" {
  set_time_limit(2m)
  var rng = random.new(each(0..40))
  commissions = 1 + rng.below(3)
  jobs = List
    .filled_by(
      21 + rng.below(40),
      at => job(
        at % 10 * 6,
        1100 * (1 + rng.below(6)),
        rank: rng.below(commissions),
        y: at / 10 * 6,
      ),
    )
    .sorted_by(it => (it.rank, -it.need))

  // Together they have from 80% to 110% of what's needed.
  count = 1 + rng.below(4)
  room = jobs.sum(it => it.need) * (80 + rng.below(31)) / 100 / count
  supplies = List.filled_by(count, at => supply(at + 1, room, shade: rng.below(5) - 2))
  stitched = List.filled_by(rng.below(2) * 6, at => Stitched {
    rank: rng.below(commissions),
    spot: Spot { x: 60, y: at * 6, radius: 3 },
    lot: LotId(1 + rng.below(count)),
  })

  chosen = lots(jobs, supplies, stitched)
  expect_no_easy_gain(jobs, stitched, supplies, chosen)
  expect_no_better_swap(jobs, stitched, supplies, chosen)
}

fn is_covered_by_just_enough(
  jobs: [Job],
  first: Int,
  second: Int,
  stitched: [Stitched] = [],
) -> Bool {
  supplies = [supply(1, first), supply(2, second, shade: 1)]
  var left_out = 0
  for at, lot in lots(jobs, supplies, stitched) {
    if lot == 0 { left_out += jobs[at].need }
  }

  not lots(jobs, [supplies[0], supplies[1], supply(3, left_out, shade: -1)], stitched).has(0)
}

test "a new lot that's just enough covers three commissions' waiting motifs" {
  var rng = random.new(each(0..40))
  jobs = List
    .filled_by(
      30,
      _ => job(rng.below(120), 500 + rng.below(5000), rank: rng.below(3), y: rng.below(90)),
    )
    .sorted_by(it => (it.rank, -it.need))
  expect is_covered_by_just_enough(jobs, rng.below(40_000), rng.below(30_000))
}

// With seed 137, the search alone runs out of steps before it finds the fit.
test "a new lot that's just enough covers a tight fit of large motifs" {
  var rng = random.new(each(130..140))
  jobs = List
    .filled_by(30, _ => job(rng.below(120), 3000 + rng.below(2500), y: rng.below(90)))
    .sorted_by(it => -it.need)
  expect is_covered_by_just_enough(jobs, rng.below(80_000), rng.below(30_000))
}

test "a new lot that's just enough covers a tight fit beside motifs that are stitched" {
  var rng = random.new(each(0..40))
  jobs = List
    .filled_by(30, _ => job(rng.below(120), 3000 + rng.below(2500), y: rng.below(90)))
    .sorted_by(it => -it.need)
  stitched = List.filled_by(10, at => Stitched {
    rank: 0,
    spot: Spot { x: rng.below(120), y: rng.below(90), radius: 3 },
    lot: LotId(1 + at % 2),
  })

  expect is_covered_by_just_enough(jobs, rng.below(80_000), rng.below(30_000), stitched)
}
