// Which patches the plan keeps whole when the box can't keep them all.
import random { Rng }
import ./arrangements { can_be_done, every_arrangement }
import ./diary { Diary, Lot }
import ./edits
import ./fixtures { add_commission, bare_banner, draw, lot_a, lot_b, red, sew, skein_a, skein_b }
import ./forecast { Forecast, Standing }
import ./plain_counting { count, is_planned_whole }
import ./plain_patches { after_begun, all_patches, are_whole, need, sewn_in, wanted }
import ./scoring { Job, Supply }
import ./units { CommissionId, LotId, MotifId, SkeinId }

// Up to twelve patches, each a row of motifs that touch, in a box that has just enough to keep them
// whole. They're shared between two commissions.
fn rows_that_just_fit(edit rng: Rng) -> Diary {
  var diary = bare_banner([]), lengths = List.filled(2 + rng.below(3), 1 + rng.below(2) * 500)
  _ = add_commission(edit diary, "Cushion", 25)
  for at in 0..3 + rng.below(10) {
    (commission, lot) = (CommissionId(1 + rng.below(2)), rng.below(lengths.size))
    for place in 0..1 + rng.below(3) {
      (stitches, x) = (50 * (2 + rng.below(7)), 6 + at % 3 * 42 + place * 9)
      _ = draw(edit diary, "Bud", stitches, x, 6 + at / 3 * 25, commission: commission)
      lengths[lot] += stitches * 11
    }
  }

  for at, length in lengths {
    edits.buy(edit diary, Lot { color: red, label: "L{at}", shade: rng.below(5) - 2 }, 1, length)
  }

  diary
}

fn add_hopeless_commissions(edit diary: Diary, edit rng: Rng) {
  for due in 26..27 + rng.below(2) {
    later = add_commission(edit diary, "Order", due)
    _ = draw(edit diary, "Wreath", 20_000, 20, 20, commission: later)
    for _ in 0..rng.below(4) {
      _ = draw(edit diary, "Daisy", 20 + rng.below(300), rng.below(121), 60, commission: later)
    }
  }
}

test "within twelve patches, later commissions that are short anyway split none of them" {
  set_time_limit(2m)
  var rng = random.new(each(0..150)), diary = rows_that_just_fit(edit rng)
  patches = count(Forecast.of(diary), red).patches
  expect patches.sum(patch => patch.size) == diary.motifs.size
  add_hopeless_commissions(edit diary, edit rng)
  forecast = Forecast.of(diary)
  expect patches.all(patch => is_planned_whole(forecast, patch))
}

test "nor do they split one that was whole in a commission that isn't counted" {
  set_time_limit(2m)
  var rng = random.new(each(0..150)), diary = rows_that_just_fit(edit rng)

  // Some thread goes from one lot to another, so the patches may no longer all fit.
  moved = diary.skeins[SkeinId(1)].length / 4
  diary.skeins[SkeinId(1)].length -= moved
  diary.skeins[SkeinId(2)].length += moved + rng.below(1000)
  before = Forecast.of(diary)
  add_hopeless_commissions(edit diary, edit rng)
  after = Forecast.of(diary)
  for patch in all_patches(before, red).filter(it => is_planned_whole(before, it)) {
    expect Set.of(patch.map(id => after.standing(id).lot())).size == 1
  }
}

test "a patch stays whole, though splitting it would leave thread for a stranded commission" {
  var diary = bare_banner(["A", "B"])
  diary.skeins[SkeinId(1)].length = 11_000
  rose = draw(edit diary, "Rose", 500, 20, 20)
  peony = draw(edit diary, "Peony", 400, 20, 20)
  for stitches in [200, 500] { _ = draw(edit diary, "Bud", stitches, 80, 20) }
  cushion = add_commission(edit diary, "Cushion", 30)
  sew(edit diary, draw(edit diary, "Iris", 900, 20, 20, commission: cushion), skein_b, 100)
  _ = draw(edit diary, "Daisy", 400, 20, 20, commission: cushion)
  expect is_planned_whole(Forecast.of(diary), [rose, peony])
}

test "a counted patch is split to cover all of its own commission, and not for less" {
  (peony_stitches, expected) = each(
    (400, [Standing.planned(lot_a), :planned(lot_b), :planned(lot_b), :planned(lot_a)]),
    (700, [Standing.planned(lot_a), :uncovered(7700), :planned(lot_b), :planned(lot_b)]),
  )
  var diary = bare_banner(["A", "B"])
  sew(edit diary, draw(edit diary, "Bud", 50, 20, 20), skein_a, 50)
  sew(edit diary, draw(edit diary, "Hip", 50, 44, 20), skein_b, 50)
  rose = draw(edit diary, "Rose", 400, 32, 20)
  peony = draw(edit diary, "Peony", peony_stitches, 32, 32)
  daisy = draw(edit diary, "Daisy", 200, 80, 70)
  poppy = draw(edit diary, "Poppy", 200, 92, 70)
  forecast = Forecast.of(diary)
  expect [rose, peony, daisy, poppy].map(id => forecast.standing(id)) == expected
}

// Three commissions want a little more than three lots have, in six motifs that aren't begun. Those
// that are begun may tie a patch, spoil it or be short.
fn small_shop(edit rng: Rng) -> Diary {
  var diary = bare_banner(["A", "B", "C"])
  for due in [20, 25] { _ = add_commission(edit diary, "Order", due) }
  for at in 0..6 + rng.below(4) {
    commission = CommissionId([1, 1, 2, 2, 3][rng.below(5)])
    (stitches, x, y) = (50 * (3 + rng.below(7)), 20 + 12 * rng.below(2), 20 + 50 * rng.below(2))
    if at < 6 {
      _ = draw(edit diary, "Bud", stitches, x, y, commission: commission)
    } else {
      id = draw(edit diary, "Rose", [50, 50, 100, 900][rng.below(4)], x, y, commission: commission)
      sew(edit diary, id, SkeinId(1 + rng.below(3)), 50)
    }
  }

  diary
}

fn rank_of(forecast: Forecast, id: MotifId) -> Size {
  forecast.diary.queue().find(forecast.diary.motifs[id].commission)
    else panic("it has no commission")
}

// For each commission by rank, whether it would be short if the unbegun motifs had these lots. A
// begun motif that's short counts only from the rank `stranded_from` on.
fn short_with(
  forecast: Forecast,
  unbegun: [MotifId],
  lots: [Int],
  stranded_from: Int,
) -> List<Bool> {
  forecast.diary.queue().map(commission => forecast.motifs_of(commission).any(id => {
    at = unbegun.find(id)
      else return rank_of(forecast, id) >= stranded_from and forecast.standing(id).is_short()
    lots[at] == 0
  }))
}

test "a counted patch is split only to cover all of a commission, and always is for that" {
  set_time_limit(2m)
  var rng = random.new(each(0..600))
  forecast = Forecast.of(small_shop(edit rng))
  unbegun = wanted(forecast, red).filter(id => sewn_in(forecast, id) is none)
  jobs = unbegun.map(id => Job { rank: rank_of(forecast, id), spots: [], need: need(forecast, id) })
  supplies = forecast.diary.lots.map((lot, _) => Supply {
    lot,
    shade: 0,
    room: max(0, after_begun(forecast, lot)),
  })

  chosen = unbegun.map(id => Int(forecast.standing(id).lot() else LotId(0)))

  // In each of these, no commission's motif waits for thread that a later one has taken.
  possible = every_arrangement(6).filter(lots => can_be_done(jobs, supplies, lots))
  expect possible.has(chosen)

  // Covering comes first. The one that's due soonest does, even if it has a begun motif short.
  most_covered = possible.min_by(lots => short_with(forecast, unbegun, lots, 3)) else panic("none")
  expect short_with(forecast, unbegun, chosen, 0) <= short_with(forecast, unbegun, most_covered, 0)

  patches = count(forecast, red).patches
  whole = patches.filter(patch => is_planned_whole(forecast, patch))
  for patch in patches.filter(it => not whole.has(it)) {
    // Nothing may be taken from a commission that's covered, or from any that's due before it.
    short = short_with(forecast, unbegun, chosen, rank_of(forecast, patch[0]) + 1)
    last = jobs.map(it => it.rank).filter(rank => not short[rank]).max() else -1
    expect not possible.any(
      lots => are_whole(forecast, whole + [patch], unbegun, lots)
        and every at, job in jobs { lots[at] > 0 or chosen[at] == 0 or job.rank > last }
    )
  }
}
