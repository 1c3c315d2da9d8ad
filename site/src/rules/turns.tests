// Which patches the plan keeps whole when the box can't keep them all.
import random { Rng }
import ./arrangements { can_be_done, every_arrangement }
import ./diary { Diary, Lot }
import ./edits
import ./fixtures { add_commission, bare_banner, draw, lot_a, red, sew }
import ./forecast { Forecast }
import ./plain_counting { count, is_planned_whole }
import ./plain_patches { after_begun, are_whole, need, sewn_in, wanted }
import ./search { Job, Supply }
import ./units { CommissionId, LotId, MotifId }

// Up to twelve patches, each a row of motifs that touch, in a box that has just enough to keep them
// whole. They're shared between two commissions.
fn rows_that_just_fit(edit rng: Rng) -> Diary {
  var diary = bare_banner([]), lengths = List.filled(2 + rng.below(3), 1 + rng.below(2) * 500)
  _ = add_commission(edit diary, "Cushion", 25)
  for at in 0..3 + rng.below(10) {
    (commission, lot) = (CommissionId(1 + rng.below(2)), rng.below(lengths.size))
    for place in 0..1 + rng.below(3) {
      (stitches, x) = (50 * (2 + rng.below(7)), 6 + at % 3 * 42 + place * 9)
      _ = draw(edit diary, "Bud", stitches, x, 6 + at / 3 * 25, commission: commission)
      lengths[lot] += stitches * 11
    }
  }

  for at, length in lengths {
    edits.buy(edit diary, Lot { color: red, label: "L{at}", shade: rng.below(5) - 2 }, 1, length)
  }

  diary
}

test "within twelve patches, later commissions that are short anyway split none of them" {
  set_time_limit(2m)
  var rng = random.new(each(0..150)), diary = rows_that_just_fit(edit rng)
  patches = count(Forecast.of(diary), red).patches
  expect patches.sum(patch => patch.size) == diary.motifs.size
  for due in 26..27 + rng.below(2) {
    later = add_commission(edit diary, "Order", due)
    _ = draw(edit diary, "Wreath", 20_000, 20, 20, commission: later)
    for _ in 0..rng.below(4) {
      _ = draw(edit diary, "Daisy", 20 + rng.below(300), rng.below(121), 60, commission: later)
    }
  }

  forecast = Forecast.of(diary)
  expect patches.all(patch => is_planned_whole(forecast, patch))
}

// Three commissions want a little more than three lots have, in six motifs that aren't begun. Those
// that are begun may tie a patch, spoil it or be short.
fn small_shop(edit rng: Rng) -> Diary {
  var diary = bare_banner(["A", "B", "C"])
  for due in [20, 25] { _ = add_commission(edit diary, "Order", due) }
  for at in 0..6 + rng.below(4) {
    commission = CommissionId([1, 1, 2, 2, 3][rng.below(5)])
    (stitches, x, y) = (50 * (3 + rng.below(7)), 20 + 12 * rng.below(2), 20 + 50 * rng.below(2))
    if at < 6 {
      _ = draw(edit diary, "Bud", stitches, x, y, commission: commission)
    } else {
      id = draw(edit diary, "Rose", [50, 50, 100, 900][rng.below(4)], x, y, commission: commission)
      sew(edit diary, id, LotId(1 + rng.below(3)), 50)
    }
  }

  diary
}

fn turn(forecast: Forecast, id: MotifId) -> Size {
  forecast.diary.queue().find(forecast.diary.motifs[id].commission) else panic("it has no turn")
}

// For each commission in turn, whether it would be short if the unbegun motifs had these lots.
fn short_with(forecast: Forecast, unbegun: [MotifId], lots: [Int]) -> List<Bool> {
  forecast.diary.queue().map(commission => forecast.motifs_of(commission).any(id => {
    if unbegun.find(id) is some(at) { lots[at] == 0 } else { forecast.standing(id).is_short() }
  }))
}

test "a counted patch is split only if keeping it would leave another commission short" {
  set_time_limit(2m)
  var rng = random.new(each(0..600))
  forecast = Forecast.of(small_shop(edit rng))
  unbegun = wanted(forecast, red).filter(id => sewn_in(forecast, id) is none)
  jobs = unbegun.map(id => Job { rank: turn(forecast, id), spots: [], need: need(forecast, id) })
  supplies = forecast.diary.lots.map((lot, _) => Supply {
    lot,
    shade: 0,
    room: max(0, after_begun(forecast, lot)),
  })

  chosen = unbegun.map(id => Int(forecast.standing(id).lot() else LotId(0)))
  short = short_with(forecast, unbegun, chosen)

  // No commission's motif waits for thread that a later one has taken.
  expect can_be_done(jobs, supplies, chosen)
  patches = count(forecast, red).patches
  whole = patches.filter(patch => is_planned_whole(forecast, patch))
  if whole == patches { return }

  // A commission that's short keeps its turn, so what it has may not go to cover a later one.
  last = jobs.filter(it => not short[it.rank]).map(it => it.rank).max()
  as_good = every_arrangement(6).filter(
    lots => can_be_done(jobs, supplies, lots)
      and every at, job in jobs { lots[at] > 0 or chosen[at] == 0 or job.rank > (last else -1) }
  )
  for patch in patches.filter(it => not whole.has(it)) {
    expect not as_good.any(lots => {
      is_covered = every at, id in unbegun {
        lots[at] > 0 or not (whole + [patch]).any(it => it.has(id))
      }

      is_covered and are_whole(forecast, whole + [patch], unbegun, lots)
    })
  }
}
