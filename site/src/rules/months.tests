// Months in a shop, as a long run of random changes. No proof says that a forecast never panics,
// that a diary survives its JSON, or that the advice is right, so those are checked after each
// change.
import colors
import json
import random { Rng }
import ./advice
import ./diary { Color, Commission, Diary, Lot, Motif, Spot }
import ./edits { attempt, log }
import ./fixtures { add_commission, begun_rose, january, red, satin }
import ./forecast { Forecast }
import ./plain_patches { all_but, lacks, oldest_first, spoiled_or_passed_over }
import ./plain_shopping { expect_either_purchase_to_do }
import ./seams
import ./trials
import ./units { ColorId, CommissionId, LotId, MotifId, SkeinId, Stitch }

type Change =
  | draw
  | redraw
  | remove_motif
  | shelve
  | buy
  | change_lot
  | remove_lot
  | open
  | stitch
  | unpick
  | measure
  | remove_entry

// Most of her days are spent stitching.
const changes: List<Change> =
  Change.all + [Change.draw, :open, :stitch, :stitch, :stitch, :stitch, :stitch]

fn pick<T: Copy>(edit rng: Rng, items: [T]) -> T? { items.get(rng.below(max(1, items.size))) }

// Many of these are refused, as when the skein is of another lot.
fn change_something(edit diary: Diary, edit rng: Rng) {
  color = ColorId(1 + rng.below(2))
  commission = CommissionId(1 + rng.below(3))
  motif = pick(edit rng, diary.motifs.keys()) else MotifId(0)
  skein = pick(edit rng, diary.skeins.keys()) else SkeinId(0)
  lot = Lot { color, label: "L{rng.below(3)}", shade: rng.below(5) - 2 }
  spot = Spot { x: rng.below(121), y: rng.below(91), radius: 1 + rng.below(12) }
  stitch = Stitch.all[rng.below(Stitch.all.size)]
  strands = 1 + rng.below(3)
  count = 50 * (1 + rng.below(3))
  length = 1000 * rng.below(8)
  is_heads = rng.below(2) == 0
  day = january(1 + rng.below(31))
  at = rng.below(diary.entries.size + 1)
  drawn = Motif {
    ..satin("Bud", 2 * count, 0, 0, commission: commission),
    color,
    stitch,
    strands,
    spot,
  }

  change = changes[rng.below(changes.size)]
  attempt(edit diary, it => match change {
    :draw => _ = edits.add_motif(edit it, drawn)
    :redraw => edits.change_motif(edit it, motif, drawn, is_heads)
    :remove_motif => edits.remove_motif(edit it, motif)
    :shelve => it.commissions[commission].is_put_away = is_heads
    :buy => edits.buy(edit it, lot, 1, length + 500)
    :change_lot => edits.change_lot(edit it, skein, lot.label, lot.shade)
    :remove_lot => edits.remove_lot(edit it, it.find_lot(color, lot.label) else LotId(0))
    :open => log(edit it, day, :opened(skein))
    :stitch => log(edit it, day, :stitched(motif, skein, count, stitch, strands))
    :unpick => log(edit it, day, :unpicked(motif, count))
    :measure => log(edit it, day, :measured(skein, length, is_heads))
    :remove_entry => if at < it.entries.size { _ = it.entries.remove(at) }
  })
}

// She's warned of each color that a design will have in two lots, until that color is finished.
// It's judged by the nearest pair of different lots that aren't both finished.
fn expect_lot_changes(forecast: Forecast, commission: CommissionId, color: ColorId) {
  motifs = forecast.diary.motifs.filter(
    (_, it) => it.commission == commission and it.color == color and not it.is_dropped
  )
  var gaps = List<F64>()
  for a, one in motifs {
    for b, other in motifs {
      if forecast.done(a) < one.stitches
          and forecast.standing(a).lot() != forecast.standing(b).lot() {
        gaps.push(seams.gap(one.spot, other.spot))
      }
    }
  }

  is_ahead = not forecast.diary.commissions[commission].is_put_away
    and motifs.any((id, it) => forecast.done(id) < it.stitches)
  warnings = advice.lot_changes(forecast, commission).filter(it => it.color == color)
  expect warnings.size == if is_ahead and not gaps.is_empty() { 1 } else { 0 }
  for warning in warnings {
    (a, b) = warning.nearest
    expect forecast.standing(a).lot() != forecast.standing(b).lot()
    expect forecast.done(a) < motifs[a].stitches or forecast.done(b) < motifs[b].stitches
    expect gaps.all(gap => gap >= seams.gap(motifs[a].spot, motifs[b].spot))
    expect warning.groups.flat_map(it => it.motifs).sorted_by(id => Int(id))
      == motifs.keys().sorted_by(id => Int(id))
    expect warning.groups.all(
      group => group.motifs.all(id => forecast.standing(id).lot() == group.lot)
    )
  }
}

// One new lot of just the length that's advised covers every motif that isn't begun. The exception
// is in a later commission that has a begun motif short, since no patch is split for that.
fn expect_advice_to_do(forecast: Forecast) {
  var diary = copy forecast.diary
  for shortage in advice.shortages(forecast) {
    needs =
      shortage.motifs.map(id => if forecast.standing(id) is :uncovered(need) { need } else { 0 })
    expect shortage.uncovered_need == needs.sum()
    if shortage.uncovered_need == 0 { continue }
    edits.buy(
      edit diary,
      Lot { color: shortage.color, label: "New", shade: 2 },
      1,
      shortage.uncovered_need,
    )
  }

  after = Forecast.of(diary)
  for id, motif in diary.motifs {
    if after.standing(id) is not :uncovered(_) { continue }
    expect diary.rank(motif) > 0
      and after.motifs_of(motif.commission)
        .any(it => diary.motifs[it].color == motif.color and after.standing(it) is :stranded(_, _))
  }
}

// Whichever open skein she picks for a motif that isn't begun, the warning names just those that
// its first stitch would make short or shorter, and the patches that it would spoil.
fn expect_warning_before_beginning(forecast: Forecast, id: MotifId) {
  motif = forecast.diary.motifs[id]
  if forecast.done(id) > 0 { return }
  for skein in forecast.skeins_of(motif.color, :open) {
    var diary = copy forecast.diary
    log(edit diary, january(20), diary.new_stitches(id, skein, 1))
    after = Forecast.of(diary)
    harm = trials.first_stitch(forecast, id, skein, january(20))
    expect diary.motifs.all((other, _) => {
      known = if other == id { 0 } else { lacks(forecast, other) }
      harm.short.has(other) == (lacks(after, other) > known)
    })

    kept = all_but(forecast, motif.color, spoiled_or_passed_over(forecast, motif.color))
    lost = spoiled_or_passed_over(after, motif.color)
    spoils = harm.spoiled.map(patch => patch.motifs)
    expect oldest_first(spoils) == kept.filter(patch => lost.has(patch))
  }
}

test "through months of changes, the diary reads back and the advice holds" (seed: u32) {
  var rng = random.new(seed), diary = begun_rose()
  blue = edits.add_color(edit diary, copy diary.colors[red])
  for due in [10, 20] { _ = add_commission(edit diary, "Order", due) }
  for _ in 0..200 {
    change_something(edit diary, edit rng) catch _ { continue }
    expect json.try_decode<Diary>(json.encode(diary)) == diary
    forecast = Forecast.of(diary)
    expect_advice_to_do(forecast)
    if diary.motifs.keys().last() is some(id) { expect_warning_before_beginning(forecast, id) }
    for color in [red, blue] {
      for commission in diary.queue() { expect_lot_changes(forecast, commission, color) }
      expect_either_purchase_to_do(forecast, color, rng.below(5) - 2)
      expect (advice.lasts_until(forecast, color, january(20)) else january(20)) >= january(20)
    }
  }
}

test "any name, swatch and date read back" (commission: Commission, rgb: (u8, u8, u8)) {
  var diary = begun_rose()
  diary.colors[red] = Color { name: commission.client, swatch: colors.rgb(rgb.0, rgb.1, rgb.2) }
  _ = edits.add_commission(edit diary, commission)
  log(edit diary, commission.due, :unpicked(MotifId(1), 1), note: commission.name)
  expect json.try_decode<Diary>(json.encode(diary)) == diary
}
