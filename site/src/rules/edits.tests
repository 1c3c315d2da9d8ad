import colors
import json
import ./fixtures { banner, begun_rose, draw, january, lot_a, one_rose, red, rose, skein_a }
import ./rates { learn }
import ./units { Stitch, Strands }

fn left(diary: Diary) -> Int {
  usage = Tally.of(diary).usage
  usage.left(skein_a, 8000, learn(usage.samples))
}

test "unpicking takes back stitches and no thread, so doing them again costs twice" {
  var diary = begun_rose()
  log(edit diary, january(2), :unpicked(rose, 40))
  expect (Tally.of(diary).progress.done(rose), left(diary)) == (60, 7000)
  log(edit diary, january(2), :stitched(rose, skein_a, 40, :satin, 2))
  expect (Tally.of(diary).progress.done(rose), left(diary)) == (100, 6600)
}

test "a move changes only a motif's spot, and nothing if the motif is gone" {
  var diary = begun_rose(), expected = begun_rose()
  to = Spot { x: 90, y: 10, radius: 6 }
  move_motif(edit diary, MotifId(2), to)
  expect diary == expected
  move_motif(edit diary, rose, to)
  expected.motifs[rose].spot = to
  expect diary == expected
}

test "a stitched motif that's removed keeps its thread spent" {
  var stitched = begun_rose(), untouched = one_rose()
  attempt(edit stitched, it => remove_motif(edit it, rose))
  attempt(edit untouched, it => remove_motif(edit it, rose))
  expect stitched.motifs[rose].is_dropped and left(stitched) == 7000
  expect untouched.motifs.is_empty()
}

type Count = Int where 1 <= it <= 100
type Step = stitch(Count) | unpick(Count) | rework(Stitch, Strands, corrects: Bool)

test "a skein loses what each stitch took when it was logged, until its motif is corrected" (
  steps: List<(Bool, Step)>,
) {
  var diary = one_rose()
  bud = draw(edit diary, "Bud", 300, 60, 45)
  diary.skeins[skein_a].length = 1_000_000
  log(edit diary, january(1), :opened(skein_a))

  // For the rose and the bud, the stitches ever made and the micrometers that they took.
  var made = [0, 0], spent = [0, 0]
  for (is_bud, step) in steps[..min(steps.size, 20)] {
    (at, id) = if is_bud { (1, bud) } else { (0, rose) }
    motif = copy diary.motifs[id]
    match step {
      :stitch(count) => {
        event = diary.new_stitches(id, skein_a, count)
        attempt(edit diary, it => log(edit it, january(2), event)) catch _ { continue }
        made[at] += count
        spent[at] += count * motif.strands * motif.stitch.usual_rate
      }
      :unpick(count) => attempt(
        edit diary,
        it => log(edit it, january(2), :unpicked(id, count)),
      ) catch _ {
        continue
      }
      :rework(stitch, strands, corrects) => {
        change_motif(edit diary, id, Motif { ..motif, stitch, strands }, corrects)
        if corrects { spent[at] = made[at] * strands * stitch.usual_rate }
      }
    }

    expect Tally.of(diary).usage.left(skein_a, 1_000_000, learn([]))
      == 1_000_000 - spent.sum().ceil_div(1000)
  }
}

test "a change that contradicts the log is refused" {
  var diary = begun_rose()
  opening = copy diary.entries[0]
  blue = add_color(edit diary, Color { name: "Blue", swatch: colors.rgb(0, 0, 200) })
  expect attempt(edit diary, it => it.motifs[rose].stitches = 99) fails :more_than_remain(99)
  expect attempt(edit diary, it => it.motifs[rose].color = blue) fails :wrong_color
  expect attempt(edit diary, it => remove_entry(edit it, 0, opening)) fails :not_open
  expect attempt(edit diary, it => remove_entry(edit it, 1, opening)) fails :missing
  expect attempt(edit diary, it => remove_skein(edit it, skein_a)) fails :missing
  expect attempt(edit diary, it => remove_lot(edit it, lot_a)) fails :missing
  expect attempt(edit diary, it => remove_color(edit it, red)) fails :missing
  expect attempt(edit diary, it => remove_commission(edit it, banner)) fails :missing
}

test "a motif can be made smaller after unpicking, but not smaller than what's on the cloth" {
  var diary = begun_rose()
  log(edit diary, january(2), :unpicked(rose, 40))
  expect attempt(edit diary, it => it.motifs[rose].stitches = 59) fails :more_than_remain(_)
  attempt(edit diary, it => it.motifs[rose].stitches = 60)
  expect attempt(
    edit diary,
    it => log(edit it, january(3), :stitched(rose, skein_a, 1, :satin, 2)),
  ) fails :more_than_remain(0)
}

test "what was never used can be removed, with all that belongs to it" {
  var diary = one_rose()
  attempt(edit diary, it => remove_commission(edit it, banner))
  attempt(edit diary, it => remove_color(edit it, red))
  expect diary == Diary()
}

test "a skein takes its stitches to a new lot, and only the lot that it empties goes" {
  var diary = begun_rose()
  empty = add_lot(edit diary, Lot { color: red, label: "B", shade: 1 })
  attempt(edit diary, it => change_lot(edit it, skein_a, "C", -2))
  expect diary.lots.map((id, lot) => (id, lot.label, lot.shade))
    == [(empty, "B", 1), (LotId(3), "C", -2)]
  expect Tally.of(diary).progress.lot(rose) == LotId(3)
  expect (Tally.of(diary).progress.done(rose), left(diary)) == (100, 7000)
}

test "a lot that a skein joins keeps its number and shade, even if that's its own" {
  var diary = begun_rose()
  attempt(edit diary, it => change_lot(edit it, skein_a, " a ", -2))
  expect diary == begun_rose()
  empty = add_lot(edit diary, Lot { color: red, label: "B", shade: 1 })
  attempt(edit diary, it => change_lot(edit it, skein_a, "b", -2))
  expect diary.lots.map((id, lot) => (id, lot.label, lot.shade)) == [(empty, "B", 1)]
}

test "a skein can't change lot if it's gone, or if that would leave a motif in two" {
  var diary = begun_rose()
  expect attempt(edit diary, it => change_lot(edit it, SkeinId(2), "B", 0)) fails :missing
  add_skeins(edit diary, lot_a, 1, 8000)
  log(edit diary, january(2), :opened(SkeinId(2)))
  log(edit diary, january(2), :stitched(rose, SkeinId(2), 1, :satin, 2))
  skein = SkeinId(each(1, 2))
  expect attempt(edit diary, it => change_lot(edit it, skein, "B", 0)) fails :mixes_lots(_)
}

test "a motif that's from two skeins is in the way until all of it is unpicked" {
  var diary = begun_rose()
  second = SkeinId(2)
  add_skeins(edit diary, lot_a, 1, 8000)
  log(edit diary, january(2), :opened(second))
  log(edit diary, january(2), :stitched(rose, second, 50, :satin, 2))

  // It isn't enough to unpick as many as came from that skein.
  unpicked = each(50, 149)
  log(edit diary, january(3), :unpicked(rose, unpicked))
  expect attempt(edit diary, it => change_lot(edit it, second, "B", 0)) fails :mixes_lots(_)
  log(edit diary, january(3), :unpicked(rose, 150 - unpicked))
  log(edit diary, january(4), :stitched(rose, skein_a, 10, :satin, 2))
  attempt(edit diary, it => change_lot(edit it, second, "B", 0))
  expect Tally.of(diary).progress.lot(rose) == lot_a

  // It can't be mixed again, by new stitches or by deleting the unpicking.
  (more, unpicking) = (diary.new_stitches(rose, second, 1), copy diary.entries[5])
  expect attempt(edit diary, it => log(edit it, january(5), more)) fails :mixes_lots(_)
  expect attempt(edit diary, it => remove_entry(edit it, 5, unpicking)) fails :mixes_lots(_)
}

test "a diary reads back from its JSON, and other JSON isn't one" {
  expect json.try_decode<Diary>(json.encode(begun_rose())) == begun_rose()
  expect json.try_decode<Diary>(`{"name": "something else"}`) is none
}
