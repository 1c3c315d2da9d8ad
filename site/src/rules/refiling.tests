// Changing skeins' lots amid stitching, against a plain model.
import random
import ./diary { Lot }
import ./edits { attempt, change_lot, log }
import ./fixtures { bare_banner, draw, january, red }
import ./forecast { Forecast }
import ./units { MotifId, SkeinId }

const labels: List<Text> = ["A", "B", "C"]

test "a change of lot is refused just for the motifs that it would mix, and alters only lots" (
  seed: u32,
) {
  var rng = random.new(seed), diary = bare_banner([])
  edits.buy(edit diary, Lot { color: red, label: "A", shade: 0 }, 4, 100_000)
  for number in 1..=4 { log(edit diary, january(1), :opened(SkeinId(number))) }
  for x in [20, 32, 90] { _ = draw(edit diary, "Rose", 1000, x, 20) }

  // Each skein's lot, and for each motif the skeins that it's been stitched from since it was bare.
  var lots: List<Text> = ["A", "A", "A", "A"], sources: List<List<Int>> = [[], [], []]
  for _ in 0..60 {
    (at, from) = (rng.below(3), rng.below(4))
    (motif, skein) = (MotifId(at + 1), SkeinId(from + 1))
    before = Forecast.of(diary)
    match rng.below(8) {
      0..=2 => {
        event = diary.new_stitches(motif, skein, 10)
        is_taken = attempt(edit diary, it => log(edit it, january(2), event)) succeeds
        expect is_taken == sources[at].all(other => lots[other] == lots[from])
        if is_taken { sources[at].push(from) }
      }
      3 => if before.done(motif) > 0 {
        count = if rng.below(2) == 0 { before.done(motif) } else { 10 }
        log(edit diary, january(2), :unpicked(motif, count))
        if count == before.done(motif) { sources[at].clear() }
      }
      4 => log(edit diary, january(2), :measured(skein, before.left(skein) * 99 / 100, true))
      else => {
        label = labels[rng.below(3)]
        in_the_way = [0, 1, 2].filter(
          it => label != lots[from]
            and sources[it].has(from)
            and sources[it].any(other => other != from)
        )
        var named = List<Int>()
        attempt(edit diary, it => change_lot(edit it, skein, label, 1)) catch :mixes_lots(mixed) {
          named = mixed.keys().map(id => Int(id) - 1).sorted()
        }

        expect named == in_the_way
        if named.is_empty() { lots[from] = label }
        after = Forecast.of(diary)
        expect diary.skeins.map((_, it) => diary.lots[it.lot].label) == lots
        expect diary.lots.map((_, it) => it.label).sorted() == labels.filter(it => lots.has(it))
        expect diary.skeins.all((id, _) => after.left(id) == before.left(id))
        expect after.estimate.rates == before.estimate.rates
        for index, used in sources {
          id = MotifId(index + 1)
          expect after.done(id) == before.done(id)
          expect used.all(it => after.standing(id).lot() == diary.skeins[SkeinId(it + 1)].lot)
        }
      }
    }
  }
}
