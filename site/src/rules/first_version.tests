import ./edits { add_motif }
import ./fixtures { january, one_rose, rose, satin, skein_a }

const ivy = MotifId(2)

fn rose_and_removed_ivy() -> Diary {
  var diary = one_rose()
  motif = Motif { ..satin("Ivy", 50, 60, 45), stitch: :stem, strands: 3, is_dropped: true }
  _ = add_motif(edit diary, motif)
  diary
}

fn saved_with(event: EventV1) -> Text {
  Diary { colors, lots, skeins, commissions, motifs, .. } = rose_and_removed_ivy()
  entry = EntryV1 { day: january(2), event, note: "Good light" }
  json.encode(DiaryV1 { colors, lots, skeins, commissions, motifs, entries: [entry] })
}

const upgrades: List<(EventV1, Event)> = [
  (:stitched(rose, skein_a, 100), :stitched(rose, skein_a, 100, :satin, 2)),
  (:stitched(ivy, skein_a, 30), :stitched(ivy, skein_a, 30, :stem, 3)),
  (:unpicked(ivy, 20), :unpicked(ivy, 20)),
  (:opened(skein_a), :opened(skein_a)),
  (:measured(skein_a, 5000, true), :measured(skein_a, 5000, true)),
  (:measured(skein_a, 0, false), :measured(skein_a, 0, false)),
]

test "old stitches take the stitch and strands of their own motif, and all else is kept" {
  for (saved, event) in upgrades {
    entry = Entry { day: january(2), event, note: "Good light" }
    expect json.decode<Diary>(saved_with(saved))
      == Diary { ..rose_and_removed_ivy(), entries: [entry] }
  }
}

test "an old diary that has stitches on an unknown motif isn't read" {
  text = saved_with(:stitched(rose, skein_a, 5)).replace(`"stitched":[1,`, `"stitched":[3,`)
  expect json.try_decode<Diary>(text) is none
}
