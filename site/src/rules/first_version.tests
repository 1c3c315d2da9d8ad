import ./edits { add_motif }
import ./fixtures { banner, january, old_skein, one_rose, rose, satin }

const ivy = MotifId(2)

fn rose_and_removed_ivy() -> Diary {
  var diary = one_rose()
  motif = Motif { ..satin(banner, "Ivy", 50, 60), stitch: :stem, strands: 3, is_dropped: true }
  _ = add_motif(edit diary, motif)
  diary
}

fn saved_with(event: EventV1) -> Text {
  Diary { colors, lots, skeins, commissions, motifs, .. } = rose_and_removed_ivy()
  entry = EntryV1 { day: january(2), event, note: "Good light" }
  json.encode(DiaryV1 { colors, lots, skeins, commissions, motifs, entries: [entry] })
}

const upgrades: List<(EventV1, Event)> = [
  (:stitched(rose, old_skein, 100), :stitched(rose, old_skein, 100, :satin, 2)),
  (:stitched(ivy, old_skein, 30), :stitched(ivy, old_skein, 30, :stem, 3)),
  (:unpicked(ivy, 20), :unpicked(ivy, 20)),
  (:opened(old_skein), :opened(old_skein)),
  (:measured(old_skein, 5000, true), :measured(old_skein, 5000, true)),
  (:measured(old_skein, 0, false), :measured(old_skein, 0, false)),
]

test "old stitches take the stitch and strands of their own motif, and all else is kept" {
  for (saved, event) in upgrades {
    entry = Entry { day: january(2), event, note: "Good light" }
    expect json.decode<Diary>(saved_with(saved))
      == Diary { ..rose_and_removed_ivy(), entries: [entry] }
  }
}

test "an old diary that has stitches on an unknown motif isn't read" {
  text = saved_with(:stitched(rose, old_skein, 5)).replace(`"stitched":[1,`, `"stitched":[3,`)
  expect json.try_decode<Diary>(text) is none
}
