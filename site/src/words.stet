// How the page words lengths, names and the state of things.
import ./rules/diary { Diary }
import ./rules/forecast { Standing }
import ./rules/units { LotId }

// A length that's more than nothing is never shown as nothing.
pub fn length(millimeters: Int) -> Text {
  if millimeters == 0 { return "0 m" }
  if millimeters < 995 { return "{max(1, (millimeters + 5) / 10)} cm" }
  tenths = (millimeters + 50) / 100
  "{(tenths / 10).with_commas()}.{tenths % 10} m"
}

expect [0, 1, 994, 995, 8049, 8050].map(length)
  == ["0 m", "1 cm", "99 cm", "1.0 m", "8.0 m", "8.1 m"]

pub fn stitches(count: Int) -> Text {
  if count == 1 { "1 stitch" } else { "{count.with_commas()} stitches" }
}

pub fn lot(diary: Diary, id: LotId) -> Text { "lot {diary.lots.get(id)?.label else "?"}" }

pub fn standing(diary: Diary, state: Standing) -> Text {
  match state {
    :finished(id) => "Finished in {lot(diary, id)}"
    :under_way(id) => "Under way in {lot(diary, id)}"
    :planned(id) => "Planned in {lot(diary, id)}"
    :stranded(id, missing) => "{length(missing)} short in {lot(diary, id)}"
    :uncovered(_) => "Not covered"
    :put_away(_) => "Put away"
  }
}
