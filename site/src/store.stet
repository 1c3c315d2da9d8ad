// The diary as this browser keeps it, and the forecast that follows from it.
import json { Json }
import locale
import storage
import time
import ./rules/diary { Diary }
import ./rules/forecast { Forecast }
import ./rules/tally { Tally }
import ./sample

pub data Saved { diary: Diary, is_sample: Bool = false }
pub Saved is Json

var opened_on = date_now()

live slot = storage.slot(
  "thread-diary",
  Saved { diary: sample.diary(@opened_on), is_sample: true },
  from_text: read_saved,
  area: :unsent,
)

pub live forecast = Forecast.of(@diary) catch _ { panic("a saved diary was checked") }
pub live diary = @slot.value.diary
pub live is_sample = @slot.value.is_sample

pub fn date_now() -> time.Date { locale.local_date(Clock.now()) else time.date(Clock.now()) }

// Text that tells of something impossible, such as a motif in two lots, isn't read.
pub fn read_saved(text: Str) -> Saved? {
  saved = try json.try_decode<Saved>(text)
  _ = Tally.of(saved.diary) catch _ { return none }
  saved
}
