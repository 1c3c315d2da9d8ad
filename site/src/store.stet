// The diary as this browser keeps it, and the forecast that follows from it.
import json { Json }
import locale
import storage
import time
import extra/undo
import ./rules/diary { Diary, Event }
import ./rules/edits
import ./rules/forecast { Forecast }
import ./rules/logging
import ./rules/refusal { Refusal }
import ./rules/tally { Tally }
import ./sample

pub data Saved { diary: Diary, is_sample: Bool = false }
pub Saved is Json { is_saved = true }

pub const undo_steps = 50

pub var today = date_now()
var history = undo.History<Saved>.new(max_steps: undo_steps)

live slot = storage.slot(
  "thread-diary",
  Saved { diary: sample.diary(@today), is_sample: true },
  from_text: read_saved,
  area: :unsent,
  shows_notice: false,
  // Undo would otherwise erase what another tab has just written.
  on.outside_change: @history.clear(),
)

// When a slot saves over text that it couldn't read, it copies that text here.
live unread_copy = storage.slot("thread-diary.unread", "", from_text: as_it_is, area: :unsent)

pub live forecast = Forecast.of(@diary) catch _ { panic("a saved diary was checked") }
pub live diary = @slot.value.diary
pub live is_sample = @slot.value.is_sample
pub live is_unreadable = @slot.is_unreadable
pub live has_unread_text = @is_unreadable or @unread_copy.found is not none
pub live has_save_failed = @slot.has_failed
pub live can_undo = @history.can_undo()
pub live can_redo = @history.can_redo()

// The page may be left open overnight.
task follow_the_calendar {
  loop {
    await sleep(10m)
    @today = date_now()
  }
}

fn date_now() -> time.Date { locale.local_date(Clock.now()) else time.date(Clock.now()) }

// Text that tells of something impossible, such as a motif in two lots, isn't read.
pub fn read_saved(text: Str) -> Saved? {
  claim if result is some(saved) { Tally.of(saved.diary) succeeds }

  saved = try json.try_decode<Saved>(text)
  _ = Tally.of(saved.diary) catch _ { return none }
  saved
}

fn as_it_is(text: Str) -> Text? { text }

// The latest saved diary that couldn't be read, whether or not it has been saved over.
pub fn unread_text() -> Text? {
  if @is_unreadable { Storage.get(:unsent, "thread-diary") } else { @unread_copy.found }
}

// `make_change` has to be pure, so it can't read a var, a live value or a view's parameter. A view
// passes those in under local names. With `joins_last_step`, Undo takes this change back together
// with the one before.
pub fn change<R: Owned>(
  make_change: pure fn(edit Diary) -> R fails Refusal,
  joins_last_step: Bool = false,
) -> R {
  claim if succeeds { edits.attempt returned _ }

  (before, answer) =
    @slot.change(saved => (copy saved, edits.attempt(edit saved.diary, make_change)))
  if before != @slot.value and not joins_last_step { @history.record(before) }
  answer
}

// Writes events under today's date, all or none, as one step for Undo.
pub fn log(events: [Event], note: Str = "", is_confirmed: Bool = false) {
  day = date_now()
  change(it => for event in events { logging.log(edit it, day, event, note, is_confirmed) })
}

pub fn replace_all(saved: Saved) {
  @history.record(@slot.value)
  @slot.set(saved)
}

pub fn step_back() {
  var saved = copy @slot.value
  if @history.undo(edit saved) { @slot.set(saved) }
}

pub fn step_forward() {
  var saved = copy @slot.value
  if @history.redo(edit saved) { @slot.set(saved) }
}
