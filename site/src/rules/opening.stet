// Opening a skein, which is when the color's other open skeins may be recorded as used up.
import ./diary { Event }
import ./forecast { Forecast }
import ./history
import ./refusal { Refusal }
import ./units { SkeinId }

// A skein with no more than this many millimeters by the log may well be empty.
const nearly_empty = 1000

// For each skein that she has answered for, whether it's used up.
pub type Answers = Map<SkeinId, Bool>

// The open skeins of this one's color, apart from itself, which another tab may have just opened.
pub fn others(forecast: Forecast, skein: SkeinId) -> List<SkeinId> {
  claim every other: SkeinId { result.has(other) == is_open_beside(forecast, skein, other) }
  claim result.all_distinct(other => other)

  color = forecast.diary.lots[forecast.lot_of(skein)].color
  forecast.skeins_of(color, :open).filter(other => other != skein)
}

spec fn is_open_beside(forecast: Forecast, skein: SkeinId, other: SkeinId) -> Bool {
  diary = forecast.diary
  other != skein
    and diary.skeins.has(skein)
    and diary.skeins.has(other)
    and diary.color_of(diary.skeins[other]) == diary.color_of(diary.skeins[skein])
    and history.known_length(diary.skeins, diary.entries, other) is some(known)
    and known > 0
}

// This is none if she has yet to say. The next skein of a lot may be opened because the last has
// run out, or for a second hoop. The plan often asks for another lot while the old one is in use.
pub fn is_used_up(forecast: Forecast, skein: SkeinId, answers: Answers, other: SkeinId) -> Bool? {
  if answers.get(other) is some(answer) { return answer }
  if forecast.lot_of(other) != forecast.lot_of(skein) { return false }
  if forecast.left(other) <= nearly_empty { true } else { none }
}

// What to log when a skein is opened.
pub fn events(forecast: Forecast, skein: SkeinId, answers: Answers) -> List<Event> {
  // A skein that has more than 1 m left is never recorded as used up unless she said so.
  claim if succeeds {
    every event in result {
      if event is :measured(other, ..) {
        forecast.left(other) <= 1000 or answers.get(other) == true
      }
    }
  }

  // One that she said is still in use stays open, however little it has.
  claim if succeeds {
    every event in result {
      if event is :measured(other, ..) { answers.get(other) != false }
    }
  }

  // An open skein is recorded as used up if she said so, or if she said nothing and it's a nearly
  // empty one of the same lot. No other is.
  claim if succeeds {
    every other in others(forecast, skein) {
      is_nearly_empty =
        forecast.lot_of(other) == forecast.lot_of(skein) and forecast.left(other) <= 1000
      result.has(Event.measured(other, 0, true)) == (answers.get(other) else is_nearly_empty)
    }
  }

  // Nothing else is logged, and nothing twice.
  claim if succeeds {
    result.all_distinct(event => event) and every event in result {
      event == Event.opened(skein)
        or (event is :measured(other, 0, true) and others(forecast, skein).has(other))
    }
  }

  // The skein is opened once she has answered for each such skein of its lot, and not before.
  claim succeeds == every other in others(forecast, skein) {
    answers.has(other)
      or forecast.left(other) <= 1000
      or forecast.lot_of(other) != forecast.lot_of(skein)
  }

  claim if succeeds { result.last() == Event.opened(skein) }

  open = others(forecast, skein)
  unanswered = open.filter(other => is_used_up(forecast, skein, answers, other) is none)
  if not unanswered.is_empty() { fail Refusal.unanswered(unanswered) }
  emptied = open.filter(other => is_used_up(forecast, skein, answers, other) == true)
  emptied.map(other => Event.measured(other, 0, true)) + [Event.opened(skein)]
}
