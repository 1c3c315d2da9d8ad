// Opening a skein, which is when the color's other open skeins may be recorded as used up.
import ./diary { Event }
import ./forecast { Forecast }
import ./units { SkeinId }

// For each skein that she has answered for, whether it's used up.
pub type Answers = Map<SkeinId, Bool>

// The open skeins of this one's color.
pub fn others(forecast: Forecast, skein: SkeinId) -> List<SkeinId> {
  forecast.skeins_of(forecast.diary.lots[forecast.lot_of(skein)].color, :open)
}

// The next skein of a lot is usually opened because the last one has run out. The plan often
// asks for another lot while the old one is still in use.
pub fn is_used_up(forecast: Forecast, skein: SkeinId, answers: Answers, other: SkeinId) -> Bool {
  answers.get(other) else (forecast.lot_of(other) == forecast.lot_of(skein))
}

// What to log when a skein is opened.
pub fn events(forecast: Forecast, skein: SkeinId, answers: Answers) -> List<Event> {
  // A skein that has more than 1 m left is never recorded as used up unless she said so.
  claim every event in result {
    if event is :measured(other, ..) { forecast.left(other) <= 1000 or answers.get(other) == true }
  }

  emptied = others(forecast, skein).filter(other => is_used_up(forecast, skein, answers, other))
  emptied.map(other => Event.measured(other, 0, true)) + [Event.opened(skein)]
}
