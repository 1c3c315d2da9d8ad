// What would happen if she did something that she hasn't yet. Nothing here is saved.
import time
import ./allotment { Allotment }
import ./diary { Diary }
import ./edits
import ./estimate { Estimate }
import ./forecast { Forecast }
import ./patches { Patch }
import ./planning
import ./sharing { Sharing }
import ./units { ColorId, MotifId, SkeinId }
import ./wishing

// `short` are the motifs that would be short, or shorter. `spoiled` are the patches that the second
// purchase keeps whole now, and then wouldn't.
pub data Harm { short: List<MotifId>, spoiled: List<Patch> }

// The harm in beginning a motif from this open skein. It may be to the motif itself and its own
// patch, or to others whose thread it would take.
pub fn first_stitch(forecast: Forecast, motif: MotifId, skein: SkeinId, today: time.Date) -> Harm {
  var diary = copy forecast.diary
  edits.log(edit diary, today, forecast.diary.new_stitches(motif, skein, 1))
  estimate = Estimate.of(diary) catch _ { panic("any open skein of its color can begin a motif") }
  Harm {
    short: left_short(forecast, diary, estimate, motif),
    spoiled: newly_spoiled(forecast, diary, estimate, diary.motifs[motif].color),
  }
}

// The motif that's begun is named if it would lack any thread, even less than it does now.
fn left_short(now: Forecast, diary: Diary, estimate: Estimate, begun: MotifId) -> List<MotifId> {
  // Planning is slow, and a stitch reaches other colors only by the share that's been unpicked.
  is_share_the_same = estimate.redo_percent == now.estimate.redo_percent
  diary.colors.keys()
    .filter(color => color == diary.motifs[begun].color or not is_share_the_same)
    .flat_map(color => planning.plan_color(diary, estimate, color).bookings)
    .filter_map(booking => {
      id = booking.demand.motif
      known = if id == begun { 0 } else { now.standing(id).missing() }
      if booking.missing > known { some(id) } else { none }
    })
}

fn newly_spoiled(now: Forecast, diary: Diary, estimate: Estimate, color: ColorId) -> List<Patch> {
  found = patches.of_color(now.diary, now.estimate, color)
  before = Allotment.of_box(now.diary, now.estimate, color, found).spoiled
  Allotment.of_box(diary, estimate, color, found).spoiled.filter(patch => not before.has(patch))
}

// Whether the plan would cover every unbegun motif of a color, given this much of a new lot. The
// length may be more than any skein has, so the lot isn't added to a diary.
pub fn new_lot_covers(forecast: Forecast, color: ColorId, length: Int) -> Bool {
  plan = forecast.plans[color]
  demands = plan.bookings.map(booking => booking.demand)
  var trial = Sharing(forecast.diary, forecast.estimate, color, demands, plan)
  trial.add_new_lot(length)
  wishes = wishing.find_wishes(trial)
  trial.unbegun.all(id => wishes.has(id))
}
