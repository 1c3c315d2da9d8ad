// A diary, with all that follows from it. This is what the page draws.
import ./diary { Diary }
import ./estimate { Estimate }
import ./history
import ./plan { Booking, Plan }
import ./planning
import ./shares
import ./tally { Tally }
import ./units { ColorId, CommissionId, Length, LotId, MotifId, SkeinId, Stitch, StitchCount }
import ./usage { SkeinState }

pub type Forecast {
  pub readonly diary: Diary,
  pub readonly estimate: Estimate,
  pub readonly plans: Map<ColorId, Plan>,
}
  claim Estimate.of(@diary) returns estimate and identical(@estimate, estimate)
  claim history.is_possible(@diary)
  claim tally.follows(@estimate.tally.progress, @diary, @diary.entries)
  claim tally.usage_follows(@estimate.tally.usage, @diary.skeins, @diary.entries)
  claim every id, motif in @diary.motifs { @estimate.tally.progress.done(id) <= motif.stitches }
  claim every color, _ in @diary.colors { @plans.has(color) }
  claim every color, plan in @plans {
    planning.lists_the_skeins(@diary, @estimate, color, plan.stock)
      and planning.lists_the_motifs(
        @diary,
        @estimate,
        color,
        plan.bookings.map(booking => booking.demand),
      )
  }

pub type Standing =
  | finished(LotId)
  | under_way(LotId)
  | planned(LotId)
  | stranded(lot: LotId, missing: Int)  // It's begun, and its lot is too short to finish it.
  | uncovered(need: Int)                // It isn't begun, and no one lot has enough for it.
  | put_away(LotId?)

pub fn Forecast.of(diary: Diary) -> Forecast {
  claim succeeds == (Tally.of(diary) succeeds)
  claim if succeeds { identical(result.diary, diary) }

  estimate = Estimate.of(diary)
  var plans = Map<ColorId, Plan>()
  for color, _ in diary.colors { plans[color] = planning.plan_color(diary, estimate, color) }

  Forecast { diary, estimate, plans }
}

pub fn Forecast.done(self, motif: MotifId) -> Int { @estimate.tally.progress.done(motif) }

pub fn Forecast.standing(self, id: MotifId) -> Standing {
  require @diary.motifs.has(id)
  claim never panics
  claim is_true_of(self, id, result)

  // A motif is never shown in another lot than the one that it's begun in or promised from.
  claim if @estimate.tally.progress.lot(id) is some(lot) { result.lot() == lot }
  spec bookings = @plans[@diary.motifs[id].color].bookings
  claim every booking in bookings { booking.demand.motif != id or result.lot() == booking.lot }

  // It's shown as short just when some of its thread is missing.
  claim result.is_short() == bookings.any(it => it.demand.motif == id and it.missing > 0)

  motif = @diary.motifs[id]
  begun_in = @estimate.tally.progress.lot(id)
  if begun_in is some(lot) and @done(id) == motif.stitches { return :finished(lot) }
  if not @diary.is_wanted(motif) { return :put_away(begun_in) }
  standing_of(
    @plans[motif.color].bookings.first_where(booking => booking.demand.motif == id)
      else panic("every unfinished motif is booked")
  )
}

// What each standing tells her, in terms of the cloth and the plan.
spec fn is_true_of(forecast: Forecast, id: MotifId, standing: Standing) -> Bool {
  motif = forecast.diary.motifs.get(id) else return false
  progress = forecast.estimate.tally.progress
  begun_in = progress.lot(id)
  is_finished = progress.done(id) == motif.stitches
  needs_thread = planning.needs_thread(forecast.diary, forecast.estimate, id, motif)
  plan = forecast.plans.get(motif.color) else return false
  match standing {
    :finished(lot) => is_finished and begun_in == lot
    :put_away(lot) => not is_finished and not needs_thread and begun_in == lot
    :under_way(lot) => needs_thread and begun_in == lot and is_booked(plan, id, lot, 0)
    :planned(lot) => needs_thread and begun_in is none and is_booked(plan, id, lot, 0)
    :stranded(lot, missing) =>
      needs_thread and begun_in == lot and missing > 0 and is_booked(plan, id, lot, missing)
    :uncovered(need) => needs_thread
      and begun_in is none
      and need > 0
      and need == forecast.estimate.need(id, motif)
      and is_booked(plan, id, none, need)
  }
}

spec fn is_booked(plan: Plan, id: MotifId, lot: LotId?, missing: Int) -> Bool {
  plan.bookings.any(it => it.demand.motif == id and it.lot == lot and it.missing == missing)
}

fn standing_of(booking: Booking) -> Standing {
  claim if booking.missing > 0 { result.is_short() }
  claim result.lot() == booking.lot
  claim match result {
    :under_way(lot) =>
      booking.lot == lot and booking.missing == 0 and booking.demand.begun_in is not none
    :planned(lot) => booking.lot == lot and booking.missing == 0 and booking.demand.begun_in is none
    :stranded(lot, missing) => booking.lot == lot and missing == booking.missing and missing > 0
    :uncovered(need) => booking.lot is none and need == booking.missing
    :finished(_) | :put_away(_) => false
  }

  lot = booking.lot else return :uncovered(booking.missing)
  if booking.missing > 0 { return :stranded(lot, booking.missing) }
  if booking.demand.begun_in is none { :planned(lot) } else { :under_way(lot) }
}

pub fn Standing.lot(self) -> LotId? {
  match self {
    :finished(lot) | :under_way(lot) | :planned(lot) | :stranded(lot, _) => lot
    :put_away(lot) => lot
    :uncovered(_) => none
  }
}

pub fn Standing.is_short(self) -> Bool { self is :stranded(_, _) | :uncovered(_) }

pub fn Standing.missing(self) -> Int {
  if self is :stranded(_, length) | :uncovered(length) { length } else { 0 }
}

// The motifs that a commission's design has now.
pub fn Forecast.motifs_of(self, commission: CommissionId) -> List<MotifId> {
  @diary.motifs.filter((_, motif) => motif.commission == commission and not motif.is_dropped).keys()
}

// This rounds down, so that 100 means finished.
pub fn Forecast.percent_done(self, commission: CommissionId) -> Int {
  motifs = @motifs_of(commission)
  if motifs.is_empty() { return 0 }
  motifs.sum(id => @done(id)) * 100 / motifs.sum(id => Int(@diary.motifs[id].stitches))
}

pub fn Forecast.left(self, skein: SkeinId) -> Length {
  // A sealed skein is whole. An open one has its last known length, less what the stitches since
  // then take at the learned rates, whether or not they were unpicked.
  claim result == match history.known_length(@diary.skeins, @diary.entries, skein) {
    none => Int(@diary.skeins[skein].length)
    some(known) => {
      used = Stitch.all.sum(
        kind => history.work_since(@diary.entries, skein, kind) * @estimate.rates.of(kind).rate
      )
      max(0, known - used.ceil_div(1000))
    }
  }

  // It's never longer than when it was bought.
  claim result <= @diary.skeins[skein].length

  proof history.never_grows(@diary.skeins, @diary.entries, skein)
  @estimate.left(skein, @diary.skeins[skein])
}

pub fn Forecast.skeins_of(self, color: ColorId, state: SkeinState) -> List<SkeinId> {
  claim every id in result {
    @diary.skeins.get(id) is some(skein)
      and @diary.color_of(skein) == color
      and @estimate.tally.usage.state(id) == state
  }

  claim every id, skein in @diary.skeins {
    if @diary.color_of(skein) == color and @estimate.tally.usage.state(id) == state {
      result.has(id)
    }
  }

  claim result.all_distinct(id => id)

  @plans[color].stock.map(skein => skein.id).filter(id => @estimate.tally.usage.state(id) == state)
}

pub fn Forecast.lot_of(self, skein: SkeinId) -> LotId { @diary.skeins[skein].lot }

// How much of a skein is promised to each commission that has any, earliest due first.
pub fn Forecast.promises(self, skein: SkeinId) -> List<(CommissionId, Int)> {
  // No skein is shown as promised beyond its remaining length, to all the commissions together.
  claim result.sum(promise => promise.1) <= @left(skein)

  // Each commission is shown once with all that the plan gives it, and the rest is unpromised.
  claim result.all_distinct(promise => promise.0)
  claim every _, plan in @plans {
    every at, listed in plan.stock {
      if listed.id == skein {
        result.sum(promise => promise.1) + listed.free == @left(skein)
          and every (commission, length) in result {
            length > 0 and length == shares.share(@diary, plan, at, commission)
          }
      }
    }
  }

  plan = @plans[@diary.lots[@lot_of(skein)].color]
  at = plan.stock.find_where(listed => listed.id == skein) else panic("every skein is in a plan")
  shares.of_skein(@diary, plan, at)
}

// Unpicked stitches reduce progress without returning thread.
pub proof fn unpicking_returns_no_thread(
  was: Forecast,
  motif: MotifId,
  count: StitchCount,
  now: Forecast,
) {
  require history.logs(was.diary, :unpicked(motif, count), now.diary)

  // This holds of every forecast, since it was made by that call.
  require Estimate.of(was.diary) returns _ and Estimate.of(now.diary) returns _
  claim now.done(motif) == was.done(motif) - count
  claim every other: MotifId { other == motif or now.done(other) == was.done(other) }
  claim identical(now.estimate.rates, was.estimate.rates)
  claim every skein, _ in was.diary.skeins { now.left(skein) == was.left(skein) }

  history.unpicking_lowers_one_count(was.diary, motif, count, now.diary)
  tally.unpicking_spends_nothing(was.diary, motif, count, now.diary)
}

// Changing a skein's lot, or joining two lots, alters no count, no remaining length, and nothing
// that's been learned.
pub proof fn changing_lots_moves_no_thread(was: Forecast, now: Forecast) {
  require history.differ_only_in_lots(was.diary, now.diary)

  // This holds of every forecast, since it was made by that call.
  require Estimate.of(was.diary) returns _ and Estimate.of(now.diary) returns _
  claim every motif: MotifId { now.done(motif) == was.done(motif) }
  claim every skein, _ in was.diary.skeins { now.left(skein) == was.left(skein) }
  claim every skein: SkeinId {
    now.estimate.tally.usage.state(skein) == was.estimate.tally.usage.state(skein)
  }

  claim identical(now.estimate.rates, was.estimate.rates)
  claim now.estimate.redo_percent == was.estimate.redo_percent

  tally.lots_spend_nothing(was.diary, now.diary)
}
