// Divides what a plan promises from one skein among the commissions.
import ./diary { Diary }
import ./plan { Booking, Plan }
import ./units { CommissionId }

// `at` is the skein's place in the plan. The commission that's due soonest comes first.
pub fn of_skein(diary: Diary, plan: Plan, at: Size) -> List<(CommissionId, Int)> {
  proved require at < plan.stock.size
  proved require every booking in plan.bookings {
    diary.motifs.get(booking.demand.motif) is some(motif)
      and diary.commissions.has(motif.commission)
  }

  claim result.sum(promise => promise.1) + plan.stock[at].free == plan.stock[at].left
  claim result.all_distinct(promise => promise.0)
  claim every (commission, length) in result {
    length > 0 and length == share(diary, plan, at, commission)
  }

  queue = diary.queue()
  proof shares_add_up(diary, plan, at, queue)
  var promises = List<(CommissionId, Int)>()
  for place, commission in queue {
    invariant promises.sum(promise => promise.1)
      == queue[..place].sum(it => share(diary, plan, at, it))
    invariant every promise in promises { queue[..place].has(promise.0) }

    length = promised_to(diary, plan, at, commission)
    if length > 0 { promises.push((commission, length)) }
  }

  promises
}

fn promised_to(diary: Diary, plan: Plan, at: Size, commission: CommissionId) -> Int {
  proved require at < plan.stock.size
  proved require every booking in plan.bookings { diary.motifs.has(booking.demand.motif) }
  claim result == share(diary, plan, at, commission) and result >= 0

  plan.bookings
    .filter(booking => diary.motifs[booking.demand.motif].commission == commission)
    .sum(booking => Int(booking.draws[at]))
}

// What a commission's motifs are promised from the skein that's at this place in a plan.
pub spec fn share(diary: Diary, plan: Plan, at: Size, commission: CommissionId) -> Int {
  plan.bookings.sum(booking => drawn_for(diary, booking, at, commission))
}

spec fn drawn_for(diary: Diary, booking: Booking, at: Size, commission: CommissionId) -> Int {
  if diary.motifs.get(booking.demand.motif)?.commission == commission {
    booking.draws.get(at) else 0
  } else {
    0
  }
}

proof fn shares_add_up(diary: Diary, plan: Plan, at: Size, queue: [CommissionId]) {
  require at < plan.stock.size and queue.all_distinct(id => id)
  require every booking in plan.bookings {
    diary.motifs.get(booking.demand.motif) is some(motif) and queue.has(motif.commission)
  }

  claim queue.sum(commission => share(diary, plan, at, commission))
    == plan.bookings.sum(booking => Int(booking.draws[at]))

  sum_by_rows_or_columns(
    plan.bookings,
    queue,
    (booking, commission) => drawn_for(diary, booking, at, commission),
    booking => Int(booking.draws[at]),
    commission => share(diary, plan, at, commission),
  )
}
