// The plain model of which commissions are counted, from the owner's words.
import ./forecast { Forecast }
import ./plain_patches {
  after_begun, all_but, lots_sewn, need, sewn_in, spoiled_or_passed_over, unbegun_need,
}
import ./plain_shopping { can_all_go_in, lots_of }
import ./units { ColorId, MotifId }

// `aside` are the motifs of spoiled patches that get thread in their commission's turn, and
// `left_out` are those that don't.
pub data Counted {
  patches: List<List<MotifId>> = [],
  aside: List<MotifId> = [],
  left_out: List<MotifId> = [],
}

fn can_keep(forecast: Forecast, color: ColorId, counted: Counted) -> Bool {
  rooms = lots_of(forecast, color).map(lot => {
    tied = counted.patches.filter(patch => lots_sewn(forecast, patch).has(lot))
    max(0, after_begun(forecast, lot)) - tied.sum(patch => unbegun_need(forecast, patch))
  })

  free = counted.patches.filter(patch => lots_sewn(forecast, patch).is_empty())
  needs = free.map(it => unbegun_need(forecast, it)) + counted.aside.map(id => need(forecast, id))
  rooms.all(room => room >= 0) and can_all_go_in(needs.sorted().reversed(), rooms)
}

pub fn count(forecast: Forecast, color: ColorId) -> Counted {
  named = spoiled_or_passed_over(forecast, color)
  var counted = Counted {}
  for commission in forecast.diary.queue() {
    own = forecast.motifs_of(commission)
    patches = all_but(forecast, color, named).filter(patch => own.has(patch[0]))
    more = Counted { ..counted, patches: counted.patches + patches }
    if not can_keep(forecast, color, more) { break }
    counted = more
    unbegun = named.flat_map(it => it).filter(id => own.has(id) and sewn_in(forecast, id) is none)
    for id in unbegun.sorted_by(id => (need(forecast, id), Int(id))) {
      with_it = Counted { ..counted, aside: counted.aside + [id] }
      if can_keep(forecast, color, with_it) { counted = with_it } else { counted.left_out.push(id) }
    }
  }

  counted
}

pub fn is_planned_whole(forecast: Forecast, patch: [MotifId]) -> Bool {
  lot = forecast.standing(patch[0]).lot() else return false
  patch.all(id => forecast.standing(id).lot() == lot)
}
