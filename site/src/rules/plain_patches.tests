// The plain model of patches, from the owner's words. It takes only lengths and progress from the
// forecast.
import ./forecast { Forecast }
import ./units { ColorId, LotId, MotifId }

pub fn wanted(forecast: Forecast, color: ColorId) -> List<MotifId> {
  diary = forecast.diary
  diary.motifs
    .filter(
      (_, it) => it.color == color
        and not it.is_dropped
        and not diary.commissions[it.commission].is_put_away
    )
    .keys()
}

pub fn need(forecast: Forecast, id: MotifId) -> Int {
  forecast.estimate.need(id, forecast.diary.motifs[id])
}

pub fn lacks(forecast: Forecast, id: MotifId) -> Int {
  match forecast.standing(id) {
    :stranded(_, length) | :uncovered(length) => length
    else => 0
  }
}

pub fn sewn_in(forecast: Forecast, id: MotifId) -> LotId? {
  forecast.estimate.tally.progress.lot(id)
}

pub fn lots_sewn(forecast: Forecast, patch: [MotifId]) -> Set<LotId> {
  Set.of(patch.filter_map(id => sewn_in(forecast, id)))
}

pub fn in_box(forecast: Forecast, lot: LotId) -> Int {
  forecast.diary.skeins.filter((_, it) => it.lot == lot).keys().sum(id => Int(forecast.left(id)))
}

// It's negative if a begun motif is short.
pub fn after_begun(forecast: Forecast, lot: LotId) -> Int {
  motifs = wanted(forecast, forecast.diary.lots[lot].color)
  in_box(forecast, lot)
    - motifs.filter(id => sewn_in(forecast, id) == lot).sum(id => need(forecast, id))
}

pub fn unbegun_need(forecast: Forecast, patch: [MotifId]) -> Int {
  patch.filter(id => sewn_in(forecast, id) is none).sum(id => need(forecast, id))
}

fn are_neighbors(forecast: Forecast, a: MotifId, b: MotifId) -> Bool {
  (one, other) = (forecast.diary.motifs[a], forecast.diary.motifs[b])
  reach = one.spot.radius + other.spot.radius + 12
  one.commission == other.commission
    and (forecast.done(a) < one.stitches or forecast.done(b) < other.stitches)
    and (one.spot.x - other.spot.x).pow(2) + (one.spot.y - other.spot.y).pow(2) < reach.pow(2)
}

pub fn all_patches(forecast: Forecast, color: ColorId) -> List<List<MotifId>> {
  var rest = wanted(forecast, color), found = List<List<MotifId>>()
  while rest.pop() is some(seed) {
    var patch: List<MotifId> = [seed]
    while rest.find_where(id => patch.any(it => are_neighbors(forecast, id, it))) is some(at) {
      patch.push(rest.remove(at))
    }

    found.push(patch.sorted_by(id => Int(id)))
  }

  oldest_first(found)
}

pub fn oldest_first(patches: [List<MotifId>]) -> List<List<MotifId>> {
  patches.sorted_by(patch => Int(patch[0]))
}

pub fn spoiled(forecast: Forecast, color: ColorId) -> List<List<MotifId>> {
  all_patches(forecast, color).filter(patch => lots_sewn(forecast, patch).size > 1)
}

// The patches that the second purchase names.
pub fn spoiled_or_passed_over(forecast: Forecast, color: ColorId) -> List<List<MotifId>> {
  diary = forecast.diary
  var named = spoiled(forecast, color)
  for lot, _ in diary.lots.filter((_, it) => it.color == color) {
    var room = max(0, after_begun(forecast, lot))
    tied = all_patches(forecast, color).filter(it => lots_sewn(forecast, it) == Set.of([lot]))
    for patch in tied.sorted_by(
      it => (
        diary.commissions[diary.motifs[it[0]].commission].due,
        -unbegun_need(forecast, it),
        Int(it[0]),
      )
    ) {
      length = unbegun_need(forecast, patch)
      if length <= room { room -= length } else { named.push(patch) }
    }
  }

  oldest_first(named)
}

// Whether each of these patches is in one lot, if the unbegun motifs get the lots that are
// numbered. One that gets 0 has to wait.
pub fn are_whole(
  forecast: Forecast,
  patches: [List<MotifId>],
  unbegun: [MotifId],
  lots: [Int],
) -> Bool {
  patches.all(patch => {
    used = patch.map(id => if unbegun.find(id) is some(at) {
      LotId(lots[at])
    } else {
      sewn_in(forecast, id) else panic("it's begun")
    })

    used.all(lot => lot == used[0] and lot != LotId(0))
  })
}

pub fn all_but(forecast: Forecast, color: ColorId, named: [List<MotifId>]) -> List<List<MotifId>> {
  all_patches(forecast, color).filter(patch => not named.has(patch))
}
