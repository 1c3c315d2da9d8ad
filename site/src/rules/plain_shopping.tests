// The plain model of the purchases, from the owner's words, and what has to hold once one is made.
import ./diary { Lot, Shade }
import ./edits
import ./forecast { Forecast }
import ./patches { Patch }
import ./plain_patches {
  after_begun, all_but, all_patches, lots_sewn, need, oldest_first, sewn_in, spoiled,
  spoiled_or_passed_over, unbegun_need, wanted,
}
import ./shopping { Item }
import ./units { ColorId, LotId, MotifId }

pub fn lots_of(forecast: Forecast, color: ColorId) -> List<LotId> {
  forecast.diary.lots.filter((_, it) => it.color == color).keys()
}

// What a lot has after its begun motifs, and the patches that are tied to it and aren't named.
fn room(forecast: Forecast, lot: LotId, named: [List<MotifId>]) -> Int {
  kept = all_but(forecast, forecast.diary.lots[lot].color, named)
  tied = kept.filter(patch => lots_sewn(forecast, patch).has(lot))
  after_begun(forecast, lot) - tied.sum(patch => unbegun_need(forecast, patch))
}

// The lengths that have to be found, each in any one lot.
fn loose_needs(forecast: Forecast, color: ColorId, named: [List<MotifId>]) -> List<Int> {
  patches = all_but(forecast, color, named).filter(it => lots_sewn(forecast, it).is_empty())
  motifs = named.flat_map(it => it).filter(id => sewn_in(forecast, id) is none)
  patches.map(it => unbegun_need(forecast, it)) + motifs.map(id => need(forecast, id))
}

pub fn can_all_go_in(needs: [Int], rooms: [Int]) -> Bool {
  first = needs.first() else return true
  if needs.sum() > rooms.sum() { return false }
  any at, length in rooms {
    first <= length and can_all_go_in(needs[1..], List.filled_by(rooms.size, it => {
      if it == at { length - first } else { rooms[it] }
    }))
  }
}

// Adds skeins to the last room, one at a time.
fn fewest_more(needs: [Int], rooms: [Int], sold_in: Int) -> Int {
  var skeins = 0, grown: List<Int> = copy rooms
  while not can_all_go_in(needs.sorted().reversed(), grown) {
    skeins += 1
    grown[grown.size - 1] += sold_in
  }

  skeins
}

fn first_purchase(forecast: Forecast, color: ColorId) -> List<(LotId, Int)> {
  sold_in = forecast.diary.colors[color].sold_in
  named = spoiled(forecast, color)
  var purchase = List<(LotId, Int)>(), rooms = List<Int>()
  for lot in lots_of(forecast, color) {
    var skeins = 0
    while room(forecast, lot, named) + skeins * sold_in < 0 { skeins += 1 }
    purchase.push((lot, skeins))
    rooms.push(room(forecast, lot, named) + skeins * sold_in)
  }

  if purchase.pop() is some((newest, skeins)) {
    more = fewest_more(loose_needs(forecast, color, named), rooms, sold_in)
    purchase.push((newest, skeins + more))
  }

  purchase.filter(it => it.1 > 0)
}

fn second_purchase(forecast: Forecast, color: ColorId) -> Int {
  named = spoiled_or_passed_over(forecast, color)
  rooms = lots_of(forecast, color).map(lot => max(0, room(forecast, lot, named)))
  fewest_more(
    loose_needs(forecast, color, named),
    rooms + [0],
    forecast.diary.colors[color].sold_in,
  )
}

fn motifs_of(patches: [Patch]) -> List<List<MotifId>> { oldest_first(patches.map(it => it.motifs)) }

// This tries every way to place the unbegun motifs, so there can't be many.
pub fn expect_the_fewest(forecast: Forecast, color: ColorId) {
  (first, second) = (first_purchase(forecast, color), second_purchase(forecast, color))
  items = shopping.list(forecast).filter(it => it.color == color)
  expect items.size == if first.is_empty() and second == 0 { 0 } else { 1 }
  for item in items {
    expect (item.own_lots?.skeins.map((lot, count) => (lot, Int(count))) else []) == first
    expect item.new_lot.skeins == second
  }
}

fn short_motifs(forecast: Forecast, color: ColorId) -> Set<MotifId> {
  Set.of(wanted(forecast, color).filter(id => forecast.standing(id).is_short()))
}

fn expect_only_these(forecast: Forecast, color: ColorId, short: [MotifId], named: [List<MotifId>]) {
  expect short_motifs(forecast, color) == Set.of(short)
  for patch in all_but(forecast, color, named) {
    expect Set.of(patch.map(id => forecast.standing(id).lot())).size == 1
  }
}

// Once either purchase is in the box, only the motifs that it named are short, and only the patches
// that it named change lot. A color that isn't on the list is that way already.
pub fn expect_either_purchase_to_do(forecast: Forecast, color: ColorId, shade: Shade) {
  items = shopping.list(forecast).filter(it => it.color == color)
  Item { own_lots, new_lot, .. } = items.first() else {
    expect_only_these(forecast, color, [], spoiled(forecast, color))
    return
  }

  sold_in = forecast.diary.colors[color].sold_in
  expect (own_lots is none) == lots_of(forecast, color).is_empty()
  if own_lots is some(own) {
    var diary = copy forecast.diary
    for lot, count in own.skeins { edits.add_skeins(edit diary, lot, count, sold_in) }
    expect not own.skeins.is_empty() and motifs_of(own.spoiled) == spoiled(forecast, color)
    after = Forecast.of(diary)
    expect_only_these(after, color, [], motifs_of(own.spoiled))
    expect not shopping.list(after).any(it => it.color == color)
  }

  var diary = copy forecast.diary
  if new_lot.skeins > 0 {
    edits.buy(edit diary, Lot { color, label: "New", shade }, new_lot.skeins, sold_in)
  }

  expect motifs_of(new_lot.spoiled) == spoiled_or_passed_over(forecast, color)
  expect new_lot.short.all(id => sewn_in(forecast, id) is not none)
  expect_only_these(Forecast.of(diary), color, new_lot.short, motifs_of(new_lot.spoiled))
  if new_lot.only_to_cover is some(count) {
    var covered = copy forecast.diary
    edits.buy(edit covered, Lot { color, label: "New", shade }, count, sold_in)
    expect short_motifs(Forecast.of(covered), color) == Set.of(new_lot.short)
  }
}
