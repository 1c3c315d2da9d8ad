// Fits as much as it can into several rooms, without dividing any item.

// Up to this many items, every set of them is tried.
pub const exact_items = 12

// With more, each room gets this many steps of search, so that the page never hangs.
const steps_a_room = 5000

// Gives each item the position of its room, or none if it's left out.
pub fn pack(sizes: [Size], rooms: [Size]) -> List<Size?> {
  claim result.size == sizes.size and every place in result {
    if place is some(room) { room < rooms.size }
  }

  // No room is given more than it holds.
  claim every at, room in rooms { load(sizes, result, at) <= room }

  smallest_first = positions(rooms).sorted_by(room => rooms[room])
  var places = List<Size?>.filled(sizes.size, none), spare: List<Size> = copy rooms
  for item in good_order(sizes, rooms.sorted()) {
    invariant every at, room in rooms { load(sizes, places, at) + spare[at] <= room }

    room = smallest_first.first_where(it => spare[it] >= sizes[item]) else continue
    spare[room] -= sizes[item]
    places[item] = room
  }

  places
}

spec fn load(sizes: [Size], places: [Size?], room: Size) -> Int {
  require places.size == sizes.size

  range_list(0, sizes.size).sum(item => if places[item] == room { Int(sizes[item]) } else { 0 })
}

pub fn left_out(sizes: [Size], places: [Size?]) -> Int {
  positions(sizes).filter(item => places[item] is none).sum(item => Int(sizes[item]))
}

fn positions(items: [Size]) -> List<Size> { List.filled_by(items.size, at => at) }

// The items for the first room, then those for the second, and so on. The rooms are smallest first.
fn good_order(sizes: [Size], rooms: [Size]) -> List<Size> {
  var order = List<Size>(), rest = positions(sizes).sorted_by(item => -sizes[item])
  for at, room in rooms {
    rest_sizes = rest.map(item => sizes[item])
    if rest.size <= exact_items {
      return order + best_order(rest_sizes, rooms[at..]).map(it => rest[it])
    }

    taken = fill(rest_sizes, room).map(it => rest[it])
    order.extend(taken)
    rest.retain(item => not taken.has(item))
  }

  order
}

// How far into the rooms a set of items reaches when they're put in one after another, and which of
// them goes in last. The lower the better.
data Reach { room: Size, used: Int, last: Size }
Reach is Ordered

// Each set of items is a number, with a bit for each item.
fn best_order(sizes: [Size], rooms: [Size]) -> List<Size> {
  first_rooms = sizes.map(size => rooms.partition_point(room => room < size))
  var reaches = List<Reach?>.filled(1 << sizes.size, none), best = 0, most = 0
  reaches[0] = Reach { room: 0, used: 0, last: 0 }
  for set in 0..reaches.size {
    Reach { room, used, .. } = reaches[set] else continue
    var total = 0
    for item, size in sizes {
      larger = set | (1 << item)
      if larger == set {
        total += size
        continue
      }

      reach = if used + size <= rooms[room] {
        Reach { room, used: used + size, last: item }
      } else {
        Reach { room: max(room + 1, first_rooms[item]), used: size, last: item }
      }

      if reach.room < rooms.size and reach <= (reaches[larger] else reach) {
        reaches[larger] = reach
      }
    }

    if total > most { (best, most) = (set, total) }
  }

  var order = List<Size>()
  while best != 0 {
    last = reaches[best]?.last else panic("a set that fits was reached from a smaller one")
    order.push(last)
    best -= 1 << last
  }

  order.reversed()
}

// Some items that fill one room well. It takes all that fit, and then tries others in place of the
// last that it took.
fn fill(sizes: [Size], room: Size) -> List<Size> {
  var taken = List<Size>(), spare: Int = room, next = 0
  var best = List<Size>(), least_spare: Int = room
  for _ in 0..sizes.size + steps_a_room {
    if next == sizes.size {
      last = taken.pop() else break
      spare += sizes[last]
      next = last
    } else if sizes[next] <= spare {
      taken.push(next)
      spare -= sizes[next]
      if spare < least_spare { (best, least_spare) = (copy taken, spare) }
    }

    next += 1
  }

  best
}
