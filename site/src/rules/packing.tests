import random

fn packed(sizes: [Size], rooms: [Size]) -> Int {
  var loads = List.filled(rooms.size, 0)
  for item, place in pack(sizes, rooms) {
    if place is some(room) { loads[room] += sizes[item] }
  }

  expect every room, load in loads { load <= rooms[room] }
  loads.sum()
}

// The plain model, which tries the first item in each room and in none.
fn most_that_fits(sizes: [Size], rooms: [Size]) -> Int {
  size = sizes.first() else return 0
  var most = most_that_fits(sizes[1..], rooms)
  for at, room in rooms {
    if size > room { continue }
    var smaller: List<Size> = copy rooms
    smaller[at] -= size
    most = max(most, size + most_that_fits(sizes[1..], smaller))
  }

  most
}

test packed {
  [], [5]                     => 0
  [5], []                     => 0
  [5], [4, 0]                 => 0
  [5, 4, 3], [7]              => 7
  [6, 5, 4, 3, 2], [9, 1, 11] => 20
}

test "up to twelve items, no packing holds more" {
  var rng = random.new(each(0..195))
  sizes = List.filled_by(rng.below(13), _ => Size(1 + rng.below(60)))
  rooms = List.filled_by(rng.below(5), _ => Size(rng.below(90)))
  expect packed(sizes, rooms) == most_that_fits(sizes, rooms)
}

// Cuts each room into pieces, so that it's known that they can all be put back.
fn cut(rooms: [Size], pieces: Int, edit rng: random.Rng) -> List<Size> {
  var sizes: List<Size> = copy rooms
  while sizes.size < pieces {
    at = rng.below(sizes.size)
    if sizes[at] < 1000 { continue }
    piece = 100 + rng.below(sizes[at] - 200)
    sizes[at] -= piece
    sizes.push(piece)
  }

  rng.shuffle(edit sizes)
  sizes
}

test "twelve items that exactly fill their rooms all go in" {
  var rng = random.new(each(0..60))
  rooms = List.filled_by(1 + rng.below(8), _ => Size(12_000 + rng.below(20_000)))
  expect packed(cut(rooms, 12, edit rng), rooms) == rooms.sum()
}

test "with sixty items, it holds within a hundredth of the most that could fit" {
  var rng = random.new(each(0..60))
  rooms = List.filled_by(1 + rng.below(4), _ => Size(60_000 + rng.below(60_000)))
  sizes = List.filled_by(60, _ => Size(2000 + rng.below(12_000)))
  expect packed(sizes, rooms) * 100 > min(rooms.sum(), sizes.sum()) * 99
}
