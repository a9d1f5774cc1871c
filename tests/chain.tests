import outline { Offset, Position }
import ./helpers { at, full_outline, max_number }

fn small_offsets() -> List<Offset> {
  var offsets = List<Offset>()
  for up in 0..=3 {
    for along in -2..=2 {
      for path in full_outline(2, 2) { offsets.push(Offset { up, along, down: path.numbers }) }
    }
  }

  offsets
}

test "chaining joins two offsets at the level where they meet" {
  first = Offset { up: 1, along: 2, down: [3, 4] }
  expect first.then(Offset { up: 1, along: 1 }) == Offset { up: 1, along: 2, down: [4] }
  expect first.then(Offset { up: 2, along: 1, down: [9] }) == Offset { up: 1, along: 3, down: [9] }
  expect first.then(Offset { up: 3, along: 1 }) == Offset { up: 2, along: 1 }
}

test "a chain that can't be taken from anywhere is refused" {
  expect Offset { down: [2] }.then(Offset { along: -2 }) fails :before_first_sibling
  expect Offset { down: [2] }.then(Offset { along: max_number }) fails :too_large
  expect Offset { along: max_number }.then(Offset { along: 1 }) fails :too_large
  expect Offset { along: -max_number }.then(Offset { along: -2 }) fails :before_first_sibling
  expect Offset { up: 1 << 56 }.then(Offset { up: 1 }) fails :above_root
}

test "a chain keeps only the net move" {
  expect at("1").plus(Offset { along: -5 }.then(Offset { along: 5 })) == at("1")
  expect at("3.1").plus(Offset { along: -5 }.then(Offset { up: 1 })) == at("3")
  expect at(".").plus(Offset { along: 1 }.then(Offset { along: -1 })) == at(".")
}

test "a chain that climbs above the root is refused, even if it comes back down" {
  expect at("3").plus(Offset { up: 2 }.then(Offset { down: [1, 3] })) fails :above_root
}

test "grouping can decide whether a chain with an impossible step is refused" {
  (first_child, back, on) = (Offset { down: [1] }, Offset { along: -1 }, Offset { along: 1 })
  expect first_child.then(back) fails :before_first_sibling
  expect first_child.then(back.then(on)) == first_child
}

fn try_plus(start: Position, offset: Offset) -> Position? {
  start.plus(offset) catch _ { none }
}

test "a chain agrees with its steps, for every pair of small offsets" {
  start = at(each(".", "2", "3.1", "1.2.3"))
  offsets = small_offsets()
  for first in offsets {
    middle = try_plus(start, first) else continue
    for second in offsets {
      chained: Position? = start.plus(first.then(second)) catch _ { none }
      expect chained == try_plus(middle, second)
    }
  }
}

test "subtracting an offset leaves the rest of the way" {
  whole = Offset { up: 1, along: 3, down: [2] }
  expect whole.minus(Offset { up: 1, along: 1 }) == Offset { along: 2, down: [2] }
  expect whole.minus(Offset { down: [7] }) == Offset { up: 2, along: 3, down: [2] }
  expect whole.minus(Offset { ..whole, down: [5] }) == Offset { along: -3 }
  expect whole.minus(whole) == Offset {}
  expect whole.minus(Offset { up: 2 }) is none
  expect Offset { along: max_number }.minus(Offset { along: -1 }) is none
}

test "subtracting an offset doesn't climb a path only to come down it again" {
  first = Offset { up: 1, along: 2, down: [3, 4, 5] }
  expect first.minus(first) == Offset {}
  expect Offset { ..first, down: [3, 4, 7] }.minus(first) == Offset { along: 2 }
}

test "subtracting undoes chaining" (first: Offset, second: Offset) {
  whole = first.then(second) catch _ { return }
  expect whole.minus(first) is some(rest) and first.then(rest) == whole and rest.up <= second.up
}
