import outline { Offset, Position }
import ./helpers { at, full_outline, max_number }

test "an offset goes up, then along, then down" {
  expect at("3.2.1").plus(Offset { up: 1, along: 2, down: [5, 6] }) == at("3.4.5.6")
  expect at("3.2.1").plus(Offset { up: 2, along: -2 }) == at("1")
  expect at("3.2.1").plus(Offset { up: 3 }) == at(".")
  expect at("3.2.1").plus(Offset {}) == at("3.2.1")
}

test "an offset that leaves the outline is refused" {
  expect at("3.2").plus(Offset { up: 3, down: [1, 1, 1] }) fails :above_root
  expect at("3.2").plus(Offset { up: 2, along: each(-1, 1) }) fails :beside_root
  expect at("3.2").plus(Offset { along: each(-2, Int.min_value()) }) fails :before_first_sibling
  expect at("3.2").plus(Offset { along: max_number - 1 }) fails :too_large
  expect at("3.2").plus(Offset { along: max_number - 2 }) == at("3.{max_number}")
}

test "subtracting positions gives the most direct offset" {
  expect at("3.4.5").minus(at("3.2.1")) == Offset { up: 1, along: 2, down: [5] }
  expect at("3.1").minus(at("3.4")) == Offset { along: -3 }
  expect at("3").minus(at("3.2.1")) == Offset { up: 2 }
  expect at("3.2.1").minus(at("3")) == Offset { down: [2, 1] }
  expect at("3").minus(at("3")) == Offset {}
  expect at("1").minus(at("{max_number}")) == Offset { along: 1 - max_number }
}

test "adding the difference gives the second position" (first: Position, second: Position) {
  expect first.plus(second.minus(first)) == second
}

test "adding the difference works between any two items of a small outline" {
  positions = full_outline(3, 3)
  for first in positions {
    for second in positions { expect first.plus(second.minus(first)) == second }
  }
}

test "an offset prints the legs that it has" {
  expect "{Offset { up: 1, along: -2, down: [4, 1] }}" == "up 1, along -2, down 4.1"
  expect "{Offset { along: 3 }}" == "along 3"
  expect "{Offset {}}" == "stay"
}
