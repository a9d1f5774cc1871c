import outline { Edit }
import ./helpers { at, delete, insert, max_number, move }

test "an edit prints its count, and its positions as they were given" {
  expect "{insert("3.2")}" == "insert 1 in front of 3.2"
  expect "{delete("3.2", 4)}" == "delete 4 from 3.2"
  expect "{move("3.2", "3.7.1", 2)}" == "move 2 from 3.2 in front of 3.7.1"
  expect "{move("3.2", each("3.2", "3.4"), 2)}" == "no change"
}

test "an edit prints dotted numbers, whichever style was read" {
  expect "{move("3.2(i)", "4(b)", 2)}" == "move 2 from 3.2.9 in front of 4.2"
}

test "an edit that names the root is refused" {
  expect Edit.insert(at(".")) fails :names_root
  expect Edit.delete(at(".")) fails :names_root
  expect Edit.move(at("."), at(each(".", "3"))) fails :names_root
  expect Edit.move(at("3"), at("."), count: each(0, 1)) fails :names_root
}

test "an edit with a count below 1 is refused" {
  count = each(0, -1, Int.min_value())
  expect Edit.insert(at("3"), count) fails :count_below_one
  expect Edit.delete(at("3"), count) fails :count_below_one
  expect Edit.move(at("3"), at(each("3", "5")), count) fails :count_below_one
}

test "an edit's items may reach the largest Int, but not pass it" {
  expect Edit.insert(at("3.1"), max_number) succeeds
  expect Edit.delete(at("3.{max_number}")) succeeds
  expect Edit.insert(at("3.2"), max_number) fails :too_large
  expect Edit.delete(at("3.{max_number}"), 2) fails :too_large
  expect Edit.move(at("3.2"), at(each("1", "3.2")), max_number) fails :too_large
}

test "a move's items have to fit where they land, once their old siblings have closed up" {
  expect Edit.move(at("3.1"), at("4.{max_number}"), count: 2) fails :too_large
  expect Edit.move(at("3.1"), at("3.{max_number}"), count: 2) succeeds
}

test "a move among its own items or their descendants is refused" {
  expect Edit.move(at("3.2"), at(each("3.3", "3.2.1", "3.3.9.9")), count: 2) fails :into_itself
  expect Edit.move(at("3.2"), at(each("3", "3.2", "3.4", "3.4.1")), count: 2) succeeds
}
