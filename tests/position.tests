import json
import outline { Position }
import ./helpers { at, full_outline, max_number }

test "a position is read from its dotted numbers" {
  expect at("3.2.1").numbers == [3, 2, 1]
  expect at(".") == Position.root()
  expect at("1.{max_number}").numbers == [1, max_number]
}

test "a trailing dot and leading zeros change nothing" {
  expect at(each("3.2.", "3.02", "003.2")) == at("3.2")
}

test "a bad position is refused with the level that's wrong" {
  expect Position.parse(
    each("", "..", ".1", "a", "-1", "+1", " 1", "1 ", "1,2", "٣")
  ) fails :not_a_number(1)

  expect Position.parse(each("1..2", "1..", "1.x", "1.-2")) fails :not_a_number(2)
  expect Position.parse("1.2.0") fails :zero(3)
  expect Position.parse("1.9223372036854775808") fails :too_large(2)
}

test "a position reads back from its text" (position: Position) {
  expect Position.parse("{position}") == position
}

test "a position is a string in JSON" {
  expect json.encode([at("3.10"), at(".")]) == `["3.10","."]`
  expect json.try_decode<Position>(`"3.10"`) == at("3.10")
  expect json.try_decode<Position>(`"3.0"`) is none
}

test "a JSON number is refused, since 3.10 may have become 3.1 on its way" {
  expect json.try_decode<Position>(each("3", "3.1", "3.10")) is none
}

test "two spellings of one key in JSON are refused, so that neither's value is lost" {
  expect json.try_decode<Map<Position, Int>>(`{"3.2":1,"3.20":2}`)?.size == 2
  expect json.try_decode<Map<Position, Int>>(`{"3.2":1,"3.02":2}`) is none
}

test "a position is the same key of a Map however it was spelled" {
  var citations = Map<Position, Int>()
  for text in ["3.2", "3.20", "3.02.", "32", "."] { citations.increment(at(text)) }
  expect json.encode(citations) == `{"3.2":2,"3.20":1,"32":1,".":1}`
}

test "positions sort in reading order" {
  positions = full_outline(11, 3)
  expect positions.reversed().sorted() == positions
  expect at("1.9") < at("1.9.1") < at("1.10") < at("2")
}

test "a position knows its parent and the branches that it's in" {
  expect at("3.2").parent() == at("3") and at("3").parent() == at(".")
  expect at(".").parent() is none
  expect at("3.2").is_in_branch(at(each(".", "3", "3.2")))
  expect not at("3.21").is_in_branch(at(each("2", "3.2", "3.21.1")))
}
