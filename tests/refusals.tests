// What a user is told. Each refusal comes from a real call, so its words are checked together with
// its cause.
import json
import outline { Edit, Offset, Position, rebase, renumber }
import ./helpers { at, insert, max_number, through, until }

fn parse_refusal(text: Str) -> Text {
  _ = Position.parse(text) catch e { return "{e}" }
  "accepted"
}

test parse_refusal {
  ""                      => "level 1 of the position isn't a number"
  "7.8.x"                 => "level 3 of the position isn't a number"
  "0"                     => "level 1 of the position is 0, but the first sibling is 1"
  "7.00.x"                => "level 2 of the position is 0, but the first sibling is 1"
  "9223372036854775808"   => "level 1 of the position is over 9223372036854775807"
  "7.9223372036854775808" => "level 2 of the position is over 9223372036854775807"
}

fn offset_refusal(offset: Offset) -> Text {
  _ = at("3.2").plus(offset) catch e { return "{e}" }
  "accepted"
}

test "a refused offset says which edge of the outline it crosses" {
  expect offset_refusal(Offset { up: 3 }) == "the offset climbs above the root"
  expect offset_refusal(Offset { along: -2 }) == "the offset goes before the first sibling"
  expect offset_refusal(Offset { up: 2, along: 1 })
    == "the offset moves along from the root, which has no siblings"

  expect offset_refusal(Offset { along: max_number })
    == "the offset goes past sibling 9223372036854775807"
}

test "a refused rebase names the first reference that's outside the branch" {
  expect rebase([at("3.2.4"), at("3.21"), at("1")], at("3.2"), at("7")) fails refusal
    and "{refusal}" == "3.21 is outside the branch that's being rebased"
}

test "a refused span names its start" {
  words = "the span is over before it reaches its start, 3.1"
  expect through("3.1", "2.9") fails refusal and "{refusal}" == words
  expect until("3.1", "2.9") fails refusal and "{refusal}" == words
}

test "a bad position in JSON is refused with its place and an example" {
  expect json.decode<List<Position>>(`["3.2","3.0"]`) fails refusal
    and "{refusal}" == `"[1]": must be a position such as 3.2.1`
}

fn move_refusal(first: Str, before: Str, count: Int) -> Text {
  _ = Edit.move(at(first), at(before), count) catch e { return "{e}" }
  "accepted"
}

test move_refusal {
  ".", "5", 1            => "the edit names the root, which has no siblings"
  "3.2", "5", 0          => "the edit's count is below 1"
  "3.2", "5", max_number => "the edit's own items would go past sibling 9223372036854775807"
  "3.2", "3.3", 2        => "the edit moves items in among themselves or their descendants"
}

test "a refused renumbering names the reference and the edit" {
  expect renumber([at("4"), at("3.9223372036854775807")], [insert("3.1")]) fails refusal
    and "{refusal}" == "3.9223372036854775807 would go past sibling 9223372036854775807 at edit 1"
}

test "a span that's too large to renumber is named, along with the edit" {
  expect through("3.2", "4").renumbered([insert("3.1", max_number)]) fails refusal
    and "{refusal}" == "the span 3.2 until 5 would go past sibling 9223372036854775807 at edit 1"
}
