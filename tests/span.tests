import outline { EmptySpan, Span }
import ./helpers { at, max_number, through, until }

test "a span through a position takes in its whole branch" {
  span = through("1.2", "3.1")
  expect span.contains(at(each("1.2", "1.2.1", "1.900", "2", "3", "3.1", "3.1.7")))
  expect not span.contains(at(each(".", "1", "1.1.9", "3.2", "4")))
  expect span == until("1.2", "3.2")
}

test "a span through an ancestor is the rest of that ancestor" {
  expect through("3.2.1", "3") == until("3.2.1", "4")
  expect through("3.2", ".").end is none
}

test "a span can stop between a parent and its children" {
  span = until("3", "3.1")
  expect span.contains(at("3")) and not span.contains(at("3.1"))
}

test "a span with nothing in it is refused" {
  expect until("3", each("3", "2.9", ".")) fails EmptySpan { .. }
  expect through("3", each("2", "2.9")) fails EmptySpan { .. }
}

test "a branch is the span through its own top" {
  expect Span.branch(at("3.2")) == through("3.2", "3.2")
  expect Span.branch(at(".")).contains(at(each(".", "{max_number}.{max_number}")))
}

test "the branch of the largest number ends with its parent's" {
  expect Span.branch(at("1.{max_number}.{max_number}")).end == at("2")
  expect Span.branch(at("{max_number}")).end is none
}

test "spans with the same positions are equal, even if one ends at the largest number" {
  expect through("1.5", "1.{max_number}") == through("1.5", "1")
  expect through("2", "{max_number}.{max_number}") == through("2", ".")
  expect through("1.5", "1.{max_number - 1}") != through("1.5", "1")
}

test "a span prints its start and the first position that it leaves out" {
  expect "{through("1.2", "3")}" == "1.2 until 4"
  expect "{through("1.2", ".")}" == "1.2 until the end"
}
