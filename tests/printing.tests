// Reads what the package prints as a person with the README would, and checks that the text means
// what the value does. The readers call nothing in the package.
import outline { Number, Offset, Position, Span }
import ./helpers { full_outline, max_number, small_spans }

fn read_numbers(text: Str) -> List<Number> {
  if text == "." { return [] }
  text.split('.').map(digits => read_number(digits) else panic("{text} isn't a plain position"))
}

// Nothing should be printed with a sign or a leading zero.
fn read_number(digits: Str) -> Number? {
  number = try digits.to_int()
  if "{number}" == digits { Number.of(number) } else { none }
}

// Whether a run's text names the item with these numbers.
fn names(text: Str, item: [Number]) -> Bool {
  if text == "everything" { return true }
  if text.strip_suffix(" (heading)") is some(heading) { return item == read_numbers(heading) }

  (before_dash, after_dash) = text.cut('-')
  first = read_numbers(before_dash)
  last_text = after_dash else return item.starts_with(first)

  level = first.size - 1
  parent = first[..level]
  var last_number = max_number
  if not last_text.is_empty() {
    last = read_numbers(last_text)
    expect last.size == first.size and last.starts_with(parent) and last[level] > first[level]
    last_number = last[level]
  }

  item.size > level and item.starts_with(parent) and first[level] <= item[level] <= last_number
}

fn expect_texts_name_the_span(span: Span, positions: [Position]) {
  runs = span.runs()
  texts = runs.map(run => "{run}")
  for position in positions {
    named = texts.map(text => names(text, position.numbers))
    expect named == runs.map(run => run.contains(position))
    expect named.count(is_named => is_named) == if span.contains(position) { 1 } else { 0 }
  }
}

test "the printed runs of every small span name its positions once each, and no others" {
  positions = full_outline(4, 4)
  for span in small_spans(3, 3) { expect_texts_name_the_span(span, positions) }
}

// The positions on both sides of each edge that a run could have on the way to this one.
fn surroundings(position: Position) -> List<Position> {
  var items: List<Position> = [Position.root()]
  for level, number in position.numbers {
    parent = Position { numbers: position.numbers[..level] }
    items.extend([parent.child(1), parent.child(number), parent.child(max_number)])
    if number > 1 { items.push(parent.child(number - 1)) }
    if number < max_number { items.push(parent.child(number + 1)) }
  }

  items + items.map(item => item.child(1)) + items.map(item => item.child(max_number))
}

type ShortPath = List<Number> where it.size <= 6

test "the printed runs of a drawn span do too" (trunk: ShortPath, a: ShortPath, b: ShortPath) {
  first = Position { numbers: trunk + min(a, b) }
  last = Position { numbers: trunk + max(a, b) }
  positions = surroundings(first) + surroundings(last)
  expect_texts_name_the_span(Span.through(first, last), positions)
  if first != last {
    expect_texts_name_the_span(Span.until(first, last), positions)
  }
}

test "a span's text names its start and its end" (a: Position, b: Position) {
  span = Span.through(min(a, b), each(max(a, b), Position.root()))
  expect "{span}".cut_text(" until ") is (start, some(end))
    and read_numbers(start) == span.start.numbers
    and if span.end is some(limit) { read_numbers(end) == limit.numbers } else { end == "the end" }
}

fn read_offset(text: Str) -> Offset? {
  var offset = Offset {}
  if text == "stay" { return offset }
  for leg in text.split_text(", ") {
    match leg.cut(' ') {
      ("up", some(levels)) => offset.up = try read_number(levels)
      ("along", some(siblings)) => offset.along = try siblings.to_int()
      ("down", some(path)) => offset.down = read_numbers(path)
      else => return none
    }
  }

  offset
}

test "an offset's text names all of its legs" (offset: Offset) {
  expect read_offset("{offset}") == offset
}
