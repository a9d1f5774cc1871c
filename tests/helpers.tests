import outline { Edit, Position, Span }

pub const max_number = Int.max_value()
pub const alphabet = "abcdefghijklmnopqrstuvwxyz"

pub fn at(text: Str) -> Position {
  Position.parse(text) catch e { panic("{text}: {e}") }
}

pub fn through(first: Str, last: Str) -> Span { Span.through(at(first), at(last)) }

pub fn until(start: Str, end: Str) -> Span { Span.until(at(start), at(end)) }

pub fn runs_text(span: Span) -> Text { span.runs().map(run => "{run}").join(", ") }

pub fn insert(before: Str, count: Int = 1) -> Edit { Edit.insert(at(before), count) }

pub fn delete(first: Str, count: Int = 1) -> Edit { Edit.delete(at(first), count) }

pub fn move(first: Str, before: Str, count: Int = 1) -> Edit {
  Edit.move(at(first), at(before), count)
}

// Spells a number below 40 by shortening a tally, and not from a table as the package does.
pub fn roman_numeral(number: Size) -> Text {
  tens_and_fives = "i".repeat(number).replace("iiiii", "v").replace("vv", "x")
  tens_and_fives.replace("viiii", "ix").replace("iiii", "iv")
}

// Lists an outline in which each item has `width` children, as a reader would meet its items.
pub fn full_outline(width: Int, depth: Int) -> List<Position> {
  var positions = List<Position>()
  add_branch(edit positions, Position.root(), width, depth)
  positions
}

fn add_branch(edit positions: List<Position>, top: Position, width: Int, depth: Int) {
  positions.push(top)
  if top.depth() == depth { return }
  for number in 1..=width { add_branch(edit positions, top.child(number), width, depth) }
}

// Finds where a span starts and ends in an outline that's listed in reading order.
pub fn find_ends(span: Span, positions: [Position]) -> (Size, Size) {
  start = positions.find(span.start) else panic("the start isn't in the outline")
  (start, positions.find_where(position => span.end == position) else positions.size)
}

// Every span whose ends are in a small outline.
pub fn small_spans(width: Int, depth: Int) -> List<Span> {
  positions = full_outline(width, depth)
  var spans = List<Span>()
  for i, start in positions {
    for end in positions[i + 1..] { spans.push(Span.until(start, end)) }
    spans.push(Span.through(start, Position.root()))
  }

  spans
}
