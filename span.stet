// Spans, which are unbroken passages in reading order.

part of outline

// The positions from `start` up to `end`, which is the first one that's left out. With no end, it
// goes on to the end of the outline. Two spans are equal if they contain the same positions.
pub type Span { pub readonly start: Position, pub readonly end: Position? }
  // A span is never empty.
  claim is_before_end(@start, @end)

Span is Equal

pub Span is Shown {
  fn text(self) -> Text {
    if @end is some(end) { "{@start} until {end}" } else { "{@start} until the end" }
  }
}

pub data EmptySpan { start: Position }

pub EmptySpan is Shown {
  fn text(self) -> Text { "the span is over before it reaches its start, {@start}" }
}

// The span from `first` to the end of `last`'s branch. So 2 through 3 contains 3.7, and 3.2 through
// 3 is the rest of 3.
pub fn Span.through(first: Position, last: Position) -> Span fails EmptySpan {
  claim succeeds == (first <= last or first.is_in_branch(last))
  claim if fails refusal { refusal.start == first }
  claim if succeeds {
    every position: Position {
      result.contains(position)
        == (first <= position and (position <= last or position.is_in_branch(last)))
    }
  }

  Span.of(first, last.after_branch()) else fail EmptySpan { start: first }
}

// The span from `start` that stops just short of `end`.
pub fn Span.until(start: Position, end: Position) -> Span fails EmptySpan {
  claim succeeds == (start < end)
  claim if fails refusal { refusal.start == start }
  claim if succeeds {
    every position: Position { result.contains(position) == (start <= position < end) }
  }

  Span.of(start, end) else fail EmptySpan { start }
}

// The span of `top` and all of its descendants.
pub fn Span.branch(top: Position) -> Span {
  claim every position: Position { result.contains(position) == position.is_in_branch(top) }

  Span { start: top, end: top.after_branch() }
}

// Returns none if the span would be empty.
fn Span.of(start: Position, end: Position?) -> Span? {
  if is_before_end(start, end) { Span { start, end } } else { none }
}

pub fn Span.contains(self, position: Position) -> Bool {
  @start <= position and is_before_end(position, @end)
}

fn is_before_end(position: Position, end: Position?) -> Bool {
  end is not some(limit) or position < limit
}

// Returns the first position after this one's branch, or none if the branch ends the outline.
// That's the next sibling, unless this has the largest number that there is, and so ends its parent
// too.
fn Position.after_branch(self) -> Position? {
  claim every position: Position {
    is_before_end(position, result) == (position < self or position.is_in_branch(self))
  }

  level = try @numbers.find_last_where(number => number < Int.max_value())
  Position { numbers: @numbers[..level] }.child(@numbers[level] + 1)
}
