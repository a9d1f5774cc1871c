// Positions, their order and their text.

part of outline

// An item's place among its siblings. The first one is 1.
pub type Number = Int where it >= 1

// The address of an item, with one number for each level. The root, which is the parent of the
// top-level items, has no numbers.
pub data Position { numbers: List<Number> }

// Comparing the numbers from left to right gives reading order.
Position is Ordered

pub fn Position.root() -> Position { Position { numbers: [] } }

// The number of levels below the root, which is 3 for 3.2.1.
pub fn Position.depth(self) -> Size { @numbers.size }

// Returns none for the root.
pub fn Position.parent(self) -> Position? {
  claim (result is none) == @numbers.is_empty()
  claim if result is some(parent) { parent.numbers == @numbers[..@depth() - 1] }

  if @numbers.is_empty() { return none }
  Position { numbers: @numbers[..@depth() - 1] }
}

pub fn Position.child(self, number: Number) -> Position {
  claim result.numbers == @numbers + [number]

  Position { numbers: @numbers + [number] }
}

// Whether this is `top` itself or one of its descendants.
pub fn Position.is_in_branch(self, top: Position) -> Bool { @numbers.starts_with(top.numbers) }

// Each case holds the level of the first bad number, where the leftmost is level 1.
pub type ParseError = not_a_number(Int) | zero(Int) | too_large(Int)

pub ParseError is Shown {
  fn text(self) -> Text {
    match self {
      :not_a_number(level) => "level {level} of the position isn't a number"
      :zero(level) => "level {level} of the position is 0, but the first sibling is 1"
      :too_large(level) => "level {level} of the position is over {Int.max_value()}"
    }
  }
}

// Reads a position such as "3.2.1". Documents also write "3.2." and "3.02", which both mean 3.2.
// The root is ".". An empty text is refused, so that a blank field can't mean the whole outline.
pub fn Position.parse(text: Str) -> Position fails ParseError {
  if text == "." { return Position.root() }

  var numbers = List<Number>()
  for digits in text.trim_suffix(".").split('.') {
    numbers.push(parse_number(digits, numbers.size + 1))
  }

  Position { numbers }
}

fn parse_number(digits: Str, level: Int) -> Number fails ParseError {
  if digits.is_empty() or not digits.bytes.all(byte => byte.is_digit()) {
    fail :not_a_number(level)
  }

  value = digits.to_int() else fail :too_large(level)
  Number.of(value) else fail :zero(level)
}

pub Position is Shown {
  fn text(self) -> Text {
    if @numbers.is_empty() { "." } else { @numbers.map(number => "{number}").join(".") }
  }
}

// This lets JSON and other formats hold a position as its dotted text.
pub Position is FromText {
  misfit = "must be a position such as 3.2.1"

  fn read(text: Str) -> Position? {
    Position.parse(text) catch _ { none }
  }
}
