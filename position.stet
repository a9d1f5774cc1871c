// Positions, their order and their text.

part of outline

// An item's place among its siblings. The first one is 1.
pub type Number = Int where it >= 1

// The address of an item, with one number for each level. The root, which is the parent of the
// top-level items, has no numbers.
pub data Position { numbers: List<Number> }

// Comparing the numbers from left to right gives reading order.
Position is Ordered

pub fn Position.root() -> Position { Position { numbers: [] } }

// The number of levels below the root, which is 3 for 3.2.1.
pub fn Position.depth(self) -> Size { @numbers.size }

// Returns none for the root.
pub fn Position.parent(self) -> Position? {
  claim (result is none) == @numbers.is_empty()
  claim if result is some(parent) { parent.numbers == @numbers[..@depth() - 1] }

  if @numbers.is_empty() { return none }
  Position { numbers: @numbers[..@depth() - 1] }
}

pub fn Position.child(self, number: Number) -> Position {
  claim result.numbers == @numbers + [number]

  Position { numbers: @numbers + [number] }
}

// Whether this is `top` itself or one of its descendants.
pub fn Position.is_in_branch(self, top: Position) -> Bool { @numbers.starts_with(top.numbers) }

// Each case holds the level of the first bad number, where the leftmost is level 1.
pub type ParseError = not_a_number(Int) | zero(Int) | too_large(Int)

pub ParseError is Shown {
  fn text(self) -> Text {
    match self {
      :not_a_number(level) => "level {level} of the position isn't a number"
      :zero(level) => "level {level} of the position is 0, but the first sibling is 1"
      :too_large(level) => "level {level} of the position is over {Int.max_value()}"
    }
  }
}

// Reads a position such as "3.2.1" or "3.2(a)(iv)". A label is a lowercase letter, a roman numeral
// up to xxxix, or digits. A lone i, v or x is a letter in the first label, and a numeral after it.
// Documents also write "3.2." and "3.02", which both mean 3.2.
// The root is ".". An empty text is refused, so that a blank field can't mean the whole outline.
pub fn Position.parse(text: Str) -> Position fails ParseError {
  spec levels = levels_of(text)

  claim succeeds == every level in levels { spells_number(level) }
  claim if succeeds { result.numbers == numbers_in(text) }
  claim if fails refusal {
    levels.find_where(level => not spells_number(level)) is some(bad)
      and refusal.explains(levels[bad], bad + 1)
  }

  claim terminates

  if text == "." { return Position.root() }

  (before_bracket, after_bracket) = text.trim_suffix(".").cut('(')
  spec dotted_levels = before_bracket.parts('.')
  var numbers = List<Number>()
  for digits in before_bracket.split('.') {
    invariant numbers.size <= dotted_levels.size
    invariant _rest.remaining() == dotted_levels[numbers.size..]
    invariant every i, number in numbers { number == value_of_level(levels[i]) }

    numbers.push(parse_number(digits, numbers.size + 1))
  }

  dotted_depth = numbers.size
  if after_bracket is some(labels) {
    for label in labels.split('(') {
      invariant dotted_levels.size <= numbers.size <= levels.size
      invariant _rest.remaining() == labels.parts('(')[numbers.size - dotted_levels.size..]
      invariant every i, number in numbers { number == value_at(levels, i) }

      numbers.push(parse_label(label, numbers.size + 1, is_first: numbers.size == dotted_depth))
    }
  }

  Position { numbers }
}

fn parse_number(digits: Str, level: Int) -> Number fails ParseError {
  claim succeeds == (is_digits(digits) and spells_number(digits))
  claim if succeeds { result == value_of_digits(digits, 10) }
  claim if fails refusal {
    if is_digits(digits) {
      refusal.explains(digits, level)
    } else {
      refusal == :not_a_number(level)
    }
  }

  value = digits.parse_digits(10) else {
    if digits.is_empty() or not digits.bytes.all(byte => byte.is_digit()) {
      fail :not_a_number(level)
    }

    fail :too_large(level)
  }

  Number.of(value) else fail :zero(level)
}

// The text of each level. One trailing dot is ignored, and the root has no levels. Dots divide them
// up to the first opening bracket, and from there each opening bracket begins one.
pub spec fn levels_of(text: [u8]) -> [[u8]] {
  if text == "." { return [] }
  trimmed = if text.ends_with(".") { text[..text.size - 1] } else { text }
  (before_bracket, after_bracket) = trimmed.cut('(')
  labels = after_bracket else return trimmed.parts('.')
  before_bracket.parts('.') + labels.parts('(').map(label => "(" + label)
}

// A malformed level counts as 0, which is no item's number.
pub spec fn numbers_in(text: [u8]) -> [Int] {
  levels = levels_of(text)
  range_list(0, levels.size).map(i => value_at(levels, i) else 0)
}

pub spec fn value_at(levels: [[u8]], i: Int) -> Int? {
  value_in_place(try levels.get(i), levels.get(i - 1) is some(above) and is_digits(above))
}

// A text's first label is the one that follows a dotted number. There, these three are letters.
pub spec fn value_in_place(text: [u8], follows_dotted: Bool) -> Int? {
  if follows_dotted {
    if text == "(i)" { return 9 }
    if text == "(v)" { return 22 }
    if text == "(x)" { return 24 }
  }

  value_of_level(text)
}

// Takes i, v and x as numerals, and returns none if the level is malformed.
pub spec fn value_of_level(text: [u8]) -> Int? {
  if is_digits(text) { value_of_digits(text, 10) } else { value_of_label(try label_in(text)) }
}

pub spec fn is_digits(text: [u8]) -> Bool {
  text.size > 0 and every byte in text { '0' <= byte <= '9' }
}

pub spec fn spells_number(text: [u8]) -> Bool {
  value_of_level(text) is some(value) and 1 <= value <= Int.max_value()
}

// Whether this is the right refusal for a level that has this text.
pub spec fn ParseError.explains(self, text: [u8], level: Int) -> Bool {
  match self {
    :not_a_number(named) => named == level and value_of_level(text) is none
    :zero(named) => named == level and value_of_level(text) == 0
    :too_large(named) =>
      named == level and value_of_level(text) is some(value) and value > Int.max_value()
  }
}

pub Position is Shown {
  fn text(self) -> Text {
    claim result == dotted(@numbers)
    claim Position.parse(result) == self by { dotted_reads_back(@numbers) }

    if @numbers.is_empty() { "." } else { @numbers.map(number => "{number}").join(".") }
  }
}

// The text that a position prints as. It has no leading zeros and no trailing dot.
pub spec fn dotted(numbers: [Number]) -> [u8] {
  if numbers.is_empty() { "." } else { numbers.map(number => decimal(number)).join(".") }
}

// This lets JSON and other formats hold a position as its dotted text.
pub Position is FromText {
  misfit = "must be a position such as 3.2.1"

  spec fn printed(self) -> List<u8> {
    claim is_utf8(result) by { dotted_reads_back(@numbers) }

    dotted(@numbers)
  }

  fn read(text: Str) -> Position? {
    claim if Position.parse(text) returns position { result == position } else { result is none }

    // The proof that JSON reads back needs this claim and `printed`.
    claim every position: Position {
      if text == dotted(position.numbers) { result == position }
    } by {
      dotted_reads_back(position.numbers)
    }

    Position.parse(text) catch _ { none }
  }
}
