// Reading a position from its text, which is dotted numbers and then any labels, as in 3.2(a)(iv).
// The code comes first, and then the spec functions that its claims hold it to.

part of outline

// Each case holds the level of the first bad number, where the leftmost is level 1.
pub type ParseError = not_a_number(Int) | zero(Int) | too_large(Int)

pub ParseError is Shown {
  fn text(self) -> Text {
    match self {
      :not_a_number(level) => "level {level} of the position isn't a number"
      :zero(level) => "level {level} of the position is 0, but the first sibling is 1"
      :too_large(level) => "level {level} of the position is over {Int.max_value()}"
    }
  }
}

// Reads a position such as "3.2.1" or "3.2(a)(iv)". A label is a lowercase letter, a roman numeral
// up to xxxix, or digits. A lone i, v or x is a letter in the first label, and a numeral after it.
// Documents also write "3.2." and "3.02", which both mean 3.2.
// The root is ".". An empty text is refused, so that a blank field can't mean the whole outline.
pub fn Position.parse(text: Str) -> Position fails ParseError {
  spec levels = levels_of(text)

  claim succeeds == every level in levels { spells_number(level) }
  claim if succeeds { result.numbers == numbers_in(text) }
  claim if fails refusal {
    levels.find_where(level => not spells_number(level)) is some(bad)
      and refusal.explains(levels[bad], bad + 1)
  }

  claim terminates

  if text == "." { return Position.root() }

  (before_bracket, after_bracket) = text.trim_suffix(".").cut('(')
  spec dotted_levels = before_bracket.parts('.')
  var numbers = List<Number>()
  for digits in before_bracket.split('.') {
    invariant numbers.size <= dotted_levels.size
    invariant _rest.remaining() == dotted_levels[numbers.size..]
    invariant every i, number in numbers { number == read_level(levels[i], is_first_label: false) }

    numbers.push(parse_number(digits, numbers.size + 1))
  }

  dotted_depth = numbers.size
  if after_bracket is some(labels) {
    for label in labels.split('(') {
      invariant dotted_levels.size <= numbers.size <= levels.size
      invariant _rest.remaining() == labels.parts('(')[numbers.size - dotted_levels.size..]
      invariant every i, number in numbers {
        number == read_level(levels[i], has_first_label_at(levels, i))
      }

      is_first_label = numbers.size == dotted_depth
      numbers.push(parse_label(label, numbers.size + 1, is_first_label))
    }
  }

  Position { numbers }
}

fn parse_number(digits: Str, level: Int) -> Number fails ParseError {
  claim succeeds == (is_digits(digits) and spells_number(digits))
  claim if succeeds { result == value_of_digits(digits, 10) }
  claim if fails refusal {
    if is_digits(digits) {
      refusal.explains(digits, level)
    } else {
      refusal == :not_a_number(level)
    }
  }

  value = digits.parse_digits(10) else {
    if digits.is_empty() or not digits.bytes.all(byte => byte.is_digit()) {
      fail :not_a_number(level)
    }

    fail :too_large(level)
  }

  Number.of(value) else fail :zero(level)
}

// Reads what follows an opening bracket, up to the next one, such as "iv)".
fn parse_label(text: Str, level: Int, is_first_label: Bool) -> Number fails ParseError {
  claim succeeds == spells_number("(" + text)
  claim if succeeds { result == read_level("(" + text, is_first_label) }
  claim if fails refusal { refusal.explains("(" + text, level) }

  label = text.strip_suffix(")") else fail :not_a_number(level)
  proof a_bracketed_level_has_its_labels_value(label)
  prove "(" + text == "(" + label + ")"
  proof numerals_are_roman()

  // A lone i, v or x is a letter in the text's first label, and a numeral in any later one.
  if label.size == 1 and label[0] is 'a'..='z' {
    if is_first_label or label[0] is not ('i' | 'v' | 'x') { return Int(label[0] - 'a') + 1 }
  }

  if numerals.find_where(numeral => numeral == label) is some(index) { return index + 1 }
  parse_number(label, level)
}

// The roman numerals from 1 to 39. No other spelling is a numeral.
const numerals: List<Text> = [
  "i", "ii", "iii", "iv", "v", "vi", "vii", "viii", "ix", "x",
  "xi", "xii", "xiii", "xiv", "xv", "xvi", "xvii", "xviii", "xix", "xx",
  "xxi", "xxii", "xxiii", "xxiv", "xxv", "xxvi", "xxvii", "xxviii", "xxix", "xxx",
  "xxxi", "xxxii", "xxxiii", "xxxiv", "xxxv", "xxxvi", "xxxvii", "xxxviii", "xxxix",
]

// The text of each level. One trailing dot is ignored, and the root has no levels. Dots divide them
// up to the first opening bracket, and from there each opening bracket begins one.
pub spec fn levels_of(text: [u8]) -> [[u8]] {
  if text == "." { return [] }
  trimmed = if text.ends_with(".") { text[..text.size - 1] } else { text }
  (before_bracket, after_bracket) = trimmed.cut('(')
  labels = after_bracket else return trimmed.parts('.')
  before_bracket.parts('.') + labels.parts('(').map(label => "(" + label)
}

// The value of each level. A malformed one counts as 0, which is no item's number.
pub spec fn numbers_in(text: [u8]) -> [Int] {
  levels = levels_of(text)
  range_list(0, levels.size).map(i => read_level(levels[i], has_first_label_at(levels, i)) else 0)
}

// A text's first label is the level that follows its last dotted number.
spec fn has_first_label_at(levels: [[u8]], i: Int) -> Bool {
  levels.get(i - 1) is some(above)
    and is_digits(above)
    and levels.get(i) is some(level)
    and not is_digits(level)
}

// The value of a level, such as "12" or "(iv)". It's none if the level is malformed.
pub spec fn read_level(text: [u8], is_first_label: Bool) -> Int? {
  if is_digits(text) { return value_of_digits(text, 10) }
  read_label(try label_in(text), is_first_label)
}

// The value of what's between a level's brackets, such as "iv". It's none if that's malformed.
pub spec fn read_label(label: [u8], is_first_label: Bool) -> Int? {
  if is_digits(label) { return value_of_digits(label, 10) }
  as_numeral = range_list(1, 40).first_where(number => roman(number) == label)
  is_letter = label.size == 1 and 'a' <= label[0] <= 'z'
  as_letter: Int? = if is_letter { Int(label[0]) - Int('a') + 1 } else { none }

  // The order only matters for i, v and x, which can be read either way.
  if is_first_label { as_letter else as_numeral } else { as_numeral else as_letter }
}

// What's between a level's brackets, or none if it isn't in brackets.
pub spec fn label_in(level: [u8]) -> [u8]? {
  if level.size < 2 or level[0] != '(' or level[level.size - 1] != ')' { return none }
  level[1..level.size - 1]
}

pub spec fn is_digits(text: [u8]) -> Bool {
  text.size > 0 and every byte in text { '0' <= byte <= '9' }
}

// The usual spelling of a roman numeral below 40.
pub spec fn roman(number: Int) -> [u8] {
  if number <= 0 { return "" }
  if number >= 10 { return "x" + roman(number - 10) }
  if number == 9 { return "ix" }
  if number >= 5 { return "v" + roman(number - 5) }
  if number == 4 { "iv" } else { "i" + roman(number - 1) }
}

// Whether a level is accepted. That doesn't depend on its place, since i, v and x are accepted
// whichever way they're read.
pub spec fn spells_number(text: [u8]) -> Bool {
  read_level(text, is_first_label: false) is some(value) and 1 <= value <= Int.max_value()
}

// Whether this is the right refusal for a level that has this text.
pub spec fn ParseError.explains(self, text: [u8], level: Int) -> Bool {
  value = read_level(text, is_first_label: false)
  match self {
    :not_a_number(named) => named == level and value is none
    :zero(named) => named == level and value == 0
    :too_large(named) => named == level and value is some(number) and number > Int.max_value()
  }
}
