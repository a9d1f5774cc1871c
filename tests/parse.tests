// Compares parsing with the rules in README.md and NOTES.md, on texts that the package didn't
// print.
import json
import outline { Number, ParseError, Position }
import ./helpers { alphabet, max_number, roman_numeral }

type Reading = accepted(List<Number>) | refused(ParseError)

// The rules, applied a character at a time. This uses none of `cut`, `split` and `parse_digits`, so
// that it doesn't share a mistake that the real parser makes with them.
fn read_by_the_rules(text: Str) -> Reading {
  if text == "." { return :accepted([]) }

  // Each opening bracket begins a label.
  var pieces: List<Text> = [""]
  for char in text.trim_suffix(".").chars {
    if char == '(' { pieces.push("") }
    pieces[pieces.size - 1].push_char(char)
  }

  // Labels are turned into dotted numbers, as an editor would by hand. Each is ended by a dot.
  var dotted = "{pieces[0]}."
  for index, label in pieces[1..] {
    dotted.add("{digits_of_label(label, is_first_label: index == 0)}.")
  }

  var numbers = List<Number>(), value: Int? = 0, has_digits = false
  for char in dotted.chars {
    level = numbers.size + 1
    if char is '0'..='9' {
      value = with_digit(value, Int(char) - Int('0'))
      has_digits = true
    } else if char == '.' and has_digits {
      number = value else return :refused(:too_large(level))
      if number == 0 { return :refused(:zero(level)) }
      numbers.push(number)
      value = 0
      has_digits = false
    } else {
      return :refused(:not_a_number(level))
    }
  }

  :accepted(numbers)
}

// A malformed label has no digits, and so is refused as an empty level is.
fn digits_of_label(bracketed: Str, is_first_label: Bool) -> Text {
  label = bracketed[1..].strip_suffix(")") else return ""
  if label.chars.all(char => char is '0'..='9') { return label }
  if is_first_label {
    for (letter, number) in [("i", "9"), ("v", "22"), ("x", "24")] {
      if label == letter { return number }
    }
  }

  for number in 1..=39 {
    if label == roman_numeral(number) { return "{number}" }
  }

  for index, letter in alphabet.char_list() {
    if label == "{letter}" { return "{index + 1}" }
  }

  ""
}

// A value is none once it has grown too large.
fn with_digit(value: Int?, digit: Int) -> Int? {
  tens = try value
  if tens > (max_number - digit) / 10 { none } else { tens * 10 + digit }
}

fn expect_the_rules_are_kept(text: Str) {
  in_json = json.try_decode<Position>(json.quote(text))
  match read_by_the_rules(text) {
    :accepted(numbers) => {
      expect Position.parse(text) == Position { numbers }
      expect in_json == Position { numbers }
    }
    :refused(reason) => {
      expect Position.parse(text) fails refusal and refusal == reason
      expect in_json is none
    }
  }
}

fn all_texts(chars: Str, max_size: Size) -> List<Text> {
  var texts: List<Text> = [""], longest: List<Text> = [""]
  for _ in 0..max_size {
    longest = longest.flat_map(text => chars.chars.map(char => "{text}{char}"))
    texts.extend(longest)
  }

  texts
}

test "every text of up to six digits, dots, signs and spaces is parsed by the rules" {
  for text in all_texts("019.+- ", 6) { expect_the_rules_are_kept(text) }
}

test "every short mix of brackets, dots, digits and letters is parsed by the rules" {
  start = each("", "3", "3.2(b)")
  for text in all_texts("().01ai", 5) { expect_the_rules_are_kept(start + text) }
}

test "every label of up to two letters, or eight of i, v and x, is parsed by the rules" {
  for label in all_texts(alphabet, 2) + all_texts("ivx", 8) {
    expect_the_rules_are_kept("3({label})")
    expect_the_rules_are_kept("3.2(a)({label})")
  }
}

test "a stray character is refused wherever it's put" {
  text = "12.3."
  look_alikes = "٣３²．。\u{a0}\u{200b}\u{feff}".char_list()
  for char in List.filled_by(128, code => Char(u8(code))) + look_alikes {
    if char is '0'..='9' | '.' { continue }
    for index in 0..=text.size {
      // A bracket straight after a number begins the next level, and leaves it unclosed.
      begins_level = char == '(' and index > 0 and text[index - 1].is_digit()
      expect Position.parse("{text[..index]}{char}{text[index..]}") fails :not_a_number(level)
        and level == text[..index].count(".") + if begins_level { 2 } else { 1 }
    }
  }
}

test "any character in or around a label is parsed by the rules" {
  text = each("3()", "3(b)(xi)(12).")
  look_alikes = "аıéⅳ（）٣\u{a0}".char_list()
  for char in List.filled_by(128, code => Char(u8(code))) + look_alikes {
    for index in 0..=text.size {
      expect_the_rules_are_kept("{text[..index]}{char}{text[index..]}")
    }
  }
}

// Random text is nearly always refused at level 1, so a text is drawn a level at a time.
data DrawnLevel { zeros: Int where 0 <= it <= 25, body: Body }

type Body =
  | small(u8)
  | any_number(Number)
  | near_largest(i8)
  // These would come out small if the arithmetic wrapped around.
  | past_64_bits(u8)
  | junk(Text)

fn DrawnLevel.text(self) -> Text {
  "0".repeat(@zeros) + match @body {
    :small(number) => "{number}"
    :any_number(number) => "{number}"
    :near_largest(distance) => "{i128(max_number) + distance}"
    :past_64_bits(distance) => "{(i128(1) << 64) + distance}"
    :junk(text) => "{text}"
  }
}

test "a drawn text is parsed by the rules" (levels: List<DrawnLevel>) {
  text = levels.map(level => level.text()).join(".")
  for ending in ["", ".", ".."] { expect_the_rules_are_kept(text + ending) }
}

test "a drawn level is parsed by the rules at any depth" (parent: Position, level: DrawnLevel) {
  expect_the_rules_are_kept("{parent}.{level.text()}")
}

type DrawnLabel = letter(u8) | numeral(u8) | number(Number) | like_a_level(DrawnLevel)

fn DrawnLabel.text(self) -> Text {
  match self {
    :letter(index) => "({Char(alphabet[index % 26])})"
    :numeral(index) => "({roman_numeral(index % 39 + 1)})"
    :number(number) => "({number})"
    :like_a_level(level) => "({level.text()})"
  }
}

test "drawn labels are parsed by the rules" (parent: Position, labels: List<DrawnLabel>) {
  text = "{parent}" + labels.map(label => label.text()).join("")
  for ending in ["", ".", "..", ".1"] { expect_the_rules_are_kept(text + ending) }
}
