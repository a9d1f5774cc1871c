// Compares parsing with the rules in NOTES.md, on texts that the package didn't print.
import json
import outline { Number, ParseError, Position }
import ./helpers { max_number }

type Reading = accepted(List<Number>) | refused(ParseError)

// The rules, applied a character at a time. This uses neither `split` nor `to_int`, so that it
// shares no mistake with the real parser.
fn read_by_the_rules(text: Str) -> Reading {
  if text == "." { return :accepted([]) }

  // Each number is ended by a dot, though the last dot may be left off.
  dotted = if text.ends_with(".") { "{text}" } else { "{text}." }
  var numbers = List<Number>(), value: Int? = 0, has_digits = false
  for char in dotted.chars {
    level = numbers.size + 1
    if char is '0'..='9' {
      value = with_digit(value, Int(char) - Int('0'))
      has_digits = true
    } else if char == '.' and has_digits {
      number = value else return :refused(:too_large(level))
      if number == 0 { return :refused(:zero(level)) }
      numbers.push(number)
      value = 0
      has_digits = false
    } else {
      return :refused(:not_a_number(level))
    }
  }

  :accepted(numbers)
}

// A value is none once it has grown too large.
fn with_digit(value: Int?, digit: Int) -> Int? {
  tens = try value
  if tens > (max_number - digit) / 10 { none } else { tens * 10 + digit }
}

fn expect_the_rules_are_kept(text: Str) {
  in_json = json.try_decode<Position>(json.quote(text))
  match read_by_the_rules(text) {
    :accepted(numbers) => {
      expect Position.parse(text) == Position { numbers }
      expect in_json == Position { numbers }
    }
    :refused(reason) => {
      expect Position.parse(text) fails refusal and refusal == reason
      expect in_json is none
    }
  }
}

test "every text of up to six digits, dots, signs and spaces is parsed by the rules" {
  var texts: List<Text> = [""]
  for size in 0..=6 {
    if size > 0 {
      texts = texts.flat_map(text => "019.+- ".chars.map(char => "{text}{char}"))
    }

    for text in texts { expect_the_rules_are_kept(text) }
  }
}

test "a stray character is refused wherever it's put" {
  text = "12.3."
  look_alikes = "٣３²．。\u{a0}\u{200b}\u{feff}".char_list()
  for char in List.filled_by(128, code => Char(u8(code))) + look_alikes {
    if char is '0'..='9' | '.' { continue }
    for index in 0..=text.size {
      expect Position.parse("{text[..index]}{char}{text[index..]}") fails :not_a_number(level)
        and level == text[..index].count(".") + 1
    }
  }
}

// Random text is nearly always refused at level 1, so a text is drawn a level at a time.
data DrawnLevel { zeros: Int where 0 <= it <= 25, body: Body }

type Body =
  | small(u8)
  | any_number(Number)
  | near_largest(i8)
  // These would come out small if the arithmetic wrapped around.
  | past_64_bits(u8)
  | junk(Text)

fn DrawnLevel.text(self) -> Text {
  "0".repeat(@zeros) + match @body {
    :small(number) => "{number}"
    :any_number(number) => "{number}"
    :near_largest(distance) => "{i128(max_number) + distance}"
    :past_64_bits(distance) => "{(i128(1) << 64) + distance}"
    :junk(text) => "{text}"
  }
}

test "a drawn text is parsed by the rules" (levels: List<DrawnLevel>) {
  text = levels.map(level => level.text()).join(".")
  for ending in ["", ".", ".."] { expect_the_rules_are_kept(text + ending) }
}

test "a drawn level is parsed by the rules at any depth" (parent: Position, level: DrawnLevel) {
  expect_the_rules_are_kept("{parent}.{level.text()}")
}
