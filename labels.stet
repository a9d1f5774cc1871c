// Legal style, in which the lower levels are bracketed labels, as in 3.2(a)(iv).

part of outline

// The roman numerals from 1 to 39. No other spelling is a numeral.
const numerals: List<Text> = [
  "i", "ii", "iii", "iv", "v", "vi", "vii", "viii", "ix", "x",
  "xi", "xii", "xiii", "xiv", "xv", "xvi", "xvii", "xviii", "xix", "xx",
  "xxi", "xxii", "xxiii", "xxiv", "xxv", "xxvi", "xxvii", "xxviii", "xxix", "xxx",
  "xxxi", "xxxii", "xxxiii", "xxxiv", "xxxv", "xxxvi", "xxxvii", "xxxviii", "xxxix",
]

// The position's text in legal style, such as "3.2(a)(iv)".
pub fn Position.legal_text(self) -> Text {
  claim result == legal(@numbers)
  claim Position.parse(result) == self by { legal_reads_back(@numbers) }

  var text = "{Position { numbers: @numbers.first_items(2) }}"
  for index in 2..@depth() {
    invariant text == legal(@numbers[..min(index, @depth())])

    text.add("({label_for(@numbers[index], index + 1)})")
  }

  text
}

fn label_for(number: Number, level: Int) -> Text {
  claim result == legal_label(number, level) by { numerals_are_roman() }

  if level == 3 and number <= 26 { return "{Char('a' + u8(number - 1))}" }
  if level == 4 and number <= numerals.size { return numerals[number - 1] }
  "{number}"
}

// Reads what follows an opening bracket, up to the next one, such as "iv)".
fn parse_label(text: Str, level: Int, is_first: Bool) -> Number fails ParseError {
  claim succeeds == spells_number("(" + text)
  claim if succeeds { result == value_in_place("(" + text, is_first) }
  claim if fails refusal { refusal.explains("(" + text, level) }

  label = text.strip_suffix(")") else fail :not_a_number(level)
  proof a_bracketed_level_has_its_labels_value(label)
  prove "(" + text == "(" + label + ")"
  proof numerals_are_roman()

  // A lone i, v or x is a letter in the text's first label, and a numeral in any later one.
  if label.size == 1 and label[0] is 'a'..='z' and (is_first or label[0] is not ('i' | 'v' | 'x')) {
    return Int(label[0] - 'a') + 1
  }

  if numerals.find_where(numeral => numeral == label) is some(index) { return index + 1 }
  parse_number(label, level)
}

// A position's text in legal style.
pub spec fn legal(numbers: [Number]) -> [u8] {
  level = numbers.size
  if level <= 2 { return dotted(numbers) }
  legal(numbers[..level - 1]) + "(" + legal_label(numbers[level - 1], level) + ")"
}

pub spec fn legal_label(number: Number, level: Int) -> [u8] {
  if level == 3 and number <= 26 { return ["abcdefghijklmnopqrstuvwxyz"[number - 1]] }
  if level == 4 and number <= 39 { roman(number) } else { decimal(number) }
}

// What's between a level's brackets, or none if it isn't in brackets.
pub spec fn label_in(level: [u8]) -> [u8]? {
  if level.size < 2 or level[0] != '(' or level[level.size - 1] != ')' { return none }
  level[1..level.size - 1]
}

// Returns none if the label is malformed.
pub spec fn value_of_label(label: [u8]) -> Int? {
  if range_list(1, 40).first_where(number => roman(number) == label) is some(number) {
    return number
  }

  if label.size == 1 and 'a' <= label[0] <= 'z' { return Int(label[0]) - Int('a') + 1 }
  if is_digits(label) { value_of_digits(label, 10) } else { none }
}

// The usual spelling of a roman numeral below 40.
pub spec fn roman(number: Int) -> [u8] {
  if number <= 0 { return "" }
  if number >= 10 { return "x" + roman(number - 10) }
  if number == 9 { return "ix" }
  if number >= 5 { return "v" + roman(number - 5) }
  if number == 4 { "iv" } else { "i" + roman(number - 1) }
}
