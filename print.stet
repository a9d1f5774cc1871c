// Writing a position as dotted numbers, in legal style or in JSON.
// The code comes first, and then the spec functions that its claims hold it to.

part of outline

pub Position is Shown {
  fn text(self) -> Text {
    claim result == dotted(@numbers)
    claim Position.parse(result) == self by { dotted_reads_back(@numbers) }

    if @numbers.is_empty() { "." } else { @numbers.map(number => "{number}").join(".") }
  }
}

// The position's text in legal style, such as "3.2(a)(iv)".
pub fn Position.legal_text(self) -> Text {
  claim result == legal(@numbers)
  claim Position.parse(result) == self by { legal_reads_back(@numbers) }

  var text = "{Position { numbers: @numbers.first_items(2) }}"
  for index in 2..@depth() {
    invariant text == legal(@numbers[..min(index, @depth())])

    text.add("({label_for(@numbers[index], index + 1)})")
  }

  text
}

fn label_for(number: Number, level: Int) -> Text {
  claim result == legal_label(number, level) by { numerals_are_roman() }

  if level == 3 and number <= 26 { return "{Char('a' + u8(number - 1))}" }
  if level == 4 and number <= numerals.size { return numerals[number - 1] }
  "{number}"
}

// This lets JSON and other formats hold a position as its dotted text.
pub Position is FromText {
  misfit = "must be a position such as 3.2.1"

  spec fn printed(self) -> List<u8> {
    claim is_utf8(result) by { dotted_reads_back(@numbers) }

    dotted(@numbers)
  }

  fn read(text: Str) -> Position? {
    claim if Position.parse(text) returns position { result == position } else { result is none }

    // The proof that JSON reads back needs this claim and `printed`.
    claim every position: Position {
      if text == dotted(position.numbers) { result == position }
    } by {
      dotted_reads_back(position.numbers)
    }

    Position.parse(text) catch _ { none }
  }
}

// The text that a position prints as. It has no leading zeros and no trailing dot.
pub spec fn dotted(numbers: [Number]) -> [u8] {
  if numbers.is_empty() { "." } else { numbers.map(number => decimal(number)).join(".") }
}

// A position's text in legal style.
pub spec fn legal(numbers: [Number]) -> [u8] {
  level = numbers.size
  if level <= 2 { return dotted(numbers) }
  legal(numbers[..level - 1]) + "(" + legal_label(numbers[level - 1], level) + ")"
}

pub spec fn legal_label(number: Number, level: Int) -> [u8] {
  if level == 3 and number <= 26 { return ["abcdefghijklmnopqrstuvwxyz"[number - 1]] }
  if level == 4 and number <= 39 { roman(number) } else { decimal(number) }
}
