// Why labels are read as their values, and a position reads back from its legal text.

part of outline

proof fn numerals_are_roman() {
  claim numerals.size == 39
  claim every index in 0..39 { numerals[index] == roman(index + 1) }
}

proof fn a_bracketed_level_has_its_labels_value(label: [u8]) {
  claim every is_first_label: Bool {
    read_level("(" + label + ")", is_first_label) == read_label(label, is_first_label)
  }
}

internal proof fn a_letter_reads_back(parent: [Number], letter: u8) {
  require not parent.is_empty(), letter is 'a'..='z'

  spec text = dotted(parent) + "(" + [letter] + ")"

  claim every level in levels_of(text) { spells_number(level) }
  claim numbers_in(text) == parent + [Int(letter - 'a') + 1]

  dotted_reads_back(parent)
  a_label_adds_a_level(dotted(parent), [letter])
  prove legal_label(Int(letter - 'a') + 1, 3) == [letter]
  label_reads_back(Int(letter - 'a') + 1, 3)
}

proof fn numerals_differ(a: Int, b: Int) {
  require 1 <= a <= 39, 1 <= b <= 39, a != b

  claim roman(a) != roman(b)
}

proof fn label_reads_back(number: Number, level: Int) {
  spec label = legal_label(number, level)

  claim read_level("(" + label + ")", is_first_label: level == 3) == number
  claim spells_number("(" + label + ")")
  claim not label.has('(')

  a_bracketed_level_has_its_labels_value(label)
  if level == 4 and number <= 39 {
    prove every other in 1..40 {
      if other != number { roman(other) != label }
    } by {
      numerals_differ(other, number)
    }

    prove range_list(1, 40)[number - 1] == number
    prove not label.has('(')
  }
}

proof fn a_label_adds_a_level(text: [u8], label: [u8]) {
  require not text.ends_with("."), not label.has('(')

  claim levels_of(text + "(" + label + ")") == levels_of(text) + ["(" + label + ")"]

  closed = label + ")"
  longer = text + "(" + label + ")"
  prove longer != "." and not longer.ends_with(".")
  parts_one(closed, '(')
  (before_bracket, after_bracket) = text.cut('(')
  if after_bracket is some(labels) {
    prove longer == before_bracket + ['('] + (labels + ['('] + closed)
    cut_join(before_bracket, '(', labels + ['('] + closed)
    parts_join(labels, '(', closed)
  } else {
    cut_join(text, '(', closed)
  }
}

proof fn legal_reads_back(numbers: [Number]) {
  spec levels = levels_of(legal(numbers))

  claim numbers.is_empty() or not legal(numbers).ends_with(".")
  claim levels.size == numbers.size
  claim every i, level in levels {
    spells_number(level) and read_level(level, has_first_label_at(levels, i)) == numbers.get(i)
  }

  claim every i, level in levels { is_digits(level) == (i < 2) }

  if numbers.size <= 2 {
    dotted_reads_back(numbers)
  } else {
    (parent, number) = (numbers[..numbers.size - 1], numbers[numbers.size - 1])
    label = legal_label(number, numbers.size)
    legal_reads_back(parent)
    label_reads_back(number, numbers.size)
    a_label_adds_a_level(legal(parent), label)
  }
}
