// Why labels are read as their values.

part of outline

proof fn numerals_are_roman() {
  claim numerals.size == 39
  claim every index in 0..39 { numerals[index] == roman(index + 1) }

  prove every index in 0..39 { numerals[index] == roman(index + 1) } by { cases index }
}

proof fn a_bracketed_level_has_its_labels_value(label: [u8]) {
  claim value_of_level("(" + label + ")") == value_of_label(label)

  prove ("(" + label + ")")[0] == '('
  prove label_in("(" + label + ")") == some(label)
}
