// Laws on how a position is written and read.

part of proved

pub proof fn a_position_reads_back_from_its_text(position: Position) {
  claim Position.parse("{position}") == position
}

pub proof fn a_position_reads_back_from_its_legal_text(position: Position) {
  claim Position.parse(position.legal_text()) == position
}

// This spells out dotted numbers for itself, so that no rule about labels can change their meaning.
pub proof fn dotted_numbers_are_read_as_their_values(text: Str) {
  spec trimmed = text.trim_suffix(".")
  spec levels = trimmed.parts('.')

  claim if every digits in levels {
    is_digits(digits) and 1 <= value_of_digits(digits, 10) <= Int.max_value()
  } {
    Position.parse(text).numbers == levels.map(digits => value_of_digits(digits, 10))
  }

  if every digits in levels { is_digits(digits) } {
    parts_rejoin(trimmed, levels, ".")
    prove every byte in levels.join(".") { byte != '(' }
    prove outline.levels_of(text) == levels
  }
}

// A clause's children may be lettered from (a) to (z), and no letter is taken for another's clause.
pub proof fn a_lettered_list_is_read_in_order(text: Str, parent: Position, letter: u8) {
  require parent.depth() > 0, letter is 'a'..='z'
  require text == dotted(parent.numbers) + "(" + [letter] + ")"

  claim Position.parse(text) == parent.child(Int(letter - 'a') + 1)

  outline.a_letter_reads_back(parent.numbers, letter)
}

pub proof fn the_third_level_is_lettered_in_order(parent: Position, letter: u8) {
  require parent.depth() == 2, letter is 'a'..='z'

  claim parent.child(Int(letter - 'a') + 1).legal_text()
    == dotted(parent.numbers) + "(" + [letter] + ")"
}

pub proof fn a_position_reads_back_from_json(position: Position) {
  claim json.try_decode<Position>(json.encode(position)) == position
}
