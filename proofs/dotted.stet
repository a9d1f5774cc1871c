// Why a position's dotted text reads back.

part of outline

proof fn number_is_spelled_back(number: Number) {
  claim spells_number(decimal(number)) and value_of_digits(decimal(number), 10) == number
}

proof fn dotted_reads_back(numbers: [Number]) {
  claim is_utf8(dotted(numbers))
  claim every byte in dotted(numbers) { byte == '.' or '0' <= byte <= '9' }
  claim levels_of(dotted(numbers)) == numbers.map(number => decimal(number))
  claim every number in numbers {
    spells_number(decimal(number)) and value_of_digits(decimal(number), 10) == number
  }

  prove every number in numbers {
    spells_number(decimal(number)) and value_of_digits(decimal(number), 10) == number
  } by {
    number_is_spelled_back(number)
  }
}

// A position's text has no dash or space, so a run's text is cut in the right place.
proof fn dotted_is_one_word(numbers: [Number]) {
  spec text = dotted(numbers)

  claim numbers_in(text) == numbers
  claim text.size > 0 and text[0] != 'e' and not text.has('-') and not text.has(' ')

  dotted_reads_back(numbers)
}
