import json
import outline { Edit, Number, Position, renumber }
import ./helpers { alphabet, at, delete, insert, max_number, roman_numeral, runs_text, through }

test "labels are read after one or more dotted numbers" {
  expect at("3.2(a)(iv)").numbers == [3, 2, 1, 4]
  expect at("4(b)").numbers == [4, 2]
  expect at("3.2.1(d)").numbers == [3, 2, 1, 4]
  expect at("7(xiv)(m)(02).").numbers == [7, 14, 13, 2]
  expect at("3({max_number})").numbers == [3, max_number]
}

fn in_dotted_style(text: Str) -> Text { "{at(text)}" }

test in_dotted_style {
  "3.2(i)"       => "3.2.9"
  "3.2(v)"       => "3.2.22"
  "3.2(x)"       => "3.2.24"
  "4(i)"         => "4.9"
  "3.2.1(i)"     => "3.2.1.9"
  "3.2(i)(i)"    => "3.2.9.1"
  "4(b)(i)"      => "4.2.1"
  "3.2(27)(v)"   => "3.2.27.5"
  "3.2(ii)"      => "3.2.2"
  "3.2(ix)"      => "3.2.9"
  "3.2(9)"       => "3.2.9"
  "03.02(i)."    => "3.2.9"
  "3.2(09)(i)"   => "3.2.9.1"
  "3.2(i)(x)(v)" => "3.2.9.10.5"
}

test "a lettered list is read in order under any dotted numbers" (top: Position, number: Number) {
  parent = top.child(number)
  for index, letter in alphabet.char_list() {
    expect at("{parent}({letter})") == parent.child(index + 1)
  }
}

test "JSON reads a first label of i as a letter too" {
  expect json.decode<Position>(`"3.2(i)"`) == at("3.2.9")
}

test "a lone i, v or x is a numeral in any label after the first" {
  parent = each("3(a)", "3.2(h)", "3.2(1)", "3.2(a)(ii)")
  for (label, number) in [("i", 1), ("v", 5), ("x", 10)] {
    expect at("{parent}({label})") == at(parent).child(number)
  }
}

test "a lone c, d, l or m is a letter in any label" {
  parent = each("3", "3.2", "3.2(h)", "3.2(a)(ii)")
  for (label, number) in [("c", 3), ("d", 4), ("l", 12), ("m", 13)] {
    expect at("{parent}({label})") == at(parent).child(number)
  }
}

test "a malformed or unclosed label isn't a number" {
  expect Position.parse(each("(a)", ".(a)")) fails :not_a_number(1)
  expect Position.parse("3.2 (a)") fails :not_a_number(2)
  expect Position.parse(
    each("3.2(A)", "3.2(aa)", "3.2()", "3.2(a", "3.2.(a)", "3.2(a).1")
  ) fails :not_a_number(3)

  expect Position.parse(each("3.2(a)(iiii)", "3.2(a)(xl)")) fails :not_a_number(4)
}

test "a label's level runs up to the next opening bracket" {
  expect Position.parse(
    each("3.2(0", "3.2(0)x", "3.2(a))", "3.2((a))", "3.2(a).(i)", "3.2(a) (i)", "3.2(a)..")
  ) fails :not_a_number(3)
}

test "a label's digits are refused as a dotted number's are, at the first bad level" {
  expect Position.parse("3.2(0)(A)") fails :zero(3)
  expect Position.parse("3(9223372036854775808)") fails :too_large(2)
  expect Position.parse("3.0(a") fails :zero(2)
}

test "a position is the same in either style" {
  expect at("3.2(b)") == at("3.2.2")
  expect at("3.2.1") < at("3.2(b)") < at("3.2(b)(v)") < at("3.2(b)(ix)") < at("3.2.3")
  expect json.try_decode<Map<Position, Int>>(`{"3.2.2":1,"3.2(b)":2}`) is none
}

test "JSON and runs write dotted numbers, whichever style was read" {
  position = json.decode<Position>(`"3.2(b)"`)
  expect position == at("3.2.2") and json.encode(position) == `"3.2.2"`
  expect runs_text(through("3.2(a)", "3.2(c)")) == "3.2.1-3.2.3"
}

fn in_legal_style(dotted: Str) -> Text { at(dotted).legal_text() }

test in_legal_style {
  "."           => "."
  "3"           => "3"
  "3.2"         => "3.2"
  "3.2.1"       => "3.2(a)"
  "3.2.1.4"     => "3.2(a)(iv)"
  "3.2.3.1"     => "3.2(c)(i)"
  "12.10.2.9.3" => "12.10(b)(ix)(3)"
  "3.2.26.39"   => "3.2(z)(xxxix)"
  "3.2.27.40"   => "3.2(27)(40)"
  "3.2.27.2"    => "3.2(27)(ii)"
  "3.2.9"       => "3.2(i)"
  "3.2.22.5"    => "3.2(v)(v)"
  "3.2.24.10"   => "3.2(x)(x)"
  "3.2.24.24"   => "3.2(x)(xxiv)"
  "3.2.9.10.5"  => "3.2(i)(x)(5)"
  "4.9"         => "4.9"
}

test "every letter and numeral is written at its own level" {
  for index, letter in alphabet.char_list() {
    expect in_legal_style("3.2.{index + 1}") == "3.2({letter})"
  }

  for number in 1..=39 {
    expect in_legal_style("3.2.1.{number}.{number}") == "3.2(a)({roman_numeral(number)})({number})"
  }
}

test "every letter and numeral reads back, and so do the numbers just past them" {
  for third in 1..=41 {
    for fourth in 1..=41 {
      position = Position { numbers: [3, 2, third, fourth] }
      expect at(position.legal_text()) == position
    }
  }
}

test "digits for i, v and x, which older versions wrote, still give the same position" {
  third = each(9, 22, 24)
  expect at("3.2({third})").numbers == [3, 2, third]
  for fourth in 1..=41 {
    label = if fourth <= 39 { roman_numeral(fourth) } else { "{fourth}" }
    expect at("3.2({third})({label})").numbers == [3, 2, third, fourth]
    expect at("3.2({third})({label})({third})").numbers == [3, 2, third, fourth, third]
  }
}

test "a drawn position reads back from its legal text" (position: Position) {
  expect at(position.legal_text()) == position
}

fn relettered(references: [Str], change: Edit) -> List<Text> {
  renumber(references.map(text => at(text)), [change]).map(fate => {
    if fate is :now_at(position) { position.legal_text() } else { "{fate}" }
  })
}

test "references in legal style are renumbered" {
  expect relettered(["3.2(a)", "3.2(b)(iii)", "3.2(z)"], insert("3.2(b)"))
    == ["3.2(a)", "3.2(c)(iii)", "3.2(27)"]
}

test "the clause after (h) is deleted and relettered like any other" {
  expect relettered(["3.2(a)", "3.2(i)", "3.2(j)"], delete("3.2(i)"))
    == ["3.2(a)", "deleted by edit 1", "3.2(i)"]

  expect relettered(["3.2(h)", "3.2(i)", "3.2(j)"], insert("3.2(a)"))
    == ["3.2(i)", "3.2(j)", "3.2(k)"]
}

test "a span may end at the clause after (h)" {
  expect runs_text(through("3.2(a)", "3.2(i)")) == "3.2.1-3.2.9"
  expect runs_text(through("3.2(g)", "3.2(i)")) == "3.2.7-3.2.9"
  expect runs_text(through("4(a)", "4(i)")) == "4.1-4.9"
}
