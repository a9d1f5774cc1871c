import outline { Edit, Position, ReferenceTooLarge, renumber, trace_back }
import ./helpers { at, delete, insert, max_number, move }

fn positions(texts: Str) -> List<Position> { texts.words().map(text => at(text)) }

fn fates_text(references: Str, edits: [Edit]) -> Text {
  renumber(positions(references), edits).map(fate => "{fate}").join(", ")
}

fn origins_text(references: Str, edits: [Edit]) -> Text {
  trace_back(positions(references), edits).map(origin => "{origin}").join(", ")
}

test "an item and its later siblings make room for an insert" {
  edits = [insert("3.2", 2)]
  expect fates_text("3 3.1.4 3.2 3.9.1 4.2", edits) == "3, 3.1.4, 3.4, 3.11.1, 4.2"
  expect origins_text("3.4 3.3.1", edits) == "3.2, inserted by edit 1"
}

test "later siblings close up after a delete" {
  expect fates_text("3.4.1 3.3.7 3.1 3.4.1", [delete("3.2", 2)])
    == "3.2.1, deleted by edit 1, 3.1, 3.2.1"
}

test "a move closes up the old siblings, and the new ones make room" {
  expect fates_text("3.2.1 3.3 4 5.1", [move("3.2", "5")]) == "5.1, 3.2, 4, 6.1"
  expect fates_text("1 2 3 4 5", [move("1", "5", 2)]) == "3, 4, 1, 2, 5"
}

test "a move may renumber either parent" {
  expect fates_text("2.7 3 4.1 4.2 5", [move("2", "4.2")]) == "3.2.7, 2, 3.1, 3.3, 4"
  expect fates_text("3.2.1 3 3.3", [move("3.2", "3")]) == "3.1, 4, 4.2"
}

test "edits are applied in turn, and counted from 1" {
  edits = [insert("2"), move("4.1", "1"), delete("4")]
  expect fates_text("3.1.2 2.5 3.2", edits) == "1.2, deleted by edit 3, 4.1"
  expect origins_text("4.1 2 3", edits) == "3.2, 1, inserted by edit 1"
}

test "an inserted branch is new, apart from what's moved there later" {
  edits = [insert("2"), move("5", "2.1"), insert("2.3")]
  expect origins_text("2 2.1.4 2.2 2.3", edits)
    == "inserted by edit 1, 4.4, inserted by edit 1, inserted by edit 3"
}

test "a move to where the items already are changes nothing" {
  edits = [move("3.2", each("3.2", "3.4"), 2)]
  expect fates_text("3.1 3.2 3.3.1 3.4", edits) == "3.1, 3.2, 3.3.1, 3.4"
  expect origins_text("3.1 3.2 3.3.1 3.4", edits) == "3.1, 3.2, 3.3.1, 3.4"
}

test "the root stays the root" {
  edits = [insert("1"), move("2", "1.1"), delete("1")]
  expect fates_text(".", edits) == "."
  expect origins_text(".", edits) == "."
}

test "an empty list of edits changes nothing" (reference: Position) {
  expect renumber([reference], []) == [:now_at(reference)]
  expect trace_back([reference], []) == [:was_at(reference)]
  expect renumber([], [delete("1")]).is_empty()
}

test "a refusal names the first reference that's too large, as it was given" {
  (nearly, largest) = ("3.{max_number - 1}", "3.{max_number}")
  references = "4 {nearly} {largest}"
  expect fates_text(references, [insert("3.1"), insert("3.1"), delete("3")]) fails refusal
    and refusal == ReferenceTooLarge { reference: at(nearly), edit_number: 2 }

  expect origins_text(references, [delete("3.1"), delete("3.1"), delete("9")]) fails refusal
    and refusal == ReferenceTooLarge { reference: at(nearly), edit_number: 1 }
}

test "a move among siblings pushes none of them past the largest Int" {
  largest = "3.{max_number}"
  expect fates_text(largest, [move("3.5", "3.1")]) == largest
  expect origins_text(largest, [move("3.5", "3.1")]) == largest
  expect fates_text("{largest} 3.{max_number - 1}", [move(largest, "3.1")]) == "3.1, {largest}"
}
