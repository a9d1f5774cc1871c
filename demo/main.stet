// An editor's work on a contract: following a cross-reference, moving a clause, describing the
// passages that two reviewers marked, mending references after a redraft, and relettering clauses.
import outline { Edit, Offset, Position, Span }

fn follow_a_reference() {
  clause = Position.parse("3.2.1")
  cited = Position.parse("3.4.2")
  offset = cited.minus(clause)
  Console.print("From {clause} to {cited} is: {offset}")

  copied = Position.parse("7.1.5")
  Console.print("A copy of the clause at {copied} cites {copied.plus(offset)}")

  onward = offset.then(Offset { along: 1 })
  Console.print("The item after that one is: {onward}")

  _ = clause.plus(Offset { up: 4 }) catch e { Console.print("Going up 4 is refused: {e}") }
}

fn move_a_clause() {
  references = ["3.2", "3.2.1", "3.2.10.4"].map(text => Position.parse(text))
  moved = outline.rebase(references, Position.parse("3.2"), Position.parse("5"))
  Console.print("When 3.2 becomes 5, {references} become {moved}")
}

fn compare_reviews() {
  first = Span.through(Position.parse("1.2.3"), Position.parse("3"))
  second = Span.through(Position.parse("2.4"), Position.parse("4.2"))
  if first.intersect(second) is some(both) { Console.print("Both marked {both.runs()}") }
  if first.join(second) is some(either) { Console.print("In all, they marked {either.runs()}") }
}

fn redraft() {
  edits = [Edit.move(Position.parse("3.2"), Position.parse("5")), Edit.delete(Position.parse("1"))]
  references = ["1.4", "3.2.1", "3.3", "5.1"].map(text => Position.parse(text))
  Console.print("After the redraft, {references} are {outline.renumber(references, edits)}")

  passage = Span.through(Position.parse("3.1"), Position.parse("3.4"))
  runs = passage.renumbered(edits).flat_map(stretch => stretch.runs())
  Console.print("The passage {passage.runs()} is now {runs}")
}

fn reletter() {
  edits = [Edit.insert(Position.parse("3.2(b)"))]
  references = ["3.2(b)(iii)", "3.2(z)"].map(text => Position.parse(text))
  for i, fate in outline.renumber(references, edits) {
    if fate is :now_at(position) {
      Console.print("After a new 3.2(b), {references[i].legal_text()} is {position.legal_text()}")
    }
  }
}

fn main() {
  follow_a_reference()
  move_a_clause()
  compare_reviews()
  redraft()
  reletter()
}
