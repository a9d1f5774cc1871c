import outline { Edit, Span, SpanTooLarge }
import ./helpers { at, delete, insert, max_number, move, runs_text, small_spans, through, until }

fn branch(top: Str) -> Span { Span.branch(at(top)) }

fn runs_after(span: Span, edits: [Edit]) -> List<Text> { span.renumbered(edits).map(runs_text) }

test "a move may split a span" {
  expect through("3.1", "3.4").renumbered([move("3.2", "5")])
    == [through("3.1", "3.3"), branch("5")]
  expect through("2", "3.1").renumbered([move("3", "1")]) == [through("1", "1.1"), branch("3")]
}

test "items that land inside a span join it" {
  span = through("3.2", "3.4")
  expect span.renumbered([insert("3.4")]) == [through("3.2", "3.5")]
  expect span.renumbered([move("7", "3.3")]) == [through("3.2", "3.5")]
  expect span.renumbered([insert("3.3.1")]) == [span]
}

test "items that land at either edge of a span stay out of it" {
  span = through("3.2", "3.4")
  expect span.renumbered([insert("3.2")]) == [through("3.3", "3.5")]
  expect span.renumbered([insert("3.5")]) == [span]
  expect until("3", "3.1").renumbered([insert("3.1")]) == [until("3", "3.1")]
}

test "a span loses its deleted items" {
  span = through("3.2", "3.4")
  expect span.renumbered([delete("3.4", 2)]) == [through("3.2", "3.3")]
  expect span.renumbered([delete("3.2", 3)]).is_empty()
}

test "after a split, each stretch is a span of its own" {
  (span, split) = (through("1", "2"), move("2", "4"))
  expect span.renumbered([split]) == [branch("1"), branch("3")]
  expect span.renumbered([split, insert("3")]) == [branch("1"), branch("4")]
}

test "stretches are joined as soon as the gap between them goes" {
  edits = [move("2", "4"), delete("2"), insert("2")]
  expect through("1", "2").renumbered(edits) == [through("1", "3")]
}

test "a move may take a span's last item along with one that isn't the span's" {
  expect runs_after(through("3.2", "3.4"), [move("3.4", "1", 2)]) == ["1", "5.2-5.3"]
}

test "a span that's only a heading follows its item, and not the item's children" {
  heading = until("3", "3.1")
  expect runs_after(heading, [move("3", "1")]) == ["1 (heading)"]
  expect runs_after(heading, [delete("3.1")]) == ["3 (heading)"]
  expect heading.renumbered([delete("3")]).is_empty()
}

test "the root's branch stays whole" {
  expect runs_after(branch("."), [insert("1"), move("2", "1.1"), delete("1")]) == ["everything"]
}

test "a later edit may reorder a span's stretches, or join them" {
  (span, splits) = (branch("1"), [move("1.1", "2.2"), move("1.1", "2.4")])
  expect runs_after(span, splits) == ["1", "2.2", "2.4"]
  expect runs_after(span, splits + [move("2", "1")]) == ["1.2", "1.4", "2"]
  expect runs_after(span, splits + [move("2", "1.1")]) == ["1"]
  expect runs_after(span, splits + [delete("2.3")]) == ["1", "2.2-2.3"]
}

test "no edits, or a move that goes nowhere, leave a span as it was" {
  for span in small_spans(4, 2) {
    expect span.renumbered([]) == [span]
    expect span.renumbered([move("2", "2", 2)]) == [span]
    expect span.renumbered([move("2", "4", 2)]) == [span]
  }
}

test "an open-ended run stays open-ended" {
  span = through("3.4", "3")
  expect runs_after(span, []) == ["3.4-"]
  expect runs_after(span, [insert("3.1")]) == ["3.5-"]
  expect runs_after(span, [delete("3.1")]) == ["3.3-"]
  expect runs_after(span, [move("3.5", "1")]) == ["1", "4.4-"]
  expect runs_after(through("2", "."), [insert("1"), delete("7", 5)]) == ["3-"]
}

test "an open-ended run's unnamed siblings cause no refusal and leave no gap" {
  sibling = each("3.9", "3.{max_number}")
  span = through("3.4", each("3", "5"))
  expect span.renumbered([insert(sibling)]) == [span]
  expect span.renumbered([delete(sibling)]) == [span]
}

test "an open-ended run goes if every one of its siblings is deleted" {
  edits = [delete("3.4", max_number - 3)]
  expect through("3.4", "3").renumbered(edits).is_empty()
  expect through("3.4", "4").renumbered(edits) == [branch("4")]
}

test "the last possible sibling leaves nothing behind when it's moved" {
  largest = "3.{max_number}"
  expect branch(largest).renumbered([move(largest, "3.1")]) == [branch("3.1")]
  expect through("{largest}.2", "4").renumbered([move(largest, "4")]) == [through("4", "5")]
}

test "a span may be pushed as far as the largest Int" {
  expect runs_after(through("3.2", "3.{max_number - 1}"), [insert("3.1")]) == ["3.3-"]
}

test "a span is refused if its first or last item would pass the largest Int" {
  nearly = "3.{max_number - 1}"
  span = each(through(nearly, "5"), through("2", nearly), through("2", "{nearly}.7"))
  expect span.renumbered([delete("9"), insert("3.1", 2)]) fails refusal
    and refusal == SpanTooLarge { span, edit_number: 2 }
}

// These are README.md's examples of what a span can't know without the outline.
test "a span may be left with only positions that the real outline doesn't have" {
  (span, edits) = (through("3.2", "4.1"), [delete("4"), delete("3.2", 2)])
  expect runs_after(span, edits) == ["3.2-"]

  clauses = ["1", "2", "3", "3.1"].map(text => at(text))
  expect not span.renumbered(edits).any(stretch => clauses.any(clause => stretch.contains(clause)))
}

test "a clause that's moved into a span and out again stays in it" {
  expect runs_after(through("3.2", "3.4"), [move("7", "3.3"), move("3.3", "7")]) == ["3.2-3.4", "7"]
}

test "two ways to swap or replace a clause may give different spans" {
  span = through("3.2", "3.4")
  expect runs_after(span, [move("3.5", "3.4")]) == ["3.2-3.5"]
  expect runs_after(span, [move("3.4", "3.6")]) == ["3.2-3.3", "3.5"]
  expect runs_after(span, [delete("3.2"), insert("3.2")]) == ["3.3-3.4"]
  expect runs_after(span, [insert("3.3"), delete("3.2")]) == ["3.2-3.4"]
}
