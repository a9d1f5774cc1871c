// Makes every public call on its input, and prints each answer or refusal. test/no_panic.sh
// releases it, and checks that it names them all, so each method is called by its full name.

must not panic

import io
import json
import outline {
  Edit, EditError, EmptySpan, Fate, Number, Offset, OffsetError, Origin, OutsideBranch, ParseError,
  Position, ReferenceTooLarge, Run, Span, SpanTooLarge, join_all, rebase, renumber, trace_back,
}

fn show<T: Shown>(value: T) { Console.print("{value}") }

fn show_any<T: Shown>(value: T?) {
  if value is some(found) { show(found) } else { show("none") }
}

fn use_positions(a: Position, b: Position, count: Int) {
  show(Position.root())
  show(Position.depth(a))
  show_any(Position.parent(a))
  show_any(Number.of(count).map(number => Position.child(a, number)))
  show(Position.is_in_branch(a, b))
  show(Position.legal_text(a))
  show("{[a, b].sorted()} {Map.of_pairs([(a, 1), (b, 2)])}")
  show_any(json.try_decode<Position>(json.encode(a)))
  show_any(Position.rebased(a, b, a))
  show("{rebase([a], b, a)}") catch OutsideBranch(e) { show(e) }
}

fn use_offsets(a: Position, b: Position, count: Int) {
  offset = Position.minus(a, b)
  along = Offset { along: count }
  show_any(Offset.minus(offset, along))
  show(Position.plus(a, Offset.then(offset, along))) catch OffsetError(e) { show(e) }
}

fn use_spans(span: Span, other: Span) {
  show("{Span.contains(span, other.start)} {Span.is_within(span, other)}")
  show("{Span.has_gap_before(span, other)} {span == other}")
  show_any(Span.intersect(span, other))
  show_any(Span.join(span, other))
  show_any(Span.rebased(span, other.start, span.start))
  show("{join_all([span, other])}")
  for run in Span.runs(span) {
    show("{run} {run.first} {run.reach} {Run.contains(run, other.start)} {Run.span(run)}")
  }
}

fn use_edits(a: Position, b: Position, count: Int) {
  edits = [Edit.insert(a, count), Edit.move(a, b, count), Edit.delete(b, count)]
  show("{edits}")
  show("{Span.renumbered(Span.branch(a), edits)}") catch SpanTooLarge(e) { show(e) }
  {
    for fate in renumber([a, b], edits) { show<Fate>(fate) }
    for origin in trace_back([a, b], edits) { show<Origin>(origin) }
  } catch ReferenceTooLarge(e) {
    show(e)
  }
}

fn use_all(a: Position, b: Position, count: Int) {
  use_positions(a, b, count)
  use_offsets(a, b, count)
  use_spans(Span.through(a, b), Span.until(a, b)) catch EmptySpan(e) { show(e) }
  use_edits(a, b, count) catch EditError(e) { show(e) }
}

// The input is two positions and a count.
fn main() -> u8 {
  input = io.read_stdin().utf8_lossy()
  [a, b, digits] = input.words().list() else return 2
  count = digits.to_int() else return 2
  use_all(Position.parse(a), Position.parse(b), count) catch ParseError(e) { show(e) }
  0
}
