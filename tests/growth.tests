// Batches of calls on input of about n numbers in all. test/growth.sh counts the work that each
// does as n grows. They mix deep positions with short ones, in every order, since work that's
// repeated on a deep one for each short one is what grows fastest.
import outline { Edit, Position, Span, join_all, rebase, renumber, trace_back }

// The top-level items `step`, 2 * `step` and so on, out of order.
fn short_positions(n: Size, step: Int) -> List<Position> {
  List.filled_by(n, i => Position { numbers: [step * (1 + i * 7919 % n)] })
}

// A short and a deep position at the start of those items, among them and after them.
fn landmarks(n: Size) -> List<Position> {
  [1, n / 2, 3 * n].flat_map(number => {
    [1, n].map(depth => Position { numbers: List.filled(depth, number) })
  })
}

fn spans_between_landmarks(n: Size) -> List<Span> {
  positions = landmarks(n)
  var spans = List<Span>()
  for i, start in positions {
    for end in positions[i + 1..] { spans.push(Span.until(start, end)) }
    spans.extend([Span.branch(start), Span.through(start, Position.root())])
  }

  spans
}

pub fn joining(n: Size) -> Int {
  // With a step of 1 the short spans touch, and with 2 they have gaps.
  [1, 2].sum(step => {
    short = short_positions(n, step).map(top => Span.branch(top))
    spans_between_landmarks(n).sum(span => join_all(short + [span]).size)
  })
}

pub fn comparing_spans(n: Size) -> Int {
  short = short_positions(n, 1).map(top => Span.branch(top))
  spans_between_landmarks(n).sum(span => {
    short.count(other => span.contains(other.start))
      + short.count(other => other.is_within(span))
      + short.count(other => span.is_within(other))
      + short.count(other => span.intersect(other) is not none)
      + short.count(other => other.intersect(span) is not none)
      + short.count(other => span.rebased(other.start, other.start) is not none)
      + short.count(other => other.rebased(span.start, span.start) is not none)
  })
}

pub fn searching_runs(n: Size) -> Int {
  short = short_positions(n, 1)
  runs = landmarks(n).flat_map(top => {
    Span.until(top, top.child(3)).runs() + Span.through(top.child(3), top).runs()
  })

  runs.sum(run => short.count(position => run.contains(position)))
}

pub fn sorting_and_rebasing(n: Size) -> Int {
  references = (short_positions(n, 1) + landmarks(n)).sorted()
  moved = rebase(references, Position.root(), Position { numbers: [1] })
  landmarks(n).sum(top => moved.count(reference => reference.rebased(top, top) is not none))
}

pub fn following_offsets(n: Size) -> Int {
  positions = landmarks(n)
  positions.sum(a => positions.sum(b => {
    (there, back) = (b.minus(a), a.minus(b))
    a.plus(there.then(back)).depth() + (there.minus(back)?.up else 0)
  }))
}

pub fn printing_and_parsing(n: Size) -> Int {
  landmarks(n).sum(position => Position.parse("{position}").depth())
}

pub fn writing_and_reading_labels(n: Size) -> Int {
  landmarks(n).sum(position => Position.parse(position.legal_text()).depth())
}

pub fn renumbering_many_references(n: Size) -> Int {
  references = short_positions(n, 1) + landmarks(n)
  edits = landmarks(n).flat_map(top => {
    [Edit.insert(top), Edit.move(top.child(1), top), Edit.delete(top)]
  })

  renumber(references, edits).size + trace_back(references, edits).size
}

pub fn renumbering_through_many_edits(n: Size) -> Int {
  edits = short_positions(n, 1).flat_map(top => [Edit.insert(top), Edit.delete(top)])
  renumber(landmarks(n), edits).size
    + trace_back(landmarks(n), edits).size
    + Span.branch(Position { numbers: [n / 2] }).renumbered(edits).size
}
