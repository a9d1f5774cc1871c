import outline { Span, join_all }
import ./helpers { at, find_ends, full_outline, small_spans, through, until }

test "spans that overlap or touch are joined" {
  expect through("1", "2.3").join(through("2.1", "4")) == through("1", "4")
  expect through("2.4", "4").join(through("1", "2.3")) == through("1", "4")
  expect until("3", "3.1").join(through("3.1", "3")) == Span.branch(at("3"))
}

test "spans aren't joined across an item that the outline may have" {
  expect through("1.1", "1.9").join(through("2", "3")) is none
  expect through("1", "1").join(through("2.1", "2")) is none
}

test "a span is within another if it has nothing more, not even a heading" {
  branch = Span.branch(at("3"))
  expect through("3.2", "3").is_within(branch)
  expect until("3", "3.1").is_within(branch)
  expect not branch.is_within(through("3.1", "3"))
}

test "a span only has a gap before a later one that it doesn't touch" {
  expect through("1.1", "1.9").has_gap_before(through("2", "3"))
  expect not through("2", "3").has_gap_before(through("1.1", "1.9"))
  expect not through("1.1", "1").has_gap_before(through("2", "3"))
}

test "an intersection is what both spans contain" {
  expect through("1", "2.3").intersect(through("2.1", "4")) == through("2.1", "2.3")
  expect through("1", ".").intersect(through("2", "2")) == through("2", "2")
  expect through("1", "2.3").intersect(through("2.4", "4")) is none
}

test "many spans are joined into the fewest, in reading order" {
  spans = [through("5", "6"), through("1.2", "1.3"), through("1", "2"), through("3", "3")]
  expect join_all(spans) == [through("1", "3"), through("5", "6")]
  expect join_all([]).is_empty()
}

// The outline is wider and deeper than the spans' ends, so that every gap has an item in it.
const reading_order = full_outline(3, 3)

// Marks the items of the outline that are in a span, by counting from its start to its end.
fn marks(span: Span) -> List<Bool> {
  (start, end) = find_ends(span, reading_order)
  List.filled_by(reading_order.size, i => start <= i < end)
}

fn count_stretches(marked: [Bool]) -> Int {
  marked.chunks_by(is_marked => is_marked).count(stretch => stretch[0])
}

test "every pair of small spans combines as their lists of items do" {
  spans = small_spans(2, 2)
  for a in spans {
    for b in spans {
      (in_a, in_b) = (marks(a), marks(b))
      both = List.filled_by(in_a.size, i => in_a[i] and in_b[i])
      either = List.filled_by(in_a.size, i => in_a[i] or in_b[i])

      if both.has(true) {
        expect a.intersect(b).map(span => marks(span)) == both
      } else {
        expect a.intersect(b) is none
      }

      if count_stretches(either) == 1 {
        expect a.join(b).map(span => marks(span)) == either
      } else {
        expect a.join(b) is none
      }
    }
  }
}

test "two small spans are equal exactly when they have the same items" {
  spans = small_spans(2, 2)
  for a in spans {
    for b in spans {
      expect (a == b) == reading_order.all(position => a.contains(position) == b.contains(position))
    }
  }
}

test "joining many spans gives one for each unbroken stretch" (picks: List<u8>) {
  choices = small_spans(2, 2)
  spans = picks.map(pick => choices[Int(pick) % choices.size])
  joined = join_all(spans)
  marked = reading_order.map(position => spans.any(span => span.contains(position)))
  expect reading_order.map(position => joined.any(span => span.contains(position))) == marked
  expect joined.size == count_stretches(marked)
  expect joined.map(span => span.start).is_sorted()
}
