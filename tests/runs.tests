import outline { Position, Span, join_all }
import ./helpers { at, find_ends, full_outline, max_number, runs_text, small_spans, through, until }

test "a span climbs by open-ended runs, crosses, and comes down by closed ones" {
  expect runs_text(through("1.2.3", "4.2")) == "1.2.3-, 1.3-, 2-3, 4 (heading), 4.1-4.2"
}

test "siblings make one run, however many there are" {
  expect runs_text(through("3.2", "3.2")) == "3.2"
  expect runs_text(through("3.2", "3.1000000000")) == "3.2-3.1000000000"
  expect runs_text(through("3.2", "3")) == "3.2-"
}

test "all of an item's children aren't the item" {
  expect runs_text(through("3.1", "4")) == "3.1-, 4"
  expect runs_text(through("3", "4")) == "3-4"
}

test "a span that ends inside a branch has only that branch's heading" {
  expect runs_text(until("3", "3.1.1")) == "3 (heading), 3.1 (heading)"
  expect runs_text(through(".", "2")) == ". (heading), 1-2"
}

test "a span with no end is open at every level" {
  expect runs_text(through("3.2.1", ".")) == "3.2.1-, 3.3-, 4-"
  expect runs_text(Span.branch(at("."))) == "everything"
}

test "a level that has no numbers left gets no run" {
  expect runs_text(through("1.{max_number}.5", "2")) == "1.{max_number}.5-, 2"
  expect runs_text(through("1.5", "1.{max_number}")) == "1.5-"
}

test "a run's parts can be read" {
  runs = through("1.2", "3.1").runs()
  expect runs.map(run => run.first) == [at("1.2"), at("2"), at("3"), at("3.1")]
  expect runs.map(run => run.reach) == [:open_ended, :through(2), :heading_only, :through(1)]
}

test "each position of a small span is in exactly one run" {
  positions = full_outline(4, 4)
  for span in small_spans(3, 3) {
    runs = span.runs()
    for position in positions {
      expect runs.count(run => run.contains(position))
        == if span.contains(position) { 1 } else { 0 }
    }
  }
}

test "joining a span's runs gives the span back" (a: Position, b: Position) {
  span = Span.through(min(a, b), max(a, b))
  expect join_all(span.runs().map(run => run.span())) == [span]
}

// The rest of this file finds the shortest list by search, in an outline that's written out in
// full. It's wider and deeper than the spans' ends, so that no run can end early by luck.
const reading_order = full_outline(4, 4)

// Returns each index at which a run that starts at this one could end.
fn run_ends(start: Int) -> List<Int> {
  depth = reading_order[start].depth()
  var ends: List<Int> = [start + 1]
  for i in start + 1..reading_order.size {
    if reading_order[i].depth() <= depth { ends.push(i) }
    if reading_order[i].depth() < depth { return ends }
  }

  ends + [reading_order.size]
}

test "a search finds no shorter list for any small span" {
  ends = List.filled_by(reading_order.size, start => run_ends(start))
  for span in small_spans(3, 3) {
    (start, end) = find_ends(span, reading_order)

    // fewest[i] is the fewest runs that cover the items from i to the span's end.
    var fewest = List.filled(end + 1, 0)
    for i in reverse start..end {
      best = ends[i].filter(next => next <= end).map(next => fewest[next]).min()
      fewest[i] = 1 + (best else panic("a heading always fits"))
    }

    expect span.runs().size == fewest[start]
  }
}
