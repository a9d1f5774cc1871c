import outline { Fate, Origin, Position, Span, join_all, rebase, renumber, trace_back }
import /bench/loads
import ./helpers { at, move }

fn deep(depth: Size, number: outline.Number) -> Position {
  Position { numbers: List.filled(depth, number) }
}

test "arithmetic and text work at a depth of 100,000" {
  (a, b) = (deep(100_000, 2), deep(100_000, 3))
  expect a.plus(b.minus(a)) == b
  expect b.minus(a).then(a.minus(b)).up == 99_999
  expect Position.parse("{a}") == a
  expect Position.parse(a.legal_text()) == a
}

test "a span of 1,000 levels takes one run for each level up, and two for each level down" {
  span = Span.through(deep(1_000, 2), deep(1_000, 3))
  expect span.runs().size == 999 + 2 * 999
}

test "50,000 references are rebased, and their branches join into one span" {
  references = List.filled_by(50_000, i => Position { numbers: [3, 50_000 - i] })
  moved = rebase(references, at("3"), at("7.1"))
  expect join_all(moved.map(top => Span.branch(top))) == [Span.until(at("7.1.1"), at("7.1.50001"))]
}

// These three run out of steps if the deep position is copied for each of the short ones.
test "one deep span doesn't slow the joining of 100,000 short ones" {
  start = deep(1_000_000, 2)
  short = List.filled_by(100_000, i => Span.branch(Position { numbers: [3 + i] }))
  expect join_all(short + [Span.through(start, at("2"))]) == [Span.until(start, at("100003"))]
}

test "a deep span is quick to say that it misses 100,000 short ones" {
  span = Span.branch(deep(1_000_000, 100_001))
  for number in 1..=100_000 {
    expect span.intersect(Span.branch(Position { numbers: [number] })) is none
  }
}

test "a deep run is quick to say that it has none of 100,000 short positions" {
  run = Span.branch(deep(1_000_000, 2)).runs()[0]
  for number in 1..=100_000 { expect not run.contains(Position { numbers: [number] }) }
}

test "10,000 references go through 1,000 edits, and back" {
  // Each edit moves the last of 2,000 clauses to the front, and so renumbers every reference.
  edits = List.filled(1_000, move("3.2000", "3.1"))
  references = List.filled_by(10_000, i => Position { numbers: [3, 1 + i % 2_000, 1 + i] })
  moved = List.filled_by(10_000, i => Position { numbers: [3, 1 + (i + 1_000) % 2_000, 1 + i] })
  expect renumber(references, edits) == moved.map(position => Fate.now_at(position))
  expect trace_back(moved, edits) == references.map(position => Origin.was_at(position))
}

test "each of 1,000 edits splits another stretch off a span" {
  edits = loads.one_stretch_for_each_edit(1).edits
  split_off = List.filled_by(1_000, i => Span.branch(at("{2 + i}.5")))
  expect Span.branch(at("1")).renumbered(edits) == [Span.branch(at("1"))] + split_off
}

test "a span that's split all over a contract takes 1,000 edits as it would one at a time" {
  load = loads.redrafting(2, percent_moves: each(33, 100))
  for span in load.spans {
    var stretches: List<Span> = [span]
    for change in load.edits {
      stretches = join_all(stretches.flat_map(stretch => stretch.renumbered([change])))
    }

    expect span.renumbered(load.edits) == stretches
  }
}
