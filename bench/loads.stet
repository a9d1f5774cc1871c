// Spans, and edits that split them, for main.stet to time. callers/splitting.stet and
// tests/large.tests use them too.
import outline { Edit, Number, Position, Span }
import random

pub data Load { spans: List<Span>, edits: List<Edit> }

fn numbered(take numbers: List<Number>) -> Position { Position { numbers } }

// Each edit moves another child out of clause 1, so that its branch ends up in 1,001 stretches.
pub fn one_stretch_for_each_edit(span_count: Size) -> Load {
  Load {
    spans: List.filled(span_count, Span.branch(numbered([1]))),
    edits: List.filled_by(1_000, i => Edit.move(numbered([1, 1]), numbered([2 + i, 5]))),
  }
}

// Spans of one to four top-level clauses, and 1,000 edits at random places in a contract of 40
// clauses and 4,040 items. An edit that isn't a move is an insert or a delete.
pub fn redrafting(span_count: Size, percent_moves: Int) -> Load {
  var rng = random.new(1)
  spans = List.filled_by(span_count, _ => {
    first = 1 + rng.below(37)
    Span.through(numbered([first]), numbered([first + rng.below(4)]))
  })

  // The contract is the depth of each of its items, in reading order.
  subclause = [2] + List.filled(9, 3)
  clause = [1] + List.filled(10, subclause).join([])
  var depths = List.filled(40, clause).join([]), edits = List<Edit>()
  while edits.size < 1_000 {
    (first, before) = (rng.below(depths.size), rng.below(depths.size))
    end = first
      + 1
      + (depths[first + 1..].find_where(depth => depth <= depths[first])
        else depths.size - first - 1)

    if rng.below(100) < percent_moves {
      if first <= before <= end { continue }
      edits.push(Edit.move(position_of(depths, first), position_of(depths, before)))
      moved = depths[first..end].map(depth => depth - depths[first] + depths[before])
      depths.remove_range(first, end)
      landing = if before < first { before } else { before - moved.size }
      depths = depths[..landing] + moved + depths[landing..]
    } else if rng.below(2) == 0 {
      edits.push(Edit.insert(position_of(depths, before)))
      depths.insert(before, depths[before])
    } else {
      edits.push(Edit.delete(position_of(depths, first)))
      depths.remove_range(first, end)
    }
  }

  Load { spans, edits }
}

fn position_of(depths: [Int], index: Int) -> Position {
  var numbers = List<Number>()
  for depth in depths[..index + 1] {
    numbers.truncate(depth)
    if numbers.size < depth { numbers.push(1) } else { numbers[depth - 1] += 1 }
  }

  numbered(numbers)
}

// Splits clause 1 into 200 stretches, which are every other child of clause 2, and then repeats the
// given edits.
fn scattered_then(span_count: Size, repeated: [Edit]) -> Load {
  Load {
    spans: List.filled(span_count, Span.branch(numbered([1]))),
    edits: List.filled_by(200, i => Edit.move(numbered([1, 1]), numbered([2, 2 + 2 * i])))
      + List.filled_by(800, i => repeated[i % repeated.size]),
  }
}

// Each edit renumbers all of the stretches.
pub fn shifting_every_stretch(span_count: Size) -> Load {
  scattered_then(span_count, [Edit.insert(numbered([2, 1])), Edit.delete(numbered([2, 1]))])
}

// Each edit moves one stretch past all of the others.
pub fn reordering_stretches(span_count: Size) -> Load {
  scattered_then(span_count, [Edit.move(numbered([2, 399]), numbered([2, 1]), 2)])
}

// Each edit moves the clause that has nearly all of the stretches.
pub fn moving_every_stretch(span_count: Size) -> Load {
  scattered_then(span_count, [
    Edit.move(numbered([2]), numbered([1])),
    Edit.move(numbered([1]), numbered([3])),
  ])
}
