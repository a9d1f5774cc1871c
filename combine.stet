// Joining and intersecting spans.

part of outline

// Returns the positions that are in both spans, or none if there aren't any.
pub fn Span.intersect(self, other: Span) -> Span? {
  claim every position: Position {
    (result is some(both) and both.contains(position))
      == (@contains(position) and other.contains(position))
  }

  if not is_before_end(@start, other.end) or not is_before_end(other.start, @end) { return none }
  Span { start: max(@start, other.start), end: if @ends_after(other) { other.end } else { @end } }
}

// Returns the positions that are in either span, or none if there's a gap between the two. There's
// one between 1.9 and 2, since the outline may have a 1.10.
pub fn Span.join(self, other: Span) -> Span? {
  claim (result is none) == (@has_gap_before(other) or other.has_gap_before(self))
  claim if result is some(joined) {
    every position: Position {
      joined.contains(position) == (@contains(position) or other.contains(position))
    }
  }

  if @has_gap_before(other) or other.has_gap_before(self) { return none }
  Span { start: min(@start, other.start), end: if @ends_after(other) { @end } else { other.end } }
}

// Joins spans that are given in any order. It returns them in reading order, with a gap between
// each and the next.
pub fn join_all(spans: [Span]) -> List<Span> {
  claim every position: Position {
    any_contains(result, position) == any_contains(spans, position)
  }

  claim are_apart(result)
  claim terminates

  sorted = spans.sorted_by(span => span.start)
  prove every j in 0..sorted.size {
    every i in 0..j { sorted[i].start <= sorted[j].start }
  }

  var joined = List<Span>()
  for done, span in sorted {
    // The spans so far have gaps between them, so only the last one can meet the next.
    invariant are_apart(joined)
    invariant if joined.last() is some(last) {
      every i in done..sorted.size { last.start <= sorted[i].start }
    }

    invariant every position: Position {
      any_contains(joined, position) == any_contains(sorted[..done], position)
    }

    if edit joined.last() is some(last) and not last.has_gap_before(span) {
      last.absorb(span)
    } else {
      joined.push(span)
    }
  }

  joined
}

// Joins a later span to this one in place. Unlike `join`, it doesn't copy this one's ends, which
// may be far deeper than the later one's.
fn Span.absorb(edit self, later: Span) {
  proved require @start <= later.start and not @has_gap_before(later)
  claim every position: Position {
    @contains(position) == ((old self).contains(position) or later.contains(position))
  }

  if later.ends_after(self) { @end = later.end }
}

// Whether every position of this span is in `outer` too.
pub fn Span.is_within(self, outer: Span) -> Bool {
  claim result == every position: Position {
    if @contains(position) { outer.contains(position) }
  }

  outer.start <= @start and not @ends_after(outer)
}

// Whether some position comes after all of this span and before all of `later`.
pub fn Span.has_gap_before(self, later: Span) -> Bool { @end is some(end) and end < later.start }

fn Span.ends_after(self, other: Span) -> Bool {
  other.end is some(other_end) and is_before_end(other_end, @end)
}

// Whether some span of the list has the position.
pub spec fn any_contains(spans: [Span], position: Position) -> Bool {
  spans.any(span => span.contains(position))
}

// Whether the spans are in reading order, with a gap between each and the next.
pub spec fn are_apart(spans: [Span]) -> Bool {
  every i in 1..spans.size { spans[i - 1].has_gap_before(spans[i]) }
}
