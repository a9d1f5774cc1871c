// Why taking the longest run each time comes to an end, and gives the shortest list.

part of outline

// Whether the span lacks some of the branch that the position's parent heads. If so, a run that has
// the position can't be at a higher level.
spec fn Span.cuts_parent_of(self, position: Position) -> Bool {
  position.parent() is not some(parent)
    or parent < @start
    or (@end is some(end) and end.is_in_branch(parent))
}

proof fn no_run_goes_further(span: Span, first: Position) {
  require span.contains(first), span.cuts_parent_of(first)

  claim every position: Position {
    is_before_end(position, longest_run(first, span.end).span().end)
      or span.keeps_apart(first, position)
  }

  prove every run: Run {
    if run.fits_in(span) and run.contains(first) {
      every position: Position {
        if run.contains(position) {
          is_before_end(position, longest_run(first, span.end).span().end)
        }
      }
    }
  } by {
    // A longer run would have to take in the span's end or the parent, and so wouldn't fit.
    prove if span.end is some(end) { not run.contains(end) }
    prove if first.parent() is some(parent) { not run.contains(parent) }
  }
}

// A limit on the runs that are still to come. Each level takes one on the way up from the start,
// and two on the way down to the end.
spec fn runs_left(next: Position?, end: Position?) -> Int {
  first = next else return 0
  limit = end else return first.depth() + 1
  levels_down = limit.depth() - first.depth()
  if limit.is_in_branch(first) { return 2 * levels_down }
  if first.parent() is some(parent) and limit.is_in_branch(parent) { return 2 * levels_down + 1 }
  2 * limit.depth() + first.depth() + 1
}
