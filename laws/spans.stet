// Laws on spans and their runs.

part of proved

pub proof fn spans_are_equal_exactly_when_their_positions_are(a: Span, b: Span) {
  claim (a == b) == every position: Position { a.contains(position) == b.contains(position) }
}

// So two spans are only left unjoined if joining them would add a position.
pub proof fn a_gap_has_a_position_in_it(earlier: Span, later: Span) {
  claim if earlier.has_gap_before(later) {
    earlier.end is some(gap)
      and earlier.start < gap < later.start
      and not earlier.contains(gap)
      and not later.contains(gap)
  }
}

pub proof fn no_list_of_runs_is_shorter(span: Span, others: [Run]) {
  require every position: Position {
    others.any(run => run.contains(position)) == span.contains(position)
  }

  claim span.runs().size <= others.size

  // Each of the span's runs starts in a different one of the others.
  spec runs = span.runs()
  prove every other in others { other.fits_in(span) }
  prove every run in runs { others.any(other => other.contains(run.first)) }

  pigeonhole_in_range(
    runs,
    run => others.find_where(other => other.contains(run.first)) else 0,
    0,
    others.size,
  )
}
