// Laws on what edits do to spans.

part of proved

pub proof fn a_span_gains_only_what_is_inserted_inside_it(
  span: Span,
  position: Position,
  before: Position,
  count: Int,
) {
  claim if Edit.insert(before, count) returns change
      and span.renumbered([change]) returns stretches {
    any_contains(stretches, position) == match trace_back([position], [change])[0] {
      :was_at(item) => span.contains(item)
      :inserted_by(_) => span.contains(before) and before != span.start
    }
  }

  prove outline.fits(position.numbers)
  prove if Edit.insert(before, count) returns change {
    span.contains_after(change, position) == match traced(position.numbers, [change]) {
      :at(numbers) =>
        span.start.numbers <= numbers and (span.end is not some(end) or numbers < end.numbers)
      else => span.contains(before) and before != span.start
    }
  }
}

pub proof fn a_span_loses_only_what_is_deleted(
  span: Span,
  item: Position,
  first: Position,
  count: Int,
) {
  claim if Edit.delete(first, count) returns change
      and renumber([item], [change]) returns [:now_at(position)] {
    any_contains(span.renumbered([change]), position) == span.contains(item)
  }
}

pub proof fn a_span_that_is_all_deleted_leaves_nothing(
  span: Span,
  parent: Position,
  first: outline.Number,
  last: outline.Number,
) {
  require first <= last, span.is_within(Span.through(parent.child(first), parent.child(last)))

  spec change = Edit.delete(parent.child(first), last - first + 1)

  claim span.renumbered([change]).is_empty()

  prove every position: Position { not span.contains_after(change, position) }
  prove every stretch in span.renumbered([change]) { not stretch.contains(stretch.start) }
}

pub proof fn a_span_keeps_moved_items_and_gains_those_that_land_inside(
  span: Span,
  item: Position,
  first: Position,
  before: Position,
  count: Int,
) {
  spec lands_inside =
    not goes_nowhere(first, before, count) and span.contains(before) and before != span.start

  claim if Edit.move(first, before, count) returns change
      and span.renumbered([change]) returns stretches
      and renumber([item], [change]) returns [:now_at(position)] {
    any_contains(stretches, position)
      == (span.contains(item) or (is_among(item, first, count) and lands_inside))
  }
}

pub proof fn a_move_that_goes_nowhere_changes_nothing(
  span: Span,
  item: Position,
  first: Position,
  before: Position,
  count: Int,
  change: Edit,
) {
  require goes_nowhere(first, before, count),
    Edit.move(first, before, count) returns made and identical(made, change)

  claim renumber([item], [change]) == [:now_at(item)]
  claim any_contains(span.renumbered([change]), item) == span.contains(item)

  prove outline.fits(item.numbers)
  prove followed(item.numbers, [change]) == :at(item.numbers)
  prove not change.may_refuse(span)
}

// If a span has an item and the rest of its parent's branch, it still does wherever the item ends
// up, unless the item is itself one of the siblings that are moved.
pub proof fn an_open_ended_run_stays_open_ended(
  span: Span,
  item: Position,
  new_item: Position,
  later: Position,
  change: Edit,
) {
  require item.parent() is some(parent) and Span.through(item, parent).is_within(span)
  require followed(item.numbers, [change]) == :at(new_item.numbers), is_from(later, new_item)
  require not change.takes_out(item)

  claim if span.renumbered([change]) returns stretches { any_contains(stretches, later) }

  outline.what_follows_an_item_stays_in_its_span(change, span, item, new_item, later)
}

pub proof fn spans_take_edits_one_at_a_time(span: Span, edits: [Edit], position: Position) {
  claim span.renumbered([]) == [span]
  claim if edits.last() is some(last) and span.renumbered(edits) returns stretches {
    any_contains(stretches, position) == span.renumbered(edits[..edits.size - 1])
      .any(stretch => stretch.contains_after(last, position))
  }

  claim if edits.last() is some(last) and span.renumbered([last]) returns stretches {
    any_contains(stretches, position) == span.contains_after(last, position)
  }
}
