// The laws that relate several calls. This file is only here for its proofs, and has no
// "pub module" line, so the package's users can't import it.
import json
import ./outline {
  Edit, Offset, Position, Run, Span, any_contains, dotted, followed, is_among, is_digits, is_from,
  renumber, trace_back, traced,
}

// The other claims rely on `is_in_branch`, so this says what a branch is in terms of parents.
pub proof fn a_branch_is_its_top_and_all_below_it(position: Position, top: Position) {
  claim position.is_in_branch(top)
    == (position == top or (position.parent() is some(parent) and parent.is_in_branch(top)))
}

pub proof fn a_parent_sorts_ahead_of_its_descendants(parent: Position, descendant: Position) {
  require descendant.is_in_branch(parent), descendant != parent

  claim parent < descendant
}

// All of a sibling's branch is read before any of a later sibling's.
pub proof fn branches_sort_by_their_numbers(a: Position, b: Position, level: Size) {
  require level < a.depth(), level < b.depth()
  require a.numbers[..level] == b.numbers[..level], a.numbers[level] < b.numbers[level]

  claim a < b
}

pub proof fn a_position_reads_back_from_its_text(position: Position) {
  claim Position.parse("{position}") == position
}

pub proof fn a_position_reads_back_from_its_legal_text(position: Position) {
  claim Position.parse(position.legal_text()) == position
}

// This spells out dotted numbers for itself, so that no rule about labels can change their meaning.
pub proof fn dotted_numbers_are_read_as_their_values(text: Str) {
  spec trimmed = text.trim_suffix(".")
  spec levels = trimmed.parts('.')

  claim if every digits in levels {
    is_digits(digits) and 1 <= value_of_digits(digits, 10) <= Int.max_value()
  } {
    Position.parse(text).numbers == levels.map(digits => value_of_digits(digits, 10))
  }

  if every digits in levels { is_digits(digits) } {
    parts_rejoin(trimmed, levels, ".")
    prove every byte in levels.join(".") { byte != '(' }
    prove outline.levels_of(text) == levels
  }
}

// A clause's children may be lettered from (a) to (z), and no letter is taken for another's clause.
pub proof fn a_lettered_list_is_read_in_order(text: Str, parent: Position, letter: u8) {
  require parent.depth() > 0, letter is 'a'..='z'
  require text == dotted(parent.numbers) + "(" + [letter] + ")"

  claim Position.parse(text) == parent.child(Int(letter - 'a') + 1)

  outline.a_letter_reads_back(parent.numbers, letter)
}

pub proof fn the_third_level_is_lettered_in_order(parent: Position, letter: u8) {
  require parent.depth() == 2, letter is 'a'..='z'

  claim parent.child(Int(letter - 'a') + 1).legal_text()
    == dotted(parent.numbers) + "(" + [letter] + ")"
}

pub proof fn a_position_reads_back_from_json(position: Position) {
  claim json.try_decode<Position>(json.encode(position)) == position
}

pub proof fn adding_the_difference_gives_the_second(first: Position, second: Position) {
  claim first.plus(second.minus(first)) == second
}

pub proof fn the_difference_climbs_least(start: Position, offset: Offset) {
  claim if start.plus(offset) returns end { end.minus(start).up <= offset.up }
}

pub proof fn a_chain_ends_where_its_steps_do(start: Position, first: Offset, second: Offset) {
  claim if start.plus(first) returns middle and middle.plus(second) returns end {
    start.plus(first.then(second)) == end
  }
}

// Chaining can hide a first step that would be refused, but never a second one, or its reason.
pub proof fn a_chain_is_refused_if_its_second_step_is(
  start: Position,
  first: Offset,
  second: Offset,
) {
  claim if start.plus(first) returns middle and first.then(second) returns chain {
    if middle.plus(second) fails reason { start.plus(chain) fails given and given == reason }
  }

  claim if start.plus(first) returns middle and first.then(second) fails given {
    middle.plus(second) fails reason and given == reason
  }
}

// The only first step that a chain can hide is a move along, at a level that the second comes back
// to.
pub proof fn a_chain_only_hides_a_move_along(start: Position, first: Offset, second: Offset) {
  claim if start.plus(first) fails reason and first.then(second) returns chain {
    if reason is :above_root or second.up < first.down.size {
      start.plus(chain) fails given and given == reason
    }
  }
}

pub proof fn grouping_keeps_the_net_move(a: Offset, b: Offset, c: Offset) {
  claim if a.then(b) returns ab and b.then(c) returns bc {
    if ab.then(c) returns left and a.then(bc) returns right { left == right }
  }
}

pub proof fn rebasing_keeps_order_and_distance(
  a: Position,
  b: Position,
  old_parent: Position,
  new_parent: Position,
) {
  claim if a.rebased(old_parent, new_parent) is some(new_a)
      and b.rebased(old_parent, new_parent) is some(new_b) {
    (new_a < new_b) == (a < b) and (new_a == new_b) == (a == b) and new_b.minus(new_a) == b.minus(a)
  }
}

pub proof fn spans_are_equal_exactly_when_their_positions_are(a: Span, b: Span) {
  claim (a == b) == every position: Position { a.contains(position) == b.contains(position) }
}

// So two spans are only left unjoined if joining them would add a position.
pub proof fn a_gap_has_a_position_in_it(earlier: Span, later: Span) {
  claim if earlier.has_gap_before(later) {
    earlier.end is some(gap)
      and earlier.start < gap < later.start
      and not earlier.contains(gap)
      and not later.contains(gap)
  }
}

pub proof fn no_list_of_runs_is_shorter(span: Span, others: [Run]) {
  require every position: Position {
    others.any(run => run.contains(position)) == span.contains(position)
  }

  claim span.runs().size <= others.size

  // Each of the span's runs starts in a different one of the others.
  spec runs = span.runs()
  prove every other in others { other.fits_in(span) }
  prove every run in runs { others.any(other => other.contains(run.first)) }

  pigeonhole_in_range(
    runs,
    run => others.find_where(other => other.contains(run.first)) else 0,
    0,
    others.size,
  )
}

// What becomes of an item when `count` siblings are taken out from `first`, put in front of
// `before`, or both. Unlike the code, it works wholly in the numbering from before the edit.
pub spec fn after_edit(
  item: Position,
  first: Position?,
  before: Position?,
  count: Int,
) -> List<Int> {
  range_list(0, item.depth()).map(level => {
    (item.numbers.get(level) else 0)
      - shift_at(level, item, first, count)
      + shift_at(level, item, before, count)
  })
}

pub spec fn shift_at(level: Int, item: Position, edited: Position?, count: Int) -> Int {
  if edited is some(first) and level == first.depth() - 1 and is_from(item, first) {
    count
  } else {
    0
  }
}

pub spec fn ends_at(item: Position, change: Edit, numbers: [Int]) -> Bool {
  followed(item.numbers, [change])
    == if outline.fits(numbers) { :at(numbers) } else { :too_large(1) }
}

pub proof fn an_insert_makes_room(item: Position, before: Position, count: Int) {
  claim if Edit.insert(before, count) returns change {
    ends_at(item, change, after_edit(item, none, before, count))
      and (traced(item.numbers, [change]) is :gone(_)) == is_among(item, before, count)
  }
}

pub proof fn a_delete_closes_up(item: Position, first: Position, count: Int) {
  claim if Edit.delete(first, count) returns change {
    if is_among(item, first, count) {
      followed(item.numbers, [change]) == :gone(1)
    } else {
      ends_at(item, change, after_edit(item, first, none, count))
    }
  }
}

pub proof fn a_move_closes_up_and_makes_room(
  item: Position,
  first: Position,
  before: Position,
  count: Int,
) {
  require not is_among(item, first, count)

  claim if Edit.move(first, before, count) returns change {
    ends_at(item, change, after_edit(item, first, before, count))
  }
}

pub proof fn moved_items_keep_their_order_and_branches(
  item: Position,
  first: Position,
  before: Position,
  count: Int,
) {
  require is_among(item, first, count), before.depth() > 0

  spec landing = if before == first {
    first.numbers
  } else {
    after_edit(before, first, none, count)
  }

  spec place = item.numbers[first.depth() - 1] - first.numbers[first.depth() - 1]
  spec level = before.depth() - 1

  claim if Edit.move(first, before, count) returns change {
    ends_at(
      item,
      change,
      landing[..level] + [landing[level] + place] + item.numbers[first.depth()..],
    )
  }
}

pub proof fn only_an_insert_makes_new_items(
  item: Position,
  first: Position,
  before: Position,
  count: Int,
) {
  claim if Edit.delete(first, count) returns change {
    traced(item.numbers, [change]) is not :gone(_)
  }

  claim if Edit.move(first, before, count) returns change {
    traced(item.numbers, [change]) is not :gone(_)
  }
}

pub proof fn references_take_edits_one_at_a_time(reference: Position, edits: [Edit]) {
  require edits.size > 0

  spec last = edits.size - 1

  claim if renumber([reference], edits[..last]) returns [earlier]
      and renumber([reference], edits) returns [fate] {
    match earlier {
      :deleted_by(_) => fate == earlier
      :now_at(position) if fate is :now_at(_) => renumber([position], edits[last..]) == [fate]
      :now_at(position) =>
        renumber([position], edits[last..]) == [:deleted_by(1)] and fate == :deleted_by(edits.size)
    }
  }
}

pub proof fn tracing_back_gives_the_original(reference: Position, edits: [Edit]) {
  claim if renumber([reference], edits) returns [:now_at(position)] {
    trace_back([position], edits) == [:was_at(reference)]
  }

  edits_can_be_undone(reference.numbers, edits)
}

pub proof fn renumbering_an_original_gives_what_was_traced(position: Position, edits: [Edit]) {
  claim if trace_back([position], edits) returns [:was_at(reference)] {
    renumber([reference], edits) == [:now_at(position)]
  }

  edits_can_be_redone(position.numbers, edits)
}

pub proof fn different_references_never_collide(a: Position, b: Position, edits: [Edit]) {
  claim if renumber([a, b], edits) returns [:now_at(new_a), :now_at(new_b)] {
    (new_a == new_b) == (a == b)
  }

  edits_can_be_undone(a.numbers, edits)
}

proof fn edits_can_be_undone(item: [Int], edits: [Edit]) {
  require outline.fits(item)

  claim if followed(item, edits) is :at(numbers) {
    outline.fits(numbers) and traced(numbers, edits) == :at(item)
  }

  if edits.size > 0 { edits_can_be_undone(item, edits[..edits.size - 1]) }
}

proof fn edits_can_be_redone(item: [Int], edits: [Edit]) {
  require outline.fits(item)

  claim if traced(item, edits) is :at(numbers) { followed(numbers, edits) == :at(item) }
}

pub proof fn a_span_gains_only_what_is_inserted_inside_it(
  span: Span,
  position: Position,
  before: Position,
  count: Int,
) {
  claim if Edit.insert(before, count) returns change
      and span.renumbered([change]) returns stretches {
    any_contains(stretches, position) == match trace_back([position], [change])[0] {
      :was_at(item) => span.contains(item)
      :inserted_by(_) => span.contains(before) and before != span.start
    }
  }

  prove outline.fits(position.numbers)
  prove if Edit.insert(before, count) returns change {
    span.contains_after(change, position) == match traced(position.numbers, [change]) {
      :at(numbers) =>
        span.start.numbers <= numbers and (span.end is not some(end) or numbers < end.numbers)
      else => span.contains(before) and before != span.start
    }
  }
}

pub proof fn a_span_loses_only_what_is_deleted(
  span: Span,
  item: Position,
  first: Position,
  count: Int,
) {
  claim if Edit.delete(first, count) returns change
      and renumber([item], [change]) returns [:now_at(position)] {
    any_contains(span.renumbered([change]), position) == span.contains(item)
  }
}

pub proof fn a_span_that_is_all_deleted_leaves_nothing(
  span: Span,
  parent: Position,
  first: outline.Number,
  last: outline.Number,
) {
  require first <= last, span.is_within(Span.through(parent.child(first), parent.child(last)))

  spec change = Edit.delete(parent.child(first), last - first + 1)

  claim span.renumbered([change]).is_empty()

  prove every position: Position { not span.contains_after(change, position) }
  prove every stretch in span.renumbered([change]) { not stretch.contains(stretch.start) }
}

// Whether a move is in front of its own first item, or of the sibling just after its last.
pub spec fn goes_nowhere(first: Position, before: Position, count: Int) -> Bool {
  number = first.numbers.last() else return false
  before == first or before.numbers == first.numbers[..first.depth() - 1] + [number + count]
}

pub proof fn a_span_keeps_moved_items_and_gains_those_that_land_inside(
  span: Span,
  item: Position,
  first: Position,
  before: Position,
  count: Int,
) {
  spec lands_inside =
    not goes_nowhere(first, before, count) and span.contains(before) and before != span.start

  claim if Edit.move(first, before, count) returns change
      and span.renumbered([change]) returns stretches
      and renumber([item], [change]) returns [:now_at(position)] {
    any_contains(stretches, position)
      == (span.contains(item) or (is_among(item, first, count) and lands_inside))
  }
}

pub proof fn a_move_that_goes_nowhere_changes_nothing(
  span: Span,
  item: Position,
  first: Position,
  before: Position,
  count: Int,
  change: Edit,
) {
  require goes_nowhere(first, before, count),
    Edit.move(first, before, count) returns made and identical(made, change)

  claim renumber([item], [change]) == [:now_at(item)]
  claim any_contains(span.renumbered([change]), item) == span.contains(item)

  prove outline.fits(item.numbers)
  prove followed(item.numbers, [change]) == :at(item.numbers)
  prove not change.may_refuse(span)
}

// If a span has an item and the rest of its parent's branch, it still does wherever the item ends
// up, unless the item is itself one of the siblings that are moved.
pub proof fn an_open_ended_run_stays_open_ended(
  span: Span,
  item: Position,
  new_item: Position,
  later: Position,
  change: Edit,
) {
  require item.parent() is some(parent) and Span.through(item, parent).is_within(span)
  require followed(item.numbers, [change]) == :at(new_item.numbers), is_from(later, new_item)
  require not change.takes_out(item)

  claim if span.renumbered([change]) returns stretches { any_contains(stretches, later) }

  prove span.contains_after(change, later)
}

pub proof fn spans_take_edits_one_at_a_time(span: Span, edits: [Edit], position: Position) {
  claim span.renumbered([]) == [span]
  claim if edits.last() is some(last) and span.renumbered(edits) returns stretches {
    any_contains(stretches, position) == span.renumbered(edits[..edits.size - 1])
      .any(stretch => stretch.contains_after(last, position))
  }

  claim if edits.last() is some(last) and span.renumbered([last]) returns stretches {
    any_contains(stretches, position) == span.contains_after(last, position)
  }
}
