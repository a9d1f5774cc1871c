// Why taking the source out of a span, and then making room for the target, does the whole edit.

part of outline

proof fn the_rest_has_the_unmoved_items(change: Edit, span: Span, position: Position) {
  spec rest = change.rest_of(span)
  spec between = if change.target is some(target) { target.close_up(position) } else { position }

  claim if relocated(position.numbers, change.target, none) is some(numbers) {
    numbers == between.numbers
      and span.contains_after(change, position) == (rest is some(kept) and kept.contains(between))
  }

  claim if change.target is some(target) and rest is some(kept) {
    if kept.start < target.start() and kept.contains(target.start()) { change.lands_inside(span) }
  }
}

// If a span loses nothing to the source, making room in it takes in whatever lands inside it.
proof fn a_whole_span_needs_no_share(change: Edit, span: Span, rest: Span) {
  require change.source is not some(source) or not source.overlaps(span)
  require change.rest_of(span) == rest

  claim every position: Position {
    span.contains_after(change, position)
      == if change.target is some(target) {
        rest.contains_after_insert(target, position)
      } else {
        rest.contains(position)
      }
  } by {
    the_rest_has_the_unmoved_items(change, span, position)
    if change.target is some(target) and target.contains_numbers(position.numbers) {
      prove span.contains_after(change, position) == change.lands_inside(span)
      prove if change.lands_inside(span) { rest.start < target.start() }
      prove if change.lands_inside(span) { rest.contains(target.start()) }
    }
  }
}

// What follows an item in its parent's branch either followed it before the edit, or landed there.
internal proof fn what_follows_an_item_stays_in_its_span(
  change: Edit,
  span: Span,
  item: Position,
  new_item: Position,
  later: Position,
) {
  require item.parent() is some(parent) and Span.through(item, parent).is_within(span)
  require followed(item.numbers, [change]) == :at(new_item.numbers), is_from(later, new_item)
  require not change.takes_out(item)

  claim span.contains_after(change, later)

  level = item.depth() - 1
  parent_numbers = item.numbers[..level]
  prove relocated(item.numbers, change.source, change.target) == new_item.numbers
  prove span.start <= item
  prove if span.end is some(end) { item < end and not parent_numbers.is_prefix_of(end.numbers) }
  is_moved = change.source is some(source) and source.contains_numbers(item.numbers)
  if not is_moved and change.target is some(target) and target.contains_numbers(later.numbers) {
    prove change.before is some(before) and is_from(before, item) and before != item

    // It came with the edit, in front of something that followed the item.
    prove change.lands_inside(span)
  } else {
    prove relocated(later.numbers, change.target, change.source) is not none
    origin = relocated(later.numbers, change.target, change.source) else []
    prove origin.size > level and origin[..level] == parent_numbers
    prove origin[level] >= item.numbers[level]

    // It followed the item already, and so was the span's.
    prove span.contains_numbers(origin)

    // If the span's first run is taken out whole, no later sibling is left to close up.
    if change.source is some(source)
        and source.contains_numbers(span.start.numbers)
        and source.first + source.count > Int.max_value() {
      prove is_moved or not item.is_in_branch(source.parent)
      prove is_moved or not source.shifts(origin)
      prove fits(later.numbers)
      prove fits(origin)
    }
  }
}

proof fn the_rest_is_too_large_if_the_span_is(change: Edit, span: Span) {
  spec rest = change.rest_of(span)

  claim if change.makes_too_large(span.start.numbers) {
    change.target is some(target) and rest is some(kept) and target.pushes_out(kept.start.numbers)
  }

  claim if span.contains_numbers(span.last_item()) and change.makes_too_large(span.last_item()) {
    change.target is some(target) and rest is some(kept) and target.pushes_out(kept.last_item())
  }

  only_making_room_is_too_large(change, span.start.numbers)
  only_making_room_is_too_large(change, span.last_item())
}

proof fn only_making_room_is_too_large(change: Edit, item: [Int]) {
  require fits(item)

  claim if change.makes_too_large(item) {
    change.target is some(target)
      and relocated(item, change.source, none) is some(between)
      and target.pushes_out(between)
  }
}

proof fn a_refusal_is_final(span: Span, edits: [Edit], done: Int) {
  require 0 <= done <= edits.size

  claim if stretches_after(span, edits[..done]) is none { stretches_after(span, edits) is none }

  if done < edits.size { a_refusal_is_final(span, edits[..edits.size - 1], done) }
}
