// Following a span through a list of edits, which may split it into several stretches.

part of outline

// A span, as it was given, and the edit at which one of its ends would be too large.
pub data SpanTooLarge { span: Span, edit_number: Int }

pub SpanTooLarge is Shown {
  fn text(self) -> Text {
    "the span {@span} would go past sibling {Int.max_value()} at edit {@edit_number}"
  }
}

// Returns the span's separate stretches after the edits, in reading order. They have its surviving
// items, and those that went in front of one of a stretch's positions, other than its first.
pub fn Span.renumbered(self, edits: [Edit]) -> List<Span> fails SpanTooLarge {
  claim succeeds == (stretches_after(self, edits) is not none)
  claim if succeeds { stretches_after(self, edits) == result }
  claim if succeeds { are_apart(result) }
  claim if fails refusal {
    refusal.span == self
      and 1 <= refusal.edit_number <= edits.size
      and stretches_after(self, edits[..refusal.edit_number]) is none
      and stretches_after(self, edits[..refusal.edit_number - 1]) is some(earlier)
      and earlier.any(stretch => edits[refusal.edit_number - 1].may_refuse(stretch))
  }

  var stretches: List<Span> = [self]
  for index, change in edits {
    // The stretches are what the edits so far have made of the span.
    invariant stretches_after(self, edits[..index]) == stretches

    proof a_refusal_is_final(self, edits, index + 1)
    stretches = change.apply_to(stretches)
      else fail SpanTooLarge { span: self, edit_number: index + 1 }
  }

  stretches
}

// Treats each stretch as a span of its own, and joins what comes of them.
fn Edit.apply_to(self, take stretches: List<Span>) -> List<Span>? {
  claim if result is none { stretches.any(stretch => @may_refuse(stretch)) }
  claim if stretches.any(stretch => @must_refuse(stretch)) { result is none }
  claim if result is some(joined) {
    every position: Position {
      any_contains(joined, position)
        == stretches.any(stretch => stretch.contains_after(self, position))
    }
  }

  claim if result is some(joined) { are_apart(joined) }

  var pieces = List<Span>(), shares = List<Span>()
  pieces.reserve(stretches.size + 1)
  spec given = stretches
  for done, stretch in take stretches {
    invariant every position: Position {
      (any_contains(pieces, position) or any_contains(shares, position))
        == given[..done].any(each => each.contains_after(self, position))
    }

    if @is_far_from(stretch) {
      pieces.push(stretch)
    } else if @source is some(source) and source.overlaps(stretch) {
      Pieces { rest, share } = try @pieces_of(stretch)
      if take rest is some(piece) { pieces.push(piece) }
      if take share is some(piece) { shares.push(piece) }
    } else {
      pieces.push(try @shift(stretch))
    }
  }

  // The shares all lie in the target, so putting them there nearly always saves a sort.
  if shares.first() is some(first) {
    later = pieces.split_off(pieces.partition_point(piece => piece.start < first.start))
    pieces.append(shares)
    pieces.append(later)
  }

  if need_no_joining(pieces) { pieces } else { join_all(pieces) }
}

// Whether the spans are as `join_all` would return them, which is quicker to test than to do.
fn need_no_joining(spans: [Span]) -> Bool {
  claim result == are_apart(spans)

  for i in 1..spans.size {
    if not spans[i - 1].has_gap_before(spans[i]) { return false }
  }

  true
}

// A quick test that finds most of the stretches which an edit leaves as they are.
fn Edit.is_far_from(self, span: Span) -> Bool {
  claim if result { not @must_refuse(span) }
  claim if result {
    every position: Position {
      span.contains(position) == span.contains_after(self, position)
    }
  }

  proof only_making_room_is_too_large(self, span.start.numbers)
  (@source is not some(source) or source.is_far_from(span))
    and (@target is not some(target) or target.is_far_from(span))
}

// Whether the top-level numbers alone show that the span has none of the block or its later
// siblings.
fn Block.is_far_from(self, span: Span) -> Bool {
  claim if result {
    not @shifts(span.start.numbers) and not @shifts(span.last_item())
  }

  top = @parent.numbers.first() else @first
  if span.end is some(end) and end.numbers.first() is some(last) and last < top { return true }
  @parent.depth() > 0 and span.start.numbers.first() is some(first) and first > top
}

// A span that loses no item to the edit stays in one piece, so its ends are renumbered in place.
// It's none if either would be too large.
fn Edit.shift(self, take span: Span) -> Span? {
  proved require @source is not some(source) or not source.overlaps(span)
  claim if result is none { @may_refuse(span) }
  claim if @must_refuse(span) { result is none }
  claim if result is some(shifted) {
    every position: Position {
      shifted.contains(position) == span.contains_after(self, position)
    }
  }

  spec given = span
  proof the_rest_is_too_large_if_the_span_is(self, given)
  rest = if @source is some(source) { source.close_up_in(span) } else { span }
  prove @rest_of(given) == rest
  prove every position: Position {
    given.contains_after(self, position)
      == if @target is some(target) {
        rest.contains_after_insert(target, position)
      } else {
        rest.contains(position)
      }
  } by {
    a_whole_span_needs_no_share(self, given, rest, position)
  }

  if @target is some(target) { target.make_room_in(rest) } else { rest }
}

// The part of a span that stays behind, and its share of the target. The two may overlap.
type Pieces { rest: Span?, share: Span? }

// It's none if an end of the span would be too large.
fn Edit.pieces_of(self, span: Span) -> Pieces? {
  claim if result is none { @may_refuse(span) }
  claim if @must_refuse(span) { result is none }
  claim if result is some(pieces) {
    every position: Position {
      ((pieces.rest is some(rest) and rest.contains(position))
          or (pieces.share is some(share) and share.contains(position)))
        == span.contains_after(self, position)
    }
  }

  var rest = @rest_of(span)
  if @target is some(target) and rest.take() is some(kept) { rest = try target.make_room_in(kept) }

  proof the_rest_is_too_large_if_the_span_is(self, span)
  prove every position: Position {
    if @target is some(target) and target.contains_numbers(position.numbers) {
      @lands_inside(span) or not (rest is some(piece) and piece.contains(position))
    } else {
      (rest is some(piece) and piece.contains(position)) == span.contains_after(self, position)
    }
  } by {
    the_rest_has_the_unmoved_items(self, span, position)
  }

  Pieces { rest, share: @share_of_target(span) }
}

fn Edit.rest_of(self, span: Span) -> Span? {
  if @source is some(source) { source.cut_from(span) } else { span }
}

// A span gets all of the items that land inside it. If they land elsewhere, it keeps its own.
fn Edit.share_of_target(self, span: Span) -> Span? {
  claim every position: Position {
    (result is some(share) and share.contains(position))
      == (@target is some(target)
        and target.contains_numbers(position.numbers)
        and span.contains_after(self, position))
  }

  target = try @target
  if @before is some(before) and span.start < before and is_before_end(before, span.end) {
    return Span { start: target.start(), end: target.end() }
  }

  (try @source).carry_part_of(span, target)
}

// Returns what's left of the span once the block has been taken out, if anything is.
fn Block.cut_from(self, span: Span) -> Span? {
  claim if not @contains_numbers(span.start.numbers) {
    result is some(rest) and rest.start.numbers == @shifted(span.start.numbers, -@count)
  }

  claim every position: Position {
    (result is some(rest) and rest.contains(position))
      == span.contains_origin(@shifted(position.numbers, @count), self)
  }

  first_left = if @contains(span.start) { try @end() } else { span.start }
  end = span.end.map(limit => if @contains(limit) { @start() } else { @close_up(limit) })
  Span.of(@close_up(first_left), end)
}

// Does the same for a span that has none of the block, without copying its ends.
fn Block.close_up_in(self, take span: Span) -> Span {
  proved require not @overlaps(span)
  claim @cut_from(span) == result

  Span { start, end } = take span
  limit = end else return Span { start: @close_up(start), end: none }
  Span { start: @close_up(start), end: @close_up(limit) }
}

fn Block.overlaps(self, span: Span) -> Bool {
  claim result == (@contains(span.start) or span.contains(@start()))

  if @starts_before(span.start) { return @contains(span.start) }
  span.end is not some(end) or @starts_before(end)
}

// Returns the span from its first item to its last once the block has been put in, or none if
// either is too large.
fn Block.make_room_in(self, take span: Span) -> Span? {
  claim (result is none) == (@pushes_out(span.start.numbers) or @pushes_out(span.last_item()))
  claim if result is some(wider) {
    every position: Position {
      wider.contains(position) == span.contains_after_insert(self, position)
    }
  }

  Span { start, end } = take span
  new_start = try @make_room(start)
  limit = end else return Span { start: new_start, end: none }

  // If the span ends between two of the block's siblings, its end follows the earlier one. The
  // later one isn't the span's, and may move without it or become too large.
  if limit.depth() == @parent.depth() + 1 and @sibling_of(limit) is some(number) {
    if number <= @first { return Span { start: new_start, end: limit } }
    if number - 1 == Int.max_value() - @count {
      return Span { start: new_start, end: @parent.after_branch() }
    }
  }

  Span { start: new_start, end: try @make_room(limit) }
}

// Returns where the span's part of the block is, if it has any, once the block has become `target`.
fn Block.carry_part_of(self, span: Span, target: Block) -> Span? {
  require @count == target.count
  claim every position: Position {
    (result is some(part) and part.contains(position))
      == (target.contains_numbers(position.numbers)
        and relocated(position.numbers, target, self) is some(origin)
        and span.contains_numbers(origin))
  }

  start = if @contains(span.start) {
    @carry(span.start, target)
  } else if span.contains(@start()) {
    target.start()
  } else {
    return none
  }

  if span.end is some(end) and @contains(end) { return Span { start, end: @carry(end, target) } }
  Span { start, end: target.end() }
}

// What comes of applying the edits one at a time. It's none if one of them is refused.
pub spec fn stretches_after(span: Span, edits: [Edit]) -> List<Span>? {
  last = edits.last() else return [span]
  last.apply_to(try stretches_after(span, edits[..edits.size - 1]))
}

// Whether the span contains this position, which is in the new numbering, after the edit.
pub spec fn Span.contains_after(self, change: Edit, position: Position) -> Bool {
  if change.target is some(target) and target.contains_numbers(position.numbers) {
    if change.lands_inside(self) { return true }
  }

  origin = relocated(position.numbers, change.target, change.source) else return false
  @contains_origin(origin, change.source)
}

// Whether the edit puts items in front of one of the span's positions, other than its first.
spec fn Edit.lands_inside(self, span: Span) -> Bool {
  @before is some(before) and span.contains(before) and before != span.start
}

// The same as `contains_after`, for an edit that only puts the block in.
spec fn Span.contains_after_insert(self, block: Block, position: Position) -> Bool {
  if block.contains_numbers(position.numbers) {
    return @start < block.start() and @contains(block.start())
  }

  @contains_numbers(block.shifted(position.numbers, -block.count))
}

// Whether the span contains the place that an item had before `source` was taken out. That may be
// past the largest Int, since the last numbers are filled from there when siblings close up. An
// open-ended run has those places too, unless the whole run was taken out.
spec fn Span.contains_origin(self, origin: [Int], source: Block?) -> Bool {
  takes_whole_run = source is some(block)
    and block.contains_numbers(@start.numbers)
    and block.first + block.count > Int.max_value()

  @contains_numbers(origin) and (fits(origin) or not takes_whole_run)
}

// The same as `contains`, for numbers that have no limit.
spec fn Span.contains_numbers(self, item: [Int]) -> Bool {
  @start.numbers <= item and (@end is not some(end) or item < end.numbers)
}

// Whether one of the span's own ends has a number that's within the edit's count of the largest
// Int.
pub spec fn Edit.may_refuse(self, span: Span) -> Bool {
  target = @target else return false
  limit = Int.max_value() - target.count
  span.start.numbers.any(number => number >= limit)
    or (span.end is some(end) and end.numbers.any(number => number >= limit))
}

// Whether the edit pushes the span's first or last item past the largest Int.
pub spec fn Edit.must_refuse(self, span: Span) -> Bool {
  @makes_too_large(span.start.numbers)
    or (span.contains_numbers(span.last_item()) and @makes_too_large(span.last_item()))
}

spec fn Edit.makes_too_large(self, item: [Int]) -> Bool {
  relocated(item, @source, @target) is some(numbers) and not fits(numbers)
}

// The sibling just ahead of the span's end, or else the heading. An open-ended run ends with its
// parent's branch, so none of its unnamed siblings is this item.
spec fn Span.last_item(self) -> [Int] {
  claim fits(result)

  end = @end else return []
  number = end.numbers.last() else return []
  parent = end.numbers[..end.depth() - 1]
  if number == 1 { parent } else { parent + [number - 1] }
}

spec fn Block.pushes_out(self, item: [Int]) -> Bool {
  @shifts(item) and item[@parent.depth()] + @count > Int.max_value()
}
