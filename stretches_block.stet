// What taking a block out, or putting one in, does to one span. block.stet does the same for one
// position.

part of outline

fn Block.overlaps(self, span: Span) -> Bool {
  claim result == (@contains(span.start) or span.contains(@start()))

  if @starts_before(span.start) { return @contains(span.start) }
  span.end is not some(end) or @starts_before(end)
}

// Whether the top-level numbers alone show that the span has none of the block or its later
// siblings.
fn Block.is_far_from(self, span: Span) -> Bool {
  claim if result {
    not @shifts(span.start.numbers) and not @shifts(span.last_item())
  }

  top = @parent.numbers.first() else @first
  if span.end is some(end) and end.numbers.first() is some(last) and last < top { return true }
  @parent.depth() > 0 and span.start.numbers.first() is some(first) and first > top
}

// Returns what's left of the span once the block has been taken out, if anything is.
fn Block.cut_from(self, span: Span) -> Span? {
  claim if not @contains_numbers(span.start.numbers) {
    result is some(rest) and rest.start.numbers == @shifted(span.start.numbers, -@count)
  }

  claim every position: Position {
    (result is some(rest) and rest.contains(position))
      == span.contains_origin(@shifted(position.numbers, @count), self)
  }

  first_left = if @contains(span.start) { try @end() } else { span.start }
  end = span.end.map(limit => if @contains(limit) { @start() } else { @close_up(limit) })
  Span.of(@close_up(first_left), end)
}

// Does the same for a span that has none of the block, without copying its ends.
fn Block.close_up_in(self, take span: Span) -> Span {
  proved require not @overlaps(span)
  claim @cut_from(span) == result

  Span { start, end } = take span
  limit = end else return Span { start: @close_up(start), end: none }
  Span { start: @close_up(start), end: @close_up(limit) }
}

// Returns the span from its first item to its last once the block has been put in, or none if
// either is too large.
fn Block.make_room_in(self, take span: Span) -> Span? {
  claim (result is none) == (@pushes_out(span.start.numbers) or @pushes_out(span.last_item()))
  claim if result is some(wider) {
    every position: Position {
      wider.contains(position) == span.contains_after_insert(self, position)
    }
  }

  Span { start, end } = take span
  new_start = try @make_room(start)
  limit = end else return Span { start: new_start, end: none }

  // If the span ends between two of the block's siblings, its end follows the earlier one. The
  // later one isn't the span's, and may move without it or become too large.
  if limit.depth() == @parent.depth() + 1 and @sibling_of(limit) is some(number) {
    if number <= @first { return Span { start: new_start, end: limit } }
    if number - 1 == Int.max_value() - @count {
      return Span { start: new_start, end: @parent.after_branch() }
    }
  }

  Span { start: new_start, end: try @make_room(limit) }
}

// Returns where the span's part of the block is, if it has any, once the block has become `target`.
fn Block.carry_part_of(self, span: Span, target: Block) -> Span? {
  require @count == target.count
  claim every position: Position {
    (result is some(part) and part.contains(position))
      == (target.contains_numbers(position.numbers)
        and relocated(position.numbers, target, self) is some(origin)
        and span.contains_numbers(origin))
  }

  start = if @contains(span.start) {
    @carry(span.start, target)
  } else if span.contains(@start()) {
    target.start()
  } else {
    return none
  }

  if span.end is some(end) and @contains(end) { return Span { start, end: @carry(end, target) } }
  Span { start, end: target.end() }
}
