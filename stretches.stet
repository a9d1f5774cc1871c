// Following a span through a list of edits, which may split it into several stretches.

part of outline

// A span, as it was given, and the edit at which one of its ends would be too large.
pub data SpanTooLarge { span: Span, edit_number: Int }

pub SpanTooLarge is Shown {
  fn text(self) -> Text {
    "the span {@span} would go past sibling {Int.max_value()} at edit {@edit_number}"
  }
}

// Returns the span's separate stretches after the edits, in reading order. They have its surviving
// items, and those that went in front of one of a stretch's positions, other than its first.
pub fn Span.renumbered(self, edits: [Edit]) -> List<Span> fails SpanTooLarge {
  var stretches: List<Span> = [self]
  for index, change in edits {
    stretches = change.apply_to(stretches)
      else fail SpanTooLarge { span: self, edit_number: index + 1 }
  }

  stretches
}

// Treats each stretch as a span of its own, and joins what comes of them.
fn Edit.apply_to(self, stretches: [Span]) -> List<Span>? {
  var pieces = List<Span>()
  for stretch in stretches { pieces.append(try @pieces_of(stretch)) }
  join_all(pieces)
}

// Returns the part of the span that stays behind, and its share of the target, where there are any.
// The two may overlap. It's none if an end of the span would be too large.
fn Edit.pieces_of(self, span: Span) -> List<Span>? {
  var pieces = List<Span>()
  rest: Span? = if @source is some(source) { source.cut_from(span) } else { span }
  if take rest is some(kept) {
    pieces.push(if @target is some(target) { try target.make_room_in(kept) } else { kept })
  }

  if @share_of_target(span) is some(share) { pieces.push(share) }
  pieces
}

// A span gets all of the items that land inside it. If they land elsewhere, it keeps its own.
fn Edit.share_of_target(self, span: Span) -> Span? {
  target = try @target
  if @before is some(before) and span.start < before and is_before_end(before, span.end) {
    return Span { start: target.start(), end: target.end() }
  }

  (try @source).carry_part_of(span, target)
}

// Returns what's left of the span once the block has been taken out, if anything is.
fn Block.cut_from(self, span: Span) -> Span? {
  first_left = if @contains(span.start) { try @end() } else { span.start }
  end = span.end.map(limit => if @contains(limit) { @start() } else { @close_up(limit) })
  Span.of(@close_up(first_left), end)
}

// Returns the span from its first item to its last once the block has been put in, or none if
// either is too large.
fn Block.make_room_in(self, take span: Span) -> Span? {
  Span { start, end } = take span
  new_start = try @make_room(start)
  limit = end else return Span { start: new_start, end: none }
  if limit.depth() != @parent.depth() + 1 or @sibling_of(limit) is none {
    return Span { start: new_start, end: try @make_room(limit) }
  }

  // The span ends between two of the block's siblings, so its end follows the earlier one. The
  // later one isn't the span's, and may move without it or become too large.
  number = limit.numbers[@parent.depth()]
  if number <= @first { return Span { start: new_start, end: limit } }
  last = try @make_room(@parent.child(number - 1))
  Span { start: new_start, end: last.after_branch() }
}

// Returns where the span's part of the block is, if it has any, once the block has become `target`.
fn Block.carry_part_of(self, span: Span, target: Block) -> Span? {
  proved require @count == target.count

  start = if @contains(span.start) {
    @carry(span.start, target)
  } else if span.contains(@start()) {
    target.start()
  } else {
    return none
  }

  if span.end is some(end) and @contains(end) { return Span { start, end: @carry(end, target) } }
  Span { start, end: target.end() }
}
