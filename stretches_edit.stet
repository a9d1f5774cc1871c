// What one edit does to a list of stretches. stretches_spec.stet has the terms of its claims.

part of outline

// Treats each stretch as a span of its own, and joins what comes of them. It's none if an end of
// one would be too large.
fn Edit.apply_to(self, take stretches: List<Span>) -> List<Span>? {
  claim if result is none { stretches.any(stretch => @may_refuse(stretch)) }
  claim if stretches.any(stretch => @must_refuse(stretch)) { result is none }
  claim if result is some(joined) {
    every position: Position {
      any_contains(joined, position)
        == stretches.any(stretch => stretch.contains_after(self, position))
    }
  }

  claim if result is some(joined) { are_apart(joined) }

  var rests = List<Span>(), shares = List<Span>()
  rests.reserve(stretches.size + 1)
  spec given = stretches
  for done, stretch in take stretches {
    invariant every position: Position {
      (any_contains(rests, position) or any_contains(shares, position))
        == given[..done].any(each => each.contains_after(self, position))
    }

    // `pieces_of` would do for any stretch. The first two routes are only quicker ways to the same
    // positions, for the many stretches that the edit doesn't cut.
    if @is_far_from(stretch) {
      rests.push(stretch)
    } else if @source is not some(source) or not source.overlaps(stretch) {
      rests.push(try @renumber_whole(stretch))
    } else {
      Pieces { rest, share } = try @pieces_of(stretch)
      if take rest is some(piece) { rests.push(piece) }
      if take share is some(piece) { shares.push(piece) }
    }
  }

  // The shares all lie in the target, so putting them there nearly always saves a sort.
  var spans = rests
  if shares.first() is some(first) {
    later = spans.split_off(spans.partition_point(rest => rest.start < first.start))
    spans.append(shares)
    spans.append(later)
  }

  if need_no_joining(spans) { spans } else { join_all(spans) }
}

// Whether the spans are as `join_all` would return them, which is quicker to test than to do.
fn need_no_joining(spans: [Span]) -> Bool {
  claim result == are_apart(spans)

  for i in 1..spans.size {
    if not spans[i - 1].has_gap_before(spans[i]) { return false }
  }

  true
}

// The part of a span that stays behind, and its share of the target. The two may overlap.
type Pieces { rest: Span?, share: Span? }

spec fn Pieces.contains(self, position: Position) -> Bool {
  (@rest is some(rest) and rest.contains(position))
    or (@share is some(share) and share.contains(position))
}

// Does the edit to any span. It cuts the source out, makes room for the target in what's left, and
// works out how much of the target is the span's. It's none if an end would be too large.
fn Edit.pieces_of(self, span: Span) -> Pieces? {
  claim if result is none { @may_refuse(span) }
  claim if @must_refuse(span) { result is none }
  claim if result is some(pieces) {
    every position: Position {
      pieces.contains(position) == span.contains_after(self, position)
    }
  }

  var rest = @rest_of(span)
  if @target is some(target) and rest.take() is some(kept) { rest = try target.make_room_in(kept) }

  proof the_rest_is_too_large_if_the_span_is(self, span)
  prove every position: Position {
    if @target is some(target) and target.contains_numbers(position.numbers) {
      @lands_inside(span) or not (rest is some(piece) and piece.contains(position))
    } else {
      (rest is some(piece) and piece.contains(position)) == span.contains_after(self, position)
    }
  } by {
    the_rest_has_the_unmoved_items(self, span, position)
  }

  Pieces { rest, share: @share_of_target(span) }
}

// What's left of the span once the source is out, and before the target is in.
fn Edit.rest_of(self, span: Span) -> Span? {
  if @source is some(source) { source.cut_from(span) } else { span }
}

// A span gets all of the items that land inside it. If they land elsewhere, it keeps its own.
fn Edit.share_of_target(self, span: Span) -> Span? {
  claim every position: Position {
    (result is some(share) and share.contains(position))
      == (@target is some(target)
        and target.contains_numbers(position.numbers)
        and span.contains_after(self, position))
  }

  target = try @target
  if @before is some(before) and span.start < before and is_before_end(before, span.end) {
    return Span { start: target.start(), end: target.end() }
  }

  (try @source).carry_part_of(span, target)
}

// A shortcut for `pieces_of`, which quickly finds most of the spans that an edit leaves as they
// are.
fn Edit.is_far_from(self, span: Span) -> Bool {
  claim if result { not @must_refuse(span) }
  claim if result {
    every position: Position {
      span.contains(position) == span.contains_after(self, position)
    }
  }

  proof only_making_room_is_too_large(self, span.start.numbers)
  (@source is not some(source) or source.is_far_from(span))
    and (@target is not some(target) or target.is_far_from(span))
}

// A shortcut for `pieces_of`, for a span that has none of the source. It stays in one piece, so its
// ends are renumbered in place, with no copies. It's none if either would be too large.
fn Edit.renumber_whole(self, take span: Span) -> Span? {
  proved require @source is not some(source) or not source.overlaps(span)
  claim if result is none { @may_refuse(span) }
  claim if @must_refuse(span) { result is none }
  claim if result is some(whole) {
    every position: Position {
      whole.contains(position) == span.contains_after(self, position)
    }
  }

  spec given = span
  proof the_rest_is_too_large_if_the_span_is(self, given)
  rest = if @source is some(source) { source.close_up_in(span) } else { span }
  proof a_whole_span_needs_no_share(self, given, rest)
  if @target is some(target) { target.make_room_in(rest) } else { rest }
}
