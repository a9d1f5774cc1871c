// What an edit has to do to a span: which positions it leaves there, and when it's refused. The
// claims in the other stretches files hold the code to these.

part of outline

// Whether the span contains this position, which is in the new numbering, after the edit.
pub spec fn Span.contains_after(self, change: Edit, position: Position) -> Bool {
  if change.target is some(target) and target.contains_numbers(position.numbers) {
    if change.lands_inside(self) { return true }
  }

  origin = relocated(position.numbers, change.target, change.source) else return false
  @contains_origin(origin, change.source)
}

// The same as `contains_after`, for an edit that only puts the block in.
spec fn Span.contains_after_insert(self, block: Block, position: Position) -> Bool {
  if block.contains_numbers(position.numbers) {
    return @start < block.start() and @contains(block.start())
  }

  @contains_numbers(block.shifted(position.numbers, -block.count))
}

// Whether the span contains the place that an item had before `source` was taken out. That may be
// past the largest Int, since the last numbers are filled from there when siblings close up. An
// open-ended run has those places too, unless the whole run was taken out.
spec fn Span.contains_origin(self, origin: [Int], source: Block?) -> Bool {
  takes_whole_run = source is some(block)
    and block.contains_numbers(@start.numbers)
    and block.first + block.count > Int.max_value()

  @contains_numbers(origin) and (fits(origin) or not takes_whole_run)
}

// The same as `contains`, for numbers that have no limit.
spec fn Span.contains_numbers(self, item: [Int]) -> Bool {
  @start.numbers <= item and (@end is not some(end) or item < end.numbers)
}

// Whether the edit puts items in front of one of the span's positions, other than its first.
spec fn Edit.lands_inside(self, span: Span) -> Bool {
  @before is some(before) and span.contains(before) and before != span.start
}

// Whether one of the span's own ends has a number that's within the edit's count of the largest
// Int.
pub spec fn Edit.may_refuse(self, span: Span) -> Bool {
  target = @target else return false
  limit = Int.max_value() - target.count
  span.start.numbers.any(number => number >= limit)
    or (span.end is some(end) and end.numbers.any(number => number >= limit))
}

// Whether the edit pushes the span's first or last item past the largest Int.
pub spec fn Edit.must_refuse(self, span: Span) -> Bool {
  @makes_too_large(span.start.numbers)
    or (span.contains_numbers(span.last_item()) and @makes_too_large(span.last_item()))
}

spec fn Edit.makes_too_large(self, item: [Int]) -> Bool {
  relocated(item, @source, @target) is some(numbers) and not fits(numbers)
}

// The sibling just ahead of the span's end, or else the heading. An open-ended run ends with its
// parent's branch, so none of its unnamed siblings is this item.
spec fn Span.last_item(self) -> [Int] {
  claim fits(result)

  end = @end else return []
  number = end.numbers.last() else return []
  parent = end.numbers[..end.depth() - 1]
  if number == 1 { parent } else { parent + [number - 1] }
}
