// The spec functions that only the laws use.

part of proved

// What becomes of an item when `count` siblings are taken out from `first`, put in front of
// `before`, or both. Unlike the code, it works wholly in the numbering from before the edit.
pub spec fn after_edit(
  item: Position,
  first: Position?,
  before: Position?,
  count: Int,
) -> List<Int> {
  range_list(0, item.depth()).map(level => {
    (item.numbers.get(level) else 0)
      - shift_at(level, item, first, count)
      + shift_at(level, item, before, count)
  })
}

// How far one of the item's numbers moves when `count` siblings go in or out at `edited`.
pub spec fn shift_at(level: Int, item: Position, edited: Position?, count: Int) -> Int {
  if edited is some(first) and level == first.depth() - 1 and is_from(item, first) {
    count
  } else {
    0
  }
}

// Whether the edit takes the item to these numbers, or is refused because they're too large.
pub spec fn ends_at(item: Position, change: Edit, numbers: [Int]) -> Bool {
  followed(item.numbers, [change])
    == if outline.fits(numbers) { :at(numbers) } else { :too_large(1) }
}

// Whether a move is in front of its own first item, or of the sibling just after its last.
pub spec fn goes_nowhere(first: Position, before: Position, count: Int) -> Bool {
  number = first.numbers.last() else return false
  before == first or before.numbers == first.numbers[..first.depth() - 1] + [number + count]
}
