// Inserting, deleting and moving items.

part of outline

// A change to the outline, which takes a block of items out, puts one in, or does both to move it.
// The source is in the numbering from before the edit, and the target in the one after it, so
// swapping the two undoes the edit. A move that goes nowhere has neither.
pub type Edit {
  source: Block? = none,
  target: Block? = none,
  // What the target goes in front of, in the old numbering. It decides which spans the items join.
  before: Position? = none,
}
  // A move puts in as many items as it takes out.
  where are_same_size(source, target)
  // The target starts where `before` is once the source has closed up, and isn't the source itself.
  claim if @target is some(target) {
    @before is some(before)
      and relocated(before.numbers, @source, none) == target.parent.numbers + [target.first]
      and @source != target
  }

pub Edit is Shown {
  fn text(self) -> Text {
    place = if @before is some(before) { " in front of {before}" } else { "" }
    match (@source, @target) {
      (none, some(added)) => "insert {added.count}{place}"
      (some(removed), none) => "delete {removed.count} from {removed.start()}"
      (some(removed), some(_)) => "move {removed.count} from {removed.start()}{place}"
      (none, none) => "no change"
    }
  }
}

pub type EditError = names_root | count_below_one | too_large | into_itself

pub EditError is Shown {
  fn text(self) -> Text {
    match self {
      :names_root => "the edit names the root, which has no siblings"
      :count_below_one => "the edit's count is below 1"
      :too_large => "the edit's own items would go past sibling {Int.max_value()}"
      :into_itself => "the edit moves items in among themselves or their descendants"
    }
  }
}

// Inserts `count` new items in front of `before`. That item and its later siblings make room.
pub fn Edit.insert(before: Position, count: Int = 1) -> Edit fails EditError {
  claim succeeds == (refusal_of(before, count) is none)
  claim if fails reason { refusal_of(before, count) == reason }

  Edit { target: Block.new(before, count), before }
}

// Deletes `count` siblings from `first` on, with their branches. Their later siblings close up.
pub fn Edit.delete(first: Position, count: Int = 1) -> Edit fails EditError {
  claim succeeds == (refusal_of(first, count) is none)
  claim if fails reason { refusal_of(first, count) == reason }

  Edit { source: Block.new(first, count) }
}

// Moves `count` siblings from `first` on, with their branches, in front of `before`. Both positions
// are in the numbering from before the move.
pub fn Edit.move(first: Position, before: Position, count: Int = 1) -> Edit fails EditError {
  claim succeeds == (refusal_of_move(first, before, count) is none)
  claim if fails reason { refusal_of_move(first, before, count) == reason }

  if before.depth() == 0 { fail :names_root }
  source = Block.new(first, count)
  landing = source.close_up(before)
  if landing == first { return Edit {} }
  if source.contains(before) { fail :into_itself }
  Edit { source, target: Block.new(landing, count), before }
}

// These next two say what `Block.shifts` and `Block.contains_numbers` do, but from the arguments
// that a caller passes, since a Block is private. Don't define either pair by the other. The claims
// and laws compare them, and so would catch an edit that built the wrong Block.

// Whether `item` is in the branch of `first`, or of one of its later siblings.
pub spec fn is_from(item: Position, first: Position) -> Bool {
  level = first.depth() - 1
  0 <= level < item.depth()
    and item.numbers[..level] == first.numbers[..level]
    and item.numbers[level] >= first.numbers[level]
}

// Whether `item` is in the branch of one of the `count` siblings from `first` on.
pub spec fn is_among(item: Position, first: Position, count: Int) -> Bool {
  level = first.depth() - 1
  is_from(item, first) and item.numbers[level] < first.numbers[level] + count
}

// What's wrong with `count` siblings from `first` on, if anything is.
pub spec fn refusal_of(first: Position, count: Int) -> EditError? {
  number = first.numbers.last() else return :names_root
  if count < 1 { return :count_below_one }
  if number + count - 1 > Int.max_value() { :too_large } else { none }
}

pub spec fn refusal_of_move(first: Position, before: Position, count: Int) -> EditError? {
  number = before.numbers.last() else return :names_root
  if refusal_of(first, count) is some(reason) { return reason }
  if before != first and is_among(before, first, count) { return :into_itself }

  // Items that move on among their own siblings only take numbers that were in use.
  if is_from(before, first) and before.depth() == first.depth() { return none }
  if number + count - 1 > Int.max_value() { :too_large } else { none }
}

// Whether the item is itself one of the siblings that the edit deletes or moves.
pub spec fn Edit.takes_out(self, item: Position) -> Bool {
  @source is some(source)
    and source.contains_numbers(item.numbers)
    and item.depth() == source.parent.depth() + 1
}
