// Inserting, deleting and moving items.

part of outline

// A change to the outline, which takes a block of items out, puts one in, or does both to move it.
// The source is in the numbering from before the edit, and the target in the one after it, so
// swapping the two undoes the edit. A move that goes nowhere has neither.
pub type Edit {
  source: Block? = none,
  target: Block? = none,
  // What the target goes in front of, in the old numbering. It decides which spans the items join.
  before: Position? = none,
}
  // A move puts in as many items as it takes out.
  claim if @source is some(source) and @target is some(target) { source.count == target.count }

pub type EditError = names_root | count_below_one | too_large | into_itself

pub EditError is Shown {
  fn text(self) -> Text {
    match self {
      :names_root => "the edit names the root, which has no siblings"
      :count_below_one => "the edit's count is below 1"
      :too_large => "the edit's own items would go past sibling {Int.max_value()}"
      :into_itself => "the edit moves items in among themselves or their descendants"
    }
  }
}

// Inserts `count` new items in front of `before`. That item and its later siblings make room.
pub fn Edit.insert(before: Position, count: Int = 1) -> Edit fails EditError {
  Edit { target: Block.new(before, count), before }
}

// Deletes `count` siblings from `first` on, with their branches. Their later siblings close up.
pub fn Edit.delete(first: Position, count: Int = 1) -> Edit fails EditError {
  Edit { source: Block.new(first, count) }
}

// Moves `count` siblings from `first` on, with their branches, in front of `before`. Both positions
// are in the numbering from before the move.
pub fn Edit.move(first: Position, before: Position, count: Int = 1) -> Edit fails EditError {
  if before.depth() == 0 { fail :names_root }
  source = Block.new(first, count)
  landing = source.close_up(before)
  if landing == first { return Edit {} }
  if source.contains(before) { fail :into_itself }
  Edit { source, target: Block.new(landing, count), before }
}
