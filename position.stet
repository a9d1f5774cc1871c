// Positions, and their order.

part of outline

// An item's place among its siblings. The first one is 1.
pub type Number = Int where it >= 1

// The address of an item, with one number for each level. The root, which is the parent of the
// top-level items, has no numbers.
pub data Position { numbers: List<Number> }

// Comparing the numbers from left to right gives reading order.
Position is Ordered

pub fn Position.root() -> Position { Position { numbers: [] } }

// The number of levels below the root, which is 3 for 3.2.1.
pub fn Position.depth(self) -> Size { @numbers.size }

// Returns none for the root.
pub fn Position.parent(self) -> Position? {
  claim (result is none) == @numbers.is_empty()
  claim if result is some(parent) { parent.numbers == @numbers[..@depth() - 1] }

  if @numbers.is_empty() { return none }
  Position { numbers: @numbers[..@depth() - 1] }
}

pub fn Position.child(self, number: Number) -> Position {
  claim result.numbers == @numbers + [number]

  Position { numbers: @numbers + [number] }
}

// Whether this is `top` itself or one of its descendants.
pub fn Position.is_in_branch(self, top: Position) -> Bool { @numbers.starts_with(top.numbers) }
