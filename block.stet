// The siblings that an edit acts on, and how other positions shift around them.

part of outline

// Consecutive children of one parent, with their whole branches.
type Block { parent: Position, first: Number, count: Number }
  // Each of them has a number.
  where first + count - 1 <= Int.max_value()

fn Block.new(first: Position, count: Int) -> Block fails EditError {
  parent = first.parent() else fail :names_root
  if count < 1 { fail :count_below_one }
  number = first.numbers[parent.depth()]
  if count - 1 > Int.max_value() - number { fail :too_large }
  Block { parent, first: number, count }
}

fn Block.start(self) -> Position { @parent.child(@first) }

// Returns the first position after the block, or none if the block ends the outline.
fn Block.end(self) -> Position? { @parent.child(@first + (@count - 1)).after_branch() }

// Says which of the parent's children has the position in its branch, if any does.
fn Block.sibling_of(self, position: Position) -> Number? {
  number = try position.numbers.get(@parent.depth())
  if position.is_in_branch(@parent) { number } else { none }
}

fn Block.contains(self, position: Position) -> Bool {
  @sibling_of(position) is some(number) and 0 <= number - @first < @count
}

// Compares the block's start with the position, without building it.
fn Block.starts_before(self, position: Position) -> Bool {
  claim result == (@start() < position)

  number = @sibling_of(position) else return @parent < position
  number > @first or (number == @first and position.depth() > @parent.depth() + 1)
}

// Returns where a position outside the block is once the block has been taken out.
fn Block.close_up(self, take position: Position) -> Position {
  if @sibling_of(position) is some(number) and number - @first >= @count {
    position.numbers[@parent.depth()] = number - @count
  }

  position
}

// Returns where a position is once the block has been put in, or none if that's past the largest
// Int.
fn Block.make_room(self, take position: Position) -> Position? {
  if @sibling_of(position) is some(number) and number >= @first {
    position.numbers[@parent.depth()] = try number.checked_add(@count)
  }

  position
}

// Returns where one of the block's positions is once the block has become `target`.
fn Block.carry(self, position: Position, target: Block) -> Position {
  require @contains(position) and @count == target.count

  level = @parent.depth()
  var moved = target.parent.child(position.numbers[level] - @first + target.first)
  moved.numbers.extend(position.numbers[level + 1..])
  moved
}

// In the claims, an item is a position's numbers with no limit on them, so that they can speak of
// one that's been pushed past the largest Int.

// Whether putting the block in would shift the item, which is so if the item is in the branch of
// the block's first sibling, or of any later one.
spec fn Block.shifts(self, item: [Int]) -> Bool {
  level = @parent.depth()
  item.size > level and item[..level] == @parent.numbers and item[level] >= @first
}

// The same as `contains`, for numbers that have no limit.
spec fn Block.contains_numbers(self, item: [Int]) -> Bool {
  @shifts(item) and item[@parent.depth()] < @first + @count
}

// The item, moved along at the block's level if it's one that the block shifts.
spec fn Block.shifted(self, item: [Int], along: Int) -> [Int] {
  level = @parent.depth()
  if @shifts(item) { item.with_item_at(level, item[level] + along) } else { item }
}

// Whether putting the block in would push the item past the largest Int.
spec fn Block.pushes_out(self, item: [Int]) -> Bool {
  @shifts(item) and item[@parent.depth()] + @count > Int.max_value()
}

fn are_same_size(source: Block?, target: Block?) -> Bool {
  source is not some(removed) or target is not some(added) or removed.count == added.count
}
