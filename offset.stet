// Offsets, which lead from one position to another.

part of outline

// A move of three legs, taken in this order: up some levels, along some siblings, and down a path.
// A negative `along` goes back toward the first sibling.
pub data Offset { up: Size = 0, along: Int = 0, down: List<Number> = [] }

pub Offset is Shown {
  fn text(self) -> Text {
    var legs = List<Text>()
    if @up > 0 { legs.push("up {@up}") }
    if @along != 0 { legs.push("along {@along}") }
    if not @down.is_empty() { legs.push("down {Position { numbers: @down }}") }
    if legs.is_empty() { "stay" } else { legs.join(", ") }
  }
}

// Why an offset leads nowhere.
pub type OffsetError = above_root | beside_root | before_first_sibling | too_large

pub OffsetError is Shown {
  fn text(self) -> Text {
    match self {
      :above_root => "the offset climbs above the root"
      :beside_root => "the offset moves along from the root, which has no siblings"
      :before_first_sibling => "the offset goes before the first sibling"
      :too_large => "the offset goes past sibling {Int.max_value()}"
    }
  }
}

// Returns the position that the offset leads to from here.
pub fn Position.plus(self, offset: Offset) -> Position fails OffsetError {
  spec level = @depth() - offset.up

  claim (fails :above_root) == (level < 0)
  claim (fails :beside_root) == (level == 0 and offset.along != 0)
  claim (fails :before_first_sibling) == (level > 0 and @numbers[level - 1] + offset.along < 1)
  claim (fails :too_large) == (level > 0 and @numbers[level - 1] + offset.along > Int.max_value())
  claim if succeeds {
    result.depth() == level + offset.down.size
      and result.numbers[level..] == offset.down
      and (level == 0 or result.numbers[..level - 1] == @numbers[..level - 1])
      and (level == 0 or result.numbers[level - 1] == @numbers[level - 1] + offset.along)
  }

  if offset.up > @depth() { fail :above_root }
  var numbers = copy @numbers[..@depth() - offset.up]
  if offset.along != 0 {
    edit last = numbers.last() else fail :beside_root
    last = Number.of(add_along(last, offset.along)) else fail :before_first_sibling
  }

  numbers.extend(offset.down)
  Position { numbers }
}

fn add_along(a: Int, b: Int) -> Int fails OffsetError {
  a.checked_add(b) else fail if b < 0 { :before_first_sibling } else { :too_large }
}

// Returns the offset that leads here from `start`. It climbs no higher than it has to, so it goes
// from one sibling to another by moving along, and not by way of their parent.
pub fn Position.minus(self, start: Position) -> Offset {
  shared = @numbers.common_prefix(start.numbers).size
  if shared == @depth() or shared == start.depth() {
    return Offset { up: start.depth() - shared, down: @numbers[shared..] }
  }

  Offset {
    up: start.depth() - shared - 1,
    along: @numbers[shared] - start.numbers[shared],
    down: @numbers[shared + 1..],
  }
}

// Returns one offset that ends where this one followed by `next` does. It keeps only the net move,
// so going back 5 and then on 5 is staying put, which is allowed even at the first sibling. It only
// fails if there's no position from which the two could be taken in turn.
pub fn Offset.then(self, next: Offset) -> Offset fails OffsetError {
  // The next offset stays within this one's path down.
  if next.up < @down.size {
    return Offset { up: @up, along: @along, down: Position { numbers: @down }.plus(next).numbers }
  }

  // It comes back to the level that this one moved along.
  if next.up == @down.size {
    return Offset { up: @up, along: add_along(@along, next.along), down: next.down }
  }

  // It climbs past that level, so which sibling this one chose no longer matters.
  up = Size.of(@up + next.up - @down.size) else fail :above_root
  Offset { ..next, up }
}

// Undoes a chain, by returning the offset that has to follow `first` to make this one. If several
// would, it's the one that climbs least. It's none if there's no such offset, as when `first`
// climbs higher, and so forgets a number that this keeps.
pub fn Offset.minus(self, first: Offset) -> Offset? {
  claim if result is some(rest) { first.then(rest) == self }
  claim every rest: Offset {
    if first.then(rest) returns whole and whole == self {
      result is some(found) and found.up <= rest.up
    }
  }

  if @up < first.up { return none }
  if @up > first.up {
    return Offset { ..self, up: try Size.of(first.down.size + @up - first.up) }
  }

  if @along != first.along {
    return Offset { up: first.down.size, along: try @along.checked_sub(first.along), down: @down }
  }

  Position { numbers: @down }.minus(Position { numbers: first.down })
}
