// Laws on offsets, their chains, and rebasing.

part of proved

pub proof fn adding_the_difference_gives_the_second(first: Position, second: Position) {
  claim first.plus(second.minus(first)) == second
}

pub proof fn the_difference_climbs_least(start: Position, offset: Offset) {
  claim if start.plus(offset) returns end { end.minus(start).up <= offset.up }
}

pub proof fn a_chain_ends_where_its_steps_do(start: Position, first: Offset, second: Offset) {
  claim if start.plus(first) returns middle and middle.plus(second) returns end {
    start.plus(first.then(second)) == end
  }
}

// Chaining can hide a first step that would be refused, but never a second one, or its reason.
pub proof fn a_chain_is_refused_if_its_second_step_is(
  start: Position,
  first: Offset,
  second: Offset,
) {
  claim if start.plus(first) returns middle and first.then(second) returns chain {
    if middle.plus(second) fails reason { start.plus(chain) fails given and given == reason }
  }

  claim if start.plus(first) returns middle and first.then(second) fails given {
    middle.plus(second) fails reason and given == reason
  }
}

// The only first step that a chain can hide is a move along, at a level that the second comes back
// to.
pub proof fn a_chain_only_hides_a_move_along(start: Position, first: Offset, second: Offset) {
  claim if start.plus(first) fails reason and first.then(second) returns chain {
    if reason is :above_root or second.up < first.down.size {
      start.plus(chain) fails given and given == reason
    }
  }
}

pub proof fn grouping_keeps_the_net_move(a: Offset, b: Offset, c: Offset) {
  claim if a.then(b) returns ab and b.then(c) returns bc {
    if ab.then(c) returns left and a.then(bc) returns right { left == right }
  }
}

pub proof fn rebasing_keeps_order_and_distance(
  a: Position,
  b: Position,
  old_parent: Position,
  new_parent: Position,
) {
  claim if a.rebased(old_parent, new_parent) is some(new_a)
      and b.rebased(old_parent, new_parent) is some(new_b) {
    (new_a < new_b) == (a < b) and (new_a == new_b) == (a == b) and new_b.minus(new_a) == b.minus(a)
  }
}
