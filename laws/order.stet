// Laws on branches, and the order of positions.

part of proved

// The other claims rely on `is_in_branch`, so this says what a branch is in terms of parents.
pub proof fn a_branch_is_its_top_and_all_below_it(position: Position, top: Position) {
  claim position.is_in_branch(top)
    == (position == top or (position.parent() is some(parent) and parent.is_in_branch(top)))
}

pub proof fn a_parent_sorts_ahead_of_its_descendants(parent: Position, descendant: Position) {
  require descendant.is_in_branch(parent), descendant != parent

  claim parent < descendant
}

// All of a sibling's branch is read before any of a later sibling's.
pub proof fn branches_sort_by_their_numbers(a: Position, b: Position, level: Size) {
  require level < a.depth(), level < b.depth()
  require a.numbers[..level] == b.numbers[..level], a.numbers[level] < b.numbers[level]

  claim a < b
}
