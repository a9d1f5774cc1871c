// Moving references from under one parent to under another.

part of outline

// Returns where this position would be if `old_parent` were renumbered as `new_parent`. It's none
// if this isn't `old_parent` or one of its descendants.
pub fn Position.rebased(self, old_parent: Position, new_parent: Position) -> Position? {
  claim (result is not none) == @is_in_branch(old_parent)
  claim if result is some(moved) {
    moved.numbers == new_parent.numbers + @numbers[old_parent.depth()..]
  }

  path = try @numbers.strip_prefix(old_parent.numbers)
  Position { numbers: new_parent.numbers + path }
}

// The first reference that isn't in the branch that's being rebased.
pub data OutsideBranch { reference: Position }

pub OutsideBranch is Shown {
  fn text(self) -> Text { "{@reference} is outside the branch that's being rebased" }
}

// Rebases each reference, and returns them in the order that they were given. One that's outside
// the old parent's branch is refused, since it could collide with a moved one if it stayed behind.
pub fn rebase(references: [Position], old_parent: Position, new_parent: Position) -> List<Position>
    fails OutsideBranch {
  claim fails == references.any(reference => not reference.is_in_branch(old_parent))
  claim if fails refusal {
    references.first_where(reference => not reference.is_in_branch(old_parent)) == refusal.reference
  }

  claim if succeeds {
    result.size == references.size and every i, reference in references {
      result[i].numbers == new_parent.numbers + reference.numbers[old_parent.depth()..]
    }
  }

  references.map(reference => {
    reference.rebased(old_parent, new_parent) else fail OutsideBranch { reference }
  })
}

// Returns the span of this one's rebased positions, or none if any of them is outside the old
// parent's branch.
pub fn Span.rebased(self, old_parent: Position, new_parent: Position) -> Span? {
  claim (result is not none) == @is_within(Span.branch(old_parent))
  claim if result is some(moved) { moved.is_within(Span.branch(new_parent)) }
  claim if result is some(moved) {
    every position: Position {
      if position.rebased(old_parent, new_parent) returns some(new_position) {
        moved.contains(new_position) == @contains(position)
      }
    }
  }

  start = try @start.rebased(old_parent, new_parent)
  if @ends_after(Span.branch(old_parent)) { return none }
  if @end is some(end) and end.rebased(old_parent, new_parent) is some(moved_end) {
    return Span { start, end: moved_end }
  }

  // The span ran to the end of the old branch, so it runs to the end of the new one.
  Span { start, end: new_parent.after_branch() }
}
