// Following positions through a list of edits, in either direction.

part of outline

// A reference's new position, or the edit that deleted it. Edits are counted from 1.
pub type Fate = now_at(Position) | deleted_by(Int)

pub Fate is Shown {
  fn text(self) -> Text {
    match self {
      :now_at(position) => "{position}"
      :deleted_by(edit_number) => "deleted by edit {edit_number}"
    }
  }
}

// An item's original position, or the edit that inserted it.
pub type Origin = was_at(Position) | inserted_by(Int)

pub Origin is Shown {
  fn text(self) -> Text {
    match self {
      :was_at(position) => "{position}"
      :inserted_by(edit_number) => "inserted by edit {edit_number}"
    }
  }
}

// A reference, as it was given, and the edit at which one of its numbers would be too large.
pub data ReferenceTooLarge { reference: Position, edit_number: Int }

pub ReferenceTooLarge is Shown {
  fn text(self) -> Text {
    "{@reference} would go past sibling {Int.max_value()} at edit {@edit_number}"
  }
}

// Says what the edits, applied in turn, do to each reference. The answers are in the order given.
pub fn renumber(references: [Position], edits: [Edit]) -> List<Fate> fails ReferenceTooLarge {
  claim fails == references.any(reference => followed(reference.numbers, edits) is :too_large(_))
  claim if fails refusal {
    references.first_where(reference => followed(reference.numbers, edits) is :too_large(_))
        == refusal.reference
      and followed(refusal.reference.numbers, edits) == :too_large(refusal.edit_number)
  }

  claim if succeeds {
    result.size == references.size and every i, reference in references {
      result[i].outcome() == followed(reference.numbers, edits)
    }
  }

  references.map(reference => fate_of(reference, edits))
}

// Says where each position of the edited outline came from. The answers are in the order given.
pub fn trace_back(references: [Position], edits: [Edit]) -> List<Origin> fails ReferenceTooLarge {
  claim fails == references.any(reference => traced(reference.numbers, edits) is :too_large(_))
  claim if fails refusal {
    references.first_where(reference => traced(reference.numbers, edits) is :too_large(_))
        == refusal.reference
      and traced(refusal.reference.numbers, edits) == :too_large(refusal.edit_number)
  }

  claim if succeeds {
    result.size == references.size and every i, reference in references {
      result[i].outcome() == traced(reference.numbers, edits)
    }
  }

  references.map(reference => origin_of(reference, edits))
}

fn fate_of(reference: Position, edits: [Edit]) -> Fate fails ReferenceTooLarge {
  claim if succeeds { result.outcome() == followed(reference.numbers, edits) }
  claim if fails refusal {
    refusal.reference == reference
      and followed(reference.numbers, edits) == :too_large(refusal.edit_number)
  }

  var position = reference
  for index, change in edits {
    invariant followed(reference.numbers, edits[..index]) == :at(position.numbers)

    proof an_end_is_final(reference.numbers, edits, index + 1)
    match relocate(position, change.source, change.target) {
      :at(next) => position = next
      :gone => return :deleted_by(index + 1)
      :too_large => fail ReferenceTooLarge { reference, edit_number: index + 1 }
    }
  }

  :now_at(position)
}

fn origin_of(reference: Position, edits: [Edit]) -> Origin fails ReferenceTooLarge {
  claim if succeeds { result.outcome() == traced(reference.numbers, edits) }
  claim if fails refusal {
    refusal.reference == reference
      and traced(reference.numbers, edits) == :too_large(refusal.edit_number)
  }

  var position = reference
  for index, change in reverse edits {
    invariant traced(reference.numbers, edits) == traced(position.numbers, edits[..index])

    match relocate(position, change.target, change.source) {
      :at(previous) => position = previous
      :gone => return :inserted_by(index + 1)
      :too_large => fail ReferenceTooLarge { reference, edit_number: index + 1 }
    }
  }

  :was_at(position)
}

type Relocation = at(Position) | gone | too_large

// Follows a position as `source` is taken out, and then `target` is put in. It takes the position
// so that a deep one isn't copied for each edit. Renumbering takes 30% longer if it isn't inlined.
inline fn relocate(take position: Position, source: Block?, target: Block?) -> Relocation {
  require are_same_size(source, target)
  claim match result {
    :at(next) => relocated(position.numbers, source, target) == next.numbers
    :gone => relocated(position.numbers, source, target) is none
    :too_large => relocated(position.numbers, source, target) is some(next) and not fits(next)
  }

  if source is some(removed) {
    if removed.contains(position) {
      return if target is some(added) { :at(removed.carry(position, added)) } else { :gone }
    }

    position = removed.close_up(position)
  }

  added = target else return :at(position)
  :at(added.make_room(position) else return :too_large)
}

// The claims' term for a Fate, an Origin or a refusal.
pub spec type Outcome = at(List<Int>) | gone(Int) | too_large(Int)

pub spec fn Fate.outcome(self) -> Outcome {
  match self {
    :now_at(position) => :at(position.numbers)
    :deleted_by(edit_number) => :gone(edit_number)
  }
}

pub spec fn Origin.outcome(self) -> Outcome {
  match self {
    :was_at(position) => :at(position.numbers)
    :inserted_by(edit_number) => :gone(edit_number)
  }
}

// What comes of taking an item through the edits one at a time.
pub spec fn followed(item: [Int], edits: [Edit]) -> Outcome {
  last = edits.last() else return :at(item)
  so_far = followed(item, edits[..edits.size - 1])
  :at(numbers) = so_far else return so_far
  next = relocated(numbers, last.source, last.target) else return :gone(edits.size)
  if fits(next) { :at(next) } else { :too_large(edits.size) }
}

// What comes of undoing the edits one at a time, from the last.
pub spec fn traced(item: [Int], edits: [Edit]) -> Outcome {
  last = edits.last() else return :at(item)
  previous = relocated(item, last.target, last.source) else return :gone(edits.size)
  if fits(previous) { traced(previous, edits[..edits.size - 1]) } else { :too_large(edits.size) }
}

pub spec fn fits(item: [Int]) -> Bool {
  every number in item { number <= Int.max_value() }
}

// What `relocate` would return if numbers had no limit.
spec fn relocated(item: [Int], source: Block?, target: Block?) -> List<Int>? {
  if source is some(removed) and removed.contains_numbers(item) {
    added = try target
    level = removed.parent.depth()
    return added.parent.numbers + [item[level] - removed.first + added.first] + item[level + 1..]
  }

  closed = if source is some(removed) { removed.shifted(item, -removed.count) } else { item }
  if target is some(added) { added.shifted(closed, added.count) } else { closed }
}
