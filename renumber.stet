// Following positions through a list of edits, in either direction.

part of outline

// A reference's new position, or the edit that deleted it. Edits are counted from 1.
pub type Fate = now_at(Position) | deleted_by(Int)

pub Fate is Shown {
  fn text(self) -> Text {
    match self {
      :now_at(position) => "{position}"
      :deleted_by(edit_number) => "deleted by edit {edit_number}"
    }
  }
}

// An item's original position, or the edit that inserted it.
pub type Origin = was_at(Position) | inserted_by(Int)

pub Origin is Shown {
  fn text(self) -> Text {
    match self {
      :was_at(position) => "{position}"
      :inserted_by(edit_number) => "inserted by edit {edit_number}"
    }
  }
}

// A reference, as it was given, and the edit at which one of its numbers would be too large.
pub data ReferenceTooLarge { reference: Position, edit_number: Int }

pub ReferenceTooLarge is Shown {
  fn text(self) -> Text {
    "{@reference} would go past sibling {Int.max_value()} at edit {@edit_number}"
  }
}

// Says what the edits, applied in turn, do to each reference. The answers are in the order given.
pub fn renumber(references: [Position], edits: [Edit]) -> List<Fate> fails ReferenceTooLarge {
  references.map(reference => fate_of(reference, edits))
}

// Says where each position of the edited outline came from. The answers are in the order given.
pub fn trace_back(references: [Position], edits: [Edit]) -> List<Origin> fails ReferenceTooLarge {
  references.map(reference => origin_of(reference, edits))
}

fn fate_of(reference: Position, edits: [Edit]) -> Fate fails ReferenceTooLarge {
  var position = reference
  for index, change in edits {
    match relocate(position, change.source, change.target) {
      :at(next) => position = next
      :gone => return :deleted_by(index + 1)
      :too_large => fail ReferenceTooLarge { reference, edit_number: index + 1 }
    }
  }

  :now_at(position)
}

fn origin_of(reference: Position, edits: [Edit]) -> Origin fails ReferenceTooLarge {
  var position = reference
  for index, change in reverse edits {
    match relocate(position, change.target, change.source) {
      :at(previous) => position = previous
      :gone => return :inserted_by(index + 1)
      :too_large => fail ReferenceTooLarge { reference, edit_number: index + 1 }
    }
  }

  :was_at(position)
}

type Relocation = at(Position) | gone | too_large

// Follows a position as `source` is taken out, and then `target` is put in. It takes the position
// so that a deep one isn't copied for each edit.
fn relocate(take position: Position, source: Block?, target: Block?) -> Relocation {
  if source is some(removed) {
    if removed.contains(position) {
      return if target is some(added) { :at(removed.carry(position, added)) } else { :gone }
    }

    position = removed.close_up(position)
  }

  added = target else return :at(position)
  :at(added.make_room(position) else return :too_large)
}
