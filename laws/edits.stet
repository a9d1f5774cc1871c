// Laws on what edits do to references.

part of proved

pub proof fn an_insert_makes_room(item: Position, before: Position, count: Int) {
  claim if Edit.insert(before, count) returns change {
    ends_at(item, change, after_edit(item, none, before, count))
      and (traced(item.numbers, [change]) is :gone(_)) == is_among(item, before, count)
  }
}

pub proof fn a_delete_closes_up(item: Position, first: Position, count: Int) {
  claim if Edit.delete(first, count) returns change {
    if is_among(item, first, count) {
      followed(item.numbers, [change]) == :gone(1)
    } else {
      ends_at(item, change, after_edit(item, first, none, count))
    }
  }
}

pub proof fn a_move_closes_up_and_makes_room(
  item: Position,
  first: Position,
  before: Position,
  count: Int,
) {
  require not is_among(item, first, count)

  claim if Edit.move(first, before, count) returns change {
    ends_at(item, change, after_edit(item, first, before, count))
  }
}

pub proof fn moved_items_keep_their_order_and_branches(
  item: Position,
  first: Position,
  before: Position,
  count: Int,
) {
  require is_among(item, first, count), before.depth() > 0

  spec landing = if before == first {
    first.numbers
  } else {
    after_edit(before, first, none, count)
  }

  spec place = item.numbers[first.depth() - 1] - first.numbers[first.depth() - 1]
  spec level = before.depth() - 1

  claim if Edit.move(first, before, count) returns change {
    ends_at(
      item,
      change,
      landing[..level] + [landing[level] + place] + item.numbers[first.depth()..],
    )
  }
}

pub proof fn only_an_insert_makes_new_items(
  item: Position,
  first: Position,
  before: Position,
  count: Int,
) {
  claim if Edit.delete(first, count) returns change {
    traced(item.numbers, [change]) is not :gone(_)
  }

  claim if Edit.move(first, before, count) returns change {
    traced(item.numbers, [change]) is not :gone(_)
  }
}

pub proof fn references_take_edits_one_at_a_time(reference: Position, edits: [Edit]) {
  require edits.size > 0

  spec last = edits.size - 1

  claim if renumber([reference], edits[..last]) returns [earlier]
      and renumber([reference], edits) returns [fate] {
    match earlier {
      :deleted_by(_) => fate == earlier
      :now_at(position) if fate is :now_at(_) => renumber([position], edits[last..]) == [fate]
      :now_at(position) =>
        renumber([position], edits[last..]) == [:deleted_by(1)] and fate == :deleted_by(edits.size)
    }
  }
}

pub proof fn tracing_back_gives_the_original(reference: Position, edits: [Edit]) {
  claim if renumber([reference], edits) returns [:now_at(position)] {
    trace_back([position], edits) == [:was_at(reference)]
  }

  edits_can_be_undone(reference.numbers, edits)
}

pub proof fn renumbering_an_original_gives_what_was_traced(position: Position, edits: [Edit]) {
  claim if trace_back([position], edits) returns [:was_at(reference)] {
    renumber([reference], edits) == [:now_at(position)]
  }

  edits_can_be_redone(position.numbers, edits)
}

pub proof fn different_references_never_collide(a: Position, b: Position, edits: [Edit]) {
  claim if renumber([a, b], edits) returns [:now_at(new_a), :now_at(new_b)] {
    (new_a == new_b) == (a == b)
  }

  edits_can_be_undone(a.numbers, edits)
}
