// Rewriting a span as runs of siblings.

part of outline

// How far a run goes from its first item.
pub type Reach =
  // The siblings up to the one with this number, each with its whole branch.
  | through(Number)
  // All of the later siblings, however many the outline has, each with its whole branch.
  | open_ended
  // The item without its children. A span needs this when it ends partway through the item's
  // branch.
  | heading_only

pub type Run { pub readonly first: Position, pub readonly reach: Reach }
  // A run never goes backward, and the root has no number to count from.
  where if reach is :through(last) { first.numbers.last() is some(number) and number <= last }

Run is Equal

pub Run is Shown {
  fn text(self) -> Text {
    claim every position: Position {
      run_text_names(result, position.numbers) == @contains(position)
    }

    proof dotted_is_one_word(@first.numbers)
    proof if @reach is :through(last) { dotted_is_one_word(@first.sibling(last).numbers) }
    match @reach {
      :heading_only => "{@first} (heading)"
      :open_ended if @first == Position.root() => "everything"
      :open_ended => "{@first}-"
      :through(last) if @first.numbers.last() == last => "{@first}"
      :through(last) => "{@first}-{@first.sibling(last)}"
    }
  }
}

// Whether someone who reads a run's text takes it to include the item with these numbers.
pub spec fn run_text_names(text: [u8], item: [Number]) -> Bool {
  if text == "everything" { return true }
  if text.cut(' ') is (heading, some(note)) {
    return note == "(heading)" and item == numbers_in(heading)
  }

  (before_dash, after_dash) = text.cut('-')
  first = numbers_in(before_dash)
  last_text = after_dash else return first.is_prefix_of(item)
  if first.is_empty() { return false }

  level = first.size - 1
  parent = first[..level]
  if item.size <= level or item[..level] != parent or item[level] < first[level] { return false }
  if last_text.is_empty() { return true }

  last = numbers_in(last_text)
  last.size == first.size and last[..level] == parent and item[level] <= last[level]
}

pub fn Run.contains(self, position: Position) -> Bool {
  if @reach is :heading_only { return position == @first }
  if @first.depth() == 0 { return true }
  level = @first.depth() - 1
  number = position.numbers.get(level) else return false
  if position.numbers[..level] != @first.numbers[..level] { return false }
  number >= @first.numbers[level] and (@reach is not :through(last) or number <= last)
}

// Returns the span that has the same positions.
pub fn Run.span(self) -> Span {
  claim result.start == @first
  claim every position: Position { result.contains(position) == @contains(position) }

  end: Position? = match @reach {
    :through(last) => @first.sibling(last).after_branch()
    :open_ended => if @first.parent() is some(parent) { parent.after_branch() } else { none }
    :heading_only => @first.child(1)
  }

  Span { start: @first, end }
}

fn Position.sibling(self, number: Number) -> Position {
  require @depth() > 0

  Position { numbers: @numbers[..@depth() - 1] + [number] }
}

// Rewrites the span as the shortest list of runs that has the same positions, in reading order. So
// 1.2.3 through 4.2 is 1.2.3-, 1.3-, 2-3, the heading of 4, and 4.1-4.2.
pub fn Span.runs(self) -> List<Run> {
  claim every position: Position {
    result.any(run => run.contains(position)) == @contains(position)
  }

  claim every i in 1..result.size { result[i - 1].span().end == result[i].first }
  claim are_in_order(result)
  claim every run in result { run.suits_end(@end) }

  // No run that fits in the span has the first items of two of these, so it takes this many.
  claim every j in 0..result.size {
    every i in 0..j { @keeps_apart(result[i].first, result[j].first) }
  }

  claim terminates

  var runs = List<Run>(), next: Position? = @start
  while next is some(first) and is_before_end(first, @end) {
    // The runs so far cover the span up to `next`.
    invariant if next is some(position) { @start <= position }
    invariant if @end is some(end) { not is_before_end(end, next) }
    invariant every position: Position {
      runs.any(run => run.contains(position))
        == (@start <= position and is_before_end(position, next))
    }

    // Each starts where the one before it ends.
    invariant every i in 1..runs.size { runs[i - 1].span().end == runs[i].first }
    invariant if runs.last() is some(last) { last.span().end == next }

    // So none of them overlap.
    invariant are_in_order(runs)

    // A heading only stands alone where the span's end calls for it.
    invariant every run in runs { run.suits_end(@end) }

    // None of them could have been longer.
    invariant if next is some(position) { @cuts_parent_of(position) or not @contains(position) }
    invariant every run in runs {
      every position: Position {
        is_before_end(position, next) or @keeps_apart(run.first, position)
      }
    }

    // So no other list could do the work of two of them with one run.
    invariant every j in 0..runs.size {
      every i in 0..j { @keeps_apart(runs[i].first, runs[j].first) }
    }

    decreases runs_left(next, @end)

    proof no_run_goes_further(self, first)
    run = longest_run(first, @end)
    prove every earlier in runs { earlier.is_before(run) }
    next = run.span().end

    // `next` only moves on, so what the earlier runs can't reach stays out of their reach.
    prove is_before_end(run.first, next)
    prove every position: Position {
      if position < run.first { is_before_end(position, next) }
    }

    runs.push(run)
  }

  runs
}

// Returns the run that starts at `first` and gets closest to `end` without passing it.
fn longest_run(first: Position, end: Position?) -> Run {
  proved require is_before_end(first, end)
  claim result.first == first
  claim result.suits_end(end)
  claim if end is some(limit) { not is_before_end(limit, result.span().end) }

  limit = end else return Run { first, reach: :open_ended }
  if limit.is_in_branch(first) { return Run { first, reach: :heading_only } }

  // If the end is in a later sibling's branch, the run stops just short of that sibling.
  if first.parent() is some(parent)
      and limit.is_in_branch(parent)
      and limit.numbers.get(parent.depth()) is some(number)
      and number > first.numbers[parent.depth()] {
    return Run { first, reach: :through(number - 1) }
  }

  Run { first, reach: :open_ended }
}

// Whether all of each run comes before all of the later ones, so that none of them overlap.
pub spec fn are_in_order(runs: [Run]) -> Bool {
  every j in 0..runs.size {
    every i in 0..j { runs[i].is_before(runs[j]) }
  }
}

pub spec fn Run.is_before(self, later: Run) -> Bool {
  every a: Position {
    every b: Position {
      if @contains(a) and later.contains(b) { a < b }
    }
  }
}

// A heading only stands alone if the span ends inside its branch, and a run that reaches the
// largest number is left open-ended.
pub spec fn Run.suits_end(self, end: Position?) -> Bool {
  match @reach {
    :heading_only => end is some(limit) and limit.is_in_branch(@first)
    :through(last) => last < Int.max_value()
    :open_ended => true
  }
}

// Whether a run that stays inside this span can have at most one of the two positions.
pub spec fn Span.keeps_apart(self, a: Position, b: Position) -> Bool {
  every run: Run {
    not (run.fits_in(self) and run.contains(a) and run.contains(b))
  }
}

pub spec fn Run.fits_in(self, span: Span) -> Bool {
  every position: Position {
    if @contains(position) { span.contains(position) }
  }
}
