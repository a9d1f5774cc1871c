// Compares renumbering with a draft that's written out line by line, and edited by cutting and
// pasting. The draft does no arithmetic on positions, and only finds them by counting its lines.
import outline { Edit, Fate, Origin, Position, Span, join_all, renumber, trace_back }

// A line is an item, or else a filler, which stands for all of its parent's further children.
data Line { depth: Int, is_filler: Bool, origin: Origin, is_marked: Bool = false }

type Kind = insert | delete | move

// The numbers pick among the draft's lines, and among the counts that fit there.
data Step { kind: Kind, first: u8, before: u8, count: u8 }

fn branch_lines(top: Position, widths: [Int]) -> List<Line> {
  width = widths.first() else 0
  var lines: List<Line> = [Line { depth: top.depth(), is_filler: false, origin: :was_at(top) }]
  for number in 1..=width { lines.append(branch_lines(top.child(number), widths[1..])) }
  lines + [Line { depth: top.depth() + 1, is_filler: true, origin: :was_at(top.child(width + 1)) }]
}

fn numbering(lines: [Line]) -> List<Position> {
  var positions: List<Position> = [Position.root()]
  for i, line in lines[1..] {
    above = positions[i].numbers
    positions.push(
      Position { numbers: above[..line.depth - 1] }.child((above.get(line.depth - 1) else 0) + 1)
    )
  }

  positions
}

// Lists the line after each of the siblings from `first` on.
fn sibling_ends(lines: [Line], first: Int) -> List<Int> {
  var ends = List<Int>()
  for i in first + 1..lines.size {
    if lines[i].depth < lines[first].depth { break }
    if lines[i].depth == lines[first].depth { ends.push(i) }
  }

  ends
}

// Takes the step in the draft, and returns the same edit. It's none if the step makes no sense
// there.
fn take_step(edit lines: List<Line>, step: Step, edit_number: Int) -> Edit? {
  positions = numbering(lines)
  first = 1 + Int(step.first) % (lines.size - 1)
  before = 1 + Int(step.before) % (lines.size - 1)
  depth = lines[before].depth
  joins = lines[before - 1].is_marked and lines[before].is_marked
  if step.kind is :insert {
    added = 1 + Int(step.count) % 3
    item = Line { depth, is_filler: false, origin: :inserted_by(edit_number), is_marked: joins }
    filler = Line { ..item, depth: depth + 1, is_filler: true }
    for _ in 0..added { lines = lines[..before] + [item, filler] + lines[before..] }
    return Edit.insert(positions[before], added)
  }

  ends = sibling_ends(lines, first)
  if ends.is_empty() { return none }
  count = 1 + Int(step.count) % ends.size
  end = ends[count - 1]
  if step.kind is :delete {
    lines.remove_range(first, end)
    return Edit.delete(positions[first], count)
  }

  if first < before < end {
    expect Edit.move(positions[first], positions[before], count) fails :into_itself
    return none
  }

  moved = lines[first..end].map(line => {
    Line {
      ..line,
      depth: line.depth - lines[first].depth + depth,
      is_marked: line.is_marked or joins,
    }
  })

  if before < first {
    lines = lines[..before] + moved + lines[before..first] + lines[end..]
  }

  if before > end {
    lines = lines[..first] + lines[end..before] + moved + lines[before..]
  }

  Edit.move(positions[first], positions[before], count)
}

fn marked_stretches(lines: [Line]) -> List<Span> {
  positions = numbering(lines)
  var stretches = List<Span>(), start = 0
  for chunk in lines.chunks_by(line => line.is_marked) {
    if chunk[0].is_marked {
      stretches.push(match positions.get(start + chunk.size) {
        some(end) => Span.until(positions[start], end)
        none => Span.through(positions[start], Position.root())
      })
    }

    start += chunk.size
  }

  stretches
}

// Marks the lines from `first` through `last`, takes the steps, and compares every answer.
fn compare(take lines: List<Line>, first: Int, last: Int, steps: [Step]) {
  for i in first..=last { lines[i].is_marked = true }
  references = numbering(lines)
  span = marked_stretches(lines)[0]
  var edits = List<Edit>(), stretches: List<Span> = [span]
  for step in steps {
    change = take_step(edit lines, step, edits.size + 1) else continue
    edits.push(change)
    stretches = join_all(stretches.flat_map(stretch => stretch.renumbered([change])))
    expect stretches == marked_stretches(lines)
    expect span.renumbered(edits) == stretches

    positions = numbering(lines)
    expect trace_back(positions, edits) == lines.map(line => line.origin)

    earlier = renumber(references, edits[..edits.size - 1])
    for i, fate in renumber(references, edits) {
      if lines.find_where(line => line.origin == :was_at(references[i])) is some(found) {
        expect fate == :now_at(positions[found])
      } else {
        expect fate
          == if earlier[i] is :now_at(_) { Fate.deleted_by(edits.size) } else { earlier[i] }
      }
    }
  }
}

test "a list of edits does what cutting and pasting does" (a: u8, b: u8, steps: List<Step>) {
  lines = branch_lines(Position.root(), [3, 3, 2])
  (i, j) = (Int(a) % lines.size, Int(b) % lines.size)
  compare(lines, min(i, j), max(i, j), steps)
}

test "every edit of a small draft does to every span what cutting and pasting does" {
  lines = branch_lines(Position.root(), [2, 2])
  first = each(0..lines.size)
  for last in first..lines.size {
    for count in u8(0)..2 {
      for a in 0..u8(lines.size - 1) {
        step = Step { kind: :insert, first: a, before: a, count }
        compare(lines, first, last, [step])
        compare(lines, first, last, [Step { ..step, kind: :delete }])
        for b in 0..u8(lines.size - 1) {
          compare(lines, first, last, [Step { ..step, kind: :move, before: b }])
        }
      }
    }
  }
}
