# outline
A Stet package for arithmetic on the dotted numbers of clauses, headings and nested tasks, such as
3.2.1. It never needs the outline itself.

Add it to a program with `stet add PATH/TO/THIS/FOLDER docs/outline`.

```stet
import docs/outline { Offset, Position, Span }

fn main() {
  clause = Position.parse("3.2.1")
  offset = Position.parse("3.4.2").minus(clause)
  Console.print("{offset}")  // up 1, along 2, down 2
  Console.print("{Position.parse("7.1.5").plus(offset)}")  // 7.3.2
  Console.print("{clause.plus(offset.then(Offset { along: 1 }))}")  // 3.4.3

  moved = outline.rebase([clause], Position.parse("3.2"), Position.parse("5"))
  Console.print("{moved}")  // [5.1]

  span = Span.through(Position.parse("1.2.3"), Position.parse("4.2"))
  Console.print("{span.runs()}")  // [1.2.3-, 1.3-, 2-3, 4 (heading), 4.1-4.2]
}
```

demo/main.stet is a longer program that uses the package.

## Positions
A `Position` has one number for each level, from 1 up to the largest Int. The root has none, and is
written `.`. Positions compare and sort in reading order, so 1.9 < 1.9.1 < 1.10 < 2. They can be the
keys of a Map, and are strings in JSON.

| Call | What it does |
|-|-|
| `Position.parse(text)` | Reads a position, or fails with a `ParseError` that names the bad level. |
| `Position { numbers: [3, 2] }`, `Position.root()` | Makes one without text. |
| `depth()`, `parent()`, `child(number)` | Gives its level, or the position above or below it. |
| `is_in_branch(top)` | Says whether it's `top` or a descendant of `top`. |

## Offsets
An `Offset { up, along, down }` goes up some levels, along some siblings (back, if that's negative)
and down a path. Any of the three can be left out.

| Call | What it does |
|-|-|
| `position.plus(offset)` | Follows the offset. It fails with `:above_root`, `:beside_root`, `:before_first_sibling` or `:too_large`. |
| `end.minus(start)` | Returns the offset that leads from one position to another. |
| `first.then(second)` | Chains two offsets into their net move. |
| `whole.minus(first)` | Returns the offset that has to follow `first` to make `whole`, or none. |
| `rebase(references, old_parent, new_parent)` | Moves positions to a new parent. It fails with `OutsideBranch` if one isn't in the old parent's branch. |
| `rebased(old_parent, new_parent)` | Moves one position or span, or returns none if it isn't in that branch. |

To move a branch and leave the other references where they are, write
`references.map(reference => reference.rebased(old_parent, new_parent) else reference)`. Check first that
none of the others is in the new parent's branch, since nothing stops them colliding: if 3.2 becomes
5, then 3.2.1 and an old 5.1 both end up as 5.1.

## Spans
A `Span` is an unbroken stretch of reading order. It's never empty, so making one that ends too early
fails with `EmptySpan`.

| Call | What it does |
|-|-|
| `Span.through(first, last)` | Goes from `first` to the end of `last`'s branch. If `last` is the root, it has no end. |
| `Span.until(start, end)` | Stops just short of `end`. |
| `Span.branch(top)` | Has `top` and all of its descendants. |
| `contains(position)`, `is_within(outer)` | Says what's inside what. |
| `intersect(other)` | Returns what both have, or none. |
| `join(other)` | Returns what either has, or none if there's a gap between them. |
| `join_all(spans)` | Joins any number of spans, and returns the separate stretches in reading order. |
| `runs()` | Rewrites it as the shortest list of sibling runs. |

Any position may exist, so there's a gap between 1.9 and 2, where a 1.10 could be.

A `Run` has `contains(position)`, `span()`, a `first` position, and one of these as its `reach`:

| Reach | Prints as | What it covers |
|-|-|-|
| `:through(5)` | `3.2-3.5`, or `3.5` for one sibling | Those siblings, with their whole branches. |
| `:open_ended` | `3.2-` | 3.2 and all of its later siblings, with their whole branches. |
| `:heading_only` | `3 (heading)` | Item 3 without its children. It only appears when the span ends inside 3's branch. |

A span may need three runs for each level, and each run holds a full position, so the time and memory
of `runs()` grow with the square of the depth. At 10,000 levels, that's about a second and a gigabyte.
It only takes 40 KB of text to write such a span, so limit the `depth()` of positions from outside.

## What's proved
These hold for all inputs, short of running out of memory, and rely on the claims of Stet's standard
library. The laws that relate several calls are in proved.stet.

**Positions**
- Positions sort in reading order, with a parent ahead of its descendants.
- Parsing accepts exactly `.` and dotted numbers from 1 to the largest Int, which may have leading
  zeros and one trailing dot. It returns those numbers. A refusal has the first bad level and what's
  wrong with it.
- A position prints as its dotted numbers, and reads back from that text and from its JSON.

**Offsets**
- Adding the difference of two positions to the first gives exactly the second, and no offset gets
  there by climbing less.
- An offset is refused exactly when it would climb above the root, move along from the root, go
  before the first sibling or pass the largest Int, each with its own `OffsetError`.
- If two offsets can be taken in turn, their chain ends at the same position. If the first can be
  taken and the second can't, the chain is refused for the same reason.
- If the first can't be taken, the chain is refused too, with one exception. A chain is only the net
  move, so it may hide a bad move along if the second offset comes back to that level or above it.
- Three offsets chain to the same one however they're grouped, unless a grouping is refused.
- Subtracting an offset finds one that completes the chain, whenever there is one, and no other does
  so by climbing less.
- Rebasing keeps every reference and its path below the parent, and so keeps their order and the
  offsets between them. It's refused exactly when a reference is outside the branch, and the refusal
  holds the first such one. A rebased span has exactly the rebased positions.

**Spans**
- Two spans are equal exactly when they contain the same positions.
- An intersection has exactly the positions of both spans, and a join those of either. Spans are only
  left unjoined if some position lies between them.
- A span's runs have exactly its positions, in order and with no overlap, and no list of runs with
  those positions is shorter. A heading only stands alone if the span ends inside its branch.
- A run's printed text names exactly the positions that the run contains. What a text names is
  defined by `run_text_names` in runs.stet, which follows the table above.

Every call finishes, and none panics. None of these rules depends on a check at run time. But a
`Number` or an `up` that your own code works out is checked as it runs, and it panics there if the
number is below 1 or `up` is negative.

## What's only tested
- The words of each refusal, which are compared in full.
- The printed text of offsets and spans, which is read back for drawn values.
- That JSON accepts and refuses the same strings as `parse` and refuses numbers, and that positions
  work as a Map's keys.
- Large inputs: a depth of 100,000 for offsets and text, 1,000 for runs, and 50,000 references.
- That work grows about in step with the input, even if it mixes deep positions with many short ones.
  test/growth.sh counts it. `runs()` is the exception, and nothing is proved about time or memory.

In case a claim is itself wrong, the tests also compare parsing with a separate model of its rules,
read printed runs with a separate reader, and compare spans and runs with a small outline that's
written out in full.
