# outline
This Stet package works with the dotted numbers of clauses, headings and nested tasks, such as 3.2.1.
Its main job is to mend cross-references after a redraft: you say what was inserted, deleted or moved,
and it says where each reference points now. It also compares and joins passages, and does arithmetic
on the numbers. It never needs the outline itself.

Most of its rules are [proved](#whats-proved) for all inputs. Speed, and the wording of most of what it
prints, are [only tested](#whats-only-tested).

## Mending references after a redraft
Add the package to a program with `stet add PATH/TO/THIS/FOLDER docs/outline`. Then list the edits in
the order that they were made, and pass them to `renumber` with the references.

```stet
import docs/outline { Edit, Position, renumber }

fn at(text: Str) -> Position { Position.parse(text) }

fn main() {
  // Each edit uses the numbers that the clauses had just before it.
  edits = [
    Edit.insert(at("2")),  // A new clause goes in front of 2, so 2 becomes 3, and 3 becomes 4.
    Edit.delete(at("4.1")),  // This is the clause that began as 3.1.
  ]

  references = [at("1.4"), at("2.5"), at("3.1"), at("3.2")]
  for i, fate in renumber(references, edits) { Console.print("{references[i]}: {fate}") }
}
```

It prints:

```text
1.4: 1.4
2.5: 3.5
3.1: deleted by edit 2
3.2: 4.1
```

demo/main.stet is a longer program that uses the package.

## Terms
- A **position** is the address of an item, such as 3.2.1. A **reference** is a position that a
  document cites. The **root** is the parent of the top-level items.
- **Reading order** is the order of the items on the page, with a parent ahead of its children.
- An item's **branch** is the item and everything below it. The branch of 3 has 3, 3.1, 3.1.1 and so
  on. Its **heading** is the item alone, without its children.
- A **span** is an unbroken passage in reading order, such as 1.2.3 through 4.2.
- A **run** is some consecutive siblings with their branches, such as `3.2-3.5`, or else one heading.
  An **open-ended** run, such as `3.2-`, takes in all of the later siblings. Any span can be written as
  a list of runs.
- A **stretch** is one of the separate spans that a passage is in after edits, which may split it.

## Positions
A `Position` has one number for each level, from 1 up to the largest Int. The root has none, and is
written `.`. Positions compare and sort in reading order, so 1.9 < 1.9.1 < 1.10 < 2. They can be the
keys of a Map, and are strings in JSON.

| Call | What it does |
|-|-|
| `Position.parse(text)` | Reads a position, dotted or in [legal style](#legal-style), or fails with a `ParseError` that names the bad level. |
| `legal_text()` | Writes it in legal style. |
| `Position { numbers: [3, 2] }`, `Position.root()` | Makes one without text. |
| `depth()`, `parent()`, `child(number)` | Gives its level, or the position above or below it. |
| `is_in_branch(top)` | Says whether it's `top` or a descendant of `top`. |

## Legal style
Contracts cite their lower levels as 3.2(a)(iv). That's the same position as 3.2.1.4, so it compares,
sorts and renumbers the same. `Position.parse` and JSON read both styles. Only `legal_text()` writes
this one, and JSON and everything else write dotted numbers.

```stet
import docs/outline { Position }

fn main() {
  Console.print("{Position.parse("3.2(a)(iv)")}")  // 3.2.1.4
  Console.print(Position.parse("12.10.2.9.3").legal_text())  // 12.10(b)(ix)(3)
}
```

`legal_text()` writes the root and the first two levels as usual, and each deeper one as a label in
brackets. That's a letter from a to z at the third level, and a roman numeral from i to xxxix at the
fourth. A larger number, or a deeper level, has its digits.

Parsing takes any number of labels after one or more dotted numbers, with one trailing dot at most.
At any level, a label is a roman numeral from i to xxxix in its usual spelling, a single
letter, or digits. Letters are lowercase ASCII, and no dotted number may follow a label.

**A lone (i), (v) or (x) is a letter in a text's first label, and a numeral in any later one,** however
many dotted numbers come first. So 3.2(i) is 3.2.9, 4(i) is 4.9, and 3.2(i)(i) is 3.2.9.1. The text
can't say which a contract means, so pass digits wherever yours differs from that rule:
- If its first labels are numerals, its 3.2(i) is read as 3.2.9, after its 3.2(ii). Pass `3.2(1)`, and
  likewise `3.2(5)` and `3.2(10)` for its (v) and (x).
- If a later label means the letter, as in a 4(2)(i) that follows 4(2)(h), it's read as 4.2.1. Pass
  `4(2)(9)`, and likewise `4(2)(22)` and `4(2)(24)`.

## Edits
When clauses are inserted, deleted or moved, their later siblings change number too. An `Edit`
describes such a change. It acts on `count` consecutive siblings with their whole branches, or on one
if that's left out. Its positions are in the numbering from just before it.

| Call | What it does |
|-|-|
| `Edit.insert(before, count)` | Puts new items in front of `before`. That item and its later siblings make room. |
| `Edit.delete(first, count)` | Deletes the items from `first` on. Their later siblings close up. |
| `Edit.move(first, before, count)` | Moves the items from `first` on in front of `before`, at any level. Nothing changes if that's `first`, or the sibling just after the last item. |

They fail with an `EditError`, which is `:names_root`, `:count_below_one`, `:too_large` if the edit's
own items would pass the largest Int, or `:into_itself` for a move to anywhere else among its own
items or their descendants.

An edit prints as `insert 1 in front of 3.2`, `delete 4 from 3.2`, `move 2 from 3.2 in front of 5` or
`no change`.

A list's edits are applied in turn, and counted from 1.

| Call | What it does |
|-|-|
| `renumber(references, edits)` | Gives each reference's `Fate`, in the order given: `:now_at(position)` or `:deleted_by(edit_number)`. |
| `trace_back(references, edits)` | Gives the `Origin` of each position of the new draft: `:was_at(position)` or `:inserted_by(edit_number)`. |

If a number would pass the largest Int, both fail with a `ReferenceTooLarge`, which names the first
such reference and the edit. To follow a whole passage, [renumber a span](#renumbering-a-span).

## Spans
A `Span` is never empty, so making one that ends too early fails with `EmptySpan`.

| Call | What it does |
|-|-|
| `Span.through(first, last)` | Goes from `first` to the end of `last`'s branch. If `last` is the root, it has no end. |
| `Span.until(start, end)` | Stops just short of `end`. |
| `Span.branch(top)` | Has `top` and all of its descendants. |
| `contains(position)`, `is_within(outer)` | Says what's inside what. |
| `intersect(other)` | Returns what both have, or none. |
| `join(other)` | Returns what either has, or none if there's a gap between them. |
| `join_all(spans)` | Joins any number of spans, and returns those that stay separate, in reading order. |
| `runs()` | Rewrites it as the shortest list of sibling runs. |

Any position may exist, so there's a gap between 1.9 and 2, where a 1.10 could be.

A `Run` has `contains(position)`, `span()`, a `first` position, and one of these as its `reach`:

| Reach | Prints as | What it covers |
|-|-|-|
| `:through(5)` | `3.2-3.5`, or `3.5` for one sibling | Those siblings, with their whole branches. |
| `:open_ended` | `3.2-` | 3.2 and all of its later siblings, with their whole branches. |
| `:heading_only` | `3 (heading)` | Item 3 without its children. It only appears when the span ends inside 3's branch. |

```stet
import docs/outline { Position, Span }

fn main() {
  span = Span.through(Position.parse("1.2.3"), Position.parse("4.2"))
  Console.print("{span.runs()}")  // [1.2.3-, 1.3-, 2-3, 4 (heading), 4.1-4.2]
}
```

A span may need three runs for each level, and each run holds a full position, so the time and memory
of `runs()` grow with the square of the depth. At 10,000 levels, that's about a second and a gigabyte.
It only takes 40 KB of text to write such a span, so limit the `depth()` of positions from outside.

## Renumbering a span
`span.renumbered(edits)` gives the span's separate stretches after the edits, in reading order. The
list is empty if no position is left, but
[a dead citation may still have some](#limits-of-a-renumbered-span).

```stet
import docs/outline { Edit, Position, Span }

fn at(text: Str) -> Position { Position.parse(text) }

fn main() {
  // Clause 3.2 leaves the passage to become clause 5, and the clauses after it close up.
  stretches = Span.through(at("3.1"), at("3.4")).renumbered([Edit.move(at("3.2"), at("5"))])
  Console.print("{stretches.map(stretch => stretch.runs())}")  // [[3.1-3.3], [5]]
}
```

A span keeps its surviving items wherever they go. Inserted or moved items join it if they go in front
of a position that it contains, other than its first. Stretches that touch are joined after each edit,
and the next edit treats each stretch as a span of its own.

**A span fails with `SpanTooLarge` if an edit would push a stretch's first or last item past the
largest Int.** An open-ended run names no last sibling, so `3.4-` just becomes `3.5-` or `3.3-`. A run
that ends at the largest Int is open-ended, here as everywhere.

### Limits of a renumbered span
The package doesn't have the outline, so it only knows what the edits say.

**A span may be left with only positions that the real outline doesn't have.** Take 3.2 through 4.1,
delete 4, and then delete two items from 3.2. What's left is the run `3.2-`, even if clause 3 ended at
3.3. So an empty list means that a citation is dead, but not every dead one gives an empty list. To
find them all, test the stretches against the positions of your edited outline. A citation is dead
unless `stretches.any(stretch => clauses.any(clause => stretch.contains(clause)))`.

**Moving a clause into a span and out again leaves it in the span.** Take 3.2 through 3.4, move 7 in
front of 3.3, and then move 3.3 in front of 7. Every clause is back where it began, but the stretches
are `3.2-3.4` and `7`. So an editor should undo an edit by dropping it from the list and renumbering the
original span again, and not by adding the opposite edit.

**Two lists of edits that give the same outline may give different spans.** This is what becomes of 3.2
through 3.4:

| Change | One way | Another way |
|-|-|-|
| Swap 3.4 and 3.5 | Move 3.5 in front of 3.4: `3.2-3.5` | Move 3.4 in front of 3.6: `3.2-3.3` and `3.5` |
| Replace 3.2 | Delete it, and insert at 3.2: `3.3-3.4` | Insert at 3.3, and delete 3.2: `3.2-3.4` |

So record the edits that the author made, and don't work them out by comparing two drafts. If a new
clause should take over an old one's citations, record no edit for it. If a citation should only ever
have the clauses that it began with, keep those as a list of references, and `renumber` them.

## The speed of renumbering
The time is about the number of references, or of stretches, times the number of edits. It grows with a
span's depth too, since its ends are copied at each edit that deletes or moves some of it. With 1,000
edits, 10,000 references take under a tenth of a second. bench/main.stet measured the times below
on one core. The 10,000 spans each have one to four top-level clauses, in a contract of about 4,000
items.

| Spans | 1,000 edits | Stretches left of each | Time |
|-|-|-:|-:|
| 10,000 | Random inserts and deletes | 1 | 0.3 s |
| 10,000 | Random inserts, deletes and moves | 18 | 1.9 s |
| 10,000 | Random moves | 67 | 6.2 s |
| 100 | Moves that each split off a stretch | 1,001 | 0.5 s |

## Offsets
An `Offset { up, along, down }` goes up some levels, along some siblings (back, if that's negative)
and down a path. Any of the three can be left out.

| Call | What it does |
|-|-|
| `position.plus(offset)` | Follows the offset. It fails with `:above_root`, `:beside_root`, `:before_first_sibling` or `:too_large`. |
| `end.minus(start)` | Returns the offset that leads from one position to another. |
| `first.then(second)` | Chains two offsets into their net move. |
| `whole.minus(first)` | Returns the offset that has to follow `first` to make `whole`, or none. |

```stet
import docs/outline { Offset, Position }

fn main() {
  clause = Position.parse("3.2.1")
  offset = Position.parse("3.4.2").minus(clause)
  Console.print("{offset}")  // up 1, along 2, down 2
  Console.print("{Position.parse("7.1.5").plus(offset)}")  // 7.3.2
  Console.print("{clause.plus(offset.then(Offset { along: 1 }))}")  // 3.4.3
}
```

## Rebasing
Rebasing puts the positions of one branch under another parent, as when a clause is copied into another
document. **It leaves the branch's old and new siblings alone,** so if 3.2 becomes 5, then 3.2.1 becomes
5.1, and collides with an old 5.1. To move a branch within its outline, use an [edit](#edits), which
renumbers them too.

| Call | What it does |
|-|-|
| `rebase(references, old_parent, new_parent)` | Moves positions to a new parent. It fails with `OutsideBranch` if one isn't in the old parent's branch. |
| `rebased(old_parent, new_parent)` | Moves one position or span, or returns none if it isn't in that branch. |

## What's proved
These hold for all inputs, short of running out of memory, and rely on the claims of Stet's standard
library. Each rule ends with where it's stated. That's either a call, whose claims are at the top of
its body, or a law about several calls, which is in a file that the rule's heading names.

**Positions** (laws/order.stet and laws/text.stet)
- Positions sort in reading order, with a parent ahead of its descendants.
  See `a_parent_sorts_ahead_of_its_descendants`, `branches_sort_by_their_numbers` and
  `a_branch_is_its_top_and_all_below_it`.
- Parsing accepts `.` for the root, and dotted numbers followed by any labels. Each level has to be
  from 1 to the largest Int. Leading zeros and one trailing dot are allowed, and nothing else is.
  See `Position.parse`.
- Parsing returns the number that each level spells. A refusal names the first bad level and what's
  wrong with it.
  See `Position.parse` and `dotted_numbers_are_read_as_their_values`.
- After any dotted numbers, the labels (a) to (z) are children 1 to 26.
  See `a_lettered_list_is_read_in_order`.
- A position prints as its dotted numbers, and reads back from that text and from its JSON.
  See `Position.text`, `a_position_reads_back_from_its_text` and `a_position_reads_back_from_json`.
- Its legal text has the labels that are described above, and reads back as the same position.
  See `Position.legal_text`, `the_third_level_is_lettered_in_order` and
  `a_position_reads_back_from_its_legal_text`.

These rules, and those below, are about a position's numbers, and not a contract's own labels. If it
means its (i), (v) or (x) the other way from [the rule above](#legal-style), that's taken for another
clause. Nor is a label's kind kept, so `4(b)(i)` is written back as `4.2(a)`.

**Offsets and rebasing** (laws/offsets.stet)
- Adding the difference of two positions to the first gives exactly the second, and no offset gets
  there by climbing less.
  See `adding_the_difference_gives_the_second` and `the_difference_climbs_least`.
- An offset is refused exactly when it would climb above the root, move along from the root, go
  before the first sibling or pass the largest Int, each with its own `OffsetError`.
  See `Position.plus`.
- If two offsets can be taken in turn, their chain ends at the same position. If the first can be
  taken and the second can't, the chain is refused for the same reason.
  See `a_chain_ends_where_its_steps_do` and `a_chain_is_refused_if_its_second_step_is`.
- If the first can't be taken, the chain is refused too, with one exception. The first's bad move along
  may go unnoticed if the second comes back to that level or above it. So "along -5" and then
  "along 5" is allowed at the first sibling.
  See `a_chain_only_hides_a_move_along`.
- Three offsets chain to the same one however they're grouped, unless a grouping is refused.
  See `grouping_keeps_the_net_move`.
- `whole.minus(first)` finds an offset that makes `whole` when it follows `first`, whenever there is
  one. No other does so by climbing less.
  See `Offset.minus`.
- Rebasing keeps every reference and its path below the parent, and so keeps their order and the
  offsets between them. It's refused exactly when a reference is outside the branch, and the refusal
  holds the first such one. A rebased span has exactly the rebased positions.
  See `rebase`, `Span.rebased` and `rebasing_keeps_order_and_distance`.

**Spans** (laws/spans.stet)
- Two spans are equal exactly when they contain the same positions.
  See `spans_are_equal_exactly_when_their_positions_are`.
- An intersection has exactly the positions of both spans, and a join those of either. Spans are only
  left unjoined if some position lies between them.
  See `Span.intersect`, `Span.join`, `join_all` and `a_gap_has_a_position_in_it`.
- A span's runs have exactly its positions, in order and with no overlap, and no list of runs with
  those positions is shorter. A heading only stands alone if the span ends inside its branch.
  See `Span.runs` and `no_list_of_runs_is_shorter`.
- A run's printed text, read as in the table above, names exactly the positions in the run.
  See `Run.text`.

**Edits** (laws/edits.stet)
- An edit is refused exactly for the reasons above, each with its own `EditError`.
  See `Edit.insert`, `Edit.delete` and `Edit.move`.
- An insert, a delete and a move each send every item where the table above says. Only a delete's own
  items are reported deleted, and only an insert's are reported new.
  See `an_insert_makes_room`, `a_delete_closes_up`, `a_move_closes_up_and_makes_room`,
  `moved_items_keep_their_order_and_branches` and `only_an_insert_makes_new_items`.
- A list of edits gives each reference the same answer as its edits taken one at a time. The call is
  refused exactly when a number would pass the largest Int, and names the first such reference and
  its edit.
  See `renumber`, `trace_back` and `references_take_edits_one_at_a_time`.
- Different references never collide, and tracing one back gives exactly the original. Renumbering
  undoes tracing back too.
  See `different_references_never_collide`, `tracing_back_gives_the_original` and
  `renumbering_an_original_gives_what_was_traced`.

**Renumbering a span** (laws/stretches.stet)
- After an edit, a span has its own surviving items and those that landed inside it, and no other
  item. Nothing is left if one edit deletes every position in it, including those that the real
  outline doesn't have.
  See `a_span_gains_only_what_is_inserted_inside_it`, `a_span_loses_only_what_is_deleted`,
  `a_span_keeps_moved_items_and_gains_those_that_land_inside`,
  `a_move_that_goes_nowhere_changes_nothing` and `a_span_that_is_all_deleted_leaves_nothing`.
- A list of edits does that to each stretch, one edit at a time. The stretches are in reading order,
  with gaps between them.
  See `Span.renumbered` and `spans_take_edits_one_at_a_time`.
- An open-ended run stays open-ended, apart from any of its siblings that are deleted or moved.
  See `an_open_ended_run_stays_open_ended`.
- A span is refused if an edit pushes a stretch's first or last item past the largest Int. It's never
  refused unless a stretch's start or end has a number within that edit's count of the largest Int.
  See `Span.renumbered` and `Edit.apply_to`.

Every call finishes, and none panics. None of these rules depends on a check at run time. But your own
code panics if it gives a position or a path a number below 1, or gives an offset an `up` that's
negative or over 2^56. `Number.of` and `Size.of` return none for those.

## What's only tested
These are checked on examples or generated inputs, and aren't proved:
- The words of each refusal, which are compared in full.
- The printed text of offsets and spans, which is read back for drawn values.
- The printed text of an `Edit`, a `Fate` and an `Origin`.
- That 3.2(9), 3.2(22) and 3.2(24), which older versions wrote, give the same positions as they did.
- That a span which an edit pushes right up to the largest Int is still accepted.
- That a program which says `must not panic` can make every public call, print what it returns, and be
  released. test/no_panic.sh releases one.
- That JSON accepts and refuses the same strings as `parse` and refuses numbers, and that positions
  work as a Map's keys.
- Large inputs: a depth of 100,000 for offsets and both styles of text, 1,000 for runs, 50,000
  references to rebase, and 10,000 to renumber through 1,000 edits.
- That work grows about in step with the input, even if it mixes deep positions with many short ones.
  test/growth.sh counts it. The exceptions are `runs()` and renumbering, which grows in step with the
  references and with the edits. Nothing is proved about time or memory.
- That a split span's stretches take at most ten times as long to renumber as that many references,
  on five kinds of load. test/splitting.sh times them. It leaves out edits that each move nearly all
  of the stretches, which take longer.

In case a claim is itself wrong, the tests also compare parsing with a separate model of its rules,
read printed runs with a separate reader, and compare spans and runs with a small outline that's
written out in full. They compare renumbering with a draft that's edited by cutting and pasting lines.

## Where things are
The package is one module, outline.stet, whose parts are the files beside it.

| Files | What's in them |
|-|-|
| position.stet, parse.stet, print.stet | Positions, and reading and writing their text. |
| offset.stet, rebase.stet | Offsets and rebasing. |
| span.stet, combine.stet, runs.stet | Spans, joining and intersecting them, and their runs. |
| edits.stet, block.stet, renumber.stet | Edits, the siblings that one acts on, and what edits do to references. |
| stretches.stet, stretches_*.stet | What edits do to spans: the public call, one edit, one block, and the spec. |
| former_names.stet | Old public names of spec functions, which are kept for callers' claims. |
| proved.stet | The module that gathers laws/. Callers can't import it. |

| Folder | What's in it |
|-|-|
| laws/ | The proved laws that relate several calls, with a file for each subject. |
| proofs/ | The lemmas that claims and laws rely on. Stet saves its long searches in proofs/found/. |
| tests/ | The tests that `stet test` runs, with their models and helpers. |
| test/ | The shell scripts that `stet test --scripts` runs too. Stet chooses this folder's name. |
| callers/ | The test programs that those scripts build. In test/, Stet would take them for scripts. |
| bench/ | The benchmark, and its loads, which some tests share. |
| demo/ | A longer example, with a test of what it prints. |

A change has to pass `stet prove --thorough`, and then `stet test --thorough --scripts`. NOTES.md has
the rules that must always hold, and the finer ones that this page leaves out.
