# Notes

## Open questions
- **Is a parent part of a span that ends inside its branch?** A span from 2 through 3.1 passes the
  heading of 3, but not 3.2. I took it that the span holds the heading. No run of whole branches can
  say that, so the rewritten list has a heading-only entry for it, and nothing is lost.
- **What can be subtracted?** A position from a position, and an offset from an offset. An offset
  can't be subtracted from a position, since going up forgets where it started.
- **Does a chain remember its detours?** I took it to be the net move. So going back 5 and then on 5
  is allowed at the first sibling, though its first step alone would be refused. So is going back 5
  and then up 1. Grouping matters too: down to child 1, back 1 and on 1 is refused if it's chained
  from the left, and allowed from the right. To refuse all of these, an offset would have to carry
  limits for each level as well as its three legs.
- **What happens to a reference outside the branch that's rebased?** I refuse the whole set, because
  a reference that stayed behind could collide with one that moved.
- **Will spans come from people who aren't trusted?** I took it that callers limit their depth.
  `runs()` needs 5 GB for a span of 20,000 levels, which is 80 KB of text. Runs could share their
  numbers instead, but `run.first` would become a call, and printing them all would still be slow.
- **Do offsets and spans have to be saved?** I took it that only positions do. The others have no
  JSON and no parser, so a caller has to save their fields.

## Rules that must always hold
1. Adding the difference of two positions to the first gives exactly the second.
2. Positions sort in reading order, with a parent ahead of its children.
3. An offset that would climb above the root or before the first sibling is refused, and a number
   never wraps around.
4. A chain of offsets ends where taking them one at a time does.
5. Rebasing loses no reference, and keeps the references in order and the same distance apart.
6. Joining, intersecting or rewriting spans never adds or loses a position.
7. No shorter list of runs covers the same span.
8. Two spans are equal exactly when they contain the same positions.
9. A position reads back from its text, and a run's text names exactly the positions in the run.

## Other rules
- Parsing accepts a trailing dot and leading zeros, so "3.2." and "3.02" are both 3.2.
- Parsing refuses a 0, an empty text or level, and any character but an ASCII digit or a dot, such
  as a sign or whitespace. If several levels are bad, it names the first.
- JSON refuses a position that's a bare number, and a Map with two spellings of one key.
- If a chain's second step would be refused, the chain is refused for the same reason.
- A refused rebase names the first reference that's outside the branch.
- The difference of two positions climbs no higher than it has to, so 3.4 minus 3.1 is "along 3".
- Rebasing keeps the references in the order that they were given, including repeats.
- A span prints with the first position that it leaves out, so 1.2 through 3 is "1.2 until 4".
- The whole outline is one open-ended run from the root, which prints as "everything".
- No sibling comes after the largest Int, so a run that reaches it is open-ended.
