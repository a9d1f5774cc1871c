# Notes

## Open questions
None.

## Rules that must always hold
1. Adding the difference of two positions to the first gives exactly the second.
2. Positions sort in reading order, with a parent ahead of its children.
3. An offset that would climb above the root or before the first sibling is refused, and a number
   never wraps around.
4. A chain of offsets ends where taking them one at a time does.
5. Rebasing loses no reference, and keeps the references in order and the same distance apart.
6. Joining, intersecting or rewriting spans never adds or loses a position.
7. No shorter list of runs covers the same span.
8. Two spans are equal exactly when they contain the same positions.
9. A position reads back from its text, in either style, and a run's text names exactly the positions
   in the run.
10. A renumbered reference names the same item as before, or is reported deleted. Different
    references never collide, and tracing one back gives exactly the original.
11. A renumbered span has exactly its surviving items and those that landed inside it.
12. A list of edits gives the same positions and stretches as its edits taken one at a time.
13. A text of dotted numbers alone gives the same position as it did before labels were accepted.
14. A position is the same in either style: 3.2(b) equals 3.2.2, and sorts and renumbers as it does.
15. Any text that the package has ever written for a position, such as 3.2(9), still gives it.
16. After any dotted numbers, the labels (a) to (z) are children 1 to 26.
17. A program that must not panic can make every public call, and print what it returns.

## Other rules
- A span holds a heading that it passes, so 2 through 3.1 has item 3 itself, but not 3.2.
- No offset is subtracted from a position, since going up forgets where it started.
- A chain is its net move. So going back 5 and then on 5 is allowed at the first sibling, though its
  first step alone would be refused, and grouping can decide whether such a chain is refused.
- A rebase refuses the whole set if any reference is outside the branch.
- The package sets no limit on depth. Callers limit it, for positions that they don't trust.
- Only positions have to be saved. Offsets, spans and edits have no JSON and no parser.
- Parsing accepts a trailing dot and leading zeros, so "3.2." and "3.02" are both 3.2.
- Parsing refuses a 0, an empty text or level, and any character in a dotted number but an ASCII
  digit, such as a sign or whitespace. If several levels are bad, it names the first.
- JSON refuses a position that's a bare number, and a Map with two spellings of one key.
- If a chain's second step would be refused, the chain is refused for the same reason.
- A refused rebase names the first reference that's outside the branch.
- The difference of two positions climbs no higher than it has to, so 3.4 minus 3.1 is "along 3".
- Rebasing keeps the references in the order that they were given, including repeats.
- A span prints with the first position that it leaves out, so 1.2 through 3 is "1.2 until 4".
- The whole outline is one open-ended run from the root, which prints as "everything".
- No sibling comes after the largest Int, so a run that reaches it is open-ended.

### Legal style
- Levels after the second are written as bracketed labels: a letter at the third, a roman numeral up
  to xxxix at the fourth, and otherwise digits.
- Any kind of label is read at any level after the first. A lone c, d, l or m is always a letter.
- A label's level runs up to the next opening bracket, so whatever follows its closing bracket makes
  that level malformed. Level 3 of "3.2(a).1", "3.2(0)x" and "3.2(0" isn't a number.

### Edits
- An edit inserts, deletes or moves consecutive siblings with their whole branches. Its positions are
  in the numbering from just before it. A list's edits are applied in turn, and counted from 1.
- A move in front of its own first item, or of the sibling just after its last, changes nothing.
- An edit is refused for the first of these that applies: it names the root, its count is below 1, its
  items would pass the largest Int, or it moves them among themselves or their descendants. A move's
  items have to fit both where they are and where they land.
- Renumbering or tracing back is refused if a number would pass the largest Int after any edit, even
  if a later one would bring it back. The refusal names the first such reference in the order given,
  as it was given, even if a later reference is too large at an earlier edit.
- Items land inside a stretch if they go in front of a position that it contains, other than its
  first. Stretches are joined after each edit, and the next treats each as a span of its own.
- An open-ended run stays open-ended. Its unnamed siblings cause no refusal and leave no gap. But
  an edit whose count takes in every one of its siblings, up to the largest Int, leaves none of it
  behind.
- A span is refused if an edit would push the first or last item of a stretch past the largest Int.
