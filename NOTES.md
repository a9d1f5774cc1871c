# Notes

## Open questions
None.

## Rules that must always hold
1. Positions sort in reading order, with a parent ahead of its children.
2. A saved text always gives its position. That covers dotted numbers, and any text that the package
   writes or has ever written, in either style, such as 3.2(9).
3. A position is the same in either style, and after any dotted numbers, the labels (a) to (z) are
   children 1 to 26. So 3.2(b) equals 3.2.2, and sorts and renumbers as it does.
4. Adding the difference of two positions to the first gives exactly the second.
5. An offset that would climb above the root or before the first sibling is refused, and a number
   never wraps around.
6. A chain of offsets ends where taking them one at a time does.
7. Rebasing loses no reference, and keeps the references in order and the same distance apart.
8. Two spans are equal exactly when they contain the same positions.
9. Joining or intersecting spans, rewriting one as runs, or printing a run never adds or loses a
   position.
10. No shorter list of runs covers the same span.
11. A renumbered reference names the same item as before, or is reported deleted. Different
    references never collide, and tracing one back gives exactly the original.
12. A renumbered span has exactly its surviving items and those that landed inside it.
13. A list of edits gives the same positions and stretches as its edits taken one at a time.
14. A program that must not panic can make every public call, and print what it returns.

## Other rules
### Positions and their text
- The package sets no limit on depth.
- Only positions have to be saved. Offsets, spans and edits have no JSON and no parser.
- JSON refuses a Map with two spellings of one key.
- A label's level runs up to the next opening bracket, so whatever follows its closing bracket makes
  that level malformed. Level 3 of "3.2(a).1", "3.2(0)x" and "3.2(0" isn't a number.

### Offsets and spans
- No offset is subtracted from a position, since going up forgets where it started.
- Rebasing returns the references in the order that they were given, including repeats.
- A span contains a heading that it passes, so 2 through 3.1 has item 3 itself, but not 3.2.
- A span prints with the first position that it leaves out, so 1.2 through 3 is "1.2 until 4".
- The whole outline is one open-ended run from the root, which prints as "everything".

### Edits
- An edit is refused for the first of these that applies: it names the root, its count is below 1, its
  items would pass the largest Int, or it moves them among themselves or their descendants. A move's
  items have to fit both where they are and where they land.
- Renumbering or tracing back is refused if a number would pass the largest Int after any edit, even
  if a later one would bring it back. The refusal names the first such reference in the order given,
  as it was given, even if a later reference is too large at an earlier edit.
- An open-ended run's unnamed siblings cause no refusal and leave no gap. But an edit whose count
  takes in every one of its siblings, up to the largest Int, leaves none of it behind.
