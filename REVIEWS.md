# Reviews

## 2027-01-08, at 08ec397
**No bug found.**

### What was tried
All of it ran in a separate program that imports the package.
- README.md's three examples print what they say.
- `renumber` and `trace_back` matched a separate tree model on 5,000 random lists of edits.
- About 6,000 single edits of a span matched a model, with numbers and counts near 1 and near the
  largest Int.
- Parsing and JSON matched a model on 200,000 texts, with non-ASCII digits, signs, spaces, stray
  brackets, leading zeros and numbers either side of the largest Int.
- By hand: offsets at the limits of an Int, JSON that isn't a string, and repeated keys in a Map.
- A million labels, ten million leading zeros, 500,000 equal spans to join, and 10,000 references
  through 1,000 edits each took under 0.2 s.

Formats other than JSON weren't tried.

### For the owner to decide
These follow the tickets or NOTES.md, but could hurt a user. The worst is first.

1. **A contract's ninth lettered clause is taken for its first, with no warning.** `3.2(i)` is read as
   3.2.1, as the ticket asks, and any list from (a) that passes (h) has one. `3.2(v)` and `3.2(x)` are
   likewise taken for (e) and (j). This is question 1 in NOTES.md.
   - Deleting `3.2(i)` reports the reference `3.2(a)` as deleted.
   - After an insert in front of `3.2(a)`, the references `3.2(h)`, `3.2(i)` and `3.2(j)` become
     3.2.9, 3.2.2 and 3.2.11. The contract's own (i) is now 3.2.10.
   - The span `3.2(a)` through `3.2(i)` is the one clause 3.2.1, and not nine.
2. **`legal_text()` departs from the ticket for those three letters.** It writes 3.2.9, 3.2.22 and
   3.2.24 as `3.2(9)`, `3.2(22)` and `3.2(24)`, where the ticket asks for a letter. So a list reads
   (h), (9), (j). That's what lets them read back, so decide it together with 1.
3. **A citation doesn't keep its labels,** even with no edit. Parsed and written in legal style,
   `4(b)` becomes `4.2`, `4(b)(i)` becomes `4.2(a)`, and `3.2(ii)` becomes `3.2(b)`. An editor that
   writes references back will restyle any contract whose levels differ from the ticket's.
4. **Spans that edits split are slow to renumber.** The time follows README.md's rule of stretches
   times edits, but its "10,000 spans a second or two" only holds for spans that stay nearly whole.
   These are 10,000 spans through 1,000 random edits, in a contract of 40 clauses and 4,172 items:

   | Each span | Inserts, deletes and moves | Moves only |
   |-|-|-|
   | 1 to 4 siblings, at any level | 2 s | 3 s |
   | 1 to 4 top-level clauses | 12 s | 50 s |

   For a fixed case, take the branch of 1, and move 1.1 in front of 2.5, then 3.5, and so on up to
   1001.5. Renumbering 100 such spans took 7 s.
5. **A chain can hide a step before the first sibling.** From 1, "along -5" is refused, but chained
   with "along 5" it's "stay". The owner has already settled this.
6. **`runs()` of a very deep span can use up memory.** The span from 2.2.2… through 3.3.3…, each with
   10,000 levels, took 1.3 GB. The owner has already settled that callers limit depth.
