# Reviews

## 2027-01-08, at 08ec397
**No bug found.**

### What was tried
All of it ran in a separate program that imports the package.
- README.md's three examples print what they say.
- `renumber` and `trace_back` matched a separate tree model on 5,000 random lists of edits.
- About 6,000 single edits of a span matched a model, with numbers and counts near 1 and near the
  largest Int.
- Parsing and JSON matched a model on 200,000 texts, with non-ASCII digits, signs, spaces, stray
  brackets, leading zeros and numbers either side of the largest Int.
- By hand: offsets at the limits of an Int, JSON that isn't a string, and repeated keys in a Map.
- A million labels, ten million leading zeros, 500,000 equal spans to join, and 10,000 references
  through 1,000 edits each took under 0.2 s.

Formats other than JSON weren't tried.

### For the owner to decide
These follow the tickets or NOTES.md, but could hurt a user. The worst is first.

1. **A contract's ninth lettered clause is taken for its first, with no warning.** `3.2(i)` is read as
   3.2.1, as the ticket asks, and any list from (a) that passes (h) has one. `3.2(v)` and `3.2(x)` are
   likewise taken for (e) and (j). This is question 1 in NOTES.md.
   - Deleting `3.2(i)` reports the reference `3.2(a)` as deleted.
   - After an insert in front of `3.2(a)`, the references `3.2(h)`, `3.2(i)` and `3.2(j)` become
     3.2.9, 3.2.2 and 3.2.11. The contract's own (i) is now 3.2.10.
   - The span `3.2(a)` through `3.2(i)` is the one clause 3.2.1, and not nine.
2. **`legal_text()` departs from the ticket for those three letters.** It writes 3.2.9, 3.2.22 and
   3.2.24 as `3.2(9)`, `3.2(22)` and `3.2(24)`, where the ticket asks for a letter. So a list reads
   (h), (9), (j). That's what lets them read back, so decide it together with 1.
3. **A citation doesn't keep its labels,** even with no edit. Parsed and written in legal style,
   `4(b)` becomes `4.2`, `4(b)(i)` becomes `4.2(a)`, and `3.2(ii)` becomes `3.2(b)`. An editor that
   writes references back will restyle any contract whose levels differ from the ticket's.
4. **Spans that edits split are slow to renumber.** The time follows README.md's rule of stretches
   times edits, but its "10,000 spans a second or two" only holds for spans that stay nearly whole.
   These are 10,000 spans through 1,000 random edits, in a contract of 40 clauses and 4,172 items:

   | Each span | Inserts, deletes and moves | Moves only |
   |-|-|-|
   | 1 to 4 siblings, at any level | 2 s | 3 s |
   | 1 to 4 top-level clauses | 12 s | 50 s |

   For a fixed case, take the branch of 1, and move 1.1 in front of 2.5, then 3.5, and so on up to
   1001.5. Renumbering 100 such spans took 7 s.
5. **A chain can hide a step before the first sibling.** From 1, "along -5" is refused, but chained
   with "along 5" it's "stay". The owner has already settled this.
6. **`runs()` of a very deep span can use up memory.** The span from 2.2.2… through 3.3.3…, each with
   10,000 levels, took 1.3 GB. The owner has already settled that callers limit depth.

## 2027-01-08, a second review, at 59b122f
**No bug found.**

### What was tried
This looked where the review above didn't, again from a separate program that imports the package.
- Spans through lists of edits matched a draft whose lines carry their own marks, and the same edits
  taken one at a time, on 20,000 random lists of up to 15 edits.
- Four million chains of two offsets matched a model that takes each step, with numbers near 1 and
  near the limits of an Int. Subtracting the first offset always found one that completes the chain.
- Every pair of 231 spans with such numbers was joined and intersected, and each span was rebased and
  rewritten as runs. No position was gained or lost.
- CSV reads positions in both styles, keeps 3.10 apart from 3.1, and refuses bad cells.
- Positions read back from Stet's binary format, in lists, Maps and Sets, up to a depth of 100,000.
  A saved record was refused wherever it was cut short, and no change to one byte caused a panic.
- JavaScript and WebAssembly builds gave the native answers on 100 pairs of texts, with numbers either
  side of 2^53 and of the largest Int.
- A caller can't build a `Span`, `Run` or `Edit` from its fields, or change a span's start.
- Sorting, hashing, joining and rebasing a million positions each took under a second, whether they
  were in order, reversed or nearly all ties.

YAML, TOML, CBOR and MessagePack weren't tried, since this copy of Stet leaves them out. Nor was SQL.

### For the owner to decide
These are besides the six above, and the worst is first. The first three follow the ticket on
renumbering, but could hurt a user.

1. **Undoing a move doesn't restore a span.** Take the span 3.2 through 3.4, move 7 in front of 3.3,
   and then move 3.3 back in front of 7. Every clause is where it began, but the span is now `3.2-3.4`
   and `7`. Indenting 3.5 to 3.4.1 and then moving it back likewise leaves `3.2-3.5`. So an editor that
   records an undo as another edit widens citations with no warning.
2. **A span depends on how a change is described.** Each row gives the same outline both ways, and
   shows what becomes of the span 3.2 through 3.4:

   | Change | One way | Another way |
   |-|-|-|
   | Swap 3.4 and 3.5 | Move 3.5 in front of 3.4: `3.2-3.5` | Move 3.4 in front of 3.6: `3.2-3.3` and `3.5` |
   | Replace 3.2 | Delete it, and insert at 3.2: `3.3-3.4` | Insert at 3.3, and delete 3.2: `3.2-3.4` |

3. **A span can outlive all of its real clauses.** Say that 3 ends at 3.3, and take the span 3.2
   through 4.1. Delete 4, and then two items from 3.2. All of the cited text is gone, but the answer is
   `3.2-`, since the package can't know that there was no 3.4. README.md promises "an empty list if all
   of it was deleted", so an editor that tests for that misses this dead citation.
4. **A caller with `must not panic` can't be released if it uses `runs()`, `renumber`, `trace_back` or
   `renumbered`.** Stet rejects it for unproved guards in the package, such as those at runs.stet:75
   and block.stet:57, though README.md says that no call panics. `Span.branch(position).runs()` on a
   parsed position is enough. No panic was seen, `stet prove deps` passes, and the caller is released
   if it says `must only panic explicitly`. This may be a limit of the toolchain.
