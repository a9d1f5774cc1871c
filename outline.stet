// Arithmetic on the dotted numbers of an outline, such as 3.2.1. Nothing here needs the outline
// itself, so every position is taken to exist.

pub module

// A caller's own `must not panic` rejects any guard here that takes a claim to prove. So what a
// guard relies on goes in a `where` or a plain `require`. test/no_panic.sh checks that.
must not panic
must terminate

part position, parse, print, offset, rebase, span, combine, runs
part block, edits, renumber, stretches, stretches_edit, stretches_block, stretches_spec
part former_names
part proofs/dotted, proofs/labels, proofs/runs, proofs/renumber, proofs/stretches
