// Arithmetic on the dotted numbers of an outline, such as 3.2.1. Nothing here needs the outline
// itself, so every position is taken to exist.

pub module

must not panic
must terminate

part position
part offset
part rebase
part span
part combine
part runs
part block
part edits
part renumber
part proofs/position
part proofs/runs
