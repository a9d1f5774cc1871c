// The laws that relate several calls, with a part for each subject. README.md names the laws behind
// each thing that it says is proved. This module is only here for its proofs, and has no
// "pub module" line, so the package's users can't import it.
import json
import ./outline {
  Edit, Offset, Position, Run, Span, any_contains, dotted, followed, is_among, is_digits, is_from,
  renumber, trace_back, traced,
}

part laws/order, laws/text, laws/offsets, laws/spans, laws/edits, laws/stretches
part laws/terms, proofs/undoing
