// Fails if a span's stretches take over ten times as long to renumber as the same number of
// references take to trace back. test/splitting.sh builds and runs it.
import outline { trace_back }
import ./loads { Load }

// The two take turns, and only the best time of each counts, so a busy machine makes little
// difference.
fn keeps_up(name: Str, load: Load) -> Bool {
  var for_spans: Duration = 1h, for_references: Duration = 1h
  for _ in 0..20 {
    start = Clock.monotonic()
    stretches = load.spans.flat_map(span => span.renumbered(load.edits))
    for_spans = min(for_spans, Clock.monotonic() - start)

    references = stretches.map(stretch => stretch.start)
    restart = Clock.monotonic()
    _ = trace_back(references, load.edits)
    for_references = min(for_references, Clock.monotonic() - restart)
  }

  Console.print("{name}: {for_spans}, where references take {for_references}")
  for_spans <= for_references * 10
}

fn main() -> u8 {
  if keeps_up("one stretch for each edit", loads.one_stretch_for_each_edit(1)) { 0 } else { 1 }
}
