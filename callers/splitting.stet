// Fails if a span's stretches take over ten times as long to renumber as the same number of
// references take to trace back. test/splitting.sh builds and runs it.
import outline { trace_back }
import /bench/loads { Load }

// The two take turns, and only the best time of each counts, so a busy machine only means
// that it takes more rounds.
fn keeps_up(name: Str, load: Load) -> Bool {
  var for_spans: Duration = 1h, for_references: Duration = 1h
  for round in 1..=200 {
    start = Clock.monotonic()
    stretches = load.spans.flat_map(span => span.renumbered(load.edits))
    for_spans = min(for_spans, Clock.monotonic() - start)

    references = stretches.map(stretch => stretch.start)
    restart = Clock.monotonic()
    _ = trace_back(references, load.edits)
    for_references = min(for_references, Clock.monotonic() - restart)
    if round >= 20 and for_spans <= for_references * 10 { break }
  }

  Console.print("{name}: {for_spans}, where references take {for_references}")
  for_spans <= for_references * 10
}

fn main() -> u8 {
  verdicts = [
    keeps_up("mixed edits", loads.redrafting(20, percent_moves: 33)),
    keeps_up("moves", loads.redrafting(10, percent_moves: 100)),
    keeps_up("one stretch for each edit", loads.one_stretch_for_each_edit(1)),
    keeps_up("shifting every stretch", loads.shifting_every_stretch(1)),
    keeps_up("reordering stretches", loads.reordering_stretches(1)),
  ]

  if verdicts.has(false) { 1 } else { 0 }
}
