// Times the renumbering of spans. Build it with `stet build bench/main.stet`.
import ./loads { Load }

fn time(name: Str, load: Load) {
  start = Clock.monotonic()
  stretches = load.spans.sum(span => span.renumbered(load.edits).size)
  Console.print("{name}: {(Clock.monotonic() - start).ms()} ms, for {stretches} stretches")
}

fn main() {
  // These four are the rows of README.md's table.
  time("10,000 spans, inserts and deletes", loads.redrafting(10_000, percent_moves: 0))
  time("10,000 spans, mixed edits", loads.redrafting(10_000, percent_moves: 33))
  time("10,000 spans, moves", loads.redrafting(10_000, percent_moves: 100))
  time("100 spans, one stretch for each edit", loads.one_stretch_for_each_edit(100))

  // These three aren't in README.md. They're hard cases for the shortcuts in `Edit.apply_to`.
  time("100 spans, shifting every stretch", loads.shifting_every_stretch(100))
  time("100 spans, reordering stretches", loads.reordering_stretches(100))
  time("100 spans, moving every stretch", loads.moving_every_stretch(100))
}
