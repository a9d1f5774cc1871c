// Reads a position, and prints what an insert in front of it does. test/no_panic.sh releases it.

must not panic

import io
import outline { Edit, Position, Span, renumber, trace_back }

fn main() {
  position = Position.parse(io.read_stdin().utf8_lossy().trim())
  branch = Span.branch(position)
  edits = [Edit.insert(position)]
  Console.print("{branch.runs()}")
  Console.print("{renumber([position], edits)}")
  Console.print("{trace_back([position], edits)}")
  Console.print("{branch.renumbered(edits)}")
}
