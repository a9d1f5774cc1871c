import system { FakeLog, FakeStdout }

test "the demo prints what it works out" {
  var stdout = FakeStdout.new()
  code = with Console = edit stdout, Log = FakeLog.new() { main() }
  expect code == 0
  expect stdout.out.utf8_lossy().lines() == [
    "From 3.2.1 to 3.4.2 is: up 1, along 2, down 2",
    "A copy of the clause at 7.1.5 cites 7.3.2",
    "The item after that one is: up 1, along 2, down 3",
    "Going up 4 is refused: the offset climbs above the root",
    "When 3.2 becomes 5, [3.2, 3.2.1, 3.2.10.4] become [5, 5.1, 5.10.4]",
    "Both marked [2.4-, 3]",
    "In all, they marked [1.2.3-, 1.3-, 2-3, 4 (heading), 4.1-4.2]",
    "After the redraft, [1.4, 3.2.1, 3.3, 5.1] are [deleted by edit 2, 4.1, 2.2, 5.1]",
    "The passage [3.1-3.4] is now [2.1-2.3, 4]",
    "After a new 3.2(b), 3.2(b)(iii) is 3.2(c)(iii)",
    "After a new 3.2(b), 3.2(z) is 3.2(27)",
  ]
}
