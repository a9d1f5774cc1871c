import outline { OutsideBranch, Position, Span, rebase }
import ./helpers { at, through }

test "references keep their paths below the new parent" {
  references = [at("3.2.4"), at("3.2"), at("3.2.1.1"), at("3.2.4")]
  expect rebase(references, at("3.2"), at("7")) == [at("7.4"), at("7"), at("7.1.1"), at("7.4")]
  expect rebase([], at("3.2"), at("7")).is_empty()
}

test "a whole outline can be nested under a parent, and lifted out again" {
  expect rebase([at("1"), at("2.1")], at("."), at("4")) == [at("4.1"), at("4.2.1")]
  expect rebase([at("4.1"), at("4.2.1")], at("4"), at(".")) == [at("1"), at("2.1")]
}

test "a branch can be rebased to its own child" {
  expect rebase([at("3"), at("3.1"), at("3.2.4")], at("3"), at("3.1"))
    == [at("3.1"), at("3.1.1"), at("3.1.2.4")]
}

test "a reference outside the old parent's branch is refused" {
  stray = at(each("3", "3.21", "7.4"))
  expect stray.rebased(at("3.2"), at("7")) is none
  expect rebase([at("3.2.4"), stray, at("9")], at("3.2"), at("7")) fails OutsideBranch { reference }
    and reference == stray
}

test "rebasing back restores the references" (paths: List<Position>, a: Position, b: Position) {
  under_a = rebase(paths, Position.root(), a)
  expect rebase(rebase(under_a, a, b), b, a) == under_a
}

test "a span is rebased with its branch" {
  expect through("3.2", "3.4.1").rebased(at("3"), at("7.1")) == through("7.1.2", "7.1.4.1")
  expect through("3.2", "3").rebased(at("3"), at("7.1")) == through("7.1.2", "7.1")
  expect through("3.2", "3").rebased(at("3"), at(".")) == through("2", ".")
  expect Span.branch(at(".")).rebased(at("."), at("4")) == Span.branch(at("4"))
}

test "a span that sticks out of the old parent's branch isn't rebased" {
  span = each(through("2", "3.1"), through("3.2", "4.1"), through("3", "."))
  expect not span.is_within(Span.branch(at("3")))
  expect span.rebased(at("3"), at("7")) is none
}
