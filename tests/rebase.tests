import outline { OutsideBranch, Position, rebase }
import ./helpers { at }

test "references keep their paths below the new parent" {
  references = [at("3.2.4"), at("3.2"), at("3.2.1.1"), at("3.2.4")]
  expect rebase(references, at("3.2"), at("7")) == [at("7.4"), at("7"), at("7.1.1"), at("7.4")]
  expect rebase([], at("3.2"), at("7")).is_empty()
}

test "a whole outline can be nested under a parent, and lifted out again" {
  expect rebase([at("1"), at("2.1")], at("."), at("4")) == [at("4.1"), at("4.2.1")]
  expect rebase([at("4.1"), at("4.2.1")], at("4"), at(".")) == [at("1"), at("2.1")]
}

test "a reference outside the old parent's branch is refused" {
  stray = at(each("3", "3.21", "7.4"))
  expect stray.rebased(at("3.2"), at("7")) is none
  expect rebase([at("3.2.4"), stray, at("9")], at("3.2"), at("7")) fails OutsideBranch { reference }
    and reference == stray
}

test "rebasing back restores the references" (paths: List<Position>, a: Position, b: Position) {
  under_a = rebase(paths, Position.root(), a)
  expect rebase(rebase(under_a, a, b), b, a) == under_a
}
