import series { Problem, Workspace }
import ../fields { Residues }
import ./helpers { exact_workspace, shown }

test "reverting x - x² gives the Catalan numbers" {
  var space = exact_workspace()
  expect shown(edit space, space.reversion(space.int_polynomial([0, 1, -1])), 7)
    == "0 1 1 2 5 14 42"
}

test "a linear term needn't be one" {
  var space = exact_workspace()
  expect shown(edit space, space.reversion(space.int_polynomial([0, 2, 1])), 5)
    == "0 1/2 -1/8 1/16 -5/128"
}

test "composing with the reversion gives x, either way round" (linear: i8, rest: [i8; 4]) {
  if linear == 0 { return }
  var space = exact_workspace()
  a = space.int_polynomial([0, Int(linear)].list() + rest.map(Int))
  r = space.reversion(a)
  expect shown(edit space, space.composition(a, r), 8) == "0 1 0 0 0 0 0 0"
  expect shown(edit space, space.composition(r, a), 8) == "0 1 0 0 0 0 0 0"
}

test "reversion works in a field where 2 is zero" {
  var space = Workspace.new(Residues.new(2))
  r = space.reversion(space.int_polynomial([0, 1, 1]))
  for n in 0..40 {
    expect (space.coefficient(r, n).value == 1) == (n is 1 | 2 | 4 | 8 | 16 | 32)
  }
}

test "a series can refer to its own reversion" {
  var space = exact_workspace()
  f = space.declare("F")
  space.define(f, space.sum(space.x(), space.product(space.x(), space.reversion(f))))
  expect shown(edit space, f, 6) == "0 1 1 -1 3 -13"
}

test "an operand with a constant term is reported" {
  var space = exact_workspace()
  bad = space.reversion(space.int_polynomial([1, 1]))
  expect space.coefficient(bad, each(0, 2)) fails Problem {
    reason: :nonzero_constant_term,
    series: bad,
    name: none,
  }
}

test "an operand with no linear term is reported from coefficient 1 on" {
  var space = exact_workspace()
  bad = space.reversion(space.int_polynomial([0, 0, 1]))
  expect space.coefficient(bad, each(1, 3)) fails Problem {
    reason: :zero_linear_term,
    series: bad,
    name: none,
  }

  expect shown(edit space, bad, 1) == "0"
}

test "an inner series that starts late delays the report of a zero linear term" {
  var space = exact_workspace()
  square = space.int_polynomial([0, 0, 1])
  undone = space.composition(space.reversion(square), square)
  expect shown(edit space, undone, 2) == "0 0"
  expect space.coefficient(undone, 2) fails Problem { reason: :zero_linear_term, .. }
}
