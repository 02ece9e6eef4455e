import series { Problem, Workspace }
import ../fields { Floats, Residues }
import ./helpers { exact_workspace, shown }

test "log(1 + x) is the alternating harmonic series" {
  var space = exact_workspace()
  expect shown(edit space, space.logarithm(space.int_polynomial([1, 1])), 5) == "0 1 -1/2 1/3 -1/4"
}

test "the logarithm and the exponential undo each other" (rest: [i8; 4]) {
  var space = exact_workspace()
  a = space.int_polynomial([0].list() + rest.map(Int))
  expect space.coefficients(space.logarithm(space.exponential(a)), 7) == space.coefficients(a, 7)

  b = space.sum(space.one(), a)
  expect space.coefficients(space.exponential(space.logarithm(b)), 7) == space.coefficients(b, 7)
}

test "a logarithm needs its operand just as far as its own coefficient" {
  var space = exact_workspace()
  a = space.reciprocal(space.int_polynomial([1, -1]))
  index = each(0..4)
  _ = space.coefficient(space.logarithm(a), index)
  expect space.known_count(a) == index + 1
}

test "an operand that doesn't start with one is reported from coefficient 0 on" {
  var space = exact_workspace()
  bad = space.logarithm(space.int_polynomial([each(2, 0, -1), 1]))
  expect space.coefficient(bad, each(0, 2)) fails Problem {
    reason: :constant_term_not_one,
    series: bad,
    name: none,
  }
}

test "a float has to be exactly one" {
  var space = Workspace.new(Floats {})
  near = each(1.0 + F64.epsilon(), 1.0 - F64.epsilon() / 2.0, F64.infinity(), 0.0 / 0.0)
  expect space.coefficient(space.logarithm(space.constant(near)), 0) fails Problem {
    reason: :constant_term_not_one,
    ..,
  }

  expect space.coefficient(space.logarithm(space.polynomial([1.0, 1e-300])), 1) == 1e-300
}

test "a logarithm stops where the index is zero in the field" {
  var space = Workspace.new(Residues.new(5))
  l = space.logarithm(space.int_polynomial([1, 1]))
  for index in each([5, 6], [6, 5]) {
    expect space.coefficient(l, index) fails Problem { reason: :zero_index, series: l, name: none }
  }

  expect shown(edit space, l, 5) == "0 1 2 2 1"
}
