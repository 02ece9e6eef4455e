import series { Problem, Workspace }
import ../fields { Floats, Residues }
import ./helpers { exact_workspace, shown }

test "T = x·exp(T) counts labeled trees, with x on either side" {
  var space = exact_workspace()
  (x, t) = (space.x(), space.declare("T"))
  forests = space.exponential(t)
  space.define(t, each(space.product(x, forests), space.product(forests, x)))
  expect shown(edit space, t, 7) == "0 1 1 3/2 8/3 125/24 54/5"
}

test "exp(exp(x) - 1) counts the partitions of a set" {
  var space = exact_workspace()
  blocks = space.difference(space.exponential(space.x()), space.one())
  expect shown(edit space, space.exponential(blocks), 7) == "1 1 1 5/6 5/8 13/30 203/720"
}

test "a constant times exp(2x) gives Poisson probabilities" {
  var space = Workspace.new(Floats {})
  growth = space.exponential(space.polynomial([0.0, 2.0]))
  arrivals = space.product(space.constant(0.1353352832366127), growth)
  for n, chance in [
    0.135335283237, 0.270670566473, 0.270670566473, 0.180447044315, 0.090223522158,
  ] {
    expect (space.coefficient(arrivals, n) - chance).abs() <= 1e-11
  }
}

test "an exponential needs its operand just as far as its own coefficient" {
  var space = exact_workspace()
  a = space.negation(space.x())
  index = each(0..4)
  _ = space.coefficient(space.exponential(a), index)
  expect space.known_count(a) == index + 1
}

test "an operand with a constant term is reported from coefficient 0 on" {
  var space = exact_workspace()
  bad = space.exponential(space.int_polynomial([1, 1]))
  expect space.coefficient(bad, each(0, 2)) fails Problem {
    reason: :nonzero_constant_term,
    series: bad,
    name: none,
  }
}

test "an exponential stops where the index is zero in the field" {
  var space = Workspace.new(Residues.new(5))
  e = space.exponential(space.x())
  for index in each([5, 6], [6, 5]) {
    expect space.coefficient(e, index) fails Problem { reason: :zero_index, series: e, name: none }
  }

  expect shown(edit space, e, 5) == "1 1 3 1 4"
}

test "S = exp(S) is circular" {
  var space = exact_workspace()
  s = space.declare("S")
  space.define(s, space.exponential(s))
  expect space.coefficient(s, 0) fails Problem { reason: :circular, series: s, name: "S" }
}
