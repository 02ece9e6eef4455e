import series { Problem, Workspace }
import ../fields { Residues }
import ./helpers { exact_workspace, shown }

test "Y = ∫(1 + Y²) is the tangent" {
  var space = exact_workspace()
  y = space.declare("Y")
  space.define(y, space.integral(space.sum(space.one(), space.product(y, y))))
  expect shown(edit space, y, 8) == "0 1 0 1/3 0 2/15 0 17/315"
}

test "the derivative of an integral is its operand" (given: [i8; 6]) {
  var space = exact_workspace()
  a = space.int_polynomial(given.map(Int))
  expect space.coefficients(space.derivative(space.integral(a)), 8) == space.coefficients(a, 8)
}

test "an integral delays demand by one coefficient" {
  var space = exact_workspace()
  u = space.declare("U")
  area = space.integral(u)
  expect shown(edit space, area, 1) == "0"
  expect space.coefficient(area, 1) fails Problem { reason: :undefined, series: u, name: "U" }

  space.define(u, space.reciprocal(space.int_polynomial([1, -1])))
  expect shown(edit space, area, 4) == "0 1 1/2 1/3" and space.known_count(u) == 3
  expect "{space.coefficient(space.derivative(u), 3)}" == "4" and space.known_count(u) == 5
}

test "an integral delays a fault by one coefficient" {
  var space = exact_workspace()
  bad = space.reciprocal(space.x())
  area = space.integral(bad)
  expect shown(edit space, area, 1) == "0"
  expect space.coefficient(area, 1) fails Problem {
    reason: :zero_constant_term,
    series: bad,
    name: none,
  }
}

test "an integral stops where the index is zero in the field, even with only a zero to divide" {
  var space = Workspace.new(Residues.new(5))
  area = space.integral(space.one())
  for index in each([5, 6], [6, 5]) {
    expect space.coefficient(area, index) fails Problem {
      reason: :zero_index,
      series: area,
      name: none,
    }
  }

  expect shown(edit space, area, 5) == "0 1 0 0 0"
}

test "a zero index is reported without asking the operand for more" {
  var space = Workspace.new(Residues.new(2))
  a = space.product(space.x(), space.declare("U"))
  area = space.integral(a)
  expect space.coefficient(area, 2) fails Problem { reason: :zero_index, series: area, name: none }
}

test "S = ∫C and C = 1 - ∫S are the sine and cosine, and give the tangent and arcsine" {
  var space = exact_workspace()
  (s, c) = (space.declare("S"), space.declare("C"))
  space.define(s, space.integral(c))
  space.define(c, space.difference(space.one(), space.integral(s)))
  expect shown(edit space, s, 8) == "0 1 0 -1/6 0 1/120 0 -1/5040"
  expect shown(edit space, space.quotient(s, c), 8) == "0 1 0 1/3 0 2/15 0 17/315"
  expect shown(edit space, space.reversion(s), 8) == "0 1 0 1/6 0 3/40 0 5/112"
}
