import series { Problem, Workspace }
import ../fields { Residues }
import ./helpers { exact_workspace, shown }

test "a polynomial's derivative is the usual one" {
  var space = exact_workspace()
  expect shown(edit space, space.derivative(space.int_polynomial([7, 3, 0, -2])), 5) == "3 0 -6 0 0"
}

test "a derivative goes on past an index that's zero in the field" {
  var space = Workspace.new(Residues.new(5))
  ones = space.reciprocal(space.int_polynomial([1, -1]))
  expect shown(edit space, space.derivative(ones), 7) == "1 2 3 4 0 1 2"
}

test "a derivative needs the next coefficient even where it multiplies that by zero" {
  var space = Workspace.new(Residues.new(5))
  u = space.declare("U")
  slope = space.derivative(space.product(space.int_polynomial([0, 0, 0, 0, 0, 1]), u))
  expect shown(edit space, slope, 4) == "0 0 0 0"
  expect space.coefficient(slope, 4) fails Problem { reason: :undefined, series: u, name: "U" }
}

test "a derivative looks just one coefficient ahead" {
  var space = exact_workspace()
  u = space.declare("U")
  space.define(u, space.reciprocal(space.int_polynomial([1, -1])))
  expect "{space.coefficient(space.derivative(u), 3)}" == "4" and space.known_count(u) == 5
}

test "two differential equations give the factorials" {
  var space = exact_workspace()
  (x, f) = (space.x(), space.declare("F"))
  (xf, square, slope) = (space.product(x, f), space.product(x, x), space.derivative(f))
  rest = each(
    space.sum(xf, space.product(square, slope)),
    space.sum(xf, space.product(slope, square)),
    space.product(x, space.derivative(xf)),
  )

  space.define(f, space.sum(space.one(), rest))
  expect shown(edit space, f, 7) == "1 1 2 6 24 120 720"
}

test "a coefficient that needs a later one of its own series is circular" {
  var space = exact_workspace()
  s = space.declare("S")
  space.define(s, space.derivative(s))
  expect space.coefficient(s, 0) fails Problem { reason: :circular, series: s, name: "S" }
}

test "a series can turn circular after its constant term" {
  var space = exact_workspace()
  s = space.declare("S")
  space.define(s, space.sum(space.one(), space.product(space.x(), space.derivative(s))))
  expect space.coefficient(s, 1) fails Problem { reason: :circular, series: s, name: "S" }
  expect shown(edit space, s, 1) == "1"
}

test "a zero factor spares a look ahead" {
  var space = exact_workspace()
  (x, s) = (space.x(), space.declare("S"))
  (zero, slope) = (space.difference(x, x), space.derivative(s))
  space.define(s, space.sum(x, each(space.product(zero, slope), space.product(slope, zero))))
  expect shown(edit space, each(s, space.sum(s, zero)), 5) == "0 1 0 0 0"
}

test "x³ makes up for looking two coefficients ahead" {
  var space = exact_workspace()
  (x, s) = (space.x(), space.declare("S"))
  cube = each(space.int_polynomial([0, 0, 0, 1]), space.product(x, space.product(x, x)))
  second = space.derivative(space.derivative(s))
  space.define(s, space.sum(space.one(), space.product(cube, second)))
  expect shown(edit space, s, 5) == "1 0 0 0 0"
}

// S = x² + A·0, and A = x·S''. Coefficient 0 of S'' + A' needs S[2], which tries A[1]. That waits
// for S, and so is set aside.
test "a series that was set aside ahead of the request is taken up again when it's needed" {
  var space = exact_workspace()
  s = space.declare("S")
  a = space.product(space.x(), space.derivative(space.derivative(s)))
  space.define(
    s,
    space.sum(space.int_polynomial([0, 0, 1]), space.product(a, space.int_polynomial([]))),
  )
  both = space.sum(space.derivative(space.derivative(s)), space.derivative(a))
  expect shown(edit space, both, 2) == "4 0" and shown(edit space, a, 3) == "0 2 0"
}
