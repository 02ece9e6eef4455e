import series { Problem }
import ../rationals { Rational }
import ./helpers { exact_workspace, shown }

test "a composition substitutes the inner series for x" {
  var space = exact_workspace()
  f = space.int_polynomial([7, 1, 0, 2])
  g = space.int_polynomial([0, 1, 1])
  expect shown(edit space, space.composition(f, g), 8) == "7 1 1 2 6 6 2 0"
  expect shown(edit space, space.composition(f, space.x()), 5) == "7 1 0 2 0"
  expect shown(edit space, space.composition(f, space.int_polynomial([])), 3) == "7 0 0"

  ones = space.reciprocal(space.int_polynomial([1, -1]))
  expect shown(edit space, space.composition(ones, g), 8) == "1 1 2 3 5 8 13 21"
}

test "the outer series is only worked out as far as it matters" {
  var space = exact_workspace()
  ones = space.reciprocal(space.int_polynomial([1, -1]))
  spread = space.composition(ones, space.int_polynomial([0, 0, 0, 2]))
  expect shown(edit space, spread, 8) == "1 0 0 2 0 0 4 0"
  expect space.known_count(ones) == 3
}

test "a series can be its own inner series, as in T = x/(1 - T)" {
  var space = exact_workspace()
  ones = space.reciprocal(space.int_polynomial([1, -1]))
  t = space.declare("T")
  space.define(t, space.product(space.x(), space.composition(ones, t)))
  expect shown(edit space, t, 7) == "0 1 1 2 5 14 42"
}

test "a series can be its own outer series, as for unordered binary trees" {
  // W = 1 + x(W(x)² + W(x²))/2 gives the Wedderburn-Etherington numbers.
  var space = exact_workspace()
  w = space.declare("W")
  pairs = space.sum(space.product(w, w), space.composition(w, space.int_polynomial([0, 0, 1])))
  half = space.constant(Rational.of(1, 2) else panic("2 isn't zero"))
  space.define(w, space.sum(space.one(), space.product(space.product(half, space.x()), pairs)))
  expect shown(edit space, w, 11) == "1 1 1 2 3 6 11 23 46 98 207"
}

test "an inner series with a constant term is reported" {
  var space = exact_workspace()
  bad = space.composition(space.x(), space.int_polynomial([1, 1]))
  expect space.coefficient(bad, each(0, 2)) fails Problem {
    reason: :nonzero_constant_term,
    series: bad,
    name: none,
  }
}
