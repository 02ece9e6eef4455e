import series { Problem, Workspace }
import ../fields { Floats, Residues }
import ./helpers { exact_workspace, fraction, shown }

test "the powers of 1 - 4x are the binomial series" {
  var space = exact_workspace()
  a = space.int_polynomial([1, -4])
  expect shown(edit space, space.power(a, fraction(1, 2)), 6) == "1 -2 -2 -4 -10 -28"
  expect shown(edit space, space.power(a, fraction(-1, 2)), 6) == "1 2 6 20 70 252"
  expect shown(edit space, space.power(a, fraction(0, 1)), 4) == "1 0 0 0"
}

test "a power is the exponential of a multiple of the logarithm" (rest: [i8; 3], numerator: i8) {
  var space = exact_workspace()
  a = space.int_polynomial([1].list() + rest.map(Int))
  c = fraction(numerator, 6)
  long_way = space.exponential(space.product(space.constant(c), space.logarithm(a)))
  expect space.coefficients(space.power(a, c), 6) == space.coefficients(long_way, 6)
}

test "a series can refer to its own power" {
  var space = exact_workspace()
  t = space.declare("T")
  space.define(t, space.sum(space.one(), space.product(space.x(), space.power(t, fraction(3, 1)))))
  expect shown(edit space, t, 6) == "1 1 3 12 55 273"
}

test "with floats, a tiny exponent isn't lost, and a whole power of 1 + x ends" {
  var space = Workspace.new(Floats {})
  a = space.int_polynomial([1, 1])
  expect space.coefficients(space.power(a, 1e-20), 3) == [1.0, 1e-20, -5e-21]
  expect space.coefficients(space.power(a, 3.0), 6) == [1.0, 3.0, 3.0, 1.0, 0.0, 0.0]
}

test "a power needs its operand just as far as its own coefficient, whatever the exponent" {
  var space = exact_workspace()
  a = space.reciprocal(space.int_polynomial([1, -1]))
  index = each(0..4)
  _ = space.coefficient(space.power(a, fraction(each(0, 1, -3), 1)), index)
  expect space.known_count(a) == index + 1
}

test "an operand that doesn't start with one is reported, whatever the exponent" {
  var space = exact_workspace()
  bad = space.power(space.int_polynomial([each(0, 4), 1]), fraction(each(0, 1, 2, 4), 2))
  expect space.coefficient(bad, each(0, 2)) fails Problem {
    reason: :constant_term_not_one,
    series: bad,
    name: none,
  }
}

test "even a whole power stops where the index is zero in the field" {
  var space = Workspace.new(Residues.new(5))
  p = space.power(space.int_polynomial([1, 1]), space.field.from_int(2))
  for index in each([5, 6], [6, 5]) {
    expect space.coefficient(p, index) fails Problem { reason: :zero_index, series: p, name: none }
  }

  expect shown(edit space, p, 5) == "1 2 1 0 0"
}

test "an operand can have a gap" {
  var space = exact_workspace()
  p = space.power(space.int_polynomial([1, 0, 3, 3]), fraction(2, 3))
  expect shown(edit space, p, 8) == "1 0 2 2 -1 -2 1/3 4"
}

test "modulo 7, where 2/3 is 3, the same power stops at coefficient 7" {
  var space = Workspace.new(Residues.new(7))
  p = space.power(space.int_polynomial([1, 0, 3, 3]), space.field.from_int(3))
  expect shown(edit space, p, 7) == "1 0 2 2 6 5 5"
  expect space.coefficient(p, 7) fails Problem { reason: :zero_index, series: p, name: none }
}
