import series { Problem, Series, Workspace }
import ../fields { Field, Floats, Residues }
import ./helpers { exact_workspace, shown }

// The polynomial with these coefficients, times x^zeros.
fn shifted<F: Field>(edit space: Workspace<F>, zeros: Size, rest: [Int]) -> Series {
  space.int_polynomial(List.filled(zeros, 0) + rest)
}

fn ratio<F: Field>(edit space: Workspace<F>, a: [Int], b: [Int]) -> Series {
  space.quotient(space.int_polynomial(a), space.int_polynomial(b))
}

test "(1 - √(1 - 4x))/2x gives the Catalan numbers" {
  var space = exact_workspace()
  half = space.field.invert(space.field.from_int(2))
  root = space.power(space.int_polynomial([1, -4]), half)
  catalan = space.quotient(space.difference(space.one(), root), space.int_polynomial([0, 2]))
  expect shown(edit space, catalan, 8) == "1 1 2 5 14 42 132 429"
}

test "x/(exp(x) - 1) gives the Bernoulli numbers, over n!" {
  var space = exact_workspace()
  x = space.x()
  less_one = space.difference(space.exponential(x), space.one())
  expect shown(edit space, space.quotient(x, less_one), 7) == "1 -1/2 1/12 0 -1/720 0 1/30240"

  second = space.quotient(space.product(x, x), space.difference(less_one, x))
  expect shown(edit space, second, 5) == "2 -2/3 1/18 1/270 -1/3240"
}

test "there may be no zeros, spare zeros or a hundred" {
  var space = exact_workspace()
  plain = ratio(edit space, [1, 1], [1, -1, -1])
  expect shown(edit space, plain, 6) == "1 2 3 5 8 13"
  spare = ratio(edit space, [0, 0, 0, 1], [0, 1, -1])
  expect shown(edit space, spare, 5) == "0 0 1 1 1"
  (a, b) = (shifted(edit space, 100, [1]), shifted(edit space, 100, [1, -1]))
  expect shown(edit space, space.quotient(a, b), 4) == "1 1 1 1"
}

test "the field says what's zero" {
  var exact = exact_workspace(), modular = Workspace.new(Residues.new(5))
  fractions = ratio(edit exact, [0, 1], [5, 1, 1])
  expect shown(edit exact, fractions, 4) == "0 1/5 -1/25 -4/125"
  residues = ratio(edit modular, [0, 1], [5, 1, 1])
  expect shown(edit modular, residues, 8) == "1 4 1 4 1 4 1 4"
}

// README.md's field, which has only the members that every field needs.
data Bits {}

Bits is Field {
  Value = Bool

  fn zero(self) -> Bool { false }
  fn one(self) -> Bool { true }
  fn is_zero(self, a: Bool) -> Bool { not a }
  fn add(self, a: Bool, b: Bool) -> Bool { a != b }
  fn negate(self, a: Bool) -> Bool { a }
  fn multiply(self, a: Bool, b: Bool) -> Bool { a and b }
  fn invert(self, a: Bool) -> Bool { a }
}

test "a field needn't say how to divide" {
  var space = Workspace.new(Bits {})
  q = ratio(edit space, [0, 1], [0, 1, 1, 1])
  expect space.coefficients(q, 6) == [true, true, false, true, true, false]
}

test "with floats, only an exact 0 is cancelled" {
  var space = Workspace.new(Floats {})
  a = space.polynomial([0.0, 0.5])
  halves = space.quotient(a, space.polynomial([each(0.0, -0.0), 1.0, -0.5]))
  expect space.coefficients(halves, 3) == [0.5, 0.25, 0.125]
  expect space.coefficient(space.quotient(a, space.polynomial([1e-300, 1.0])), 0) == 0.0
}

test "a dividend with fewer zeros fails at every coefficient, blaming the quotient" {
  var space = exact_workspace()
  bad = match each(0..5) {
    0 => ratio(edit space, [1], [0, 1])
    1 => ratio(edit space, [0, 1, 0, 1], [0, 0, 1, 1])
    2 => ratio(edit space, [1], [])
    3 => space.quotient(shifted(edit space, 100, [1]), shifted(edit space, 101, [1]))
    else => space.quotient(space.one(), space.product(space.x(), space.declare("U")))
  }

  asked = each(bad, space.sum(space.one(), bad))
  for index in [3, 0, 3] {
    expect space.coefficient(asked, index) fails Problem {
      reason: :not_a_power_series,
      series: bad,
      name: none,
    }
  }
}

test "an undefined operand is named, and can be defined later" {
  var space = exact_workspace()
  u = space.declare("U")
  ones = space.quotient(space.x(), u)
  same = space.quotient(u, space.x())
  zero = space.quotient(space.int_polynomial([]), u)
  expect space.coefficient(each(ones, same, zero), 0) fails Problem {
    reason: :undefined,
    series: u,
    name: "U",
  }

  space.define(u, space.int_polynomial([0, 1, -1]))
  expect shown(edit space, ones, 3) == "1 1 1"
  expect shown(edit space, same, 3) == "1 -1 0" and shown(edit space, zero, 3) == "0 0 0"
}

test "a quotient with two faults reports its dividend's" {
  var space = exact_workspace()
  (u, v, r) = (space.declare("U"), space.declare("V"), space.reciprocal(space.x()))
  expect space.coefficient(space.quotient(u, each(v, r)), 0) fails Problem {
    reason: :undefined,
    series: u,
    name: "U",
  }

  expect space.coefficient(space.quotient(r, u), 0) fails Problem {
    reason: :zero_constant_term,
    series: r,
    name: none,
  }
}

test "a later fault in either operand is reported k coefficients sooner" {
  var space = exact_workspace()
  (square, bad) = (shifted(edit space, 2, [1]), space.reciprocal(space.x()))
  faulty = space.sum(square, space.product(shifted(edit space, 5, [1]), bad))
  q = each(space.quotient(faulty, square), space.quotient(square, faulty))
  expect space.coefficient(q, 3) fails Problem { reason: :zero_constant_term, series: bad, .. }
  expect shown(edit space, q, 3) == "1 0 0"
}

test "the search for a divisor's zeros ends, however many are known already" {
  var space = exact_workspace()
  (x, late) = (space.x(), space.negation(shifted(edit space, 101, [1])))
  a = each(space.int_polynomial([]), late)
  b = each(space.int_polynomial([]), space.difference(x, x), late, shifted(edit space, 150, [1]))
  _ = space.coefficients(a, each(0, 200))
  _ = space.coefficients(b, each(0, 200))
  bad = space.quotient(a, b)
  expect space.coefficient(bad, each(0, 3)) fails Problem {
    reason: :too_many_zeros,
    series: bad,
    name: none,
  }
}

test "coefficient n needs both operands up to n + k, and no further" {
  var space = exact_workspace()
  square = shifted(edit space, 2, [1])
  a = space.product(square, space.reciprocal(space.int_polynomial([1, -1])))
  b = space.product(square, space.reciprocal(space.int_polynomial([1, 1])))
  expect "{space.coefficient(space.quotient(a, b), 3)}" == "2"
  expect space.known_count(a) == 6 and space.known_count(b) == 6
}

test "a dividend's spare zeros don't change how far it looks" {
  var space = exact_workspace()
  a = space.negation(shifted(edit space, each(2, 4, 200), [1]))
  b = space.negation(shifted(edit space, 2, [1, 1]))
  n = each(0..4)
  _ = space.coefficient(space.quotient(a, b), n)
  expect space.known_count(a) == n + 3 and space.known_count(b) == n + 3
}

test "F = 1 + x + x²·((F·F - 1)/x) gives the Catalan numbers" {
  var space = exact_workspace()
  f = space.declare("F")
  q = space.quotient(space.difference(space.product(f, f), space.one()), space.x())
  square = shifted(edit space, 2, [1])
  rest = each(space.product(square, q), space.product(q, square))
  space.define(f, space.sum(space.int_polynomial([1, 1]), rest))
  _ = space.coefficients(q, each(0, 3))
  expect shown(edit space, f, 8) == "1 1 2 5 14 42 132 429"
}

test "A = x/(1 - A) is circular as a quotient, and so is S = xS/x" {
  var space = exact_workspace()
  (x, a) = (space.x(), space.declare("A"))
  body = each(
    space.quotient(x, space.difference(space.one(), a)),
    space.quotient(space.product(x, a), x),
  )

  space.define(a, body)
  expect space.coefficient(a, 0) fails Problem { reason: :circular, series: a, name: "A" }
}

test "a zero factor spares a quotient that looks a hundred coefficients ahead" {
  var space = exact_workspace()
  (x, s, late) = (space.x(), space.declare("S"), shifted(edit space, 100, [1]))
  (zero, ahead) = (space.difference(x, x), space.quotient(s, late))
  space.define(s, space.sum(late, each(space.product(zero, ahead), space.product(ahead, zero))))
  expect shown(edit space, ahead, 3) == "1 0 0"
}

test "a quotient can be composed and reverted" {
  var space = exact_workspace()
  q = ratio(edit space, [0, 0, 1], [0, 1, -1])
  expect shown(edit space, space.composition(q, q), 5) == "0 1 2 4 8"
  expect shown(edit space, space.reversion(q), 5) == "0 1 -1 1 -1"
}

test "a quotient times its divisor is its dividend" (zeros: u8, top: [i8; 5], bottom: [i8; 4]) {
  if bottom[0] == 0 { return }
  var space = exact_workspace()
  k = Size(zeros % 101)
  a = shifted(edit space, k, top.map(Int))
  b = shifted(edit space, k, bottom.map(Int))
  back = space.product(space.quotient(a, b), b)
  expect space.coefficients(back, k + 9) == space.coefficients(a, k + 9)
}
