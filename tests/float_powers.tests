// Powers with floats, where rounding can swamp a small coefficient.

import random
import series { Problem, Workspace }
import ../fields { Floats }
import ./helpers { is_close }

const tolerance = 1e-9

fn expect_close(found: [F64], right: [F64]) {
  expect found.size == right.size
  for n, value in right { expect is_close(found[n], value, tolerance) }
}

// Returns the first coefficients of a polynomial's power.
fn power_of(given: [F64], exponent: F64, count: Size) -> List<F64> {
  var space = Workspace.new(Floats {})
  space.coefficients(space.power(space.polynomial(given), exponent), count)
}

test "the total of fifty batches has true probabilities" {
  var space = Workspace.new(Floats {})
  total = space.product(space.constant(1e-50), space.power(space.int_polynomial([1, 6, 3]), 50.0))
  found = space.coefficients(total, 201)
  expect_close(
    [found[60], found[80], found[90], found[100]],
    [9.39238775573e-2, 8.94210424428e-7, 9.01103248856e-14, 7.17897987692e-27],
  )

  expect found[101..].all(value => value == 0.0) and is_close(found.sum(), 1.0, tolerance)
}

test "a hundred dice have as many high totals as low ones" {
  found = power_of([1.0; 6], 100.0, 502)
  expect is_close(found[each(50, 450)], 1.19157468337e40, tolerance)
  expect_close(found[499..], [100.0, 1.0, 0.0])
}

test "the small powers of a quadratic end" {
  expect_close(power_of([1.0, 3.3, 0.7], 0.0, 101), [1.0].list() + [0.0; 100])
  expect_close(power_of([1.0, 3.3, 0.7], 1.0, 101), [1.0, 3.3, 0.7].list() + [0.0; 98])
  expect_close(
    power_of([1.0, -3.3, 0.7], 3.0, 101),
    [1.0, -9.9, 34.77, -49.797, 24.339, -4.851, 0.343].list() + [0.0; 94],
  )
}

test "Poisson arrivals can be squared" {
  var space = Workspace.new(Floats {})
  twice = space.power(space.exponential(space.polynomial([0.0, 20.0])), 2.0)
  expect is_close(space.coefficient(twice, 60), 1.59744027695e14, tolerance)
  expect is_close(space.coefficient(twice, 100), 172.185064680, tolerance)
}

test "an exponent can be a billion" {
  found = power_of([1.0, 2e-9], 1e9, 21)
  expect_close(found[..5], [1.0, 2.0, 1.999999998, 1.333333329333, 0.666666662667])
  expect is_close(found[20], 4.30997959329e-13, tolerance)
}

test "a whole exponent can be past a billion" {
  found = power_of([1.0, 1.0], 2e9, 3)
  for n, right in [1.0, 2e9, 1.999999999e18] { expect is_close(found[n], right, 1e-14) }
}

test "a series can refer to its own whole power" {
  var space = Workspace.new(Floats {})
  t = space.declare("T")
  space.define(t, space.sum(space.one(), space.product(space.x(), space.power(t, 3.0))))
  expect space.coefficients(t, 7) == [1.0, 1.0, 3.0, 12.0, 55.0, 273.0, 1428.0]
}

test "a whole power needs its operand just as far as its own coefficient" {
  var space = Workspace.new(Floats {})
  a = space.reciprocal(space.int_polynomial([1, -1]))
  (exponent, right) = each((0.0, 0.0), (1.0, 1.0), (5.0, 35.0))
  expect space.coefficient(space.power(a, exponent), 3) == right
  expect space.known_count(a) == 4
}

test "a whole power is blamed if its operand doesn't start with one" {
  var space = Workspace.new(Floats {})
  bad = space.power(space.int_polynomial([each(2, 0), 1]), each(0.0, 1.0, 2.0))
  expect space.coefficient(bad, 0) fails Problem {
    reason: :constant_term_not_one,
    series: bad,
    name: none,
  }
}

test "a whole power of an undefined series names that series" {
  var space = Workspace.new(Floats {})
  u = space.declare("U")
  power = space.power(u, each(0.0, 1.0, 2.0))
  expect space.coefficient(power, 0) fails Problem { reason: :undefined, series: u, name: "U" }
}

test "a series that's its own whole power is circular" {
  var space = Workspace.new(Floats {})
  s = space.declare("S")
  space.define(s, space.power(s, each(0.0, 1.0, 2.0)))
  expect space.coefficient(s, 0) fails Problem { reason: :circular, series: s, name: "S" }
}

test "a fractional or negative exponent gives the binomial series" {
  expect_close(power_of([1.0, -4.0], 0.5, 6), [1.0, -2.0, -2.0, -4.0, -10.0, -28.0])
  expect_close(power_of([1.0, -0.5], -2.0, 5), [1.0, 1.0, 0.75, 0.5, 0.3125])
}

// The first `a.size` coefficients of a·b.
fn times(a: [F64], b: [F64]) -> List<F64> {
  var product = List.filled(a.size, 0.0)
  for i, left in a {
    for j, right in b.first_items(a.size - i) { product[i + j] += left * right }
  }

  product
}

// The first coefficients of (1 + b)^c, as 1 + c·b + c(c - 1)/2·b² + …, where b starts with zero.
// Nothing cancels if b has no negative coefficient, so it's accurate however large c is.
fn binomial_series(b: [F64], c: Int, count: Size) -> List<F64> {
  var total = List.filled(count, 0.0), term = List.filled_by(count, n => F64(Int(n == 0)))
  for k in 0..min(count, c + 1) {
    for n, value in term { total[n] += value }
    term = times(term, b).map(value => value * F64(c - k) / F64(k + 1))
  }

  total
}

// A quarter of these are zero, and the rest are spread from 0.01 to 100.
fn random_magnitude(edit rng: random.Rng) -> F64 {
  if rng.below(4) == 0 { 0.0 } else { 10.0.pow(4.0 * rng.float() - 2.0) }
}

test "any whole power is accurate if its operand has no negative coefficient" (seed: u32) {
  count = 30
  var rng = random.new(seed)
  c = rng.below(each(4, 20, 1000, 1_000_000_000) + 1)
  degree = each(rng.below(5), count)

  // The operand is smaller for a larger exponent, so that the power doesn't overflow.
  rest = List.filled_by(degree, _ => random_magnitude(edit rng) / F64(c + 1))
  expect_close(
    power_of([1.0].list() + rest, F64(c), count),
    binomial_series([0.0].list() + rest, c, count),
  )
}

test "with any signs, a whole power is as good as its products, and ends with them" (seed: u32) {
  var rng = random.new(seed)
  (c, degree) = (rng.below(each(4, 40)), rng.below(5))
  a = [1.0].list()
    + List.filled_by(degree, _ => random_magnitude(edit rng) * F64(1 - 2 * rng.below(2)))
  count = c * degree + 20

  // What a product may lose to rounding is in step with its size if no terms had canceled.
  var written = List.filled_by(count, n => F64(Int(n == 0))), sizes = copy written
  for _ in 0..c {
    written = times(written, a)
    sizes = times(sizes, a.map(value => value.abs()))
  }

  found = power_of(a, F64(c), count)
  for n, value in found { expect (value - written[n]).abs() <= 1e-12 * sizes[n] }
  expect found[c * degree + 1..].all(value => value == 0.0)
}
