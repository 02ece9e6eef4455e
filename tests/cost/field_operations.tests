// Counts how often requests call the field's arithmetic.

import series { Series, Workspace }
import series/fields { Residues }
import ../metered { Counter, Meter, Metered }

with Meter = Counter {}

type Sample =
  | product
  | times_x
  | reciprocal
  | quotient
  | quotient_by_cubic
  | trees
  | composition
  | cubic_of
  | reversion
  | derivative
  | integral
  | exponential
  | logarithm
  | power
  | exponential_of_cubic
  | logarithm_of_cubic
  | power_of_cubic

// Returns the operations that it takes to answer these requests, in a new workspace.
fn cost(sample: Sample, indexes: [Size]) -> Int {
  var space = Workspace.new(Metered { inner: Residues.new(1_000_003) })
  series = build(edit space, sample)
  before = Meter.reading()
  for index in indexes { _ = space.coefficient(series, index) }
  Meter.reading() - before
}

// The operands are long polynomials, which cost nothing themselves.
fn build(edit space: Workspace<Metered>, sample: Sample) -> Series {
  f = space.int_polynomial(List.filled_by(100, i => i * i + 3))
  g = space.int_polynomial(List.filled_by(100, i => i * i * i))
  h = space.int_polynomial(List.filled_by(100, i => i * i + 1))
  match sample {
    :product => space.product(f, f)
    :times_x => space.product(f, space.x())
    :reciprocal => space.reciprocal(f)
    :quotient => space.quotient(g, space.int_polynomial(List.filled_by(100, i => i * i)))
    :quotient_by_cubic => space.quotient(g, space.int_polynomial([0, 2, 3, 5]))
    :trees => {
      t = space.declare("T")
      space.define(t, space.sum(space.one(), space.product(t, space.product(space.x(), t))))
      t
    }
    :composition => space.composition(f, g)
    :cubic_of => space.composition(space.int_polynomial([1, 1, 1, 1]), g)
    :reversion => space.reversion(g)
    :derivative => space.derivative(f)
    :integral => space.integral(f)
    :exponential => space.exponential(g)
    :logarithm => space.logarithm(h)
    :power => space.power(h, space.field.from_int(-3))
    :exponential_of_cubic => space.exponential(space.int_polynomial([0, 2, 3, 5]))
    :logarithm_of_cubic => space.logarithm(space.int_polynomial([1, 2, 3, 5]))
    :power_of_cubic => space.power(space.int_polynomial([1, 2, 3, 5]), space.field.from_int(-3))
  }
}

test "each term of a product is multiplied and added exactly once" {
  expect cost(:product, [19, 3, 19, 20]) == 2 * (21 * 22 / 2)
}

test "building a series does no arithmetic" {
  var space = Workspace.new(Metered { inner: Residues.new(1_000_003) })
  series = build(edit space, each(Sample.all))
  expect Meter.reading() == 0 and space.known_count(series) == 0
}

test "repeated and reordered requests cost no more than one for the last coefficient" {
  sample = each(Sample.all)
  upward = List.filled_by(12, i => Size(i))
  expect cost(sample, each(upward, upward.reversed(), upward + upward)) == cost(sample, [11])
}

test "work grows no faster than promised" {
  sample = each(Sample.all)
  n = each(24, 48)
  limit = match sample {
    :times_x => 2 * n
    :product | :reciprocal | :trees => n * n + 4 * n
    :quotient => n * n + 4 * n
    :quotient_by_cubic => 2 * 2 * n + 4 * n
    :cubic_of => 2 * n * n + 4 * n
    :composition | :reversion => n * n * n / 3 + n * n
    :derivative => n
    :integral => 2 * n
    :exponential | :logarithm => 3 * n * n / 2 + 4 * n
    :power => 3 * n * n + 8 * n
    :exponential_of_cubic | :logarithm_of_cubic => 3 * 3 * n + 6 * n
    :power_of_cubic => 6 * 3 * n + 8 * n
  }

  expect limit / 2 <= cost(sample, [n - 1]) <= limit
}

test "a power that's multiplied out takes at most two products for each bit of its exponent" {
  var space = Workspace.new(Metered { inner: Residues.new(1_000_000_007), multiplies_out: true })
  (exponent, bits) = each((3, 2), (1023, 10), (536_870_911, 29), (1_000_000_000, 30))
  n = each(24, 48)
  a = space.int_polynomial(List.filled_by(100, i => i * i + 1))
  power = space.power(a, space.field.from_int(exponent))
  expect Meter.reading() == 0
  _ = space.coefficients(power, n)
  per_product = n * (n + 1)
  expect (bits - 1) * per_product <= Meter.reading() <= 2 * bits * per_product
}

test "a series that's used many times is computed once" {
  var space = Workspace.new(Metered { inner: Residues.new(1_000_003) })
  var doubled = space.one()
  for _ in 0..60 { doubled = space.sum(doubled, doubled) }
  _ = space.coefficients(doubled, 3)
  expect Meter.reading() == 60 * 3
}

test "work that was done before a failure isn't done again" {
  var space = Workspace.new(Metered { inner: Residues.new(1_000_003) })
  later = space.declare("later")
  total = space.sum(space.negation(space.one()), later)
  for _ in 0..3 { expect space.coefficient(total, 0) fails _ }
  space.define(later, space.one())
  expect space.coefficient(total, 0).value == 0 and Meter.reading() == 2
}
