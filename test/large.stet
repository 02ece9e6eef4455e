// Works out long series in a built program, and checks them against a closed form and an identity.

import series { Series, Workspace }
import series/fields { Floats, Residue, Residues }

const prime: u32 = 998_244_353
const linear_terms = 200_000
const quadratic_terms = 10_000
const cubic_terms = 500
const accurate_terms = 1000

data Mismatch { job: Text }

// C(n + 1) = C(n)·(4n + 2)/(n + 2)
fn catalan_numbers(field: Residues, count: Size) -> List<Residue> {
  var numbers = List<Residue>(), next = field.one()
  for n in 0..count {
    numbers.push(next)
    ratio = field.multiply(field.from_int(4 * n + 2), field.invert(field.from_int(n + 2)))
    next = field.multiply(next, ratio)
  }

  numbers
}

// T = 1 + xT², which is dense.
fn binary_trees(edit space: Workspace<Residues>) -> Series {
  t = space.declare("T")
  space.define(t, space.sum(space.one(), space.product(space.x(), space.product(t, t))))
  t
}

fn count_binary_trees() {
  var space = Workspace.new(Residues.new(prime))
  found = space.coefficients(binary_trees(edit space), quadratic_terms)
  if found != catalan_numbers(space.field, quadratic_terms) { fail Mismatch { job: "trees" } }
}

fn multiply_by_reciprocal() {
  var space = Workspace.new(Residues.new(prime))
  t = binary_trees(edit space)
  one = space.product(t, space.reciprocal(t))
  if space.coefficients(one, quadratic_terms) != space.coefficients(space.one(), quadratic_terms) {
    fail Mismatch { job: "reciprocal" }
  }
}

fn undo_exponential() {
  var space = Workspace.new(Residues.new(prime))
  dense = space.difference(binary_trees(edit space), space.one())
  undone = space.logarithm(space.exponential(dense))
  if space.coefficients(undone, quadratic_terms) != space.coefficients(dense, quadratic_terms) {
    fail Mismatch { job: "logarithm" }
  }
}

fn compose_with_reversion() {
  var space = Workspace.new(Residues.new(prime))
  dense = space.difference(binary_trees(edit space), space.one())
  x = space.composition(dense, space.reversion(dense))
  if space.coefficients(x, cubic_terms) != space.coefficients(space.x(), cubic_terms) {
    fail Mismatch { job: "reversion" }
  }
}

fn count_labeled_trees() {
  var space = Workspace.new(Residues.new(1_000_000_007))
  t = space.declare("T")
  space.define(t, space.product(space.x(), space.exponential(t)))
  if space.coefficient(t, 2000).value != 438_706_954 { fail Mismatch { job: "labeled trees" } }
}

// The Catalan numbers are also those of (1 - √(1 - 4x))/2x, which takes linear work.
fn take_square_root() {
  field = Residues.new(prime)
  var space = Workspace.new(field)
  half = field.invert(field.from_int(2))
  root = space.power(space.int_polynomial([1, -4]), half)
  shifted = space.product(space.constant(half), space.difference(space.one(), root))
  found = space.coefficients(space.derivative(space.integral(shifted)), linear_terms + 1)
  if found[1..] != catalan_numbers(field, linear_terms) { fail Mismatch { job: "square root" } }
}

// A dense series over x, and then a million terms with a short divisor, which takes linear work.
fn divide() {
  var space = Workspace.new(Residues.new(prime))
  (one, x, t) = (space.one(), space.x(), binary_trees(edit space))
  shifted = space.quotient(space.difference(t, one), x)
  if space.coefficient(shifted, 10_000).value != 46_693_109 {
    fail Mismatch { job: "shifted trees" }
  }

  fibonacci = space.quotient(x, space.int_polynomial([0, 1, -1, -1]))
  if space.coefficient(fibonacci, 1_000_000).value != 909_962_944 {
    fail Mismatch { job: "Fibonacci numbers" }
  }

  // As T - 1 = xT², this is 1/T, or 1 - xT.
  dense = space.quotient(space.product(x, t), space.difference(t, one))
  right = space.difference(one, space.product(x, t))
  if space.coefficients(dense, quadratic_terms) != space.coefficients(right, quadratic_terms) {
    fail Mismatch { job: "dense quotient" }
  }
}

// In exp(r·x)^c, coefficient n + 1 is coefficient n times c·r/(n + 1). With c·r = 500, none of the
// first thousand overflows or underflows.
fn raise_floats(exponent: F64) {
  var space = Workspace.new(Floats {}), right = 1.0
  power = space.power(space.exponential(space.polynomial([0.0, 500.0 / exponent])), exponent)
  for n, found in space.coefficients(power, accurate_terms) {
    if not ((found - right).abs() <= 1e-9 * right) { fail Mismatch { job: "power {exponent}" } }
    right *= 500.0 / F64(n + 1)
  }
}

fn main() {
  count_binary_trees()
  multiply_by_reciprocal()
  undo_exponential()
  compose_with_reversion()
  count_labeled_trees()
  take_square_root()
  divide()
  for exponent in [1.0, 2.0, 7.0, 1000.0, 536_870_911.0, 1e9] { raise_floats(exponent) }
}
