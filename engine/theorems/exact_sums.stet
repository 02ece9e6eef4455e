// How a sum of products can be rearranged if the field is exact. The lemmas that hold of floats too
// are in specs/sums.stet.

import ../../fields { Field }
import ../specs/formulas { value }
import ../specs/sums { plus_term, product_sum, sum_onto, weighted_sum }
import ../terms { Terms }
import ./laws { are_equal, is_exact, laws, products_are_equal, zero_is_zero }

// Adding the terms to a value one at a time is the same as adding their sum.
pub proof fn start_is_added<F: Field>(
  field: F,
  a: Terms<F.Value>,
  b: Terms<F.Value>,
  n: Int,
  to: Int,
  start: F.Value,
) {
  require is_exact(field)
  claim identical(
    field.add(sum_onto(field, start, :unweighted, a, b, n, 0, to), field.zero()),
    field.add(start, product_sum(field, a, b, n, 0, to)),
  )

  if to <= 0 { return }
  i = to - 1
  start_is_added(field, a, b, n, i, start)
  (zero, term) = (field.zero(), field.multiply(value(field, a, i), value(field, b, n - i)))
  earlier = sum_onto(field, start, :unweighted, a, b, n, 0, i)
  laws(field, earlier, term, zero)
  laws(field, earlier, zero, term)
  laws(field, term, zero, zero)
  laws(field, start, product_sum(field, a, b, n, 0, i), term)
}

// A sum is its first term, plus the rest.
pub proof fn product_sum_splits<F: Field>(
  field: F,
  a: Terms<F.Value>,
  b: Terms<F.Value>,
  n: Int,
  from: Int,
  to: Int,
) {
  require is_exact(field), from < to

  spec first = plus_term(field, field.zero(), a.at(from), b.at(n - from))
  claim identical(
    product_sum(field, a, b, n, from, to),
    field.add(first, product_sum(field, a, b, n, from + 1, to)),
  )

  decreases to - from

  if to == from + 1 {
    zero_is_zero(field)  // With one term, the rest is zero.
  } else {
    product_sum_splits(field, a, b, n, from, to - 1)
  }
}

// Swapping the factors only reverses the order of the terms.
pub proof fn product_sum_commutes<F: Field>(
  field: F,
  a: Terms<F.Value>,
  b: Terms<F.Value>,
  n: Int,
  from: Int,
  to: Int,
) {
  require is_exact(field)
  claim identical(
    product_sum(field, a, b, n, from, to),
    product_sum(field, b, a, n, n + 1 - to, n + 1 - from),
  )
  claim identical(
    field.add(product_sum(field, a, b, n, from, to), field.zero()),
    product_sum(field, a, b, n, from, to),
  )
  decreases to - from

  if from < to {
    product_sum_commutes(field, a, b, n, from, to - 1)
    product_sum_splits(field, b, a, n, n + 1 - to, n + 1 - from)
    (x, y) = (value(field, a, to - 1), value(field, b, n - (to - 1)))
    (earlier, last) = (product_sum(field, a, b, n, from, to - 1), field.multiply(x, y))
    laws(field, x, y, x)
    laws(field, field.zero(), last, earlier)
    laws(field, earlier, last, earlier)
    laws(field, field.add(last, earlier), field.zero(), earlier)
    laws(field, earlier, field.zero(), earlier)
  }
}

// Whether two series have equal coefficients at each index in from..to.
pub spec fn are_equal_in<F: Field>(
  field: F,
  a: Terms<F.Value>,
  b: Terms<F.Value>,
  from: Int,
  to: Int,
) -> Bool {
  every i in from..to { are_equal(field, value(field, a, i), value(field, b, i)) }
}

// Two weighted sums are the same if their weights are, and their factors are equal.
pub proof fn weighted_sums_are_equal<F: Field>(
  field: F,
  weights: Terms<F.Value>,
  a: Terms<F.Value>,
  b: Terms<F.Value>,
  other_weights: Terms<F.Value>,
  other_a: Terms<F.Value>,
  other_b: Terms<F.Value>,
  n: Int,
  to: Int,
) {
  require is_exact(field),
    to <= n,
    every i in 0..to { identical(weights.at(i), other_weights.at(i)) }
  require are_equal_in(field, other_a, a, 0, to), are_equal_in(field, other_b, b, 1, n + 1)
  claim identical(
    weighted_sum(field, :by_index(weights), a, b, n, to),
    weighted_sum(field, :by_index(other_weights), other_a, other_b, n, to),
  )

  if to <= 0 { return }
  i = to - 1
  weighted_sums_are_equal(field, weights, a, b, other_weights, other_a, other_b, n, i)
  weighted_sum_grows(field, weights, a, b, n, i)
  weighted_sum_grows(field, other_weights, other_a, other_b, n, i)

  (x, y) = (value(field, a, i), value(field, b, n - i))
  (other_x, other_y) = (value(field, other_a, i), value(field, other_b, n - i))
  (weight, earlier) =
    (value(field, weights, i), weighted_sum(field, :by_index(weights), a, b, n, i))
  (pair, other_pair) = (field.multiply(x, y), field.multiply(other_x, other_y))
  products_are_equal(field, y, other_x, x)
  products_are_equal(field, other_x, other_y, y)
  products_are_equal(field, weight, other_pair, pair)
  laws(field, earlier, field.multiply(weight, pair), field.zero())
  laws(field, earlier, field.multiply(weight, other_pair), field.zero())
}

// With exact arithmetic, a term that was left out for its zero factor may as well be added.
pub proof fn weighted_sum_grows<F: Field>(
  field: F,
  weights: Terms<F.Value>,
  a: Terms<F.Value>,
  b: Terms<F.Value>,
  n: Int,
  i: Int,
) {
  require is_exact(field), i >= 0

  spec (weight, x, y) = (value(field, weights, i), value(field, a, i), value(field, b, n - i))
  spec earlier = weighted_sum(field, :by_index(weights), a, b, n, i)
  spec term = field.multiply(weight, field.multiply(x, y))
  claim identical(weighted_sum(field, :by_index(weights), a, b, n, i + 1), field.add(earlier, term))

  zero = field.zero()
  zero_is_zero(field)
  prove identical(field.add(earlier, zero), earlier) by {
    if i > 0 { weighted_sum_grows(field, weights, a, b, n, i - 1) }
  }

  laws(field, zero, x, zero)
  laws(field, zero, weight, zero)
}
