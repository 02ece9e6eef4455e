// The sums that coefficients are made of, written plainly for claims, and lemmas about them.
//
// They use only the field's own arithmetic, in a fixed order, so they hold of floats too. A term
// is left out if it has a factor that's zero or isn't known.

import ../../fields { Field }
import ../product { Weight }
import ../terms { Terms }

// The one law that the formulas need of a field.
pub spec fn knows_zero<F: Field>(field: F) -> Bool { field.is_zero(field.zero()) }

// A value in the form that Terms holds it.
pub spec fn held<F: Field>(field: F, value: F.Value) -> F.Value? {
  if field.is_zero(value) { none } else { value }
}

// Whether left[i]·right[j] has both of its factors known, or one that's known to be zero.
pub spec fn is_settled<V: Owned + Copy>(left: Terms<V>, i: Int, right: Terms<V>, j: Int) -> Bool {
  (0 <= i < left.size and 0 <= j < right.size) or left.has_zero_at(i) or right.has_zero_at(j)
}

// total + a·b
pub spec fn plus_term<F: Field>(field: F, total: F.Value, a: F.Value?, b: F.Value?) -> F.Value {
  if a is some(x) and b is some(y) { field.add(total, field.multiply(x, y)) } else { total }
}

// The sum of a[i]·b[n - i], for i in from..to.
pub spec fn product_sum<F: Field>(
  field: F,
  a: Terms<F.Value>,
  b: Terms<F.Value>,
  n: Int,
  from: Int,
  to: Int,
) -> F.Value {
  sum_onto(field, field.zero(), :unweighted, a, b, n, from, to)
}

// The sum of those terms for i in 0..to, each times its weight.
pub spec fn weighted_sum<F: Field>(
  field: F,
  weight: Weight<F.Value>,
  a: Terms<F.Value>,
  b: Terms<F.Value>,
  n: Int,
  to: Int,
) -> F.Value {
  sum_onto(field, field.zero(), weight, a, b, n, 0, to)
}

// The terms for i in from..to, each times its weight, added to `start` one at a time.
pub spec fn sum_onto<F: Field>(
  field: F,
  start: F.Value,
  weight: Weight<F.Value>,
  a: Terms<F.Value>,
  b: Terms<F.Value>,
  n: Int,
  from: Int,
  to: Int,
) -> F.Value {
  decreases to - from

  if to <= from { return start }
  i = to - 1
  total = sum_onto(field, start, weight, a, b, n, from, i)
  if a.at(i) is some(x)
      and b.at(n - i) is some(y)
      and weighted(field, weight, field.multiply(x, y), i, n - i) is some(term) {
    field.add(total, term)
  } else {
    total
  }
}

// The term a[i]·b[j] times its weight, or none if it's left out because i is zero in the field.
spec fn weighted<F: Field>(
  field: F,
  weight: Weight<F.Value>,
  term: F.Value,
  i: Int,
  j: Int,
) -> F.Value? {
  match weight {
    :unweighted => term
    :by_index(indexes) => field.multiply(try indexes.at(i), term)
    :by_exponent(c, indexes) => {
      gain = field.multiply(c, try indexes.at(i))
      net = if indexes.at(j) is some(loss) { field.add(gain, field.negate(loss)) } else { gain }
      field.multiply(net, term)
    }
  }
}

// Whether two weights are the same, and both are known for coefficient n.
spec fn weights_agree<V: Owned + Copy>(weight: Weight<V>, other: Weight<V>, n: Int) -> Bool {
  weight.is_known(n) and other.is_known(n) and match (weight, other) {
    (:unweighted, :unweighted) => true
    (:by_index(indexes), :by_index(others)) => indexes.agrees(others)
    (:by_exponent(c, indexes), :by_exponent(d, others)) =>
      identical(c, d) and indexes.agrees(others)
    else => false
  }
}

// Coefficient n of inner^k, for k from 1 up.
pub spec fn inner_power_at<F: Field>(field: F, inner: Terms<F.Value>, k: Int, n: Int) -> F.Value? {
  decreases (k, 1, 0)

  if k <= 1 { inner.at(n) } else { held(field, inner_power_sum(field, inner, k, n, n + 1)) }
}

// The sum of inner^(k - 1)[i]·inner[n - i], for i in 0..to.
pub spec fn inner_power_sum<F: Field>(
  field: F,
  inner: Terms<F.Value>,
  k: Int,
  n: Int,
  to: Int,
) -> F.Value {
  decreases (k, 0, to)

  if to <= 0 or k <= 1 { return field.zero() }
  i = to - 1
  plus_term(
    field,
    inner_power_sum(field, inner, k, n, i),
    inner_power_at(field, inner, k - 1, i),
    inner.at(n - i),
  )
}

// The sum of outer[k]·inner^k[n], for k in 2..to.
pub spec fn nonlinear_sum<F: Field>(
  field: F,
  outer: Terms<F.Value>,
  inner: Terms<F.Value>,
  n: Int,
  to: Int,
) -> F.Value {
  if to <= 2 { return field.zero() }
  k = to - 1
  plus_term(
    field,
    nonlinear_sum(field, outer, inner, n, k),
    outer.at(k),
    inner_power_at(field, inner, k, n),
  )
}

// Terms that are zero can be left off either end of a sum, whatever its start and its weight are.
pub proof fn sum_trims<F: Field>(
  field: F,
  a: Terms<F.Value>,
  b: Terms<F.Value>,
  n: Int,
  from: Int,
  to: Int,
  count: Int,
) {
  require from >= 0
  require every i in 0..count { from <= i < to or a.at(i) is none or b.at(n - i) is none }
  claim every start: F.Value, weight: Weight<F.Value> {
    identical(
      sum_onto(field, start, weight, a, b, n, 0, count),
      sum_onto(field, start, weight, a, b, n, from, min(to, count)),
    )
  }

  if count > 0 { sum_trims(field, a, b, n, from, to, count - 1) }
}

// A power's sum is a product's, if `lower` has the power before it.
pub proof fn inner_power_sum_is_product<F: Field>(
  field: F,
  lower: Terms<F.Value>,
  inner: Terms<F.Value>,
  k: Int,
  n: Int,
  to: Int,
) {
  require k >= 2,
    every i in 0..to {
      identical(lower.at(i), inner_power_at(field, inner, k - 1, i))
    }

  claim identical(
    inner_power_sum(field, inner, k, n, to),
    product_sum(field, lower, inner, n, 0, to),
  )

  if to > 0 {
    inner_power_sum_is_product(field, lower, inner, k, n, to - 1)
  }
}

// If a series starts with z zeros, its kth power starts with k·z.
pub proof fn inner_power_starts_late<F: Field>(field: F, inner: Terms<F.Value>, k: Int, n: Int) {
  require knows_zero(field), k >= 1, n < k * inner.leading_zeros
  claim inner_power_at(field, inner, k, n) is none
  decreases k

  if k >= 2 {
    prove every i in 0..=n {
      inner_power_at(field, inner, k - 1, i) is none or inner.at(n - i) is none
    } by {
      if n - i >= inner.leading_zeros { inner_power_starts_late(field, inner, k - 1, i) }
    }

    inner_power_sum_is_zero(field, inner, k, n, n + 1)
  }
}

proof fn inner_power_sum_is_zero<F: Field>(
  field: F,
  inner: Terms<F.Value>,
  k: Int,
  n: Int,
  to: Int,
) {
  require every i in 0..to {
    inner_power_at(field, inner, k - 1, i) is none or inner.at(n - i) is none
  }

  claim identical(inner_power_sum(field, inner, k, n, to), field.zero())

  if to > 0 { inner_power_sum_is_zero(field, inner, k, n, to - 1) }
}

// Terms that are zero can be left off the end of a composition's sum.
pub proof fn nonlinear_sum_trims<F: Field>(
  field: F,
  outer: Terms<F.Value>,
  inner: Terms<F.Value>,
  n: Int,
  to: Int,
  count: Int,
) {
  require knows_zero(field), to <= count
  require every k in to..count { outer.at(k) is none or n < k * inner.leading_zeros }
  claim identical(
    nonlinear_sum(field, outer, inner, n, count),
    nonlinear_sum(field, outer, inner, n, to),
  )
  decreases count - to

  if to < count and count > 2 {
    nonlinear_sum_trims(field, outer, inner, n, to, count - 1)
    if outer.at(count - 1) is not none { inner_power_starts_late(field, inner, count - 1, n) }
  }
}

// Two sums with the same start and weights are the same if each term is, or is left out of both.
pub proof fn sums_agree<F: Field>(
  field: F,
  a: Terms<F.Value>,
  b: Terms<F.Value>,
  other_a: Terms<F.Value>,
  other_b: Terms<F.Value>,
  n: Int,
  from: Int,
  to: Int,
) {
  require a.agrees(other_a), b.agrees(other_b)
  require every i in from..to {
    is_settled(a, i, b, n - i) and is_settled(other_a, i, other_b, n - i)
  }

  decreases to - from
  claim every start: F.Value, weight: Weight<F.Value>, other_weight: Weight<F.Value> {
    if weights_agree(weight, other_weight, n) {
      identical(
        sum_onto(field, start, weight, a, b, n, from, to),
        sum_onto(field, start, other_weight, other_a, other_b, n, from, to),
      )
    }
  }

  if from < to { sums_agree(field, a, b, other_a, other_b, n, from, to - 1) }
}

// If a series starts with a zero, coefficient n of a higher power only rests on those before n.
pub proof fn inner_powers_agree<F: Field>(
  field: F,
  inner: Terms<F.Value>,
  other: Terms<F.Value>,
  k: Int,
  n: Int,
) {
  require knows_zero(field), inner.has_zero_at(0), other.has_zero_at(0), inner.agrees(other)
  require k >= 2, inner.has(n - 1), other.has(n - 1)
  claim identical(inner_power_at(field, inner, k, n), inner_power_at(field, other, k, n))
  decreases k

  prove every i in 1..n {
    identical(inner_power_at(field, inner, k - 1, i), inner_power_at(field, other, k - 1, i))
  } by {
    if k > 2 { inner_powers_agree(field, inner, other, k - 1, i) }
  }

  inner_power_sums_agree(field, inner, other, k, n, n + 1)
}

proof fn inner_power_sums_agree<F: Field>(
  field: F,
  inner: Terms<F.Value>,
  other: Terms<F.Value>,
  k: Int,
  n: Int,
  to: Int,
) {
  require inner.at(0) is none, other.at(0) is none, to <= n + 1
  require inner_power_at(field, inner, k - 1, 0) is none,
    inner_power_at(field, other, k - 1, 0) is none
  require every i in 1..n {
    identical(inner_power_at(field, inner, k - 1, i), inner_power_at(field, other, k - 1, i))
      and identical(inner.at(n - i), other.at(n - i))
  }

  claim identical(inner_power_sum(field, inner, k, n, to), inner_power_sum(field, other, k, n, to))

  if to > 0 { inner_power_sums_agree(field, inner, other, k, n, to - 1) }
}

pub proof fn nonlinear_sums_agree<F: Field>(
  field: F,
  outer: Terms<F.Value>,
  inner: Terms<F.Value>,
  other_outer: Terms<F.Value>,
  other_inner: Terms<F.Value>,
  n: Int,
  to: Int,
) {
  require knows_zero(field), outer.agrees(other_outer), inner.agrees(other_inner)
  require inner.has_zero_at(0), inner.has(n - 1), n < outer.size * inner.leading_zeros
  require other_inner.has_zero_at(0),
    other_inner.has(n - 1),
    n < other_outer.size * other_inner.leading_zeros
  claim identical(
    nonlinear_sum(field, outer, inner, n, to),
    nonlinear_sum(field, other_outer, other_inner, n, to),
  )

  if to > 2 {
    k = to - 1
    nonlinear_sums_agree(field, outer, inner, other_outer, other_inner, n, k)
    inner_powers_agree(field, inner, other_inner, k, n)
    if k >= outer.size { inner_power_starts_late(field, inner, k, n) }
  }
}
