// One coefficient of a product: what it needs of the two factors, and its value.

import ../fields { Field }
import ./sums {
  exponent_sum, exponent_sum_trims, is_settled, product_sum_trims, sum_onto, weighted_sum,
  weighted_sum_trims,
}
import ./terms { Terms }

// The factor that has to be worked out further.
pub type Shortfall = left | right | either

// Returns none if coefficient n of the product can be computed from what's known. Each leading zero
// of one factor delays the demand on the other by one, which is what lets T = 1 + xT² work.
pub fn shortfall<V: Owned + Copy>(left: Terms<V>, right: Terms<V>, n: Size) -> Shortfall? {
  // It never goes ahead on a guess, and never waits for what it doesn't need.
  claim (result is none) == are_settled(left, right, n)
  claim if result is some(:left | :either) { left.size <= n - right.leading_zeros }
  claim if result is some(:right | :either) { right.size <= n - left.leading_zeros }

  // If any term is unsettled, one of these is.
  spec (i, j) = (left.leading_zeros, right.leading_zeros)
  prove if i + j <= n and are_settled(left, right, n) {
    is_settled(left, i, right, n - i) and is_settled(left, n - j, right, j)
  }

  if left.leading_zeros + right.leading_zeros > n { return none }

  // A factor that's all zeros so far comes first, since one more zero may spare the other.
  if left.is_all_zeros() {
    return if right.is_all_zeros() { :either } else { :left }
  }

  if right.is_all_zeros() { return :right }

  if not left.has(n - right.leading_zeros) { return :left }
  if not right.has(n - left.leading_zeros) { return :right }
  none
}

// Whether what's known of two factors decides coefficient n of their product.
pub spec fn are_settled<V: Owned + Copy>(left: Terms<V>, right: Terms<V>, n: Int) -> Bool {
  every i in 0..=n { is_settled(left, i, right, n - i) }
}

// Returns the sum of left[i]·right[n - i], over the terms whose factors are both known. If there's
// no shortfall, that's coefficient n of the product. The terms are added to `start`, if it's given.
//
// A term with a zero factor is left out, and the rest are added in order of i. So even with
// rounding or infinities, the result doesn't depend on how much more happens to be known.
pub fn convolve<F: Field>(
  field: F,
  left: Terms<F.Value>,
  right: Terms<F.Value>,
  n: Size,
  take start: F.Value? = none,
) -> F.Value {
  spec initial = (old start) else field.zero()
  claim identical(result, sum_onto(field, left, right, n, 0, n + 1, initial))

  first = max(left.leading_zeros, n + 1 - right.end())
  end = min(left.end(), n + 1 - right.leading_zeros)
  var total = start else field.zero()
  for i in first..end {
    invariant identical(total, sum_onto(field, left, right, n, first, i, initial))

    if left.nonzero(i) is some(a) and right.nonzero(n - i) is some(b) {
      total = field.add(total, field.multiply(a, b))
    }
  }

  proof product_sum_trims(field, left, right, n, first, end, n + 1, initial)
  total
}

// Like `convolve`, with term i multiplied by weights[i]. If those are the indexes, it gives
// coefficient n of x·left'·right.
internal fn convolve_weighted<F: Field>(
  field: F,
  weights: Terms<F.Value>,
  left: Terms<F.Value>,
  right: Terms<F.Value>,
  n: Size,
) -> F.Value {
  proved require weights.has(n)
  claim identical(result, weighted_sum(field, weights, left, right, n, 0, n + 1))

  first = max(left.leading_zeros, n + 1 - right.end())
  end = min(left.end(), n + 1 - right.leading_zeros)
  var total = field.zero()
  for i in first..end {
    invariant identical(total, weighted_sum(field, weights, left, right, n, first, i))

    if weights.nonzero(i) is some(weight)
        and left.nonzero(i) is some(a)
        and right.nonzero(n - i) is some(b) {
      total = field.add(total, field.multiply(weight, field.multiply(a, b)))
    }
  }

  proof weighted_sum_trims(field, weights, left, right, n, first, end, n + 1)
  total
}

// Like `convolve`, with term i multiplied by c·i - (n - i). It gives coefficient n of
// x·(c·left'·right - left·right'). As two sums, that would end by subtracting two values that
// nearly cancel, which is slow for long fractions.
internal fn convolve_with_exponent<F: Field>(
  field: F,
  c: F.Value,
  indexes: Terms<F.Value>,
  left: Terms<F.Value>,
  right: Terms<F.Value>,
  n: Size,
) -> F.Value {
  proved require indexes.has(n)
  claim identical(result, exponent_sum(field, c, indexes, left, right, n, 0, n + 1))

  first = max(left.leading_zeros, n + 1 - right.end())
  end = min(left.end(), n + 1 - right.leading_zeros)
  var total = field.zero()
  for i in first..end {
    invariant identical(total, exponent_sum(field, c, indexes, left, right, n, first, i))

    if indexes.nonzero(i) is some(index)
        and left.nonzero(i) is some(a)
        and right.nonzero(n - i) is some(b) {
      var weight = field.multiply(c, index)
      if indexes.nonzero(n - i) is some(rest) { weight = field.add(weight, field.negate(rest)) }
      total = field.add(total, field.multiply(weight, field.multiply(a, b)))
    }
  }

  proof exponent_sum_trims(field, c, indexes, left, right, n, first, end, n + 1)
  total
}
