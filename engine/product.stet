// One coefficient of a product: what it needs of the two factors, and its value.

import ../fields { Field }
import ./specs/sums { is_settled, product_sum, sum_onto, sum_trims }
import ./terms { Terms }

// The factor that has to be worked out further.
pub type Shortfall = left | right | either

// Returns none if coefficient n of the product can be computed from what's known. Each leading zero
// of one factor delays the demand on the other by one, which is what lets T = 1 + xT² work.
pub fn shortfall<V: Owned + Copy>(left: Terms<V>, right: Terms<V>, n: Size) -> Shortfall? {
  // It never goes ahead on a guess, and never waits for what it doesn't need.
  claim (result is none) == are_settled(left, right, n)
  claim if result is some(:left | :either) { left.size <= n - right.leading_zeros }
  claim if result is some(:right | :either) { right.size <= n - left.leading_zeros }

  // If any term is unsettled, one of these is.
  spec (i, j) = (left.leading_zeros, right.leading_zeros)
  prove if i + j <= n and are_settled(left, right, n) {
    is_settled(left, i, right, n - i) and is_settled(left, n - j, right, j)
  }

  if left.leading_zeros + right.leading_zeros > n { return none }

  // A factor that's all zeros so far comes first, since one more zero may spare the other.
  if left.is_all_zeros() {
    return if right.is_all_zeros() { :either } else { :left }
  }

  if right.is_all_zeros() { return :right }

  if not left.has(n - right.leading_zeros) { return :left }
  if not right.has(n - left.leading_zeros) { return :right }
  none
}

// Whether what's known of two factors decides coefficient n of their product.
pub spec fn are_settled<V: Owned + Copy>(left: Terms<V>, right: Terms<V>, n: Int) -> Bool {
  every i in 0..=n { is_settled(left, i, right, n - i) }
}

// What each term left[i]·right[n - i] of a sum is multiplied by. A weight reads i and n - i
// from the terms of an :indexes series.
pub type Weight<V: Owned + Copy> =
  | unweighted
  // By i, which gives coefficient n of x·left'·right.
  | by_index(read Terms<V>)
  // By c·i - (n - i), which gives coefficient n of x·(c·left'·right - left·right'). As two sums,
  // that would end by subtracting two values that nearly cancel, which is slow for long fractions.
  | by_exponent(V, read Terms<V>)

// Whether the weights of all the terms for coefficient n are known.
pub spec fn Weight.is_known(self, n: Int) -> Bool {
  match self {
    :unweighted => true
    :by_index(indexes) | :by_exponent(_, indexes) => n < indexes.size
  }
}

// Returns the sum of left[i]·right[n - i], over the terms whose factors are both known. If there's
// no shortfall, that's coefficient n of the product.
pub fn convolve<F: Field>(
  field: F,
  left: Terms<F.Value>,
  right: Terms<F.Value>,
  n: Size,
) -> F.Value {
  claim identical(result, product_sum(field, left, right, n, 0, n + 1))

  convolve_onto(field, field.zero(), :unweighted, left, right, n)
}

// Adds the same terms to `start` one at a time, each times its weight. It's inline so that each
// caller gets a loop for just its own kind of weight.
//
// A term with a zero factor is left out, and the rest are added in order of i. So even with
// rounding or infinities, the result doesn't depend on how much more happens to be known.
internal inline fn convolve_onto<F: Field>(
  field: F,
  take start: F.Value,
  weight: Weight<F.Value>,
  left: Terms<F.Value>,
  right: Terms<F.Value>,
  n: Size,
) -> F.Value {
  proved require weight.is_known(n)
  spec initial = old start
  claim identical(result, sum_onto(field, initial, weight, left, right, n, 0, n + 1))

  first = max(left.leading_zeros, n + 1 - right.end())
  end = min(left.end(), n + 1 - right.leading_zeros)
  var total = start
  for i in first..end {
    invariant identical(total, sum_onto(field, initial, weight, left, right, n, first, i))

    if left.nonzero(i) is some(a) and right.nonzero(n - i) is some(b) {
      total = field.add(total, weighted_term(field, weight, a, i, b, n - i) else continue)
    }
  }

  proof sum_trims(field, left, right, n, first, end, n + 1)
  total
}

// Returns a·b times its weight, where a is left[i] and b is right[j]. A weighted term is left out
// if i is zero in the field.
inline fn weighted_term<F: Field>(
  field: F,
  weight: Weight<F.Value>,
  a: F.Value,
  i: Int,
  b: F.Value,
  j: Int,
) -> F.Value? {
  proved require i >= 0, j >= 0, weight.is_known(i + j)

  match weight {
    :unweighted => field.multiply(a, b)
    :by_index(indexes) => field.multiply(try indexes.nonzero(i), field.multiply(a, b))
    :by_exponent(c, indexes) => {
      var factor = field.multiply(c, try indexes.nonzero(i))
      if indexes.nonzero(j) is some(rest) { factor = field.add(factor, field.negate(rest)) }
      field.multiply(factor, field.multiply(a, b))
    }
  }
}
