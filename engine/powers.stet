// The powers of a series that's substituted into another. Keeping them between coefficients makes
// n terms cost about n³/6 products, where working them out afresh would be quartic.

import ../fields { Field }
import ./product { convolve }
import ./terms { Terms, unless_zero }

// rows[k - 2] is the inner series to the power k.
pub type Powers<V: Owned + Copy> { rows: List<Terms<V>> = [] }

pub fn Powers.new() -> Powers<V> { Powers {} }

// Returns coefficient n of the sum of outer[k]·inner^k, for k from 2 up. As inner starts with a
// zero, that doesn't involve inner[n], which a reversion has yet to find. Every call with the same
// powers has to be for the same inner series.
internal fn nonlinear_part<F: Field>(
  field: F,
  edit powers: Powers<F.Value>,
  outer: Terms<F.Value>,
  inner: Terms<F.Value>,
  n: Size,
) -> F.Value {
  proved require inner.leading_zeros >= 1, inner.has(n - 1), outer.has(n / inner.leading_zeros)

  if inner.leading_zeros == 0 { panic("an inner series starts with a zero") }
  var total = field.zero()
  for k in 2..min(outer.end(), n / inner.leading_zeros + 1) {
    extend_power(field, edit powers.rows, inner, k, n)
    if outer.nonzero(k) is some(a) and powers.rows[k - 2].nonzero(n) is some(b) {
      total = field.add(total, field.multiply(a, b))
    }
  }

  total
}

// Works out inner^k as far as coefficient n. The power before it has to have got that far.
fn extend_power<F: Field>(
  field: F,
  edit rows: List<Terms<F.Value>>,
  inner: Terms<F.Value>,
  k: Int,
  n: Size,
) {
  require 2 <= k <= rows.size + 2
  claim k - 2 < rows.size and rows[k - 2].has(n)

  if rows.size == k - 2 { rows.push(Terms.new()) }
  for index in rows[k - 2].size..=n {
    value = if k == 2 {
      convolve(field, inner, inner, index)
    } else {
      convolve(field, rows[k - 3], inner, index)
    }

    rows[k - 2].push(unless_zero(field, value))
  }
}
