// The powers of the inner series of a composition or a reversion, which have nothing to do with the
// `power` call. Keeping them between coefficients makes n terms cost about n³/6 products, where
// working them out afresh would be quartic.

import ../fields { Field }
import ./graph { Id }
import ./product { convolve }
import ./specs/sums {
  knows_zero, nonlinear_sum, nonlinear_sum_trims, inner_power_at, inner_power_sum_is_product,
  inner_powers_agree,
}
import ./terms { Terms, unless_zero }

// rows[k - 2] is the inner series to the power k.
pub type InnerPowers<V: Owned + Copy> { rows: List<Terms<V>> = [] }

// The powers that each composition or reversion keeps between its coefficients.
pub type InnerPowerTables<V: Owned + Copy> = Map<Id, InnerPowers<V>>

pub fn InnerPowers.new() -> InnerPowers<V> { InnerPowers {} }

// Whether these are powers of this series, and rest only on its coefficients that are known.
pub spec fn are_inner_powers<F: Field>(
  field: F,
  powers: InnerPowers<F.Value>,
  inner: Terms<F.Value>,
) -> Bool {
  rows_are_right(field, powers.rows, inner)
}

// Returns coefficient n of the sum of outer[k]·inner^k, for k from 2 up. As inner starts with a
// zero, that doesn't involve inner[n], which a reversion has yet to find. Every call with the same
// powers has to be for the same inner series.
internal fn nonlinear_part<F: Field>(
  field: F,
  edit powers: InnerPowers<F.Value>,
  outer: Terms<F.Value>,
  inner: Terms<F.Value>,
  n: Size,
) -> F.Value {
  proved require inner.leading_zeros >= 1, inner.has(n - 1), outer.has(n / inner.leading_zeros)
  spec was_right = knows_zero(field) and are_inner_powers(field, old powers, inner)
  claim if was_right {
    are_inner_powers(field, powers, inner)
      and identical(result, nonlinear_sum(field, outer, inner, n, n + 1))
  }

  if inner.leading_zeros == 0 { panic("an inner series starts with a zero") }
  var total = field.zero()
  end = min(outer.end(), n / inner.leading_zeros + 1)
  for k in 2..end {
    invariant k == 2 or (k - 3 < powers.rows.size and powers.rows[k - 3].has(n))
    invariant if was_right {
      rows_are_right(field, powers.rows, inner)
        and identical(total, nonlinear_sum(field, outer, inner, n, k))
    }

    extend_inner_power(field, edit powers.rows, inner, k, n)
    if outer.nonzero(k) is some(a) and powers.rows[k - 2].nonzero(n) is some(b) {
      total = field.add(total, field.multiply(a, b))
    }
  }

  proof if was_right { nonlinear_sum_trims(field, outer, inner, n, end, n + 1) }
  total
}

// Works out inner^k as far as coefficient n. The power before it has to have got that far.
fn extend_inner_power<F: Field>(
  field: F,
  edit rows: List<Terms<F.Value>>,
  inner: Terms<F.Value>,
  k: Int,
  n: Size,
) {
  require 2 <= k <= rows.size + 2
  proved require inner.has(n - 1), k == 2 or rows[k - 3].has(n)
  claim k - 2 < rows.size and rows[k - 2].has(n)
  spec was_right = rows_are_right(field, old rows, inner)
  claim if was_right { rows_are_right(field, rows, inner) }

  if rows.size == k - 2 { rows.push(Terms.new()) }
  for index in rows[k - 2].size..=n {
    invariant k - 2 < rows.size and rows[k - 2].size == index and (k == 2 or rows[k - 3].has(n))

    value = if k == 2 {
      convolve(field, inner, inner, index)
    } else {
      convolve(field, rows[k - 3], inner, index)
    }

    proof if was_right {
      inner_power_sum_is_product(
        field,
        if k == 2 { inner } else { rows[k - 3] },
        inner,
        k,
        index,
        index + 1,
      )
    }

    rows[k - 2].push(unless_zero(field, value))
  }
}

spec fn rows_are_right<F: Field>(field: F, rows: [Terms<F.Value>], inner: Terms<F.Value>) -> Bool {
  every at, row in rows {
    row.size <= inner.size + 1 and every i in 0..row.size {
      identical(row.at(i), inner_power_at(field, inner, at + 2, i))
    }
  }
}

pub proof fn inner_powers_remain<F: Field>(
  field: F,
  powers: InnerPowers<F.Value>,
  inner: Terms<F.Value>,
  later: Terms<F.Value>,
) {
  require knows_zero(field),
    inner.has_zero_at(0),
    later.extends(inner),
    are_inner_powers(field, powers, inner)
  claim are_inner_powers(field, powers, later)

  prove every k: Int, i: Int {
    if k >= 2 and i <= inner.size {
      identical(inner_power_at(field, inner, k, i), inner_power_at(field, later, k, i))
    }
  } by {
    inner_powers_agree(field, inner, later, k, i)
  }
}
