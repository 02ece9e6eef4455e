// The identities for reciprocals, quotients and reversions follow from the formulas, in any field
// that's exact.

import ../../fields { Field }
import ../graph { Graph, Id }
import ../specs/formulas { are_right, is_right, quotient_formula, value }
import ../specs/sums { is_settled, nonlinear_sum, plus_term, product_sum, sum_trims, sum_onto }
import ../terms { Terms }
import ./laws {
  are_equal, held_is_equal, inverse_is_nonzero, is_exact, laws, remainder_cancels, solution_cancels,
  zero_is_zero,
}

// Coefficient n of x to this power.
pub spec fn monomial<F: Field>(field: F, power: Int, n: Int) -> F.Value {
  if n == power { field.one() } else { field.zero() }
}

// The reciprocal has to have a constant term, since x·(1/x) starts with a zero and then fails.
pub proof fn times_reciprocal_is_one<F: Field>(
  field: F,
  graph: Graph<F.Value>,
  a: Id,
  r: Id,
  product: Id,
  n: Int,
) {
  require is_exact(field), are_right(field, graph), graph.knows(r, 0), graph.knows(product, n)
  require graph.definition(r) == :reciprocal(a)
  require graph.definition(product) == :product(a, r) or graph.definition(product) == :product(r, a)
  claim identical(value(field, graph.terms(product), n), monomial(field, 0, n))

  (operand, own) = (graph.terms(a), graph.terms(r))
  constant = value(field, operand, 0)
  zero_is_zero(field)
  prove is_right(field, graph, product, n)
    and is_right(field, graph, r, 0)
    and is_right(field, graph, a, 0)
  inverse_is_nonzero(field, constant)

  // As a[0] isn't zero, the product has waited for r[n].
  prove is_right(field, graph, r, n)

  product_sum_commutes(field, operand, own, n, 0, n + 1)
  if n > 0 {
    rest = product_sum(field, operand, own, n, 1, n + 1)
    product_sum_splits(field, operand, own, n, 0, n + 1)
    solution_cancels(field, constant, rest)
    prove field.is_zero(product_sum(field, operand, own, n, 0, n + 1)) by {
      term = field.multiply(constant, value(field, own, n))
      laws(field, field.zero(), constant, rest)
      laws(field, term, field.zero(), rest)
      laws(field, rest, field.zero(), rest)
    }
  }
}

// The quotient has to have a constant term, since (1/x)·x starts with a zero and then fails.
pub proof fn times_divisor_is_dividend<F: Field>(
  field: F,
  graph: Graph<F.Value>,
  a: Id,
  b: Id,
  q: Id,
  product: Id,
  n: Int,
) {
  require is_exact(field), are_right(field, graph), graph.knows(q, 0), graph.knows(product, n)
  require graph.definition(q) == :quotient(a, b)
  require graph.definition(product) == :product(q, b) or graph.definition(product) == :product(b, q)
  claim graph.knows(a, n)
  claim are_equal(field, value(field, graph.terms(product), n), value(field, graph.terms(a), n))

  (dividend, divisor, own) = (graph.terms(a), graph.terms(b), graph.terms(q))
  k = divisor.leading_zeros
  prove is_right(field, graph, product, n)
  prove is_right(field, graph, q, 0)
  product_sum_commutes(field, divisor, own, n, 0, n + 1)
  sum_trims(field, own, divisor, n, 0, n - k + 1, n + 1)
  held_is_equal(field, product_sum(field, divisor, own, n, 0, n + 1))
  if n >= k {
    // As b[k] isn't zero, the product has waited for q[n - k].
    prove is_settled(divisor, k, own, n - k)
    prove is_right(field, graph, q, n - k)
    quotient_term_fits(field, dividend, divisor, own, n)
  }
}

// With q[n - k] as its formula gives it, the terms of (q·b)[n] add up to a[n].
proof fn quotient_term_fits<F: Field>(
  field: F,
  a: Terms<F.Value>,
  b: Terms<F.Value>,
  q: Terms<F.Value>,
  n: Int,
) {
  spec k = b.leading_zeros

  require is_exact(field), n >= k, not field.is_zero(value(field, b, k))
  require are_equal(field, value(field, q, n - k), quotient_formula(field, a, b, q, n - k))

  claim are_equal(field, product_sum(field, q, b, n, 0, n - k + 1), value(field, a, n))

  (zero, leading, found) = (field.zero(), value(field, b, k), value(field, q, n - k))
  (rest, term) = (product_sum(field, q, b, n, 0, n - k), field.multiply(found, leading))
  zero_is_zero(field)
  prove are_equal(field, plus_term(field, rest, q.at(n - k), b.at(k)), field.add(rest, term)) by {
    laws(field, zero, leading, zero)
    laws(field, rest, zero, zero)
  }

  minus_a = field.negate(value(field, a, n))
  overshoot = sum_onto(field, minus_a, :unweighted, q, b, n, 0, n - k)
  start_is_added(field, q, b, n, n - k, minus_a)
  remainder_cancels(field, leading, value(field, a, n), rest, overshoot, found)
}

pub proof fn of_reversion_is_x<F: Field>(
  field: F,
  graph: Graph<F.Value>,
  a: Id,
  r: Id,
  composition: Id,
  n: Int,
) {
  require is_exact(field), are_right(field, graph), graph.has(r), graph.knows(composition, n)
  require graph.definition(r) == :reversion(a), graph.definition(composition) == :composition(a, r)
  claim identical(value(field, graph.terms(composition), n), monomial(field, 1, n))

  (operand, own) = (graph.terms(a), graph.terms(r))
  linear = value(field, operand, 1)
  prove is_right(field, graph, composition, n)
  prove is_right(field, graph, r, n)
  if n > 0 {
    prove is_right(field, graph, r, 1) and is_right(field, graph, a, 1)
    inverse_is_nonzero(field, linear)
    solution_cancels(field, linear, nonlinear_sum(field, operand, own, n, n + 1))
  }
}

// Adding the terms to a value one at a time is the same as adding their sum.
proof fn start_is_added<F: Field>(
  field: F,
  a: Terms<F.Value>,
  b: Terms<F.Value>,
  n: Int,
  to: Int,
  start: F.Value,
) {
  require is_exact(field)
  claim identical(
    field.add(sum_onto(field, start, :unweighted, a, b, n, 0, to), field.zero()),
    field.add(start, product_sum(field, a, b, n, 0, to)),
  )

  if to <= 0 { return }
  i = to - 1
  start_is_added(field, a, b, n, i, start)
  (zero, term) = (field.zero(), field.multiply(value(field, a, i), value(field, b, n - i)))
  earlier = sum_onto(field, start, :unweighted, a, b, n, 0, i)
  laws(field, earlier, term, zero)
  laws(field, earlier, zero, term)
  laws(field, term, zero, zero)
  laws(field, start, product_sum(field, a, b, n, 0, i), term)
}

// A sum is its first term, plus the rest.
proof fn product_sum_splits<F: Field>(
  field: F,
  a: Terms<F.Value>,
  b: Terms<F.Value>,
  n: Int,
  from: Int,
  to: Int,
) {
  require is_exact(field), from < to

  spec first = plus_term(field, field.zero(), a.at(from), b.at(n - from))
  claim identical(
    product_sum(field, a, b, n, from, to),
    field.add(first, product_sum(field, a, b, n, from + 1, to)),
  )

  decreases to - from

  if to == from + 1 {
    zero_is_zero(field)  // With one term, the rest is zero.
  } else {
    product_sum_splits(field, a, b, n, from, to - 1)
  }
}

// Swapping the factors only reverses the order of the terms.
proof fn product_sum_commutes<F: Field>(
  field: F,
  a: Terms<F.Value>,
  b: Terms<F.Value>,
  n: Int,
  from: Int,
  to: Int,
) {
  require is_exact(field)
  claim identical(
    product_sum(field, a, b, n, from, to),
    product_sum(field, b, a, n, n + 1 - to, n + 1 - from),
  )
  claim identical(
    field.add(product_sum(field, a, b, n, from, to), field.zero()),
    product_sum(field, a, b, n, from, to),
  )
  decreases to - from

  if from < to {
    product_sum_commutes(field, a, b, n, from, to - 1)
    product_sum_splits(field, b, a, n, n + 1 - to, n + 1 - from)
    (x, y) = (value(field, a, to - 1), value(field, b, n - (to - 1)))
    (earlier, last) = (product_sum(field, a, b, n, from, to - 1), field.multiply(x, y))
    laws(field, x, y, x)
    laws(field, field.zero(), last, earlier)
    laws(field, earlier, last, earlier)
    laws(field, field.add(last, earlier), field.zero(), earlier)
    laws(field, earlier, field.zero(), earlier)
  }
}
