// The five identities in README.md follow from the formulas, in any field that's exact. That their
// coefficients are found at all is shown in progress.stet.

import ../../fields { Field }
import ../graph { Graph, Id }
import ../specs/formulas {
  are_right, exponential_formula, is_right, logarithm_formula, quotient_formula, value,
}
import ../specs/shapes { is_exponential, is_integral, is_less_one, is_logarithm }
import ../specs/sums {
  is_settled, nonlinear_sum, plus_term, product_sum, sum_onto, sum_trims, weighted_sum,
}
import ../terms { Terms }
import ./exact_sums {
  are_equal_in, product_sum_commutes, product_sum_splits, start_is_added, weighted_sum_grows,
  weighted_sums_are_equal,
}
import ./laws {
  are_equal, held_is_equal, inverse_is_nonzero, is_exact, laws, quotient_cancels, remainder_cancels,
  rest_cancels, solution_cancels, zero_is_zero,
}

// Coefficient n of x to this power.
pub spec fn monomial<F: Field>(field: F, power: Int, n: Int) -> F.Value {
  if n == power { field.one() } else { field.zero() }
}

// The reciprocal has to have a constant term, since x·(1/x) starts with a zero and then fails.
pub proof fn times_reciprocal_is_one<F: Field>(
  field: F,
  graph: Graph<F.Value>,
  a: Id,
  r: Id,
  product: Id,
  n: Int,
) {
  require is_exact(field), are_right(field, graph), graph.knows(r, 0), graph.knows(product, n)
  require graph.definition(r) == :reciprocal(a)
  require graph.definition(product) == :product(a, r) or graph.definition(product) == :product(r, a)
  claim identical(value(field, graph.terms(product), n), monomial(field, 0, n))

  (operand, own) = (graph.terms(a), graph.terms(r))
  constant = value(field, operand, 0)
  zero_is_zero(field)
  prove is_right(field, graph, product, n)
    and is_right(field, graph, r, 0)
    and is_right(field, graph, a, 0)
  inverse_is_nonzero(field, constant)

  // As a[0] isn't zero, the product has waited for r[n].
  prove is_right(field, graph, r, n)

  product_sum_commutes(field, operand, own, n, 0, n + 1)
  if n > 0 {
    rest = product_sum(field, operand, own, n, 1, n + 1)
    product_sum_splits(field, operand, own, n, 0, n + 1)
    solution_cancels(field, constant, rest)
    prove field.is_zero(product_sum(field, operand, own, n, 0, n + 1)) by {
      term = field.multiply(constant, value(field, own, n))
      laws(field, field.zero(), constant, rest)
      laws(field, term, field.zero(), rest)
      laws(field, rest, field.zero(), rest)
    }
  }
}

// The quotient has to have a constant term, since (1/x)·x starts with a zero and then fails.
pub proof fn times_divisor_is_dividend<F: Field>(
  field: F,
  graph: Graph<F.Value>,
  a: Id,
  b: Id,
  q: Id,
  product: Id,
  n: Int,
) {
  require is_exact(field), are_right(field, graph), graph.knows(q, 0), graph.knows(product, n)
  require graph.definition(q) == :quotient(a, b)
  require graph.definition(product) == :product(q, b) or graph.definition(product) == :product(b, q)
  claim graph.knows(a, n)
  claim are_equal(field, value(field, graph.terms(product), n), value(field, graph.terms(a), n))

  (dividend, divisor, own) = (graph.terms(a), graph.terms(b), graph.terms(q))
  k = divisor.leading_zeros
  prove is_right(field, graph, product, n)
  prove is_right(field, graph, q, 0)
  product_sum_commutes(field, divisor, own, n, 0, n + 1)
  sum_trims(field, own, divisor, n, 0, n - k + 1, n + 1)
  held_is_equal(field, product_sum(field, divisor, own, n, 0, n + 1))
  if n >= k {
    // As b[k] isn't zero, the product has waited for q[n - k].
    prove is_settled(divisor, k, own, n - k)
    prove is_right(field, graph, q, n - k)
    quotient_term_fits(field, dividend, divisor, own, n)
  }
}

// With q[n - k] as its formula gives it, the terms of (q·b)[n] add up to a[n].
proof fn quotient_term_fits<F: Field>(
  field: F,
  a: Terms<F.Value>,
  b: Terms<F.Value>,
  q: Terms<F.Value>,
  n: Int,
) {
  spec k = b.leading_zeros

  require is_exact(field), n >= k, not field.is_zero(value(field, b, k))
  require are_equal(field, value(field, q, n - k), quotient_formula(field, a, b, q, n - k))

  claim are_equal(field, product_sum(field, q, b, n, 0, n - k + 1), value(field, a, n))

  (zero, leading, found) = (field.zero(), value(field, b, k), value(field, q, n - k))
  (rest, term) = (product_sum(field, q, b, n, 0, n - k), field.multiply(found, leading))
  zero_is_zero(field)
  prove are_equal(field, plus_term(field, rest, q.at(n - k), b.at(k)), field.add(rest, term)) by {
    laws(field, zero, leading, zero)
    laws(field, rest, zero, zero)
  }

  minus_a = field.negate(value(field, a, n))
  overshoot = sum_onto(field, minus_a, :unweighted, q, b, n, 0, n - k)
  start_is_added(field, q, b, n, n - k, minus_a)
  remainder_cancels(field, leading, value(field, a, n), rest, overshoot, found)
}

pub proof fn of_reversion_is_x<F: Field>(
  field: F,
  graph: Graph<F.Value>,
  a: Id,
  r: Id,
  composition: Id,
  n: Int,
) {
  require is_exact(field), are_right(field, graph), graph.has(r), graph.knows(composition, n)
  require graph.definition(r) == :reversion(a), graph.definition(composition) == :composition(a, r)
  claim identical(value(field, graph.terms(composition), n), monomial(field, 1, n))

  (operand, own) = (graph.terms(a), graph.terms(r))
  linear = value(field, operand, 1)
  prove is_right(field, graph, composition, n)
  prove is_right(field, graph, r, n)
  if n > 0 {
    prove is_right(field, graph, r, 1) and is_right(field, graph, a, 1)
    inverse_is_nonzero(field, linear)
    solution_cancels(field, linear, nonlinear_sum(field, operand, own, n, n + 1))
  }
}

pub proof fn derivative_undoes_integral<F: Field>(
  field: F,
  graph: Graph<F.Value>,
  a: Id,
  integral: Id,
  derivative: Id,
  n: Size,
) {
  require is_exact(field), are_right(field, graph), graph.knows(derivative, n)
  require graph.definition(derivative) == :derivative(integral)
  require is_integral(graph, integral, a)
  claim graph.knows(a, n)
  claim are_equal(field, value(field, graph.terms(derivative), n), value(field, graph.terms(a), n))

  prove is_right(field, graph, derivative, n)
  prove is_right(field, graph, integral, n + 1)

  if graph.definition(integral) is :integral(_, indexes) {
    prove is_right(field, graph, indexes, n + 1)
  }

  (index, given) = (field.from_int(n + 1), value(field, graph.terms(a), n))
  quotient = value(field, graph.terms(integral), n + 1)
  held_is_equal(field, field.divide_by_nonzero(given, index))
  held_is_equal(field, field.multiply(index, quotient))
  quotient_cancels(field, index, given, quotient)
}

pub proof fn logarithm_undoes_exponential<F: Field>(
  field: F,
  graph: Graph<F.Value>,
  a: Id,
  e: Id,
  l: Id,
  n: Int,
) {
  require is_exact(field), are_right(field, graph), graph.knows(l, n)
  require is_exponential(graph, e, a), is_logarithm(field, graph, l, e)
  claim graph.knows(a, n) and are_equal_in(field, graph.terms(l), graph.terms(a), 0, n + 1)
  decreases n

  :exponential(_, indexes) = graph.definition(e) else return
  :logarithm(excess, own_indexes) = graph.definition(l) else return
  prove is_right(field, graph, l, n) and graph.knows(excess, n)
  prove is_right(field, graph, e, n) and is_right(field, graph, e, 0)
  if n == 0 { return }

  logarithm_undoes_exponential(field, graph, a, e, l, n - 1)
  prove are_equal_in(field, graph.terms(excess), graph.terms(e), 1, n + 1) by {
    prove every i in 1..=n {
      are_equal(field, value(field, graph.terms(excess), i), value(field, graph.terms(e), i))
    } by {
      taking_one_leaves_the_rest(field, graph, excess, e, i)
    }
  }

  prove every i in 0..=n {
    identical(graph.terms(indexes).at(i), graph.terms(own_indexes).at(i))
  } by {
    prove is_right(field, graph, indexes, i) and is_right(field, graph, own_indexes, i)
  }

  laws(field, field.one(), field.one(), field.one())
  prove is_right(field, graph, indexes, n)
  held_is_equal(
    field,
    exponential_formula(field, graph.terms(a), graph.terms(e), graph.terms(indexes), n),
  )
  held_is_equal(
    field,
    logarithm_formula(field, graph.terms(excess), graph.terms(l), graph.terms(own_indexes), n),
  )
  next_term_is_undone(
    field,
    graph.terms(a),
    graph.terms(e),
    graph.terms(indexes),
    graph.terms(excess),
    graph.terms(l),
    graph.terms(own_indexes),
    n,
  )
}

proof fn taking_one_leaves_the_rest<F: Field>(
  field: F,
  graph: Graph<F.Value>,
  excess: Id,
  a: Id,
  n: Int,
) {
  require is_exact(field), are_right(field, graph), is_less_one(field, graph, excess, a)
  require n > 0, graph.knows(excess, n)
  claim are_equal(field, value(field, graph.terms(excess), n), value(field, graph.terms(a), n))

  :sum(_, negated) = graph.definition(excess) else return
  :negation(one) = graph.definition(negated) else return
  prove is_right(field, graph, excess, n)
  prove is_right(field, graph, negated, n)
  prove is_right(field, graph, one, n)
  (zero, given) = (field.zero(), value(field, graph.terms(a), n))
  laws(field, zero, field.negate(zero), zero)
  laws(field, field.negate(zero), zero, zero)
  laws(field, given, zero, zero)
  held_is_equal(field, field.add(given, zero))
}

// The exponential's sum is the logarithm's, with one more term, which is n·a[n].
proof fn next_term_is_undone<F: Field>(
  field: F,
  a: Terms<F.Value>,
  e: Terms<F.Value>,
  indexes: Terms<F.Value>,
  excess: Terms<F.Value>,
  l: Terms<F.Value>,
  own_indexes: Terms<F.Value>,
  n: Int,
) {
  require is_exact(field), n > 0, not field.is_zero(value(field, indexes, n))
  require every i in 0..=n { identical(indexes.at(i), own_indexes.at(i)) }
  require are_equal_in(field, l, a, 0, n), are_equal_in(field, excess, e, 1, n + 1)
  require identical(value(field, e, 0), field.one()), excess.at(0) is none
  require are_equal(field, value(field, e, n), exponential_formula(field, a, e, indexes, n))
  claim are_equal(field, logarithm_formula(field, excess, l, own_indexes, n), value(field, a, n))

  (given, index) = (value(field, a, n), value(field, indexes, n))
  rest = weighted_sum(field, :by_index(indexes), a, e, n, n)
  weighted_sums_are_equal(field, indexes, a, e, own_indexes, l, excess, n, n)

  // The logarithm's sum has no term n, as the excess starts with zero.
  prove identical(weighted_sum(field, :by_index(own_indexes), l, excess, n, n + 1), rest)
  weighted_sum_grows(field, indexes, a, e, n, n)
  laws(field, given, field.zero(), given)
  rest_cancels(field, index, field.multiply(given, field.one()), rest, value(field, excess, n))
}
