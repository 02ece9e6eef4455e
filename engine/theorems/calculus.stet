// A derivative undoes an integral, and a logarithm an exponential, in any field that's exact.

import ../../fields { Field }
import ../graph { Graph, Id }
import ../specs/formulas { are_right, exponential_formula, is_right, logarithm_formula, value }
import ../specs/shapes { is_exponential, is_integral, is_less_one, is_logarithm }
import ../specs/sums { weighted_sum }
import ../terms { Terms }
import ./laws {
  are_equal, held_is_equal, inverse_is_nonzero, is_exact, laws, products_are_equal,
  quotient_cancels, rest_cancels, zero_is_zero,
}

pub proof fn derivative_undoes_integral<F: Field>(
  field: F,
  graph: Graph<F.Value>,
  a: Id,
  integral: Id,
  derivative: Id,
  n: Size,
) {
  require is_exact(field), are_right(field, graph), graph.knows(derivative, n)
  require graph.definition(derivative) == :derivative(integral)
  require is_integral(graph, integral, a)
  claim graph.knows(a, n)
  claim are_equal(field, value(field, graph.terms(derivative), n), value(field, graph.terms(a), n))

  prove is_right(field, graph, derivative, n)
  prove is_right(field, graph, integral, n + 1)

  if graph.definition(integral) is :integral(_, indexes) {
    prove is_right(field, graph, indexes, n + 1)
  }

  (index, given) = (field.from_int(n + 1), value(field, graph.terms(a), n))
  quotient = value(field, graph.terms(integral), n + 1)
  held_is_equal(field, field.divide_by_nonzero(given, index))
  held_is_equal(field, field.multiply(index, quotient))
  quotient_cancels(field, index, given, quotient)
}

pub proof fn logarithm_undoes_exponential<F: Field>(
  field: F,
  graph: Graph<F.Value>,
  a: Id,
  e: Id,
  l: Id,
  n: Int,
) {
  require is_exact(field), are_right(field, graph), graph.knows(l, n)
  require is_exponential(graph, e, a), is_logarithm(field, graph, l, e)
  claim graph.knows(a, n) and are_equal_in(field, graph.terms(l), graph.terms(a), 0, n + 1)
  decreases n

  :exponential(_, indexes) = graph.definition(e) else return
  :logarithm(excess, own_indexes) = graph.definition(l) else return
  prove is_right(field, graph, l, n) and graph.knows(excess, n)
  prove is_right(field, graph, e, n) and is_right(field, graph, e, 0)
  if n == 0 { return }

  logarithm_undoes_exponential(field, graph, a, e, l, n - 1)
  prove are_equal_in(field, graph.terms(excess), graph.terms(e), 1, n + 1) by {
    prove every i in 1..=n {
      are_equal(field, value(field, graph.terms(excess), i), value(field, graph.terms(e), i))
    } by {
      taking_one_leaves_the_rest(field, graph, excess, e, i)
    }
  }

  prove every i in 0..=n {
    identical(graph.terms(indexes).at(i), graph.terms(own_indexes).at(i))
  } by {
    prove is_right(field, graph, indexes, i) and is_right(field, graph, own_indexes, i)
  }

  laws(field, field.one(), field.one(), field.one())
  prove is_right(field, graph, indexes, n)
  held_is_equal(
    field,
    exponential_formula(field, graph.terms(a), graph.terms(e), graph.terms(indexes), n),
  )
  held_is_equal(
    field,
    logarithm_formula(field, graph.terms(excess), graph.terms(l), graph.terms(own_indexes), n),
  )
  next_term_is_undone(
    field,
    graph.terms(a),
    graph.terms(e),
    graph.terms(indexes),
    graph.terms(excess),
    graph.terms(l),
    graph.terms(own_indexes),
    n,
  )
}

spec fn are_equal_in<F: Field>(
  field: F,
  a: Terms<F.Value>,
  b: Terms<F.Value>,
  from: Int,
  to: Int,
) -> Bool {
  every i in from..to { are_equal(field, value(field, a, i), value(field, b, i)) }
}

proof fn taking_one_leaves_the_rest<F: Field>(
  field: F,
  graph: Graph<F.Value>,
  excess: Id,
  a: Id,
  n: Int,
) {
  require is_exact(field), are_right(field, graph), is_less_one(field, graph, excess, a)
  require n > 0, graph.knows(excess, n)
  claim are_equal(field, value(field, graph.terms(excess), n), value(field, graph.terms(a), n))

  :sum(_, negated) = graph.definition(excess) else return
  :negation(one) = graph.definition(negated) else return
  prove is_right(field, graph, excess, n)
  prove is_right(field, graph, negated, n)
  prove is_right(field, graph, one, n)
  (zero, given) = (field.zero(), value(field, graph.terms(a), n))
  laws(field, zero, field.negate(zero), zero)
  laws(field, field.negate(zero), zero, zero)
  laws(field, given, zero, zero)
  held_is_equal(field, field.add(given, zero))
}

// The exponential's sum is the logarithm's, with one more term, which is n·a[n].
proof fn next_term_is_undone<F: Field>(
  field: F,
  a: Terms<F.Value>,
  e: Terms<F.Value>,
  indexes: Terms<F.Value>,
  excess: Terms<F.Value>,
  l: Terms<F.Value>,
  own_indexes: Terms<F.Value>,
  n: Int,
) {
  require is_exact(field), n > 0, not field.is_zero(value(field, indexes, n))
  require every i in 0..=n { identical(indexes.at(i), own_indexes.at(i)) }
  require are_equal_in(field, l, a, 0, n), are_equal_in(field, excess, e, 1, n + 1)
  require identical(value(field, e, 0), field.one()), excess.at(0) is none
  require are_equal(field, value(field, e, n), exponential_formula(field, a, e, indexes, n))
  claim are_equal(field, logarithm_formula(field, excess, l, own_indexes, n), value(field, a, n))

  (given, index) = (value(field, a, n), value(field, indexes, n))
  rest = weighted_sum(field, :by_index(indexes), a, e, n, n)
  weighted_sums_are_equal(field, indexes, a, e, own_indexes, l, excess, n, n)

  // The logarithm's sum has no term n, as the excess starts with zero.
  prove identical(weighted_sum(field, :by_index(own_indexes), l, excess, n, n + 1), rest)
  weighted_sum_grows(field, indexes, a, e, n, n)
  laws(field, given, field.zero(), given)
  rest_cancels(field, index, field.multiply(given, field.one()), rest, value(field, excess, n))
}

proof fn weighted_sums_are_equal<F: Field>(
  field: F,
  weights: Terms<F.Value>,
  a: Terms<F.Value>,
  b: Terms<F.Value>,
  other_weights: Terms<F.Value>,
  other_a: Terms<F.Value>,
  other_b: Terms<F.Value>,
  n: Int,
  to: Int,
) {
  require is_exact(field),
    to <= n,
    every i in 0..to { identical(weights.at(i), other_weights.at(i)) }
  require are_equal_in(field, other_a, a, 0, to), are_equal_in(field, other_b, b, 1, n + 1)
  claim identical(
    weighted_sum(field, :by_index(weights), a, b, n, to),
    weighted_sum(field, :by_index(other_weights), other_a, other_b, n, to),
  )

  if to <= 0 { return }
  i = to - 1
  weighted_sums_are_equal(field, weights, a, b, other_weights, other_a, other_b, n, i)
  weighted_sum_grows(field, weights, a, b, n, i)
  weighted_sum_grows(field, other_weights, other_a, other_b, n, i)

  (x, y) = (value(field, a, i), value(field, b, n - i))
  (other_x, other_y) = (value(field, other_a, i), value(field, other_b, n - i))
  (weight, earlier) =
    (value(field, weights, i), weighted_sum(field, :by_index(weights), a, b, n, i))
  (pair, other_pair) = (field.multiply(x, y), field.multiply(other_x, other_y))
  products_are_equal(field, y, other_x, x)
  products_are_equal(field, other_x, other_y, y)
  products_are_equal(field, weight, other_pair, pair)
  laws(field, earlier, field.multiply(weight, pair), field.zero())
  laws(field, earlier, field.multiply(weight, other_pair), field.zero())
}

// With exact arithmetic, a term that was left out for its zero factor may as well be added.
proof fn weighted_sum_grows<F: Field>(
  field: F,
  weights: Terms<F.Value>,
  a: Terms<F.Value>,
  b: Terms<F.Value>,
  n: Int,
  i: Int,
) {
  require is_exact(field), i >= 0

  spec (weight, x, y) = (value(field, weights, i), value(field, a, i), value(field, b, n - i))
  spec earlier = weighted_sum(field, :by_index(weights), a, b, n, i)
  spec term = field.multiply(weight, field.multiply(x, y))
  claim identical(weighted_sum(field, :by_index(weights), a, b, n, i + 1), field.add(earlier, term))

  zero = field.zero()
  zero_is_zero(field)
  prove identical(field.add(earlier, zero), earlier) by {
    if i > 0 { weighted_sum_grows(field, weights, a, b, n, i - 1) }
  }

  laws(field, zero, x, zero)
  laws(field, zero, weight, zero)
}
