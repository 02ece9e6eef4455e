// Definitions that can't get stuck, and so whose requests are proved to succeed.

import ../../fields { Field }
import ../demand { can_cancel }
import ../graph { Graph, Id }
import ../specs/formulas { are_right, index_value, is_right }
import ../specs/shapes { is_exponential, is_integral, is_less_one, is_logarithm }
import ../specs/sums { held, knows_zero }
import ../specs/waiting { a_factor_is_stuck, is_stuck, operands_are_stuck }
import ./laws { is_exact, laws, zero_is_zero }

pub spec fn is_product<V: Owned + Copy>(graph: Graph<V>, id: Id, a: Id, b: Id) -> Bool {
  graph.has(id)
    and (graph.definition(id) == :product(a, b) or graph.definition(id) == :product(b, a))
}

// T = 1 + xT², where `nodes` is xT², and `pair` is whichever two factors are multiplied first.
pub proof fn trees_go_on<F: Field>(
  field: F,
  graph: Graph<F.Value>,
  t: Id,
  body: Id,
  one: Id,
  x: Id,
  nodes: Id,
  pair: Id,
) {
  require knows_zero(field), are_right(field, graph)
  require graph.has(t),
    graph.definition(t) == :named(body),
    graph.definition(body) == :sum(one, nodes)
  require graph.definition(one) is :polynomial(_)
  require graph.has(x), graph.definition(x) is :polynomial(_), graph.terms(x).has_zero_at(0)
  require (is_product(graph, nodes, x, pair) and is_product(graph, pair, t, t))
    or (is_product(graph, nodes, t, pair) and is_product(graph, pair, x, t))
  claim not is_stuck(graph, t)

  // Only xT² could hold T up. Saying so first keeps the search for this proof short.
  prove if is_stuck(graph, t) {
    is_stuck(graph, nodes) and graph.terms(nodes).size <= graph.terms(t).size
  } by {
    operands_are_stuck(graph, t)
    prove is_stuck(graph, body) and graph.terms(body).size <= graph.terms(t).size
    prove not is_stuck(graph, one) by { operands_are_stuck(graph, one) }
    operands_are_stuck(graph, body)
  }

  prove not is_stuck(graph, x) by { operands_are_stuck(graph, x) }

  if graph.definition(nodes) is :product(a, b) { a_factor_is_stuck(graph, nodes, a, b) }
  if graph.definition(pair) is :product(a, b) { a_factor_is_stuck(graph, pair, a, b) }
  if is_product(graph, pair, x, t) and graph.knows(pair, 0) {
    prove is_right(field, graph, pair, 0)
    prove graph.terms(pair).has_zero_at(0)
  }
}

pub proof fn times_reciprocal_goes_on<V: Owned + Copy>(
  graph: Graph<V>,
  a: Id,
  r: Id,
  product: Id,
  n: Int,
) {
  require graph.knows(a, n), graph.terms(a).at(0) is not none
  require graph.has(r), graph.definition(r) == :reciprocal(a), is_product(graph, product, a, r)
  claim graph.knows(product, n) or not is_stuck(graph, product)
}

pub proof fn quotient_goes_on<V: Owned + Copy>(
  graph: Graph<V>,
  later: Graph<V>,
  a: Id,
  b: Id,
  q: Id,
  n: Int,
) {
  require graph.has(a), graph.has(b), can_cancel(graph.terms(a), graph.terms(b), n)
  require later.extends(graph), later.has(q), later.definition(q) == :quotient(a, b)
  claim n < later.terms(q).size or not is_stuck(later, q)
}

pub proof fn times_divisor_goes_on<V: Owned + Copy>(
  graph: Graph<V>,
  later: Graph<V>,
  a: Id,
  b: Id,
  q: Id,
  product: Id,
  n: Int,
) {
  require graph.has(a), graph.knows(b, n), can_cancel(graph.terms(a), graph.terms(b), n)
  require later.extends(graph), later.has(q), later.definition(q) == :quotient(a, b)
  require is_product(later, product, q, b)
  claim later.knows(product, n) or not is_stuck(later, product)

  quotient_goes_on(graph, later, a, b, q, n)
  if later.definition(product) is :product(left, right) {
    a_factor_is_stuck(later, product, left, right)
  }
}

pub proof fn of_reversion_goes_on<V: Owned + Copy>(
  graph: Graph<V>,
  a: Id,
  r: Id,
  composition: Id,
  n: Int,
) {
  require graph.knows(a, n), graph.terms(a).at(0) is none, graph.terms(a).at(1) is not none
  require graph.has(r), graph.definition(r) == :reversion(a)
  require graph.has(composition), graph.definition(composition) == :composition(a, r)
  claim graph.knows(composition, n) or not is_stuck(graph, composition)
}

// Whether none of 1 to n is zero in the field.
pub spec fn can_divide_up_to<F: Field>(field: F, n: Int) -> Bool {
  every k in 1..=n { not field.is_zero(index_value(field, k)) }
}

// The indexes never hold a series up, until one of them is zero.
proof fn indexes_go_on<F: Field>(field: F, graph: Graph<F.Value>, indexes: Id, n: Int) {
  require are_right(field, graph), graph.has(indexes), graph.definition(indexes) is :indexes
  claim not is_stuck(graph, indexes)
  claim if n > 0 and can_divide_up_to(field, n) { not graph.terms(indexes).has_zero_at(n) }
}

pub proof fn derivative_of_integral_goes_on<F: Field>(
  field: F,
  graph: Graph<F.Value>,
  a: Id,
  integral: Id,
  derivative: Id,
  n: Int,
) {
  require are_right(field, graph), graph.knows(a, n), can_divide_up_to(field, n + 1)
  require graph.has(derivative), graph.definition(derivative) == :derivative(integral)
  require is_integral(graph, integral, a)
  claim graph.knows(derivative, n) or not is_stuck(graph, derivative)

  operands_are_stuck(graph, derivative)
  operands_are_stuck(graph, integral)
  if graph.definition(integral) is :integral(_, indexes) {
    indexes_go_on(field, graph, indexes, graph.terms(integral).size)
  }
}

pub proof fn logarithm_of_exponential_goes_on<F: Field>(
  field: F,
  graph: Graph<F.Value>,
  a: Id,
  e: Id,
  l: Id,
  n: Int,
) {
  require is_exact(field), are_right(field, graph), can_divide_up_to(field, n)
  require graph.knows(a, n), graph.terms(a).at(0) is none
  require is_exponential(graph, e, a), is_logarithm(field, graph, l, e)
  claim graph.knows(l, n) or not is_stuck(graph, l)

  :exponential(_, indexes) = graph.definition(e) else return
  :logarithm(excess, own_indexes) = graph.definition(l) else return
  prove graph.knows(e, n) or not is_stuck(graph, e) by {
    operands_are_stuck(graph, e)
    indexes_go_on(field, graph, indexes, graph.terms(e).size)
  }

  prove if graph.knows(e, 0) { identical(graph.terms(e).at(0), held(field, field.one())) } by {
    prove is_right(field, graph, e, 0)
  }

  less_one_goes_on(field, graph, excess, e, n)
  operands_are_stuck(graph, l)
  indexes_go_on(field, graph, own_indexes, graph.terms(l).size)
}

// Only a can hold up a - 1, and that starts with zero if a starts with one.
proof fn less_one_goes_on<F: Field>(field: F, graph: Graph<F.Value>, excess: Id, a: Id, n: Int) {
  require is_exact(field), are_right(field, graph), is_less_one(field, graph, excess, a), n >= 0
  require graph.knows(a, n) or not is_stuck(graph, a)
  require if graph.knows(a, 0) { identical(graph.terms(a).at(0), held(field, field.one())) }
  claim graph.knows(excess, n) or not is_stuck(graph, excess)
  claim graph.terms(excess).at(0) is none

  :sum(_, negated) = graph.definition(excess) else return
  operands_are_stuck(graph, excess)
  operands_are_stuck(graph, negated)
  if graph.knows(excess, 0) {
    prove is_right(field, graph, excess, 0)
    minus_one = field.negate(field.one())
    zero_is_zero(field)
    laws(field, field.one(), minus_one, field.zero())
    laws(field, minus_one, field.one(), field.zero())
  }
}
