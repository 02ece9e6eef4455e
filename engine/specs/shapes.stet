// What the series that have hidden operands look like in a graph, for claims.

import ../../fields { Field }
import ../graph { Graph, Id }
import ./sums { held }

// Whether a series is a - b, which is a plus a hidden negation of b.
pub spec fn is_difference<V: Owned + Copy>(graph: Graph<V>, id: Id, a: Id, b: Id) -> Bool {
  subtracted(graph, id, a) == b
}

// What's taken from a to make this series, if it's such a difference.
spec fn subtracted<V: Owned + Copy>(graph: Graph<V>, id: Id, a: Id) -> Id? {
  if graph.has(id)
      and graph.definition(id) is :sum(first, negated)
      and first == a
      and graph.definition(negated) is :negation(b) {
    b
  } else {
    none
  }
}

pub spec fn is_integral<V: Owned + Copy>(graph: Graph<V>, id: Id, a: Id) -> Bool {
  graph.has(id)
    and graph.definition(id) is :integral(operand, indexes)
    and operand == a
    and graph.definition(indexes) is :indexes
}

pub spec fn is_exponential<V: Owned + Copy>(graph: Graph<V>, id: Id, a: Id) -> Bool {
  graph.has(id)
    and graph.definition(id) is :exponential(operand, indexes)
    and operand == a
    and graph.definition(indexes) is :indexes
}

pub spec fn is_logarithm<F: Field>(field: F, graph: Graph<F.Value>, id: Id, a: Id) -> Bool {
  graph.has(id)
    and graph.definition(id) is :logarithm(excess, indexes)
    and is_less_one(field, graph, excess, a)
    and graph.definition(indexes) is :indexes
}

// Whether a series is a^c, of the kind that the field chooses for c.
pub spec fn is_any_power<F: Field>(
  field: F,
  graph: Graph<F.Value>,
  id: Id,
  a: Id,
  c: F.Value,
) -> Bool {
  match field.exponent_as_count(c) {
    some(count) => is_whole_power(field, graph, id, a, count)
    none => is_power(field, graph, id, a, c)
  }
}

spec fn is_power<F: Field>(field: F, graph: Graph<F.Value>, id: Id, a: Id, c: F.Value) -> Bool {
  graph.has(id)
    and graph.definition(id) is :power(excess, exponent, indexes)
    and is_less_one(field, graph, excess, a)
    and is_constant(field, graph, exponent, c)
    and graph.definition(indexes) is :indexes
}

pub spec fn is_whole_power<F: Field>(
  field: F,
  graph: Graph<F.Value>,
  id: Id,
  a: Id,
  count: Int,
) -> Bool {
  graph.has(id)
    and graph.definition(id) is :whole_power(excess, products, indexes)
    and is_less_one(field, graph, excess, a)
    and has_factors(field, graph, products, a, count)
    and graph.definition(indexes) is :indexes
}

// Whether a series is a product of `count` factors that are a, and of ones, however it's bracketed.
pub spec fn has_factors<F: Field>(
  field: F,
  graph: Graph<F.Value>,
  id: Id,
  a: Id,
  count: Int,
) -> Bool {
  factor_count(field, graph, id, a) is some(found) and found == count
}

pub spec fn factor_count<F: Field>(field: F, graph: Graph<F.Value>, id: Id, a: Id) -> Int? {
  decreases id
  claim if result is some(count) { graph.has(id) and count >= 0 }

  if not graph.has(id) { return none }
  if id == a { return 1 }
  if is_constant(field, graph, id, field.one()) { return 0 }
  :product(left, right) = graph.definition(id) else return none
  (try factor_count(field, graph, left, a)) + (try factor_count(field, graph, right, a))
}

pub proof fn keeps_factors<F: Field>(
  field: F,
  graph: Graph<F.Value>,
  later: Graph<F.Value>,
  id: Id,
  a: Id,
) {
  require later.extends(graph)
  decreases id
  claim if factor_count(field, graph, id, a) is some(count) {
    has_factors(field, later, id, a, count)
  }

  if graph.has(id) and graph.definition(id) is :product(left, right) {
    keeps_factors(field, graph, later, left, a)
    keeps_factors(field, graph, later, right, a)
  }
}

pub proof fn factors_add<F: Field>(
  field: F,
  graph: Graph<F.Value>,
  later: Graph<F.Value>,
  id: Id,
  a: Id,
  in_left: Int,
  in_right: Int,
) {
  require later.extends(graph), later.has(id)
  require later.definition(id) is :product(left, right)
    and has_factors(field, graph, left, a, in_left)
    and has_factors(field, graph, right, a, in_right)
  require id != a
  claim has_factors(field, later, id, a, in_left + in_right)

  :product(left, right) = later.definition(id) else return
  keeps_factors(field, graph, later, left, a)
  keeps_factors(field, graph, later, right, a)  // Both sides count in the same way.
}

pub proof fn stays_whole_power<F: Field>(
  field: F,
  graph: Graph<F.Value>,
  later: Graph<F.Value>,
  id: Id,
  a: Id,
  count: Int,
) {
  require later.extends(graph), is_whole_power(field, graph, id, a, count)
  claim is_whole_power(field, later, id, a, count)

  :whole_power(_, products, _) = graph.definition(id) else return
  keeps_factors(field, graph, later, products, a)
}

pub proof fn stays_logarithm<F: Field>(
  field: F,
  graph: Graph<F.Value>,
  later: Graph<F.Value>,
  id: Id,
  a: Id,
) {
  require later.extends(graph), is_logarithm(field, graph, id, a)
  claim is_logarithm(field, later, id, a)
}

// Whether a series is a - 1.
pub spec fn is_less_one<F: Field>(field: F, graph: Graph<F.Value>, id: Id, a: Id) -> Bool {
  subtracted(graph, id, a) is some(one) and is_constant(field, graph, one, field.one())
}

spec fn is_constant<F: Field>(field: F, graph: Graph<F.Value>, id: Id, c: F.Value) -> Bool {
  graph.has(id)
    and graph.definition(id) == :polynomial(1)
    and identical(graph.terms(id).at(0), held(field, c))
}
