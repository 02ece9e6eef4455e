// What the series that have hidden operands look like in a graph, for claims.

import ../fields { Field }
import ./graph { Graph, Id }
import ./sums { held }

pub spec fn is_integral<V: Owned + Copy>(graph: Graph<V>, id: Id, a: Id) -> Bool {
  graph.has(id)
    and graph.definition(id) is :integral(operand, indexes)
    and operand == a
    and graph.definition(indexes) is :indexes
}

pub spec fn is_exponential<V: Owned + Copy>(graph: Graph<V>, id: Id, a: Id) -> Bool {
  graph.has(id)
    and graph.definition(id) is :exponential(operand, indexes)
    and operand == a
    and graph.definition(indexes) is :indexes
}

pub spec fn is_logarithm<F: Field>(field: F, graph: Graph<F.Value>, id: Id, a: Id) -> Bool {
  graph.has(id)
    and graph.definition(id) is :logarithm(excess, indexes)
    and is_less_one(field, graph, excess, a)
    and graph.definition(indexes) is :indexes
}

pub spec fn is_power<F: Field>(field: F, graph: Graph<F.Value>, id: Id, a: Id, c: F.Value) -> Bool {
  graph.has(id)
    and graph.definition(id) is :power(excess, exponent, indexes)
    and is_less_one(field, graph, excess, a)
    and is_constant(field, graph, exponent, c)
    and graph.definition(indexes) is :indexes
}

// Whether a series is a - 1.
pub spec fn is_less_one<F: Field>(field: F, graph: Graph<F.Value>, id: Id, a: Id) -> Bool {
  graph.has(id)
    and graph.definition(id) is :sum(first, negated)
    and first == a
    and graph.definition(negated) is :negation(one)
    and is_constant(field, graph, one, field.one())
}

spec fn is_constant<F: Field>(field: F, graph: Graph<F.Value>, id: Id, c: F.Value) -> Bool {
  graph.has(id)
    and graph.definition(id) == :polynomial(1)
    and identical(graph.terms(id).at(0), held(field, c))
}
