// A polynomial's power that's multiplied out ends where it should, even in a field that rounds.

import ../../fields { Field }
import ../graph { Graph, Id }
import ../specs/formulas { are_right, is_right }
import ../specs/shapes { factor_count, has_factors, is_whole_power }
import ../specs/sums { knows_zero, sum_trims }
import ../terms { Terms }

// Whether every known coefficient past this degree is zero.
spec fn ends_by<V: Owned + Copy>(terms: Terms<V>, degree: Int) -> Bool {
  every n in 0..terms.size { n <= degree or terms.at(n) is none }
}

pub proof fn whole_power_ends<F: Field>(
  field: F,
  graph: Graph<F.Value>,
  power: Id,
  a: Id,
  count: Int,
  degree: Int,
) {
  require knows_zero(field), are_right(field, graph), is_whole_power(field, graph, power, a, count)
  require degree >= 0, graph.definition(a) is :polynomial(given) and given == degree + 1
  claim ends_by(graph.terms(power), count * degree)

  :whole_power(_, products, _) = graph.definition(power) else return
  factors_end(field, graph, products, a, count, degree)
}

proof fn factors_end<F: Field>(
  field: F,
  graph: Graph<F.Value>,
  id: Id,
  a: Id,
  count: Int,
  degree: Int,
) {
  require knows_zero(field), are_right(field, graph), has_factors(field, graph, id, a, count)
  require graph.has(a), ends_by(graph.terms(a), degree)
  decreases id
  claim ends_by(graph.terms(id), count * degree)

  if id == a { return }
  if graph.definition(id) is :product(left, right)
      and factor_count(field, graph, left, a) is some(in_left)
      and factor_count(field, graph, right, a) is some(in_right) {
    factors_end(field, graph, left, a, in_left, degree)
    factors_end(field, graph, right, a, in_right, degree)
    product_ends(field, graph, id, left, right, in_left * degree, in_right * degree)
  }
}

proof fn product_ends<F: Field>(
  field: F,
  graph: Graph<F.Value>,
  id: Id,
  a: Id,
  b: Id,
  a_degree: Int,
  b_degree: Int,
) {
  require knows_zero(field), are_right(field, graph)
  require graph.has(id), graph.definition(id) == :product(a, b)
  require ends_by(graph.terms(a), a_degree), ends_by(graph.terms(b), b_degree)
  claim ends_by(graph.terms(id), a_degree + b_degree)

  prove every n in 0..graph.terms(id).size {
    if n > a_degree + b_degree { graph.terms(id).at(n) is none }
  } by {
    sum_trims(field, graph.terms(a), graph.terms(b), n, 0, 0, n + 1)
  }
}
