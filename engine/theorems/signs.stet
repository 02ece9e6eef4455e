// With floats, a power that's multiplied out has no negative coefficient if its operand has none.

import ../../fields { Floats }
import ../graph { Graph, Id }
import ../specs/formulas { are_right, is_right }
import ../specs/shapes { factor_count, is_whole_power }
import ../specs/sums { product_sum }
import ../terms { Terms }

// Whether no known coefficient is negative.
pub spec fn has_no_negative(terms: Terms<F64>) -> Bool {
  every n in 0..terms.size { not (terms.at(n) is some(value) and value < 0.0) }
}

pub proof fn whole_power_keeps_sign(
  field: Floats,
  graph: Graph<F64>,
  power: Id,
  a: Id,
  count: Int,
) {
  require are_right(field, graph), is_whole_power(field, graph, power, a, count)
  require has_no_negative(graph.terms(a))
  claim has_no_negative(graph.terms(power))

  :whole_power(_, products, _) = graph.definition(power) else return
  factors_keep_sign(field, graph, products, a)
}

proof fn factors_keep_sign(field: Floats, graph: Graph<F64>, id: Id, a: Id) {
  require are_right(field, graph), factor_count(field, graph, id, a) is not none
  require graph.has(a), has_no_negative(graph.terms(a))
  decreases id
  claim has_no_negative(graph.terms(id))

  if id == a { return }
  prove every n in 0..graph.terms(id).size {
    not (graph.terms(id).at(n) is some(value) and value < 0.0)
  } by {
    if graph.definition(id) is :product(left, right) {
      factors_keep_sign(field, graph, left, a)
      factors_keep_sign(field, graph, right, a)
      sum_keeps_sign(field, graph.terms(left), graph.terms(right), n, n + 1)
    }
  }
}

proof fn sum_keeps_sign(field: Floats, a: Terms<F64>, b: Terms<F64>, n: Int, to: Int) {
  require has_no_negative(a), has_no_negative(b)
  claim not (product_sum(field, a, b, n, 0, to) < 0.0)

  if to > 0 { sum_keeps_sign(field, a, b, n, to - 1) }
}
