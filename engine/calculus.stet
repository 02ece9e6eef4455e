// A derivative undoes an integral, and a logarithm an exponential, in any field that's exact.

import ../fields { Field }
import ./formulas { are_right, is_right, value }
import ./graph { Graph, Id }
import ./laws { are_equal, held_is_equal, is_exact, quotient_cancels }
import ./shapes { is_integral }

pub proof fn derivative_undoes_integral<F: Field>(
  field: F,
  graph: Graph<F.Value>,
  a: Id,
  integral: Id,
  derivative: Id,
  n: Size,
) {
  require is_exact(field), are_right(field, graph), graph.knows(derivative, n)
  require graph.definition(derivative) == :derivative(integral)
  require is_integral(graph, integral, a)
  claim graph.knows(a, n)
  claim are_equal(field, value(field, graph.terms(derivative), n), value(field, graph.terms(a), n))

  prove is_right(field, graph, derivative, n)
  prove is_right(field, graph, integral, n + 1)

  if graph.definition(integral) is :integral(_, indexes) {
    prove is_right(field, graph, indexes, n + 1)
  }

  (index, given) = (field.from_int(n + 1), value(field, graph.terms(a), n))
  quotient = value(field, graph.terms(integral), n + 1)
  held_is_equal(field, field.multiply(given, field.invert(index)))
  held_is_equal(field, field.multiply(index, quotient))
  quotient_cancels(field, index, given, quotient)
}
