// The formula for each kind of series' next coefficient.

import ../fields { Field }
import ./graph { Graph, Id }
import ./product { convolve }
import ./terms { unless_zero, value_at }

// Works out a series' next coefficient and stores it. Its need has to be :ready.
pub fn compute_next<F: Field>(field: F, edit graph: Graph<F.Value>, id: Id) {
  n = graph.terms(id).size
  value = match graph.nodes[id].definition {
    :polynomial => field.zero()
    :sum(a, b) => field.add(value_at(field, graph.terms(a), n), value_at(field, graph.terms(b), n))
    :negation(a) => field.negate(value_at(field, graph.terms(a), n))
    :product(a, b) => convolve(field, graph.terms(a), graph.terms(b), n)
  }

  graph.record(id, unless_zero(field, value))
}
