// The formula for each kind of series' next coefficient.

import ../fields { Field }
import ./graph { Graph, Id }
import ./product { convolve }
import ./terms { Terms, unless_zero, value_at }

// Works out a series' next coefficient and stores it. Its need has to be :ready.
pub fn compute_next<F: Field>(field: F, edit graph: Graph<F.Value>, id: Id) {
  n = graph.terms(id).size
  value = match graph.nodes[id].definition {
    :polynomial => field.zero()
    :sum(a, b) => field.add(value_at(field, graph.terms(a), n), value_at(field, graph.terms(b), n))
    :negation(a) => field.negate(value_at(field, graph.terms(a), n))
    :product(a, b) => convolve(field, graph.terms(a), graph.terms(b), n)
    :reciprocal(a) => next_of_reciprocal(field, graph.terms(a), graph.terms(id))
    :named(some(body)) => value_at(field, graph.terms(body), n)
    :named(none) => panic("a series with no definition is never ready")
  }

  graph.record(id, unless_zero(field, value))
}

// Solves a·r = 1 for r[n]. That isn't known yet, so the convolution has every term but a[0]·r[n].
fn next_of_reciprocal<F: Field>(field: F, a: Terms<F.Value>, r: Terms<F.Value>) -> F.Value {
  if r.size == 0 { return field.invert(value_at(field, a, 0)) }
  field.negate(field.multiply(convolve(field, a, r, r.size), value_at(field, r, 0)))
}
