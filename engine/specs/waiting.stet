// Words and lemmas for proofs about which series wait for which.

import ../demand { is_ready, next_need }
import ../graph { Graph, Id }
import ../terms { keeps_leading_zeros }

// Whether one series' next coefficient is waiting for that of one of its operands.
pub spec fn waits<V: Owned + Copy>(graph: Graph<V>, id: Id, operand: Id) -> Bool {
  graph.has(id) and next_need(graph, id).waits_for(operand)
}

// Whether no member of a group waits for a series outside it.
pub spec fn is_closed<V: Owned + Copy>(graph: Graph<V>, group: Set<Id>) -> Bool {
  every id: Id, operand: Id {
    if group.has(id) and waits(graph, id, operand) { group.has(operand) }
  }
}

// Whether one series waits for another, directly or through a chain of others.
pub spec fn depends_on<V: Owned + Copy>(graph: Graph<V>, id: Id, other: Id) -> Bool {
  every group: Set<Id> {
    if is_closed(graph, group) and waits_within(graph, id, group) { group.has(other) }
  }
}

pub spec fn waits_within<V: Owned + Copy>(graph: Graph<V>, id: Id, group: Set<Id>) -> Bool {
  every operand: Id {
    if waits(graph, id, operand) { group.has(operand) }
  }
}

pub spec fn leads_to<V: Owned + Copy>(graph: Graph<V>, id: Id, other: Id) -> Bool {
  other == id or depends_on(graph, id, other)
}

// Whether neither a series nor anything that it waits for is ready.
pub spec fn is_stuck<V: Owned + Copy>(graph: Graph<V>, goal: Id) -> Bool {
  every id: Id {
    if leads_to(graph, goal, id) {
      graph.has(id) and not is_ready(graph, id, graph.terms(id).size)
    }
  }
}

// A series that isn't ready goes on needing the same thing, whatever else is worked out.
pub proof fn need_remains<V: Owned + Copy>(graph: Graph<V>, later: Graph<V>, id: Id) {
  require graph.has(id), later.extends(graph), later.definition(id) == graph.definition(id)
  require next_need(graph, id) is not :ready, later.terms(id).size == graph.terms(id).size
  require every operand: Id {
    if waits(graph, id, operand) { later.terms(operand).size == graph.terms(operand).size }
  }

  claim next_need(later, id) == next_need(graph, id)

  if graph.definition(id) is :product(a, b) | :quotient(a, b) | :composition(a, b) {
    keeps_leading_zeros(graph.terms(a), later.terms(a))
    keeps_leading_zeros(graph.terms(b), later.terms(b))
  }
}

// A stuck series is refused, or else all that it waits for is stuck too.
pub proof fn operands_are_stuck<V: Owned + Copy>(graph: Graph<V>, id: Id) {
  require graph.has(id)
  claim not is_stuck(graph, id) or match next_need(graph, id) {
    :ready => false
    :operand(a) => is_stuck(graph, a)
    :either(a, b) => is_stuck(graph, a) and is_stuck(graph, b)
    :refused(_) => true
  }

  prove every operand: Id, other: Id {
    if waits(graph, id, operand) and leads_to(graph, operand, other) { leads_to(graph, id, other) }
  }
}

// Whether a factor is stuck before the last coefficient that the other's zeros leave a need for.
pub spec fn holds_up<V: Owned + Copy>(graph: Graph<V>, factor: Id, other: Id, n: Int) -> Bool {
  require graph.has(factor), graph.has(other)

  is_stuck(graph, factor) and graph.terms(factor).size <= n - graph.terms(other).leading_zeros
}

// A stuck product is held up by a factor. A factor that doesn't hold it up has its constant term.
pub proof fn a_factor_is_stuck<V: Owned + Copy>(graph: Graph<V>, id: Id, a: Id, b: Id) {
  require graph.has(id), graph.definition(id) == :product(a, b)

  spec n = graph.terms(id).size
  claim if is_stuck(graph, id) {
    (holds_up(graph, a, b, n) or holds_up(graph, b, a, n))
      and (holds_up(graph, a, b, n) or graph.knows(a, 0))
      and (holds_up(graph, b, a, n) or graph.knows(b, 0))
  }

  operands_are_stuck(graph, id)
}
