// Says what a series' next coefficient is waiting for. It does no arithmetic, so asking again
// costs little.

import ./graph { Graph, Id }

pub type Need =
  | ready
  // The next coefficient of this operand.
  | operand(Id)

pub fn next_need<V: Owned + Copy>(graph: Graph<V>, id: Id) -> Need {
  n = graph.terms(id).size
  match graph.nodes[id].definition {
    :polynomial => :ready
    :sum(a, b) => lacking(graph, a, n) else lacking(graph, b, n) else :ready
    :negation(a) => lacking(graph, a, n) else :ready
  }
}

fn lacking<V: Owned + Copy>(graph: Graph<V>, operand: Id, index: Int) -> Need? {
  if graph.terms(operand).has(index) { none } else { :operand(operand) }
}
