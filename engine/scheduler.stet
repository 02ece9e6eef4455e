// Chooses the order in which coefficients are computed. It keeps a stack of its own, so that
// definitions can nest to any depth.

import ../fields { Field }
import ./demand { Reason, next_need }
import ./graph { Graph, Id }
import ./recurrences { compute_next }

// What keeps a coefficient from being computed, and the series where that lies.
pub data Fault { reason: Reason, id: Id }

// Computes the goal's next coefficient, after whatever that needs.
pub fn advance<F: Field>(field: F, edit graph: Graph<F.Value>, goal: Id) {
  var stack: List<Id> = [goal]
  while stack.last() is some(id) {
    match next_need(graph, id) {
      :ready => {
        compute_next(field, edit graph, id)
        _ = stack.pop()
      }
      :operand(operand) | :either(operand, _) => stack.push(operand)
      :refused(reason) => fail Fault { reason, id }
    }
  }
}
