// Chooses the order in which coefficients are computed. It keeps a stack of its own, so that
// definitions can nest to any depth.
//
// Meeting a cycle or a refusal doesn't end the search, since a product further up may turn out to
// have a zero in its other factor. The series is set aside until what it needs arrives. So a
// request fails only if no order of work could answer it, and what was asked for earlier makes no
// difference.

import ../fields { Field }
import ./agenda { Agenda }
import ./demand { next_need }
import ./diagnosis { Fault, find_fault }
import ./graph { Graph, Id }
import ./recurrences { PowerTables, compute_next }

// Computes the goal's next coefficient, after whatever that needs.
pub fn advance<F: Field>(
  field: F,
  edit graph: Graph<F.Value>,
  edit tables: PowerTables<F.Value>,
  goal: Id,
) fails Fault {
  require graph.has(goal)
  claim graph.extends(old graph)
  claim graph.terms(goal).size == (old graph).terms(goal).size + Int(succeeds)

  var agenda = Agenda.new()
  agenda.start(goal)
  while agenda.top() is some(id) {
    invariant graph.extends(old graph)
    invariant every asked, _ in agenda.waiters { graph.has(asked) }
    invariant graph.terms(goal).size == (old graph).terms(goal).size

    need = next_need(graph, id)
    if need is :ready {
      compute_next(field, edit graph, edit tables, id)
      if id == goal { return }
      agenda.finish(id)
    } else {
      postpone(edit agenda, id, need.operands())
    }
  }

  fail find_fault(graph, goal)
}

// Comes back to the top series once one of these operands has been tried, or has made progress.
fn postpone(edit agenda: Agenda, id: Id, operands: [Id]) {
  proved require agenda.top() == id

  if operands.first_where(operand => not agenda.has(operand)) is some(untried) {
    agenda.start(untried)
  } else {
    agenda.park(id, operands)
  }
}
