// Chooses the order in which coefficients are computed. It keeps a stack of its own, so that
// definitions can nest to any depth.
//
// Meeting a cycle or a refusal doesn't end the search, since a product further up may turn out to
// have a zero in its other factor. The series is set aside until what it needs arrives. So a
// request fails only if no order of work could answer it, and what was asked for earlier makes no
// difference.

import ../fields { Field }
import ./demand { next_need }
import ./diagnosis { Fault, find_fault }
import ./graph { Graph, Id }
import ./recurrences { PowerTables, compute_next }

// The series whose next coefficient has been asked for and not yet computed. Each is a key of
// `waiters`, and is either on the stack or parked.
type Agenda { stack: List<Id> = [], parked: Set<Id> = Set(), waiters: Map<Id, List<Id>> = Map() }

// Computes the goal's next coefficient, after whatever that needs.
pub fn advance<F: Field>(
  field: F,
  edit graph: Graph<F.Value>,
  edit tables: PowerTables<F.Value>,
  goal: Id,
) fails Fault {
  claim graph.extends(old graph)
  claim graph.terms(goal).size == (old graph).terms(goal).size + Int(succeeds)

  var agenda = Agenda {}
  agenda.start(goal)
  while agenda.stack.pop() is some(id) {
    invariant graph.extends(old graph)
    invariant graph.terms(goal).size == (old graph).terms(goal).size

    need = next_need(graph, id)
    if need is :ready {
      compute_next(field, edit graph, edit tables, id)
      if id == goal { return }
      agenda.finish(id)
    } else {
      agenda.postpone(id, need.operands())
    }
  }

  fail find_fault(graph, goal)
}

fn Agenda.start(edit self, id: Id) {
  @waiters[id] = []
  @stack.push(id)
}

// Comes back to a series once one of these operands has been tried, or has made progress.
fn Agenda.postpone(edit self, id: Id, operands: [Id]) {
  if operands.first_where(operand => not @waiters.has(operand)) is some(untried) {
    @stack.push(id)
    @start(untried)
  } else {
    @parked.add(id)
    for operand in operands { @waiters[operand].push(id) }
  }
}

fn Agenda.finish(edit self, id: Id) {
  waiters = @waiters.swap_remove(id) else panic("a series is started before it's finished")
  for waiter in waiters {
    // One that waited for either of two operands may have been woken by the other.
    if @parked.swap_remove(waiter) { @stack.push(waiter) }
  }
}
