// Chooses the order in which coefficients are computed. It keeps a stack of its own, so that
// definitions can nest to any depth.
//
// Meeting a cycle or a refusal doesn't end the search, since a product further up may turn out to
// have a zero in its other factor. The series is set aside until what it needs arrives. So a
// request fails only if no order of work could answer it, and what was asked for earlier makes no
// difference.

import ../fields { Field }
import ./agenda { Agenda }
import ./demand { next_need }
import ./diagnosis { Fault, find_fault, is_to_blame }
import ./graph { Graph, Id }
import ./recurrences { PowerTables, compute_next }
import ./waiting { is_closed, is_stuck, need_remains, waits, waits_within }

// Computes the goal's next coefficient, after whatever that needs.
pub fn advance<F: Field>(
  field: F,
  edit graph: Graph<F.Value>,
  edit tables: PowerTables<F.Value>,
  goal: Id,
) fails Fault {
  require graph.has(goal)
  claim graph.extends(old graph)
  claim graph.terms(goal).size == (old graph).terms(goal).size + Int(succeeds)

  // It only gives up when there's nothing left to try.
  claim if fails fault {
    is_stuck(graph, goal) and is_to_blame(graph, goal, fault.id, fault.reason)
  }

  spec n = graph.terms(goal).size
  var agenda = Agenda.new()
  agenda.start(goal)
  while agenda.top() is some(id) {
    invariant graph.extends(old graph)
    invariant agenda.has(goal) and graph.terms(goal).size == n
    invariant asks_up_to(agenda, graph, n)
    invariant parks_rightly(agenda, graph)
    invariant agenda.waiters.size <= graph.nodes.size
    decreases (missing_up_to(graph, n), graph.nodes.size - agenda.waiters.size, agenda.stack.size)

    spec (graph_before, agenda_before) = (graph, agenda)
    need = next_need(graph, id)
    if need is :ready {
      compute_next(field, edit graph, edit tables, id)
      if id == goal { return }
      agenda.finish(id)
      proof fewer_are_missing(graph_before, graph, id, n)
      prove every waiter in agenda.parked {
        next_need(graph, waiter) == next_need(graph_before, waiter)
      } by {
        need_remains(graph_before, graph, waiter)
      }
    } else {
      // Comes back to it once one of these has been tried, or has made progress.
      operands = need.operands()
      if operands.first_where(operand => not agenda.has(operand)) is some(untried) {
        agenda.start(untried)
      } else {
        agenda.park(id, operands)
      }
    }

    proof pigeonhole_in_range(agenda.waiters.keys(), asked => asked, 0, graph.nodes.size)
  }

  prove is_closed(graph, agenda.parked) and waits_within(graph, goal, agenda.parked)
  fail find_fault(graph, goal)
}

// No series is asked for a coefficient after the nth.
spec fn asks_up_to<V: Owned + Copy>(agenda: Agenda, graph: Graph<V>, n: Int) -> Bool {
  every id: Id {
    if agenda.has(id) { graph.has(id) and graph.terms(id).size <= n }
  }
}

// A parked series isn't ready, and will be woken by any operand that it waits for.
spec fn parks_rightly<V: Owned + Copy>(agenda: Agenda, graph: Graph<V>) -> Bool {
  every id in agenda.parked {
    graph.has(id) and next_need(graph, id) is not :ready and every operand: Id {
      if waits(graph, id, operand) { agenda.wakes(operand, id) }
    }
  }
}

// How many coefficients, of any series, up to the nth, aren't known.
spec fn missing_up_to<V: Owned + Copy>(graph: Graph<V>, n: Int) -> Int {
  claim result >= 0

  graph.nodes.sum(node => max(n + 1 - node.terms.size, 0))
}

proof fn fewer_are_missing<V: Owned + Copy>(graph: Graph<V>, later: Graph<V>, id: Id, n: Int) {
  require later.is_one_step_after(graph, id), graph.terms(id).size <= n
  claim missing_up_to(later, n) < missing_up_to(graph, n)

  prove identical(later.nodes, graph.nodes.with_item_at(id, later.nodes[id]))
}
