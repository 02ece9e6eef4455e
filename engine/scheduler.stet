// Chooses the order in which coefficients are computed. It keeps a stack of its own, so that
// definitions can nest to any depth.
//
// Meeting a cycle or a refusal doesn't end the search, since a product further up may turn out to
// have a zero in its other factor. The series is set aside until what it needs arrives. So a
// request fails only if no order of work could answer it, and what was asked for earlier makes no
// difference.

import ../fields { Field }
import ./agenda { Agenda }
import ./demand { Need, max_cancelled_zeros, next_need }
import ./diagnosis { Fault, find_fault, is_to_blame }
import ./graph { Graph, Id }
import ./inner_powers { InnerPowerTables }
import ./recurrences { compute_next }
import ./specs/soundness { is_sound, stays_consistent }
import ./specs/waiting { is_closed, is_stuck, need_remains, waits, waits_within }

// Computes the goal's next coefficient, after whatever that needs.
pub fn advance<F: Field>(
  field: F,
  edit graph: Graph<F.Value>,
  edit tables: InnerPowerTables<F.Value>,
  goal: Id,
) fails Fault {
  require graph.has(goal)
  spec was_sound = is_sound(field, old graph, old tables)
  claim if was_sound {
    is_sound(field, graph, tables) and stays_consistent(field, old graph, graph)
  }

  claim graph.extends(old graph)
  claim graph.terms(goal).size == (old graph).terms(goal).size + Int(succeeds)

  // It only gives up when there's nothing left to try.
  claim if fails fault {
    is_stuck(graph, goal) and is_to_blame(graph, goal, fault.id, fault.reason)
  }

  spec n = graph.terms(goal).size
  spec furthest = n + lead(graph.nodes.size)
  var agenda = agenda_for(goal, graph)
  while agenda.top() is some(id) {
    // Each step stores a right coefficient, or none.
    invariant if was_sound {
      is_sound(field, graph, tables) and stays_consistent(field, old graph, graph)
    }

    // Once the stack is empty, everything that the goal waits for is parked and stuck.
    invariant is_in_order(agenda, graph, goal)
    invariant graph.extends(old graph) and graph.terms(goal).size == n

    // Each pass computes a coefficient, or starts a series, or parks one.
    decreases (
      missing_up_to(graph, furthest),
      graph.nodes.size - agenda.waiters.size,
      agenda.stack.size,
    )

    proof top_is_in_reach(agenda, graph, goal, id)
    need = next_need(graph, id)
    if need is :ready {
      limit_look_ahead(edit agenda, id, graph, goal)
      spec (agenda_before, graph_before) = (agenda, graph)
      compute_next(field, edit graph, edit tables, id)
      if id == goal { return }
      agenda.finish(id)
      proof fewer_are_missing(graph_before, graph, id, furthest)
      proof finish_keeps_order(agenda_before, agenda, graph_before, graph, goal, id)
    } else {
      postpone(edit agenda, id, need, graph, goal)
    }
  }

  proof ends_stuck(agenda, graph, goal)
  fail find_fault(graph, goal)
}

fn agenda_for<V: Owned + Copy>(goal: Id, _graph: Graph<V>) -> Agenda {
  proved require _graph.has(goal)
  claim is_in_order(result, _graph, goal)

  var agenda = Agenda.new()
  agenda.start(goal)
  agenda
}

// A series that's woken may no longer be needed, and can wake others in turn. With derivatives or
// quotients, each could ask for more than the last, so none is woken for a later coefficient than
// the goal's. Then only a chain of needs on the stack gets ahead of the goal, and that has no
// series in it twice.
fn limit_look_ahead<V: Owned + Copy>(edit agenda: Agenda, id: Id, graph: Graph<V>, goal: Id) {
  proved require is_in_order(agenda, graph, goal), agenda.top() == id
  claim is_in_order(agenda, graph, goal) and agenda.top() == id
  claim wakes_none_ahead(agenda, graph, goal, id)

  proof unfold is_in_order(agenda, graph, goal)
  if agenda.parked.is_empty() { return }
  n = graph.terms(goal).size
  if agenda.waiters[id].any(waiter => agenda.parked.has(waiter) and graph.terms(waiter).size > n) {
    agenda.drop_parked()
  }

  proof unfold is_in_order(agenda, graph, goal)
}

spec fn wakes_none_ahead<V: Owned + Copy>(
  agenda: Agenda,
  graph: Graph<V>,
  goal: Id,
  id: Id,
) -> Bool {
  graph.has(goal) and every waiter in agenda.parked {
    if agenda.wakes(id, waiter) {
      graph.has(waiter) and graph.terms(waiter).size <= graph.terms(goal).size
    }
  }
}

// Comes back to the top series once an operand that it needs has been tried, or has made progress.
fn postpone<V: Owned + Copy>(edit agenda: Agenda, id: Id, need: Need, _graph: Graph<V>, _goal: Id) {
  proved require is_in_order(agenda, _graph, _goal), agenda.top() == id, _graph.has(id)
  proved require need == next_need(_graph, id), need is not :ready
  claim is_in_order(agenda, _graph, _goal)
  claim agenda.waiters.size > old agenda.waiters.size
    or (agenda.waiters.size == old agenda.waiters.size
      and agenda.stack.size < old agenda.stack.size)

  proof unfold is_in_order(agenda, _graph, _goal)
  operands = need.operands()
  if operands.first_where(operand => not agenda.has(operand)) is some(untried) {
    prove need.waits_for(untried)
    agenda.start(untried)
  } else {
    agenda.park(id, operands)
  }

  proof unfold is_in_order(agenda, _graph, _goal)
}

// The most coefficients that a chain of this many needs can look ahead.
spec fn lead(needs: Int) -> Int { needs * max_cancelled_zeros }

// The goal is on the agenda, at the bottom of the stack, and a series that's k places above it is
// at most lead(k) coefficients ahead. A parked series isn't ready, and will be woken by any operand
// that it waits for.
spec fn is_in_order<V: Owned + Copy>(agenda: Agenda, graph: Graph<V>, goal: Id) -> Bool {
  opaque
  graph.has(goal)
    and agenda.has(goal)
    and (agenda.stack.size == 0 or agenda.stack[0] == goal)
    and (every id: Id {
      if agenda.has(id) { graph.has(id) }
    })
    and (every at, id in agenda.stack {
      graph.has(id) and graph.terms(id).size <= graph.terms(goal).size + lead(at)
    })
    and (every id in agenda.parked { graph.has(id) and next_need(graph, id) is not :ready })
    and every id: Id, operand: Id {
      if agenda.parked.has(id) and waits(graph, id, operand) { agenda.wakes(operand, id) }
    }
}

proof fn top_is_in_reach<V: Owned + Copy>(agenda: Agenda, graph: Graph<V>, goal: Id, id: Id) {
  require is_in_order(agenda, graph, goal), agenda.top() == id
  claim graph.has(goal) and graph.has(id)
  claim graph.terms(id).size <= graph.terms(goal).size + lead(graph.nodes.size)
  claim agenda.waiters.size <= graph.nodes.size

  pigeonhole_in_range(agenda.waiters.keys(), asked => asked, 0, graph.nodes.size)
  pigeonhole_in_range(agenda.stack, asked => asked, 0, graph.nodes.size)
}

proof fn finish_keeps_order<V: Owned + Copy>(
  agenda: Agenda,
  later_agenda: Agenda,
  graph: Graph<V>,
  later: Graph<V>,
  goal: Id,
  id: Id,
) {
  require is_in_order(agenda, graph, goal), agenda.top() == id, id != goal
  require later_agenda.has_finished(agenda, id), later.is_one_step_after(graph, id)
  require later_agenda.has_stacked_waiters(agenda, id), wakes_none_ahead(agenda, graph, goal, id)
  claim is_in_order(later_agenda, later, goal)

  unfold is_in_order(agenda, graph, goal)
  unfold is_in_order(later_agenda, later, goal)
  prove every waiter in later_agenda.parked {
    next_need(later, waiter) == next_need(graph, waiter)
  } by {
    prove waiter != id and not waits(graph, waiter, id)
    need_remains(graph, later, waiter)
  }
}

proof fn ends_stuck<V: Owned + Copy>(agenda: Agenda, graph: Graph<V>, goal: Id) {
  require is_in_order(agenda, graph, goal), agenda.top() is none
  claim is_stuck(graph, goal)

  prove every id: Id {
    if agenda.has(id) { agenda.parked.has(id) }
  }
}

// How many coefficients, of any series, up to the nth, aren't known.
spec fn missing_up_to<V: Owned + Copy>(graph: Graph<V>, n: Int) -> Int {
  claim result >= 0

  graph.nodes.sum(node => max(n + 1 - node.terms.size, 0))
}

proof fn fewer_are_missing<V: Owned + Copy>(graph: Graph<V>, later: Graph<V>, id: Id, n: Int) {
  require later.is_one_step_after(graph, id), graph.terms(id).size <= n
  claim missing_up_to(later, n) < missing_up_to(graph, n)
}
