// Finds out why a series is stuck. It's run once nothing that the series waits for can make
// progress, so what it finds depends only on the definitions, and not on earlier requests.

import ./demand { Reason, next_need }
import ./graph { Graph, Id }

// What keeps a coefficient from being computed, and the series where that lies.
pub data Fault { reason: Reason, id: Id }

// A cycle is blamed last, since mending a refused factor may give the zero that breaks it.
internal fn find_fault<V: Owned + Copy>(graph: Graph<V>, goal: Id) -> Fault {
  proved require graph.has(goal)

  find_refusal(graph, goal) else Fault { reason: :circular, id: named_in_cycle(graph, goal) }
}

fn find_refusal<V: Owned + Copy>(graph: Graph<V>, goal: Id) -> Fault? {
  proved require graph.has(goal)

  var seen = Set<Id>(), queue = Deque<Id>()
  queue.push_back(goal)
  while queue.pop_front() is some(id) {
    invariant every queued in queue { graph.has(queued) }

    if seen.has(id) { continue }
    seen.add(id)

    need = next_need(graph, id)
    if need is :refused(reason) { return Fault { reason, id } }
    for operand in need.operands() { queue.push_back(operand) }
  }

  none
}

// Follows what each series waits for, until it meets a named one for the second time. Every cycle
// has one, as any other series is built from older ones.
fn named_in_cycle<V: Owned + Copy>(graph: Graph<V>, goal: Id) -> Id {
  proved require graph.has(goal)

  var seen = Set<Id>(), id = goal
  while not seen.has(id) {
    invariant graph.has(id)

    if graph.definition(id) is :named(_) { seen.add(id) }
    id = next_need(graph, id).operands().first() else panic("a stuck series waits for another")
  }

  id
}
