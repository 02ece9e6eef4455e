// Finds out why a series is stuck. It's run once nothing that the series waits for can make
// progress, so what it finds depends only on the definitions, and not on earlier requests.

import ./demand { Reason, has_flaw, next_need }
import ./graph { Graph, Id }
import ./specs/waiting { depends_on, is_closed, is_stuck, leads_to, waits, waits_within }

// What keeps a coefficient from being computed, and the series where that lies.
pub data Fault { reason: Reason, id: Id }

// Whether the goal is held up by the series that's blamed, which has the fault that it's blamed
// for.
pub spec fn is_to_blame<V: Owned + Copy>(
  graph: Graph<V>,
  goal: Id,
  id: Id,
  reason: Reason,
) -> Bool {
  graph.has(id)
    and leads_to(graph, goal, id)
    and if reason is :circular {
      graph.definition(id) is :named(_)
        and depends_on(graph, id, id)
        and meets_no_refusal(graph, goal)
    } else {
      has_flaw(graph, id, reason)
    }
}

spec fn meets_no_refusal<V: Owned + Copy>(graph: Graph<V>, goal: Id) -> Bool {
  every id: Id {
    if leads_to(graph, goal, id) { graph.has(id) and next_need(graph, id) is not :refused(_) }
  }
}

// A cycle is blamed last, since mending a refused factor may give the zero that breaks it.
internal fn find_fault<V: Owned + Copy>(graph: Graph<V>, goal: Id) -> Fault {
  proved require is_stuck(graph, goal)
  claim never panics
  claim is_to_blame(graph, goal, result.id, result.reason)

  find_refusal(graph, goal) else Fault { reason: :circular, id: named_in_cycle(graph, goal) }
}

fn find_refusal<V: Owned + Copy>(graph: Graph<V>, goal: Id) -> Fault? {
  proved require graph.has(goal)
  claim match result {
    some(fault) => is_to_blame(graph, goal, fault.id, fault.reason)
    none => meets_no_refusal(graph, goal)
  }

  var seen = Set<Id>(), queue = Deque<Id>()
  queue.push_back(goal)
  while queue.pop_front() is some(id) {
    invariant every queued in queue { graph.has(queued) and leads_to(graph, goal, queued) }
    invariant seen.has(goal) or queue.items().has(goal)
    invariant every done in seen {
      graph.has(done) and next_need(graph, done) is not :refused(_)
    }

    invariant every done: Id, operand: Id {
      if seen.has(done) and waits(graph, done, operand) {
        seen.has(operand) or queue.items().has(operand)
      }
    }

    decreases (graph.nodes.size - seen.size, queue.size)

    if seen.has(id) { continue }
    seen.add(id)
    proof pigeonhole_in_range(seen.keys(), done => done, 0, graph.nodes.size)

    need = next_need(graph, id)
    if need is :refused(reason) { return Fault { reason, id } }
    spec waiting = queue.items()
    operands = need.operands()
    for at, operand in operands {
      invariant queue.items() == waiting + operands[..at]

      queue.push_back(operand)
    }
  }

  // So `seen` has all that the goal waits for.
  prove is_closed(graph, seen) and waits_within(graph, goal, seen)
  none
}

// Follows what each series waits for, until it meets a named one for the second time. Every cycle
// has one, as any other series is built from older ones.
fn named_in_cycle<V: Owned + Copy>(graph: Graph<V>, goal: Id) -> Id {
  proved require is_stuck(graph, goal), meets_no_refusal(graph, goal)
  claim is_to_blame(graph, goal, result, :circular)

  var seen = Set<Id>(), id = goal
  while not seen.has(id) {
    invariant graph.has(id) and leads_to(graph, goal, id)
    invariant every name in seen {
      graph.has(name) and graph.definition(name) is :named(_) and depends_on(graph, name, id)
    }

    decreases (graph.nodes.size - seen.size, id)

    if graph.definition(id) is :named(_) { seen.add(id) }
    proof pigeonhole_in_range(seen.keys(), name => name, 0, graph.nodes.size)

    spec waiter = id
    id = next_need(graph, id).operands().first() else panic("a stuck series waits for another")
    prove waits(graph, waiter, id)
  }

  id
}
