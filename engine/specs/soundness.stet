// The rule that a workspace keeps about all that it remembers, and how each change keeps it.

import ../../fields { Field }
import ../demand { is_ready }
import ../graph { Graph, Id }
import ../inner_powers { InnerPowerTables, are_inner_powers, inner_powers_remain }
import ./formulas { are_right, formula, formulas_agree, is_right, stays_ready, stays_right }
import ./sums { held, knows_zero }

// Whether every known coefficient and every stored power is right. It asks nothing of a field whose
// is_zero denies its own zero.
pub spec fn is_sound<F: Field>(
  field: F,
  graph: Graph<F.Value>,
  tables: InnerPowerTables<F.Value>,
) -> Bool {
  opaque
  not knows_zero(field) or (are_right(field, graph) and tables_are_right(field, graph, tables))
}

pub spec fn tables_are_right<F: Field>(
  field: F,
  graph: Graph<F.Value>,
  tables: InnerPowerTables<F.Value>,
) -> Bool {
  every id, powers in tables {
    substituted(graph, id) is some(inner)
      and graph.terms(inner).has_zero_at(0)
      and are_inner_powers(field, powers, graph.terms(inner))
  }
}

// The series whose powers this one keeps.
spec fn substituted<V: Owned + Copy>(graph: Graph<V>, id: Id) -> Id? {
  if not graph.has(id) { return none }
  match graph.definition(id) {
    :composition(_, inner) => inner
    :reversion(_) => id
    else => none
  }
}

pub proof fn sound_is_right<F: Field>(
  field: F,
  graph: Graph<F.Value>,
  tables: InnerPowerTables<F.Value>,
) {
  require is_sound(field, graph, tables), knows_zero(field)
  claim are_right(field, graph)
}

// Only the coefficients that a change adds have to be looked at.
pub proof fn stays_sound<F: Field>(
  field: F,
  graph: Graph<F.Value>,
  later: Graph<F.Value>,
  tables: InnerPowerTables<F.Value>,
) {
  require is_sound(field, graph, tables), later.extends(graph)
  require every id: Id, n: Int {
    if knows_zero(field) and later.knows(id, n) and not graph.knows(id, n) {
      is_right(field, later, id, n)
    }
  }

  claim is_sound(field, later, tables)

  if knows_zero(field) {
    prove every id: Id, n: Int {
      if graph.knows(id, n) { is_right(field, later, id, n) }
    } by {
      stays_right(field, graph, later, id, n)
    }

    prove every id, powers in tables {
      if substituted(graph, id) is some(inner) {
        are_inner_powers(field, powers, later.terms(inner))
      }
    } by {
      if substituted(graph, id) is some(inner) {
        inner_powers_remain(field, powers, graph.terms(inner), later.terms(inner))
      }
    }
  }
}

pub proof fn step_is_sound<F: Field>(
  field: F,
  graph: Graph<F.Value>,
  later: Graph<F.Value>,
  tables: InnerPowerTables<F.Value>,
  id: Id,
) {
  require later.is_one_step_after(graph, id), is_sound(field, graph, tables)

  spec n = graph.terms(id).size

  require is_ready(graph, id, n)
  require not knows_zero(field)
    or identical(later.terms(id).at(n), held(field, formula(field, graph, id, n)))

  claim is_sound(field, later, tables)
  claim stays_consistent(field, graph, later)

  stays_ready(graph, later, id, n)
  if knows_zero(field) { formulas_agree(field, graph, later, id, n) }
  stays_sound(field, graph, later, tables)
  prove every other: Graph<F.Value> {
    if is_consistent(field, graph, other) { is_consistent(field, later, other) }
  }
}

// Whether another graph has the same definitions and right coefficients, and those that both know
// are the same. The formulas alone don't give that, since any value would fit S = S.
pub spec fn is_consistent<F: Field>(
  field: F,
  graph: Graph<F.Value>,
  other: Graph<F.Value>,
) -> Bool {
  opaque
  knows_zero(field)
    and are_right(field, other)
    and graph.agrees(other)
    and graph.nodes.size == other.nodes.size
    and every id, node in graph.nodes { node.definition == other.nodes[id].definition }
}

// Whether the work that led to `later` found nothing that another order of work would contradict.
pub spec fn stays_consistent<F: Field>(
  field: F,
  graph: Graph<F.Value>,
  later: Graph<F.Value>,
) -> Bool {
  every other: Graph<F.Value> {
    if is_consistent(field, graph, other) { is_consistent(field, later, other) }
  }
}

// Two runs that begin with the same graph agree on all that they both find.
pub proof fn runs_agree<F: Field>(
  field: F,
  start: Graph<F.Value>,
  first: Graph<F.Value>,
  second: Graph<F.Value>,
) {
  require knows_zero(field), are_right(field, start), are_right(field, first)
  require stays_consistent(field, start, first), stays_consistent(field, start, second)
  claim second.agrees(first)

  prove is_consistent(field, start, first)
}
