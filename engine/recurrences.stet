// The formula for each kind of series' next coefficient.

import ../fields { Field }
import ./demand { can_substitute, is_ready }
import ./graph { Graph, Id }
import ./powers { Powers, nonlinear_part }
import ./product { convolve }
import ./terms { Terms, unless_zero, value_at }

// The powers that each composition or reversion keeps between its coefficients.
pub type PowerTables<V: Owned + Copy> = Map<Id, Powers<V>>

// Works out a series' next coefficient and stores it.
internal fn compute_next<F: Field>(
  field: F,
  edit graph: Graph<F.Value>,
  edit tables: PowerTables<F.Value>,
  id: Id,
) {
  proved require graph.has(id)
  proved require is_ready(graph, id, graph.terms(id).size)
  claim graph.is_one_step_after(old graph, id)

  n = graph.terms(id).size
  value = match graph.definition(id) {
    :polynomial(_) => field.zero()
    :sum(a, b) => field.add(value_at(field, graph.terms(a), n), value_at(field, graph.terms(b), n))
    :negation(a) => field.negate(value_at(field, graph.terms(a), n))
    :product(a, b) => convolve(field, graph.terms(a), graph.terms(b), n)
    :reciprocal(a) => next_of_reciprocal(field, graph.terms(a), graph.terms(id))
    :composition(outer, inner) => {
      edit powers = tables.get_or_insert(id, Powers.new())
      next_of_composition(field, edit powers, graph.terms(outer), graph.terms(inner), n)
    }
    // The later coefficients rely on this zero, so it isn't left to the field's is_zero.
    :reversion(_) if n == 0 => {
      graph.record(id, none)
      return
    }
    :reversion(a) => {
      edit powers = tables.get_or_insert(id, Powers.new())
      next_of_reversion(field, edit powers, graph.terms(a), graph.terms(id))
    }
    :named(some(body)) => value_at(field, graph.terms(body), n)
    :named(none) => panic("a series with no definition is never ready")
  }

  graph.record(id, unless_zero(field, value))
}

// Solves a·r = 1 for r[n]. That isn't known yet, so the convolution has every term but a[0]·r[n].
fn next_of_reciprocal<F: Field>(field: F, a: Terms<F.Value>, r: Terms<F.Value>) -> F.Value {
  proved require a.has(0)

  if r.size == 0 { return field.invert(value_at(field, a, 0)) }
  field.negate(field.multiply(convolve(field, a, r, r.size), value_at(field, r, 0)))
}

fn next_of_composition<F: Field>(
  field: F,
  edit powers: Powers<F.Value>,
  outer: Terms<F.Value>,
  inner: Terms<F.Value>,
  n: Size,
) -> F.Value {
  proved require can_substitute(outer, inner, n)

  if n == 0 { return value_at(field, outer, 0) }

  rest = nonlinear_part(field, edit powers, outer, inner, n)
  if inner.nonzero(n) is some(b) and outer.nonzero(1) is some(a) {
    field.add(field.multiply(a, b), rest)
  } else {
    rest
  }
}

// Solves a(r) = x for r[n], which only the term a[1]·r[n] involves. Lagrange's formula would divide
// by n, and so wouldn't work in a field where n is zero.
fn next_of_reversion<F: Field>(
  field: F,
  edit powers: Powers<F.Value>,
  a: Terms<F.Value>,
  r: Terms<F.Value>,
) -> F.Value {
  proved require a.has(r.size), r.has_zero_at(0)

  if r.size == 1 { return field.invert(value_at(field, a, 1)) }

  rest = nonlinear_part(field, edit powers, a, r, r.size)
  field.negate(field.multiply(rest, value_at(field, r, 1)))
}
