// The formula for each kind of series' next coefficient.

import ../fields { Field }
import ./demand { can_cancel, can_divide, can_expand, can_substitute, is_ready }
import ./graph { Graph, Id }
import ./inner_powers { InnerPowerTables, InnerPowers, are_inner_powers, nonlinear_part }
import ./product { convolve, convolve_onto }
import ./specs/formulas {
  composition_formula, exponential_formula, formula, integral_formula, logarithm_formula,
  power_formula, quotient_formula, reciprocal_formula, reversion_formula,
}
import ./specs/soundness { is_sound, stays_consistent, step_is_sound, tables_are_right }
import ./specs/sums { held, knows_zero, sum_trims }
import ./terms { Terms, unless_zero, value_at }

// Works out a series' next coefficient and stores it.
internal fn compute_next<F: Field>(
  field: F,
  edit graph: Graph<F.Value>,
  edit tables: InnerPowerTables<F.Value>,
  id: Id,
) {
  require graph.has(id)
  proved require is_ready(graph, id, graph.terms(id).size)
  claim graph.is_one_step_after(old graph, id)
  spec was_sound = is_sound(field, old graph, old tables)
  claim if was_sound {
    is_sound(field, graph, tables) and stays_consistent(field, old graph, graph)
  }

  spec before = graph
  graph.record(id, next_value(field, graph, edit tables, id))
  proof if was_sound { step_is_sound(field, before, graph, tables, id) }
}

// Returns none if it's zero.
fn next_value<F: Field>(
  field: F,
  graph: Graph<F.Value>,
  edit tables: InnerPowerTables<F.Value>,
  id: Id,
) -> F.Value? {
  proved require graph.has(id)
  proved require is_ready(graph, id, graph.terms(id).size)
  claim if graph.definition(id) is :reversion(_) and graph.terms(id).size == 0 { result is none }
  claim if knows_zero(field) and tables_are_right(field, graph, old tables) {
    tables_are_right(field, graph, tables)
      and identical(result, held(field, formula(field, graph, id, graph.terms(id).size)))
  }

  n = graph.terms(id).size
  value = match graph.definition(id) {
    :polynomial(_) => field.zero()
    :sum(a, b) => field.add(value_at(field, graph.terms(a), n), value_at(field, graph.terms(b), n))
    :negation(a) => field.negate(value_at(field, graph.terms(a), n))
    :product(a, b) => convolve(field, graph.terms(a), graph.terms(b), n)
    :reciprocal(a) => next_of_reciprocal(field, graph.terms(a), graph.terms(id))
    :quotient(a, b) => next_of_quotient(field, graph.terms(a), graph.terms(b), graph.terms(id))
    :composition(outer, inner) => {
      edit powers = tables.get_or_insert(id, InnerPowers.new())
      next_of_composition(field, edit powers, graph.terms(outer), graph.terms(inner), n)
    }
    // The later coefficients rely on this zero, so it isn't left to the field's is_zero.
    :reversion(_) if n == 0 => return none
    :reversion(a) => {
      edit powers = tables.get_or_insert(id, InnerPowers.new())
      next_of_reversion(field, edit powers, graph.terms(a), graph.terms(id))
    }
    :derivative(a) => field.multiply(field.from_int(n + 1), value_at(field, graph.terms(a), n + 1))
    :indexes => field.from_int(n)
    :integral(a, indexes) => next_of_integral(field, graph.terms(a), graph.terms(indexes), n)
    :exponential(a, indexes) =>
      next_of_exponential(field, graph.terms(a), graph.terms(id), graph.terms(indexes))
    :logarithm(excess, indexes) =>
      next_of_logarithm(field, graph.terms(excess), graph.terms(id), graph.terms(indexes))
    :power(excess, exponent, indexes) => {
      c = value_at(field, graph.terms(exponent), 0)
      next_of_power(field, graph.terms(excess), c, graph.terms(id), graph.terms(indexes))
    }
    :whole_power(_, products, _) => value_at(field, graph.terms(products), n)
    :named(some(body)) => value_at(field, graph.terms(body), n)
    :named(none) => panic("a series with no definition is never ready")
  }

  unless_zero(field, value)
}

// Solves a·r = 1 for r[n]. That isn't known yet, so the convolution has every term but a[0]·r[n].
fn next_of_reciprocal<F: Field>(field: F, a: Terms<F.Value>, r: Terms<F.Value>) -> F.Value {
  proved require a.at(0) is not none
  claim identical(result, reciprocal_formula(field, a, r, r.size))

  if r.size == 0 { return inverse_at(field, a, 0) }
  proof sum_trims(field, a, r, r.size, 1, r.size + 1, r.size + 1)
  field.negate(field.multiply(convolve(field, a, r, r.size), value_at(field, r, 0)))
}

// Solves b·q = a for q[n], where b starts with k zeros. The convolution has every term but
// b[k]·q[n]. Multiplying a by a reciprocal would take quadratic work even for a short polynomial b.
fn next_of_quotient<F: Field>(
  field: F,
  a: Terms<F.Value>,
  b: Terms<F.Value>,
  q: Terms<F.Value>,
) -> F.Value {
  proved require can_cancel(a, b, q.size)
  claim identical(result, quotient_formula(field, a, b, q, q.size))

  k = b.leading_zeros
  at = q.size + k

  // As in long division, the terms come off a one at a time. Their sum alone might need rounding.
  minus_a = field.negate(value_at(field, a, at))
  proof sum_trims(field, q, b, at, 0, q.size, at + 1)
  left_over = field.negate(convolve_onto(field, minus_a, :unweighted, q, b, at))
  divide_at(field, left_over, b, k)
}

fn next_of_composition<F: Field>(
  field: F,
  edit powers: InnerPowers<F.Value>,
  outer: Terms<F.Value>,
  inner: Terms<F.Value>,
  n: Size,
) -> F.Value {
  proved require can_substitute(outer, inner, n)
  claim if knows_zero(field) and are_inner_powers(field, old powers, inner) {
    are_inner_powers(field, powers, inner)
      and identical(result, composition_formula(field, outer, inner, n))
  }

  if n == 0 { return value_at(field, outer, 0) }

  rest = nonlinear_part(field, edit powers, outer, inner, n)
  if inner.nonzero(n) is some(b) and outer.nonzero(1) is some(a) {
    field.add(field.multiply(a, b), rest)
  } else {
    rest
  }
}

// Solves a(r) = x for r[n], which only the term a[1]·r[n] involves. Lagrange's formula would divide
// by n, and so wouldn't work in a field where n is zero.
fn next_of_reversion<F: Field>(
  field: F,
  edit powers: InnerPowers<F.Value>,
  a: Terms<F.Value>,
  r: Terms<F.Value>,
) -> F.Value {
  proved require a.has(r.size), a.at(1) is not none, r.has_zero_at(0)
  claim if knows_zero(field) and are_inner_powers(field, old powers, r) {
    are_inner_powers(field, powers, r) and identical(result, reversion_formula(field, a, r, r.size))
  }

  if r.size == 1 { return inverse_at(field, a, 1) }

  rest = nonlinear_part(field, edit powers, a, r, r.size)
  field.negate(field.multiply(rest, value_at(field, r, 1)))
}

fn next_of_integral<F: Field>(
  field: F,
  a: Terms<F.Value>,
  indexes: Terms<F.Value>,
  n: Size,
) -> F.Value {
  proved require a.has(n - 1), can_divide(indexes, n)
  claim identical(result, integral_formula(field, a, indexes, n))

  if n == 0 { return field.zero() }
  divide_at(field, value_at(field, a, n - 1), indexes, n)
}

// Solves e' = a'·e for e[n].
fn next_of_exponential<F: Field>(
  field: F,
  a: Terms<F.Value>,
  e: Terms<F.Value>,
  indexes: Terms<F.Value>,
) -> F.Value {
  proved require can_expand(a, indexes, e.size)
  claim identical(result, exponential_formula(field, a, e, indexes, e.size))

  n = e.size
  if n == 0 { return field.one() }
  total = convolve_onto(field, field.zero(), :by_index(indexes), a, e, n)
  divide_at(field, total, indexes, n)
}

// Solves l'·(1 + excess) = excess' for l[n].
fn next_of_logarithm<F: Field>(
  field: F,
  excess: Terms<F.Value>,
  l: Terms<F.Value>,
  indexes: Terms<F.Value>,
) -> F.Value {
  proved require can_expand(excess, indexes, l.size)
  claim identical(result, logarithm_formula(field, excess, l, indexes, l.size))

  n = l.size
  if n == 0 { return field.zero() }
  total = convolve_onto(field, field.zero(), :by_index(indexes), l, excess, n)
  rest = divide_at(field, total, indexes, n)
  field.add(value_at(field, excess, n), field.negate(rest))
}

// Solves p'·(1 + excess) = c·excess'·p for p[n]. Going by way of the logarithm would take quadratic
// work even for a short polynomial. The terms can nearly cancel, so rounding errors may swamp the
// result.
fn next_of_power<F: Field>(
  field: F,
  excess: Terms<F.Value>,
  take c: F.Value,
  p: Terms<F.Value>,
  indexes: Terms<F.Value>,
) -> F.Value {
  proved require can_expand(excess, indexes, p.size)
  claim identical(result, power_formula(field, excess, old c, p, indexes, p.size))

  n = p.size
  if n == 0 { return field.one() }
  total = convolve_onto(field, field.zero(), :by_exponent(c, indexes), excess, p, n)
  divide_at(field, total, indexes, n)
}

// Only this and `divide_at` invert or divide, so a field is never asked to divide by zero.
fn inverse_at<F: Field>(field: F, terms: Terms<F.Value>, index: Int) -> F.Value {
  proved require terms.at(index) is not none

  field.invert(value_at(field, terms, index))
}

// total/terms[index]
fn divide_at<F: Field>(field: F, total: F.Value, terms: Terms<F.Value>, index: Int) -> F.Value {
  proved require terms.at(index) is not none

  field.divide_by_nonzero(total, value_at(field, terms, index))
}
