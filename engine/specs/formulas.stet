// What it means for a coefficient to be right, and why it stays so as more become known.

import ../../fields { Field }
import ../demand { is_ready }
import ../graph { Graph, Id }
import ../terms { Terms, keeps_leading_zeros }
import ./sums {
  held, knows_zero, nonlinear_sum, nonlinear_sums_agree, product_sum, sum_onto, sums_agree,
  weighted_sum,
}

pub spec fn value<F: Field>(field: F, terms: Terms<F.Value>, n: Int) -> F.Value {
  terms.at(n) else field.zero()
}

// A series' coefficient n, in terms of its operands and its own earlier coefficients.
pub spec fn formula<F: Field>(field: F, graph: Graph<F.Value>, id: Id, n: Int) -> F.Value {
  require graph.has(id)

  own = graph.terms(id)
  match graph.definition(id) {
    :polynomial(_) | :named(none) => field.zero()
    :sum(a, b) => field.add(value(field, graph.terms(a), n), value(field, graph.terms(b), n))
    :negation(a) => field.negate(value(field, graph.terms(a), n))
    :product(a, b) => product_sum(field, graph.terms(a), graph.terms(b), n, 0, n + 1)
    :reciprocal(a) => reciprocal_formula(field, graph.terms(a), own, n)
    :quotient(a, b) => quotient_formula(field, graph.terms(a), graph.terms(b), own, n)
    :composition(outer, inner) =>
      composition_formula(field, graph.terms(outer), graph.terms(inner), n)
    :reversion(a) => reversion_formula(field, graph.terms(a), own, n)
    :derivative(a) => derivative_formula(field, graph.terms(a), n)
    :indexes => index_value(field, n)
    :integral(a, indexes) => integral_formula(field, graph.terms(a), graph.terms(indexes), n)
    :exponential(a, indexes) =>
      exponential_formula(field, graph.terms(a), own, graph.terms(indexes), n)
    :logarithm(excess, indexes) =>
      logarithm_formula(field, graph.terms(excess), own, graph.terms(indexes), n)
    :power(excess, exponent, indexes) => {
      c = value(field, graph.terms(exponent), 0)
      power_formula(field, graph.terms(excess), c, own, graph.terms(indexes), n)
    }
    :whole_power(_, products, _) => value(field, graph.terms(products), n)
    :named(some(body)) => value(field, graph.terms(body), n)
  }
}

// r[0] = 1/a[0], and r[n] = -(a[1]·r[n - 1] + … + a[n]·r[0])·r[0].
pub spec fn reciprocal_formula<F: Field>(
  field: F,
  a: Terms<F.Value>,
  r: Terms<F.Value>,
  n: Int,
) -> F.Value {
  if n == 0 { return field.invert(value(field, a, 0)) }
  field.negate(field.multiply(product_sum(field, a, r, n, 1, n + 1), value(field, r, 0)))
}

// If b starts with k zeros, q[n] = -(-a[n + k] + q[0]·b[n + k] + … + q[n - 1]·b[k + 1])/b[k].
pub spec fn quotient_formula<F: Field>(
  field: F,
  a: Terms<F.Value>,
  b: Terms<F.Value>,
  q: Terms<F.Value>,
  n: Int,
) -> F.Value {
  k = b.leading_zeros
  minus_a = field.negate(value(field, a, n + k))
  left_over = field.negate(sum_onto(field, minus_a, :unweighted, q, b, n + k, 0, n))
  field.divide_by_nonzero(left_over, value(field, b, k))
}

// Coefficient n of outer[0] + outer[1]·inner + outer[2]·inner² + …
pub spec fn composition_formula<F: Field>(
  field: F,
  outer: Terms<F.Value>,
  inner: Terms<F.Value>,
  n: Int,
) -> F.Value {
  if n == 0 { return value(field, outer, 0) }
  rest = nonlinear_sum(field, outer, inner, n, n + 1)
  if outer.at(1) is some(a) and inner.at(n) is some(b) {
    field.add(field.multiply(a, b), rest)
  } else {
    rest
  }
}

// r[0] = 0, r[1] = 1/a[1], and r[n] = -(a[2]·r²[n] + … + a[n]·rⁿ[n])·r[1].
pub spec fn reversion_formula<F: Field>(
  field: F,
  a: Terms<F.Value>,
  r: Terms<F.Value>,
  n: Int,
) -> F.Value {
  if n == 0 { return field.zero() }
  if n == 1 { return field.invert(value(field, a, 1)) }
  field.negate(field.multiply(nonlinear_sum(field, a, r, n, n + 1), value(field, r, 1)))
}

// n, in the field. A claim's numbers have no limit, but every real index fits in an Int.
pub spec fn index_value<F: Field>(field: F, n: Int) -> F.Value {
  if 0 <= n <= Int.max_value() { field.from_int(n) } else { field.zero() }
}

// d[n] = (n + 1)·a[n + 1]
spec fn derivative_formula<F: Field>(field: F, a: Terms<F.Value>, n: Int) -> F.Value {
  field.multiply(index_value(field, n + 1), value(field, a, n + 1))
}

// s[0] = 0, and s[n] = a[n - 1]/n.
pub spec fn integral_formula<F: Field>(
  field: F,
  a: Terms<F.Value>,
  indexes: Terms<F.Value>,
  n: Int,
) -> F.Value {
  if n == 0 { field.zero() } else { divided(field, value(field, a, n - 1), indexes, n) }
}

// e[0] = 1, and e[n] = (1·a[1]·e[n - 1] + … + n·a[n]·e[0])/n.
pub spec fn exponential_formula<F: Field>(
  field: F,
  a: Terms<F.Value>,
  e: Terms<F.Value>,
  indexes: Terms<F.Value>,
  n: Int,
) -> F.Value {
  if n == 0 { return field.one() }
  divided(field, weighted_sum(field, :by_index(indexes), a, e, n, n + 1), indexes, n)
}

// For l = log(1 + excess), l[0] = 0, and l[n] = excess[n] - (Σ i·l[i]·excess[n - i])/n.
pub spec fn logarithm_formula<F: Field>(
  field: F,
  excess: Terms<F.Value>,
  l: Terms<F.Value>,
  indexes: Terms<F.Value>,
  n: Int,
) -> F.Value {
  if n == 0 { return field.zero() }
  rest = divided(field, weighted_sum(field, :by_index(indexes), l, excess, n, n + 1), indexes, n)
  field.add(value(field, excess, n), field.negate(rest))
}

// For p = (1 + excess)^c, p[0] = 1, and p[n] = (Σ (c·i - (n - i))·excess[i]·p[n - i])/n.
pub spec fn power_formula<F: Field>(
  field: F,
  excess: Terms<F.Value>,
  c: F.Value,
  p: Terms<F.Value>,
  indexes: Terms<F.Value>,
  n: Int,
) -> F.Value {
  if n == 0 { return field.one() }
  divided(field, weighted_sum(field, :by_exponent(c, indexes), excess, p, n, n + 1), indexes, n)
}

// total/n
pub spec fn divided<F: Field>(
  field: F,
  total: F.Value,
  indexes: Terms<F.Value>,
  n: Int,
) -> F.Value {
  field.divide_by_nonzero(total, value(field, indexes, n))
}

// Whether a coefficient was given, or else has all that its formula needs, and is that formula.
pub spec fn is_right<F: Field>(field: F, graph: Graph<F.Value>, id: Id, n: Int) -> Bool {
  require graph.has(id)

  if graph.definition(id) is :polynomial(given) and n < given {
    not (graph.terms(id).at(n) is some(nonzero) and field.is_zero(nonzero))
  } else {
    is_ready(graph, id, n)
      and identical(graph.terms(id).at(n), held(field, formula(field, graph, id, n)))
  }
}

pub spec fn are_right<F: Field>(field: F, graph: Graph<F.Value>) -> Bool {
  every id: Id, n: Int {
    if graph.knows(id, n) { is_right(field, graph, id, n) }
  }
}

// Once a coefficient is ready, its formula doesn't depend on how much more is known.
pub proof fn formulas_agree<F: Field>(
  field: F,
  graph: Graph<F.Value>,
  other: Graph<F.Value>,
  id: Id,
  n: Int,
) {
  require knows_zero(field), graph.has(id), other.has(id), graph.agrees(other)
  require graph.definition(id) == other.definition(id)
  require is_ready(graph, id, n), 0 <= n <= graph.terms(id).size
  require is_ready(other, id, n), n <= other.terms(id).size
  claim identical(formula(field, graph, id, n), formula(field, other, id, n))

  (own, other_own) = (graph.terms(id), other.terms(id))
  if graph.definition(id) is :product(a, b) {
    sums_agree(field, graph.terms(a), graph.terms(b), other.terms(a), other.terms(b), n, 0, n + 1)
  } else if graph.definition(id) is :reciprocal(a) {
    sums_agree(field, graph.terms(a), own, other.terms(a), other_own, n, 1, n + 1)
  } else if graph.definition(id) is :quotient(_, b) {
    k = graph.terms(b).leading_zeros
    prove other.terms(b).leading_zeros == k
    sums_agree(field, own, graph.terms(b), other_own, other.terms(b), n + k, 0, n)
  } else if graph.definition(id) is :composition(a, b) {
    nonlinear_sums_agree(
      field,
      graph.terms(a),
      graph.terms(b),
      other.terms(a),
      other.terms(b),
      n,
      n + 1,
    )
    prove graph.terms(a).has(0) and other.terms(a).has(0)
    prove graph.terms(b).at(n) is none or (graph.terms(a).has(1) and other.terms(a).has(1))
  } else if graph.definition(id) is :reversion(a) and n >= 2 {
    nonlinear_sums_agree(field, graph.terms(a), own, other.terms(a), other_own, n, n + 1)
  } else if graph.definition(id) is :exponential(a, _) {
    sums_agree(field, graph.terms(a), own, other.terms(a), other_own, n, 0, n + 1)
  } else if graph.definition(id) is :power(excess, _, _) {
    sums_agree(field, graph.terms(excess), own, other.terms(excess), other_own, n, 0, n + 1)
  } else if graph.definition(id) is :logarithm(excess, _) {
    sums_agree(field, own, graph.terms(excess), other_own, other.terms(excess), n, 0, n + 1)
  }
}

pub proof fn stays_ready<V: Owned + Copy>(graph: Graph<V>, later: Graph<V>, id: Id, n: Int) {
  require graph.has(id), later.extends(graph), n >= 0, is_ready(graph, id, n)
  claim is_ready(later, id, n)

  if graph.definition(id) is :composition(_, inner) {
    keeps_leading_zeros(graph.terms(inner), later.terms(inner))
  }
}

// A coefficient that's right stays so, whatever is added to the graph.
pub proof fn stays_right<F: Field>(
  field: F,
  graph: Graph<F.Value>,
  later: Graph<F.Value>,
  id: Id,
  n: Int,
) {
  require knows_zero(field), later.extends(graph), graph.knows(id, n)
  require is_right(field, graph, id, n)
  claim is_right(field, later, id, n)

  stays_ready(graph, later, id, n)
  formulas_agree(field, graph, later, id, n)
}
