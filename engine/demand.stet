// Says what a series' next coefficient is waiting for. It does no arithmetic, so asking again
// costs little.

import ./graph { Definition, Graph, Id }
import ./product { are_settled }
import ./terms { Terms }

// The most zeros that a divisor may start with. No search could tell that a series is all zeros, so
// without a limit, a request for 0/0 would never end.
pub const max_cancelled_zeros = 100

// Why a series has no next coefficient.
pub table Reason        | explanation: Str {
  circular              | "a coefficient needs its own value"
  undefined             | "a series was declared but hasn't been defined"
  zero_constant_term    | "a reciprocal's operand has a zero constant term"
  nonzero_constant_term | "a reverted, substituted or exponentiated series doesn't start with zero"
  zero_linear_term      | "a reverted series has a zero coefficient of x"
  zero_index            | "a coefficient is divided by its index, which is zero in this field"
  constant_term_not_one | "the operand of a logarithm or a power doesn't start with one"
  not_a_power_series    | "a quotient isn't a power series, as its divisor starts with more zeros"
  too_many_zeros        | "a quotient's divisor is zero, or starts with over 100 zeros"
}

pub type Need =
  | ready
  // The next coefficient of this operand.
  | operand(Id)
  // The next coefficient of one of two factors, where it can't yet be told which. The one that's
  // further behind comes first.
  | either(Id, Id)
  | refused(Reason)

pub spec fn Need.waits_for(self, id: Id) -> Bool {
  match self {
    :operand(a) => id == a
    :either(a, b) => id == a or id == b
    :ready | :refused(_) => false
  }
}

pub fn Need.operands(self) -> List<Id> {
  claim every id: Id { result.has(id) == @waits_for(id) }

  match self {
    :operand(a) => [a]
    :either(a, b) => [a, b]
    :ready | :refused(_) => []
  }
}

// Whether the operands are suitable, and known far enough, to decide a series' coefficient n.
pub spec fn is_ready<V: Owned + Copy>(graph: Graph<V>, id: Id, n: Int) -> Bool {
  require graph.has(id)

  match graph.definition(id) {
    :polynomial(_) | :indexes => true
    :sum(a, b) => n < graph.terms(a).size and n < graph.terms(b).size
    :negation(a) | :named(some(a)) => n < graph.terms(a).size
    :product(a, b) => are_settled(graph.terms(a), graph.terms(b), n)
    :reciprocal(a) => n < graph.terms(a).size and graph.terms(a).at(0) is not none
    :quotient(a, b) => can_cancel(graph.terms(a), graph.terms(b), n)
    :composition(outer, inner) => can_substitute(graph.terms(outer), graph.terms(inner), n)
    :reversion(a) => n < graph.terms(a).size
      and graph.terms(a).at(0) is none
      and (n == 0 or graph.terms(a).at(1) is not none)
    :derivative(a) => n + 1 < graph.terms(a).size
    :integral(a, indexes) => n <= graph.terms(a).size and can_divide(graph.terms(indexes), n)
    :exponential(a, indexes) => can_expand(graph.terms(a), graph.terms(indexes), n)
    :logarithm(excess, indexes) => can_expand(graph.terms(excess), graph.terms(indexes), n)
    :power(excess, exponent, indexes) =>
      graph.terms(exponent).size > 0 and can_expand(graph.terms(excess), graph.terms(indexes), n)
    :whole_power(excess, products, indexes) =>
      can_expand(graph.terms(excess), graph.terms(indexes), n) and n < graph.terms(products).size
    :named(none) => false
  }
}

// Whether b starts with exactly k zeros, a starts with at least as many, and both are known up to
// n + k.
pub spec fn can_cancel<V: Owned + Copy>(a: Terms<V>, b: Terms<V>, n: Int) -> Bool {
  k = b.leading_zeros
  b.at(k) is not none
    and k <= min(a.leading_zeros, max_cancelled_zeros)
    and n + k < min(a.size, b.size)
}

// The first power of the inner series that has no known coefficient in `outer` starts after x^n.
pub spec fn can_substitute<V: Owned + Copy>(outer: Terms<V>, inner: Terms<V>, n: Int) -> Bool {
  n < inner.size and inner.at(0) is none and n < outer.size * inner.leading_zeros
}

// Coefficient 0 is never divided by its index.
pub spec fn can_divide<V: Owned + Copy>(indexes: Terms<V>, n: Int) -> Bool {
  n < indexes.size and (n == 0 or indexes.at(n) is not none)
}

// Whether a function that's expanded about zero can be applied to this series, as far as x^n.
pub spec fn can_expand<V: Owned + Copy>(a: Terms<V>, indexes: Terms<V>, n: Int) -> Bool {
  n < a.size and a.has_zero_at(0) and can_divide(indexes, n)
}

// Whether a series' coefficient n involves a coefficient of this operand that isn't known yet.
spec fn lacks<V: Owned + Copy>(graph: Graph<V>, id: Id, n: Int, operand: Id) -> Bool {
  require graph.has(id), graph.has(operand)

  missing = graph.terms(operand).size
  match graph.definition(id) {
    :polynomial(_) | :indexes | :named(none) => false
    :sum(a, b) => (operand == a or operand == b) and missing <= n
    :negation(a) | :reciprocal(a) | :reversion(a) | :named(some(a)) => operand == a and missing <= n
    :product(a, b) => (operand == a and missing + graph.terms(b).leading_zeros <= n)
      or (operand == b and missing + graph.terms(a).leading_zeros <= n)
    :quotient(a, b) =>
      (operand == a or operand == b) and missing <= n + graph.terms(b).leading_zeros
    :composition(outer, inner) => (operand == inner and missing <= n)
      or (operand == outer and missing * graph.terms(inner).leading_zeros <= n)
    :derivative(a) => operand == a and missing <= n + 1
    :integral(a, indexes) => (operand == a and missing < n) or (operand == indexes and missing <= n)
    :exponential(a, indexes) => (operand == a or operand == indexes) and missing <= n
    :logarithm(excess, indexes) => (operand == excess or operand == indexes) and missing <= n
    :power(excess, exponent, indexes) => (operand == exponent and missing == 0)
      or ((operand == excess or operand == indexes) and missing <= n)
    :whole_power(excess, products, indexes) =>
      (operand == excess or operand == products or operand == indexes) and missing <= n
  }
}

// Whether a series has this fault by itself, whatever else is missing.
pub spec fn has_flaw<V: Owned + Copy>(graph: Graph<V>, id: Id, reason: Reason) -> Bool {
  require graph.has(id)

  n = graph.terms(id).size
  match (reason, graph.definition(id)) {
    (:undefined, :named(none)) => true
    (:zero_constant_term, :reciprocal(a)) => graph.terms(a).has_zero_at(0)
    (:nonzero_constant_term, :composition(_, a) | :reversion(a) | :exponential(a, _)) =>
      graph.terms(a).at(0) is not none
    (:zero_linear_term, :reversion(a)) => graph.terms(a).has_zero_at(1)
    (:zero_index, :integral(_, indexes) | :exponential(_, indexes) | :logarithm(_, indexes)) =>
      n > 0 and graph.terms(indexes).has_zero_at(n)
    (:zero_index, :power(_, _, indexes) | :whole_power(_, _, indexes)) =>
      n > 0 and graph.terms(indexes).has_zero_at(n)
    // The excess is the user's series less one, so it starts with zero if that starts with one.
    (:constant_term_not_one, :logarithm(excess, _)) => graph.terms(excess).at(0) is not none
    (:constant_term_not_one, :power(excess, _, _) | :whole_power(excess, _, _)) =>
      graph.terms(excess).at(0) is not none
    (:not_a_power_series, :quotient(a, b)) => not graph.terms(a).is_all_zeros()
      and graph.terms(a).leading_zeros < graph.terms(b).leading_zeros
    (:too_many_zeros, :quotient(a, b)) =>
      min(graph.terms(a).leading_zeros, graph.terms(b).leading_zeros) > max_cancelled_zeros
    else => false
  }
}

// The furthest that a series can look past its own next coefficient.
spec fn look_ahead(definition: Definition) -> Int {
  match definition {
    :derivative(_) => 1
    :quotient(_, _) => max_cancelled_zeros
    else => 0
  }
}

internal fn next_need<V: Owned + Copy>(graph: Graph<V>, id: Id) -> Need {
  proved require graph.has(id)
  claim never panics
  claim (result is :ready) == is_ready(graph, id, graph.terms(id).size)
  claim if result is :refused(reason) { has_flaw(graph, id, reason) }

  // It only waits for an operand that it lacks, and only a derivative or a quotient looks ahead.
  claim every operand: Id {
    if result.waits_for(operand) {
      graph.has(operand)
        and lacks(graph, id, graph.terms(id).size, operand)
        and (operand < id or graph.definition(id) is :named(_))
        and graph.terms(operand).size <= graph.terms(id).size + look_ahead(graph.definition(id))
    }
  }

  n = graph.terms(id).size
  match graph.definition(id) {
    :polynomial(_) | :indexes => :ready
    :sum(a, b) => lacking(graph, a, n) else lacking(graph, b, n) else :ready
    :negation(a) => lacking(graph, a, n) else :ready
    :product(a, b) => product_need(graph, a, b, n)
    :reciprocal(a) => lacking(graph, a, n) else reciprocal_need(graph.terms(a))
    :quotient(a, b) => quotient_need(graph, a, b, n)
    :composition(outer, inner) => lacking(graph, inner, n) else outer_need(graph, outer, inner, n)
    :reversion(a) => lacking(graph, a, n) else reversion_need(graph.terms(a), n)
    :derivative(a) => lacking(graph, a, n + 1) else :ready
    :integral(a, indexes) => index_need(graph, indexes, n) else lacking(graph, a, n - 1) else :ready
    :exponential(a, indexes) => expansion_need(graph, a, indexes, n, :nonzero_constant_term)
    :logarithm(excess, indexes) => expansion_need(graph, excess, indexes, n, :constant_term_not_one)
    :power(excess, exponent, indexes) => lacking(graph, exponent, 0)
      else expansion_need(graph, excess, indexes, n, :constant_term_not_one)
    // The products come last. By then they have all that they need, so they never meet a fault.
    :whole_power(excess, products, indexes) => {
      need = expansion_need(graph, excess, indexes, n, :constant_term_not_one)
      if need is :ready { lacking(graph, products, n) else :ready } else { need }
    }
    :named(some(body)) => lacking(graph, body, n) else :ready
    :named(none) => :refused(:undefined)
  }
}

fn reciprocal_need<V: Owned + Copy>(operand: Terms<V>) -> Need {
  proved require operand.has(0)

  if operand.nonzero(0) is none { :refused(:zero_constant_term) } else { :ready }
}

fn product_need<V: Owned + Copy>(graph: Graph<V>, a: Id, b: Id, n: Size) -> Need {
  proved require graph.has(a), graph.has(b)

  shortfall = product.shortfall(graph.terms(a), graph.terms(b), n) else return :ready
  match shortfall {
    :left => :operand(a)
    :right => :operand(b)
    :either => if graph.terms(a).size <= graph.terms(b).size {
      :either(a, b)
    } else {
      :either(b, a)
    }
  }
}

// It goes through both operands together, until either has a coefficient that isn't zero. So what's
// reported doesn't depend on how much of one happens to be known beyond that.
fn quotient_need<V: Owned + Copy>(graph: Graph<V>, a: Id, b: Id, n: Size) -> Need {
  proved require graph.has(a), graph.has(b)

  k = min(graph.terms(a).leading_zeros, graph.terms(b).leading_zeros)
  if k > max_cancelled_zeros { return :refused(:too_many_zeros) }
  if (lacking(graph, a, k) else lacking(graph, b, k)) is some(need) { return need }
  if graph.terms(b).nonzero(k) is none { return :refused(:not_a_power_series) }
  lacking(graph, a, n + k) else lacking(graph, b, n + k) else :ready
}

// If the inner series starts at x^v, its powers beyond n / v add nothing to coefficient n.
fn outer_need<V: Owned + Copy>(graph: Graph<V>, outer: Id, inner: Id, n: Size) -> Need {
  proved require graph.has(outer), graph.has(inner)

  zeros = graph.terms(inner).leading_zeros
  if zeros == 0 { return :refused(:nonzero_constant_term) }
  lacking(graph, outer, n / zeros) else :ready
}

// Coefficient 0 doesn't wait for the linear term, which may depend on it, as in
// F = x + x·reversion(F).
fn reversion_need<V: Owned + Copy>(operand: Terms<V>, n: Size) -> Need {
  proved require operand.has(n)

  if operand.nonzero(0) is not none { return :refused(:nonzero_constant_term) }
  if n >= 1 and operand.nonzero(1) is none { return :refused(:zero_linear_term) }
  :ready
}

// `a` is an exponential's operand, or the excess of a logarithm or a power. `unsuitable` is what to
// report if it doesn't start with zero.
fn expansion_need<V: Owned + Copy>(
  graph: Graph<V>,
  a: Id,
  indexes: Id,
  n: Size,
  unsuitable: Reason,
) -> Need {
  proved require graph.has(a), graph.has(indexes)

  if (index_need(graph, indexes, n) else lacking(graph, a, n)) is some(need) { return need }
  if graph.terms(a).nonzero(0) is none { :ready } else { :refused(unsuitable) }
}

// Returns none if coefficient n can be divided by its index, or needn't be.
fn index_need<V: Owned + Copy>(graph: Graph<V>, indexes: Id, n: Size) -> Need? {
  proved require graph.has(indexes)

  if not graph.terms(indexes).has(n) { return :operand(indexes) }
  if n > 0 and graph.terms(indexes).nonzero(n) is none { :refused(:zero_index) } else { none }
}

fn lacking<V: Owned + Copy>(graph: Graph<V>, operand: Id, index: Int) -> Need? {
  proved require graph.has(operand)

  if graph.terms(operand).has(index) { none } else { :operand(operand) }
}
