// This file is only here for its proofs, and the package's users can't import it. README.md's
// promises rest on its `pub` functions, so they have to stay, even though no other code calls them.

// This covers the whole package. In a module that users import, it would make each of their
// releases prove the guards again for their own fields, which can fail.
must only panic explicitly

import ./engine/demand { can_cancel, is_ready }
import ./engine/graph { Graph, Id }
import ./engine/specs/formulas { value }
import ./engine/specs/shapes { stays_logarithm, stays_whole_power }
import ./engine/specs/soundness { runs_agree, sound_is_right, stays_consistent }
import ./engine/specs/sums { knows_zero }
import ./engine/specs/waiting { is_stuck, leads_to, need_remains }
import ./engine/terms { count_is_full }
import ./engine/theorems/degrees { whole_power_ends }
import ./engine/theorems/identities {
  derivative_undoes_integral, logarithm_undoes_exponential, monomial, of_reversion_is_x,
  times_divisor_is_dividend, times_reciprocal_is_one,
}
import ./engine/theorems/laws { are_equal, is_exact, obeys_laws, zero_is_zero }
import ./engine/theorems/progress {
  can_divide_up_to, derivative_of_integral_goes_on, logarithm_of_exponential_goes_on,
  of_reversion_goes_on, quotient_goes_on, times_divisor_goes_on, times_reciprocal_goes_on,
  trees_go_on,
}
import ./engine/theorems/refusals { quotient_is_refused, starts_sooner }
import ./engine/theorems/signs { has_no_negative, whole_power_keeps_sign }
import ./fields { Field, Floats, Residue, Residues }
import ./rationals { Rational, Rationals }
import ./series { AlreadyDefined, Problem, Series, Workspace }

// A coefficient comes out the same after any other requests, whether or not those fail.
pub fn ask_again(
  edit space: Workspace<Residues>,
  series: Series,
  index: Size,
  between: [(Series, Size)],
) -> (Residue, Residue)? {
  claim succeeds and if result is some((first, again)) { first == again }

  first = space.coefficient(series, index) catch _ { return none }
  for (other, other_index) in between {
    invariant space.remembers(series, index, first)

    _ = space.coefficient(other, other_index) catch _ { continue }
  }

  (first, space.coefficient(series, index))
}

// Whatever was asked for before it, a coefficient has the same value, down to a float's last bit.
pub fn ask_in_two_orders<F: Field + Copy>(
  space: Workspace<F>,
  series: Series,
  index: Size,
  before_first: [(Series, Size)],
  before_second: [(Series, Size)],
) -> (F.Value, F.Value) fails Problem {
  claim if succeeds and knows_zero(space.field) { identical(result.0, result.1) }

  var first = copy space, second = copy space
  ask_all(edit first, before_first)
  ask_all(edit second, before_second)
  found = (first.coefficient(series, index), second.coefficient(series, index))
  proof if knows_zero(space.field) {
    runs_agree(space.field, space.graph, first.graph, second.graph)
  }

  found
}

fn ask_all<F: Field>(edit space: Workspace<F>, requests: [(Series, Size)]) {
  claim identical(space.field, old space.field)
  claim stays_consistent(space.field, (old space).graph, space.graph)

  for (series, index) in requests {
    _ = space.coefficient(series, index) catch _ { continue }
  }
}

// README.md promises that no work on other series would help a request that fails. `coefficient`
// claims that such a request is stuck, and this is the rest. However far the other series are
// worked out, none of those that it waits for becomes ready, and so none can be the first to go on.
pub proof fn stays_stuck<V: Owned + Copy>(graph: Graph<V>, later: Graph<V>, goal: Id, id: Id) {
  require is_stuck(graph, goal), leads_to(graph, goal, id), later.extends(graph)
  require every other: Id {
    if graph.has(other) and leads_to(graph, goal, other) {
      later.nodes[other].definition == graph.nodes[other].definition
        and later.nodes[other].terms.size == graph.nodes[other].terms.size
    }
  }

  claim not is_ready(later, id, later.nodes[id].terms.size)

  need_remains(graph, later, id)
}

// With exact arithmetic, a series that has a reciprocal, times that reciprocal, is one.
pub fn times_reciprocal<F: Field>(
  edit space: Workspace<F>,
  a: Series,
  is_swapped: Bool,
  index: Size,
) -> F.Value fails Problem {
  claim if succeeds and is_exact(space.field) { identical(result, monomial(space.field, 0, index)) }

  // It succeeds if the series is known that far, and its constant term isn't zero.
  spec given = (old space).graph
  spec is_suitable = given.knows(a.id, index) and given.nodes[a.id].terms.at(0) is not none
  claim if is_suitable { succeeds }

  r = space.reciprocal(a)
  _ = space.coefficient(r, 0)
  product = if is_swapped { space.product(r, a) } else { space.product(a, r) }
  found = space.coefficient(product, index) catch problem {
    proof if is_suitable {
      times_reciprocal_goes_on(space.graph, a.id, r.id, product.id, index)
    }

    fail problem
  }

  proof if is_exact(space.field) {
    zero_is_zero(space.field)
    times_reciprocal_is_one(space.field, space.graph, a.id, r.id, product.id, index)
  }

  found
}

// With exact arithmetic, a quotient that exists, times its divisor, is its dividend.
pub fn times_divisor<F: Field>(
  edit space: Workspace<F>,
  a: Series,
  b: Series,
  is_swapped: Bool,
  index: Size,
) -> F.Value fails Problem {
  claim if succeeds and is_exact(space.field) { is_coefficient(space, a, index, result) }

  // It succeeds if b starts with exactly k zeros, up to a hundred, a starts with at least as many,
  // and both are known up to index + k.
  spec given = (old space).graph
  spec is_suitable = given.has(a.id)
    and given.has(b.id)
    and can_cancel(given.nodes[a.id].terms, given.nodes[b.id].terms, index)
  claim if is_suitable { succeeds }

  q = space.quotient(a, b)
  _ = space.coefficient(q, 0) catch problem {
    proof if is_suitable {
      quotient_goes_on(given, space.graph, a.id, b.id, q.id, index)
    }

    fail problem
  }

  product = if is_swapped { space.product(b, q) } else { space.product(q, b) }
  found = space.coefficient(product, index) catch problem {
    proof if is_suitable {
      times_divisor_goes_on(given, space.graph, a.id, b.id, q.id, product.id, index)
    }

    fail problem
  }

  proof if is_exact(space.field) {
    zero_is_zero(space.field)
    sound_is_right(space.field, space.graph, space.tables)
    times_divisor_is_dividend(space.field, space.graph, a.id, b.id, q.id, product.id, index)
  }

  found
}

// Returns why a coefficient of a/b fails. If a is known to start with fewer zeros than b, and at
// most a hundred, it's always because the quotient isn't a power series.
pub fn divide_by_more_zeros<F: Field>(
  edit space: Workspace<F>,
  a: Series,
  b: Series,
  index: Size,
) -> (Series, Problem?) {
  spec given = (old space).graph
  spec has_fewer_zeros = given.has(a.id)
    and given.has(b.id)
    and starts_sooner(given.nodes[a.id].terms, given.nodes[b.id].terms)
  claim if has_fewer_zeros and knows_zero(space.field) {
    result.1 is some(problem)
      and problem.reason is :not_a_power_series
      and problem.series == result.0
  }

  q = space.quotient(a, b)
  _ = space.coefficient(q, index) catch problem {
    proof if has_fewer_zeros { quotient_is_refused(given, space.graph, a.id, b.id, q.id) }
    return (q, problem)
  }

  proof if has_fewer_zeros and knows_zero(space.field) {
    sound_is_right(space.field, space.graph, space.tables)
    quotient_is_refused(given, space.graph, a.id, b.id, q.id)
  }

  (q, none)
}

// With exact arithmetic, a series composed with its reversion is x.
pub fn of_reversion<F: Field>(edit space: Workspace<F>, a: Series, index: Size) -> F.Value
    fails Problem {
  claim if succeeds and is_exact(space.field) { identical(result, monomial(space.field, 1, index)) }

  // It succeeds if the series is known that far, and starts with a multiple of x.
  spec given = (old space).graph
  spec is_suitable = given.knows(a.id, index)
    and given.nodes[a.id].terms.at(0) is none
    and given.nodes[a.id].terms.at(1) is not none
  claim if is_suitable { succeeds }

  r = space.reversion(a)
  composition = space.composition(a, r)
  found = space.coefficient(composition, index) catch problem {
    proof if is_suitable {
      of_reversion_goes_on(space.graph, a.id, r.id, composition.id, index)
    }

    fail problem
  }

  proof if is_exact(space.field) {
    zero_is_zero(space.field)
    of_reversion_is_x(space.field, space.graph, a.id, r.id, composition.id, index)
  }

  found
}

// With exact arithmetic, the derivative of a series' integral is that series.
pub fn derivative_of_integral<F: Field>(edit space: Workspace<F>, a: Series, index: Size) -> F.Value
    fails Problem {
  claim if succeeds and is_exact(space.field) { is_coefficient(space, a, index, result) }

  // It succeeds if the series is known that far, and no index that it divides by is zero.
  spec is_suitable = (old space).graph.knows(a.id, index)
    and knows_zero((old space).field)
    and can_divide_up_to((old space).field, index + 1)
  claim if is_suitable { succeeds }

  integral = space.integral(a)
  derivative = space.derivative(integral)
  found = space.coefficient(derivative, index) catch problem {
    proof if is_suitable {
      sound_is_right(space.field, space.graph, space.tables)
      derivative_of_integral_goes_on(
        space.field, space.graph, a.id, integral.id, derivative.id, index,
      )
    }

    fail problem
  }

  proof if is_exact(space.field) {
    zero_is_zero(space.field)
    sound_is_right(space.field, space.graph, space.tables)
    derivative_undoes_integral(space.field, space.graph, a.id, integral.id, derivative.id, index)
  }

  found
}

// With exact arithmetic, the logarithm of a series' exponential is that series.
pub fn logarithm_of_exponential<F: Field>(
  edit space: Workspace<F>,
  a: Series,
  index: Size,
) -> F.Value fails Problem {
  claim if succeeds and is_exact(space.field) { is_coefficient(space, a, index, result) }

  // It succeeds if the series is known that far and starts with zero, and no index is zero.
  spec given = (old space).graph
  spec is_suitable = given.knows(a.id, index)
    and given.nodes[a.id].terms.at(0) is none
    and is_exact((old space).field)
    and can_divide_up_to((old space).field, index)
  claim if is_suitable { succeeds }

  e = space.exponential(a)
  l = space.logarithm(e)
  spec built = space.graph
  found = space.coefficient(l, index) catch problem {
    proof if is_suitable {
      // This spares a long search.
      stays_logarithm(space.field, built, space.graph, l.id, e.id)
      sound_is_right(space.field, space.graph, space.tables)
      logarithm_of_exponential_goes_on(space.field, space.graph, a.id, e.id, l.id, index)
    }

    fail problem
  }

  proof if is_exact(space.field) {
    sound_is_right(space.field, space.graph, space.tables)
    logarithm_undoes_exponential(space.field, space.graph, a.id, e.id, l.id, index)
  }

  found
}

spec fn is_coefficient<F: Field>(
  space: Workspace<F>,
  a: Series,
  index: Int,
  found: F.Value,
) -> Bool {
  space.graph.knows(a.id, index)
    and are_equal(space.field, found, value(space.field, space.graph.nodes[a.id].terms, index))
}

// With floats, a polynomial of degree d to a whole power c is exactly zero past coefficient c·d,
// whatever its coefficients are, and even if they overflow.
pub fn power_of_polynomial(edit space: Workspace<Floats>, given: [F64], c: Int, index: Size) -> F64
    fails Problem {
  require 0 <= c <= 1_000_000_000, not given.is_empty()
  claim if succeeds and index > c * (given.size - 1) { result == 0.0 }

  a = space.polynomial(given)
  power = space.power(a, F64(c))
  spec built = space.graph
  found = space.coefficient(power, index)
  proof {
    stays_whole_power(space.field, built, space.graph, power.id, a.id, c)
    whole_power_ends(space.field, space.graph, power.id, a.id, c, given.size - 1)
  }

  found
}

// With floats, a whole power has no negative coefficient unless its operand is found to have one.
pub fn whole_power(edit space: Workspace<Floats>, a: Series, c: Int, index: Size) -> F64
    fails Problem {
  require 0 <= c <= 1_000_000_000
  claim if succeeds and has_no_negative(space.graph.nodes[a.id].terms) { not (result < 0.0) }

  power = space.power(a, F64(c))
  spec built = space.graph
  found = space.coefficient(power, index)
  proof if has_no_negative(space.graph.nodes[a.id].terms) {
    stays_whole_power(space.field, built, space.graph, power.id, a.id, c)
    whole_power_keeps_sign(space.field, space.graph, power.id, a.id, c)
  }

  found
}

// With floats, every whole exponent up to a billion is multiplied out, to that many factors.
pub proof fn floats_multiply_out(c: Int) {
  require 0 <= c <= 1_000_000_000
  claim Floats {}.exponent_as_count(F64(c)) == c
}

// How to multiply out xT². With `is_x_last`, T is squared first.
pub data Bracketing { is_x_last: Bool, swaps_pair: Bool, swaps_last: Bool }

// T = 1 + xT² has every coefficient, however it's bracketed, and whatever else is in the workspace.
pub fn count_trees<F: Field>(
  edit space: Workspace<F>,
  bracketing: Bracketing,
  index: Size,
) -> F.Value fails Problem | AlreadyDefined {
  claim if knows_zero(space.field) { succeeds }

  one = space.one()
  x = space.x()
  t = space.declare("T")
  (first, last) = if bracketing.is_x_last { (t, x) } else { (x, t) }
  pair = if bracketing.swaps_pair { space.product(t, first) } else { space.product(first, t) }
  nodes = if bracketing.swaps_last { space.product(last, pair) } else { space.product(pair, last) }
  body = space.sum(one, nodes)
  space.define(t, body)
  space.coefficient(t, index) catch problem {
    proof if knows_zero(space.field) {
      sound_is_right(space.field, space.graph, space.tables)
      trees_go_on(space.field, space.graph, t.id, body.id, one.id, x.id, nodes.id, pair.id)
    }

    fail problem
  }
}

// So the identities hold modulo any prime.
pub proof fn residues_are_exact(field: Residues) { claim is_exact(field) }

// Modulo a prime, a polynomial's coefficient reads back as its remainder, whichever prime made it.
pub fn read_back(edit space: Workspace<Residues>, given: [Residue], index: Size) -> Residue
    fails Problem {
  require index < given.size
  claim succeeds and result.value == given[index].value % space.field.prime

  space.coefficient(space.polynomial(given), index)
}

// The limit only keeps generated calls quick. Every Rational that a caller can make is in lowest
// terms, but its type doesn't say so, since testing that would take a gcd for each one.
pub type ShortRational = Rational
  where it.numerator.magnitude.limbs.size <= 4
    and it.denominator.limbs.size <= 4
    and it.numerator.magnitude.gcd(it.denominator).limbs == [1]

// This can't be proved, since it rests on the gcd of `big`, which is only tested itself.
pub fn rationals_are_exact(_a: ShortRational, _b: ShortRational, _c: ShortRational) {
  tested claim obeys_laws(Rationals {}, _a, _b, _c)
}

// Each thing that a caller can do with a workspace.
pub type Call<V: Owned + Copy> =
  | polynomial(List<V>)
  | int_polynomial(List<Int>)
  | constant(V)
  | one
  | x
  | sum(Series, Series)
  | negation(Series)
  | difference(Series, Series)
  | product(Series, Series)
  | reciprocal(Series)
  | quotient(Series, Series)
  | composition(Series, Series)
  | reversion(Series)
  | derivative(Series)
  | integral(Series)
  | exponential(Series)
  | logarithm(Series)
  | power(Series, V)
  | declare(Text)
  | define(Series, Series)
  | coefficient(Series, Size)
  | coefficients(Series, Size)
  | known_count(Series)

// Whether every handle that a call is given has a number that's in use.
spec fn knows_handles<F: Field>(space: Workspace<F>, call: Call<F.Value>) -> Bool {
  match call {
    :polynomial(_) | :int_polynomial(_) | :constant(_) | :one | :x | :declare(_) => true
    :negation(a) | :reciprocal(a) | :reversion(a) | :derivative(a) | :integral(a) =>
      space.graph.has(a.id)
    :exponential(a) | :logarithm(a) | :power(a, _) => space.graph.has(a.id)
    :coefficient(a, _) | :coefficients(a, _) | :known_count(a) => space.graph.has(a.id)
    :sum(a, b) | :difference(a, b) | :product(a, b) | :quotient(a, b) =>
      space.graph.has(a.id) and space.graph.has(b.id)
    :composition(a, b) | :define(a, b) => space.graph.has(a.id) and space.graph.has(b.id)
  }
}

// No call hangs or crashes, over any field whose own arithmetic doesn't. The exceptions are for a
// handle from another workspace, and for the count of a series with over 2^56 coefficients.
pub fn make_call<F: Field>(edit space: Workspace<F>, call: Call<F.Value>)
    fails Problem | AlreadyDefined {
  claim terminates
  claim never panics except [Workspace.refuse_foreign, count_is_full]

  // A call that's given any other handle neither returns nor fails, so it panics.
  claim knows_handles(old space, call)

  match call {
    :polynomial(values) => _ = space.polynomial(values)
    :int_polynomial(ints) => _ = space.int_polynomial(ints)
    :constant(value) => _ = space.constant(value)
    :one => _ = space.one()
    :x => _ = space.x()
    :sum(a, b) => _ = space.sum(a, b)
    :negation(a) => _ = space.negation(a)
    :difference(a, b) => _ = space.difference(a, b)
    :product(a, b) => _ = space.product(a, b)
    :reciprocal(a) => _ = space.reciprocal(a)
    :quotient(a, b) => _ = space.quotient(a, b)
    :composition(outer, inner) => _ = space.composition(outer, inner)
    :reversion(a) => _ = space.reversion(a)
    :derivative(a) => _ = space.derivative(a)
    :integral(a) => _ = space.integral(a)
    :exponential(a) => _ = space.exponential(a)
    :logarithm(a) => _ = space.logarithm(a)
    :power(a, exponent) => _ = space.power(a, exponent)
    :declare(name) => _ = space.declare(name)
    :define(series, body) => space.define(series, body)
    :coefficient(series, index) => _ = space.coefficient(series, index)
    :coefficients(series, count) => _ = space.coefficients(series, count)
    :known_count(series) => _ = space.known_count(series)
  }
}
