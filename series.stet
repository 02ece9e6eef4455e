// Formal power series over any field, whose coefficients are worked out on request.
//
// A Workspace holds the definitions and remembers every coefficient that it has computed. Building
// a series only records its definition, so a fault in one is reported when a coefficient needs it.

pub module

import ./engine/demand
import ./engine/diagnosis { is_to_blame }
import ./engine/graph { Definition, Graph, Id }
import ./engine/inner_powers { InnerPowerTables }
import ./engine/scheduler
import ./engine/specs/shapes {
  factors_add, has_factors, is_any_power, is_difference, is_exponential, is_integral, is_less_one,
  is_logarithm, keeps_factors,
}
import ./engine/specs/soundness { is_sound, stays_consistent, stays_sound }
import ./engine/specs/sums { held }
import ./engine/specs/waiting { is_stuck }
import ./engine/terms { Terms, unless_zero }
import ./fields { Field }

// A handle for a series. Nothing ties it to one workspace, so use it only with the one that made
// it, or with a later copy of that.
pub type Series { internal readonly id: Id }

pub Series is Equal

pub type Reason = demand.Reason

// Why a coefficient has no value. The series is the one at fault, which may be deep inside the one
// that was asked for. If the reason is :circular or :undefined, it's a declared series, and has a
// name.
pub data Problem { reason: Reason, series: Series, name: Text? = none }

Problem is Shown {
  fn text(self) -> Text {
    if @name is some(name) { "{name}: {@reason.explanation}" } else { @reason.explanation }
  }
}

pub data AlreadyDefined { series: Series }

AlreadyDefined is Shown {
  fn text(self) -> LogLine { "the series already has a definition" }
}

pub type Workspace<F: Field> {
  pub readonly field: F,
  internal readonly graph: Graph<F.Value>,
  internal readonly tables: InnerPowerTables<F.Value>,
  names: Map<Id, Text>,
}
  // Every known coefficient is what its series' formula gives.
  claim is_sound(@field, @graph, @tables)
  // No call loses or changes a known coefficient or a definition, even if it fails.
  claim every pub method { @graph.extends((old self).graph) }
  claim every pub method { identical(@field, old @field) }
  // A series that's undefined stays so until it's passed to `define`.
  claim every pub method except [define] { @graph.defines_no_more((old self).graph, none) }

pub fn Workspace.new(take field: F) -> Workspace<F> {
  Workspace { field, graph: Graph.new(), tables: Map(), names: Map() }
}

// The coefficients start with the constant term.
pub fn Workspace.polynomial(edit self, coefficients: [F.Value]) -> Series {
  claim @defines(result, :polynomial(coefficients.size))
  claim every i, value in coefficients { @was_given(result, i, @field.in_own_form(value)) }
  claim not (old self).graph.has(result.id)

  @add_polynomial(coefficients.map(value => @field.in_own_form(value)))
}

// The coefficients start with the constant term, so [1, 0, -1] is 1 - x².
pub fn Workspace.int_polynomial(edit self, coefficients: [Int]) -> Series {
  claim @defines(result, :polynomial(coefficients.size))
  claim every i, n in coefficients { @was_given(result, i, @field.from_int(n)) }

  @add_polynomial(coefficients.map(n => @field.from_int(n)))
}

pub fn Workspace.constant(edit self, take value: F.Value) -> Series {
  claim @defines(result, :polynomial(1)) and @was_given(result, 0, @field.in_own_form(old value))
  claim not (old self).graph.has(result.id)

  @polynomial([value])
}

pub fn Workspace.one(edit self) -> Series {
  claim @defines(result, :polynomial(1)) and @was_given(result, 0, @field.one())
  claim not (old self).graph.has(result.id)

  @add_polynomial([@field.one()])
}

pub fn Workspace.x(edit self) -> Series {
  claim @defines(result, :polynomial(2))
  claim @was_given(result, 0, @field.zero()) and @was_given(result, 1, @field.one())

  @add_polynomial([@field.zero(), @field.one()])
}

pub fn Workspace.sum(edit self, a: Series, b: Series) -> Series {
  claim @defines(result, :sum(a.id, b.id))

  @add(:sum(@id_of(a), @id_of(b)))
}

pub fn Workspace.negation(edit self, a: Series) -> Series {
  claim @defines(result, :negation(a.id))

  @add(:negation(@id_of(a)))
}

pub fn Workspace.difference(edit self, a: Series, b: Series) -> Series {
  claim is_difference(@graph, result.id, a.id, b.id)

  @add_difference(@id_of(a), @id_of(b))
}

// A factor whose first k coefficients are zero, such as x for k = 1, delays the demand on the other
// factor: coefficient n of the product only needs it up to coefficient n - k.
pub fn Workspace.product(edit self, a: Series, b: Series) -> Series {
  claim @defines(result, :product(a.id, b.id))

  @add(:product(@id_of(a), @id_of(b)))
}

// 1/a. The constant term of a mustn't be zero.
pub fn Workspace.reciprocal(edit self, a: Series) -> Series {
  claim @defines(result, :reciprocal(a.id))

  @add(:reciprocal(@id_of(a)))
}

// a/b. If b starts with exactly k zeros, x^k is cancelled from both, so a has to start with at
// least as many, and k can be at most 100. Coefficient n needs both a and b up to n + k.
pub fn Workspace.quotient(edit self, a: Series, b: Series) -> Series {
  claim @defines(result, :quotient(a.id, b.id))

  @add(:quotient(@id_of(a), @id_of(b)))
}

// outer(inner(x)). The constant term of inner has to be zero.
pub fn Workspace.composition(edit self, outer: Series, inner: Series) -> Series {
  claim @defines(result, :composition(outer.id, inner.id))

  @add(:composition(@id_of(outer), @id_of(inner)))
}

// The series r for which a(r(x)) = r(a(x)) = x. The constant term of a has to be zero, and its
// coefficient of x mustn't be. A zero there is reported from coefficient 1 on.
pub fn Workspace.reversion(edit self, a: Series) -> Series {
  claim @defines(result, :reversion(a.id))

  @add(:reversion(@id_of(a)))
}

// Coefficient n is n + 1 times coefficient n + 1 of a, so it looks one coefficient ahead.
pub fn Workspace.derivative(edit self, a: Series) -> Series {
  claim @defines(result, :derivative(a.id))

  @add(:derivative(@id_of(a)))
}

// Coefficient 0 is zero, and coefficient n is coefficient n - 1 of a, divided by n. So it delays
// the demand on a by one. It has no coefficients from the first positive n that's zero in the
// field.
pub fn Workspace.integral(edit self, a: Series) -> Series {
  claim is_integral(@graph, result.id, a.id)

  @add_integral(@id_of(a))
}

// exp(a). The constant term of a has to be zero. It has no coefficients from the first positive
// index that's zero in the field.
pub fn Workspace.exponential(edit self, a: Series) -> Series {
  claim is_exponential(@graph, result.id, a.id)

  @add_exponential(@id_of(a))
}

// log(a). The constant term of a has to be exactly one. It has no coefficients from the first
// positive index that's zero in the field.
pub fn Workspace.logarithm(edit self, a: Series) -> Series {
  claim is_logarithm(@field, @graph, result.id, a.id)

  @add_logarithm(@id_of(a))
}

// exp(exponent·log(a)), so 1/2 gives a square root. Whatever the exponent is, the constant term of
// a has to be exactly one, and it has no coefficients from the first positive index that's zero in
// the field.
//
// With floats, a whole exponent from 0 to a billion is as accurate as the products written out.
// With any other, rounding errors may swamp the later coefficients.
pub fn Workspace.power(edit self, a: Series, take exponent: F.Value) -> Series {
  claim is_any_power(@field, @graph, result.id, a.id, @field.in_own_form(old exponent))

  @add_power(@id_of(a), @field.in_own_form(exponent))
}

// Returns a series that can be used at once and defined later, so that its definition can refer to
// it. The name is only a label for errors.
pub fn Workspace.declare(edit self, name: Str) -> Series {
  claim @defines(result, :named(none)) and not (old self).graph.has(result.id)

  series = @add(:named(none))
  @names[series.id] = name
  series
}

// Gives a declared series its definition. That can't be replaced, since coefficients may already
// have been computed from it.
pub fn Workspace.define(edit self, series: Series, body: Series) fails AlreadyDefined {
  claim succeeds == (old self).defines(series, :named(none))
  claim if succeeds { @defines(series, :named(body.id)) } else { identical(self, old self) }
  claim @graph.defines_no_more((old self).graph, series.id)

  if not @graph.define(@id_of(series), @id_of(body)) { fail AlreadyDefined { series } }
  proof stays_sound(@field, (old self).graph, @graph, @tables)
}

// Returns the coefficient of x to the power `index`. It works out the earlier ones first.
pub fn Workspace.coefficient(edit self, series: Series, index: Size) -> F.Value fails Problem {
  // The answer is remembered, and asking for one that's remembered computes nothing.
  claim if succeeds { @remembers(series, index, result) }
  claim if fails problem {
    @known_count(series) <= index and @is_held_up(series, problem)
  }

  claim if index < (old self).known_count(series) { succeeds and identical(self, old self) }
  claim stays_consistent(@field, (old self).graph, @graph)

  id = @id_of(series)
  @work_out(id, index + 1)
  @known_value(id, index)
}

// Returns the first `count` coefficients, starting with the constant term.
pub fn Workspace.coefficients(edit self, series: Series, count: Size) -> List<F.Value>
    fails Problem {
  claim if succeeds {
    result.size == count and every index, value in result { @remembers(series, index, value) }
  }

  claim if fails problem {
    @known_count(series) < count and @is_held_up(series, problem)
  }

  claim if count <= (old self).known_count(series) { succeeds and identical(self, old self) }
  claim stays_consistent(@field, (old self).graph, @graph)

  id = @id_of(series)
  @work_out(id, count)
  List.filled_by(count, index => @known_value(id, index))
}

// Returns how many of a series' coefficients are known, and so cost no more arithmetic.
pub fn Workspace.known_count(self, series: Series) -> Size { @terms(@id_of(series)).size }

fn Workspace.work_out(edit self, id: Id, count: Int) fails Problem {
  require @graph.has(id)
  claim @graph.extends((old self).graph)
  claim stays_consistent(@field, (old self).graph, @graph)
  claim succeeds == (@terms(id).size >= count)
  claim if fails problem { @is_held_up(Series { id }, problem) }
  claim if count <= (old self).terms(id).size { identical(self, old self) }

  for known in @terms(id).size..count {
    invariant @graph.extends((old self).graph) and @terms(id).size == known

    scheduler.advance(@field, edit @graph, edit @tables, id) catch fault {
      fail Problem {
        reason: fault.reason,
        series: Series { id: fault.id },
        name: @names.get(fault.id),
      }
    }
  }
}

fn Workspace.add(edit self, definition: Definition) -> Series {
  require definition.fits(@graph.nodes.size, @graph.nodes.size), definition is not :polynomial(_)

  id = @graph.add(definition)
  proof stays_sound(@field, (old self).graph, @graph, @tables)
  Series { id }
}

// The coefficients have to be in the field's own form already.
fn Workspace.add_polynomial(edit self, coefficients: [F.Value]) -> Series {
  claim @defines(result, :polynomial(coefficients.size))
  claim every i, value in coefficients { @was_given(result, i, value) }
  claim not (old self).graph.has(result.id)
  claim @graph.extends((old self).graph) and @graph.defines_no_more((old self).graph, none)

  var terms = Terms<F.Value>.new()
  for at, value in coefficients {
    invariant terms.size == at
      and every i in 0..at { identical(terms.at(i), held(@field, coefficients[i])) }

    terms.push(unless_zero(@field, value))
  }

  id = @graph.add_polynomial(terms)
  proof stays_sound(@field, (old self).graph, @graph, @tables)
  Series { id }
}

// These next functions add hidden series, and one of those could take a foreign handle's number. So
// they take Ids, and a call has checked all of its handles, by `id_of`, before it adds anything.

fn Workspace.add_difference(edit self, a: Id, b: Id) -> Series {
  require @graph.has(a), @graph.has(b)

  minus_b = @add(:negation(b))
  @add(:sum(a, minus_b.id))
}

fn Workspace.add_integral(edit self, a: Id) -> Series {
  require @graph.has(a)

  indexes = @add(:indexes)
  @add(:integral(a, indexes.id))
}

fn Workspace.add_exponential(edit self, a: Id) -> Series {
  require @graph.has(a)

  indexes = @add(:indexes)
  @add(:exponential(a, indexes.id))
}

fn Workspace.add_logarithm(edit self, a: Id) -> Series {
  require @graph.has(a)

  excess = @add_less_one(a)
  indexes = @add(:indexes)
  @add(:logarithm(excess.id, indexes.id))
}

// The exponent has to be in the field's own form already.
fn Workspace.add_power(edit self, a: Id, take exponent: F.Value) -> Series {
  require @graph.has(a)
  claim is_any_power(@field, @graph, result.id, a, old exponent)
  claim @graph.extends((old self).graph) and @graph.defines_no_more((old self).graph, none)

  excess = @add_less_one(a)
  indexes = @add(:indexes)
  if @field.exponent_as_count(exponent) is some(count) {
    products = @add_products(a, count)
    spec before = @graph
    power = @add(:whole_power(excess.id, products.id, indexes.id))
    proof keeps_factors(@field, before, @graph, products.id, a)
    return power
  }

  constant = @add_polynomial([exponent])
  @add(:power(excess.id, constant.id, indexes.id))
}

fn Workspace.add_less_one(edit self, a: Id) -> Series {
  require @graph.has(a)
  claim is_less_one(@field, @graph, result.id, a)

  @add_difference(a, @one().id)
}

// The product of `count` factors that are all a, by repeated squaring.
fn Workspace.add_products(edit self, a: Id, count: Size) -> Series {
  require @graph.has(a)
  claim has_factors(@field, @graph, result.id, a, count)
  claim @graph.extends((old self).graph) and @graph.defines_no_more((old self).graph, none)

  var total = @one(), square = Series { id: a }, rest = count
  spec var in_total = 0
  spec var in_square = 1
  while rest > 0 {
    invariant @graph.extends((old self).graph) and @graph.defines_no_more((old self).graph, none)
    invariant has_factors(@field, @graph, total.id, a, in_total)
    invariant has_factors(@field, @graph, square.id, a, in_square)
    invariant in_total + rest * in_square == count

    spec before = @graph
    if rest % 2 == 1 {
      total = @product(total, square)
      rest -= 1
      proof factors_add(@field, before, @graph, total.id, a, in_total, in_square)
      proof keeps_factors(@field, before, @graph, square.id, a)
      spec in_total += in_square
    } else {
      square = @product(square, square)
      rest /= 2
      proof factors_add(@field, before, @graph, square.id, a, in_square, in_square)
      proof keeps_factors(@field, before, @graph, total.id, a)
      spec in_square *= 2
    }
  }

  total
}

fn Workspace.terms(self, id: Id) -> read Terms<F.Value> {
  require @graph.has(id)

  @graph.nodes[id].terms
}

fn Workspace.known_value(self, id: Id, index: Int) -> F.Value {
  require @graph.has(id)

  @terms(id).get(index) else @field.zero()
}

fn Workspace.id_of(self, series: Series) -> Id {
  if not @graph.has(series.id) { @refuse_foreign(series) }
  series.id
}

// proved.stet lets this panic, so it mustn't be called for one of the workspace's own handles.
fn Workspace.refuse_foreign(self, _series: Series) -> never {
  proved require _series.id >= @graph.nodes.size

  panic("this series is from another workspace")
}

spec fn Workspace.defines(self, series: Series, definition: Definition) -> Bool {
  @graph.has(series.id) and @graph.nodes[series.id].definition == definition
}

spec fn Workspace.was_given(self, series: Series, index: Int, value: F.Value) -> Bool {
  @graph.has(series.id) and identical(@terms(series.id).at(index), held(@field, value))
}

// Whether a series' coefficient is known, and has this value.
pub spec fn Workspace.remembers(self, series: Series, index: Int, value: F.Value) -> Bool {
  series.id < @graph.nodes.size
    and 0 <= index < @terms(series.id).size
    and identical(value, @terms(series.id).at(index) else @field.zero())
}

// Whether no more work could give a series its next coefficient, and this problem is a true reason.
pub spec fn Workspace.is_held_up(self, series: Series, problem: Problem) -> Bool {
  is_stuck(@graph, series.id) and is_to_blame(@graph, series.id, problem.series.id, problem.reason)
}
