// Builds a system of equations in a workspace, and asks for its coefficients. `built` has the
// series for each of its formulas.

import series { Reason, Series, Workspace }
import series/fields { Field, Residue }
import ./model { Formula }

// Adds the series for the next formula. A name is left undefined.
pub fn add_series<F: Field>(edit space: Workspace<F>, edit built: List<Series>, formula: Formula) {
  built.push(match formula {
    :polynomial(given) => space.int_polynomial(given)
    :name(_) => space.declare("S{built.size}")
    :sum(a, b) => space.sum(built[a], built[b])
    :difference(a, b) => space.difference(built[a], built[b])
    :product(a, b) => space.product(built[a], built[b])
    :reciprocal(a) => space.reciprocal(built[a])
    :quotient(a, b) => space.quotient(built[a], built[b])
    :composition(a, b) => space.composition(built[a], built[b])
    :reversion(a) => space.reversion(built[a])
    :derivative(a) => space.derivative(built[a])
    :integral(a) => space.integral(built[a])
    :exponential(a) => space.exponential(built[a])
    :logarithm(a) => space.logarithm(built[a])
    :power(a, exponent) => space.power(built[a], space.field.from_int(exponent))
  })
}

pub fn build<F: Field>(edit space: Workspace<F>, formulas: [Formula]) -> List<Series> {
  var built = List<Series>()
  for formula in formulas { add_series(edit space, edit built, formula) }
  define_names(edit space, built, formulas)
  built
}

pub fn define_names<F: Field>(edit space: Workspace<F>, built: [Series], formulas: [Formula]) {
  for at, formula in formulas {
    if formula is :name(some(body)) { space.define(built[at], built[body]) }
  }
}

// Takes the one step that leads from a stage to the next.
pub fn take_step<F: Field>(
  edit space: Workspace<F>,
  edit built: List<Series>,
  before: [Formula],
  after: [Formula],
) {
  if after.size > before.size { add_series(edit space, edit built, after[before.size]) }
  for at, formula in before {
    if formula != after[at] and after[at] is :name(some(body)) {
      space.define(built[at], built[body])
    }
  }
}

// A value is given by its bits, so that == tells floats apart exactly.
pub type Outcome = value(u64) | fault(Fault)

// The series that's blamed is given by its position, since hidden series change its handle.
pub data Fault { reason: Reason, blamed: Int, name: Text? }

pub trait HasBits { to_bits(self) -> u64 }

pub F64 is HasBits {
  fn to_bits(self) -> u64 { @bits() }
}

pub Residue is HasBits {
  fn to_bits(self) -> u64 { @value }
}

pub fn ask<F: Field of HasBits>(
  edit space: Workspace<F>,
  built: [Series],
  at: Int,
  index: Size,
) -> Outcome {
  value = space.coefficient(built[at], index) catch problem {
    blamed = built.find(problem.series) else panic("a hidden series is never at fault")
    return :fault(Fault { reason: problem.reason, blamed, name: problem.name })
  }

  :value(value.to_bits())
}
