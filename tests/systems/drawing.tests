// Draws random systems of equations, which refer to themselves and are often faulty.

import random
import ./model { Formula, length, prime }

const name_count = 3
const formula_count = 16

// A system starts with its names, and then x. Depending on the mix, zero may come next, or else a
// unit, which here is a series that starts with one. Few series are either by chance.
const x_position = name_count
const zero_position = x_position + 1
const unit_position = x_position + 1

// Which kinds of series a system is drawn from. With calculus, it has the algebraic ones too.
// To look ahead is to have many derivatives, and many zeros that may spare them.
// With division, it has many quotients, and many operands that start with zeros.
pub type Mix = algebra | calculus | look_ahead | division

pub fn random_system(edit rng: random.Rng, mix: Mix) -> List<Formula> {
  var formulas = List<Formula>()
  for _ in 0..name_count {
    formulas.push(:name(if rng.below(10) == 0 { none } else { rng.below(formula_count) }))
  }

  formulas.push(:polynomial([0, 1]))
  match mix {
    :algebra => {}
    :look_ahead => formulas.push(:polynomial([]))
    :calculus | :division => formulas.push(:polynomial([1, rng.below(prime), rng.below(prime)]))
  }

  for at in formulas.size..formula_count {
    (a, b, previous) = (rng.below(at), rng.below(at), at - 1)
    formulas.push(match mix {
      :calculus if formulas[previous] is :integral(_) => :sum(unit_position, previous)
      :calculus if rng.below(2) == 0 =>
        calculus_formula(edit rng, if rng.below(2) == 0 { a } else { previous })
      :algebra | :calculus => algebraic_formula(edit rng, a, b)
      :look_ahead => look_ahead_formula(edit rng, a, b, previous)
      :division => division_formula(edit rng, a, b, previous)
    })
  }

  formulas
}

fn algebraic_formula(edit rng: random.Rng, a: Int, b: Int) -> Formula {
  match rng.below(12) {
    0 | 1 => :polynomial(List.filled_by(rng.below(5), _ => rng.below(prime) - 2))
    2 | 3 => :sum(a, b)
    4 => :difference(a, b)
    5 | 6 => :product(a, b)
    7 => :product(x_position, a)
    8 => :product(a, x_position)
    9 => :reciprocal(a)
    10 => :composition(a, b)
    else => :reversion(a)
  }
}

fn calculus_formula(edit rng: random.Rng, a: Int) -> Formula {
  match rng.below(5) {
    0 => :derivative(a)
    1 => :integral(a)
    2 => :exponential(a)
    3 => :logarithm(a)
    else => :power(a, rng.below(prime) - 2)
  }
}

fn look_ahead_formula(edit rng: random.Rng, a: Int, b: Int, previous: Int) -> Formula {
  match rng.below(8) {
    0 => :derivative(a)
    1 | 2 => :derivative(previous)
    3 | 4 => :product(a, zero_position)
    5 => :product(a, b)
    6 => :product(x_position, a)
    else => :sum(a, previous)
  }
}

// It draws no composition or reversion, since 0/0 can ask for a hundred terms, and the model's
// would take too long.
fn division_formula(edit rng: random.Rng, a: Int, b: Int, previous: Int) -> Formula {
  match rng.below(12) {
    0 => :quotient(a, b)
    1 => :quotient(previous, a)
    2 => :quotient(previous, x_position)
    3 | 4 => :product(x_position, previous)
    5 => :product(a, b)
    6 => :sum(unit_position, previous)
    7 => :sum(a, previous)
    8 => :difference(a, b)
    9 => :reciprocal(a)
    10 => calculus_formula(edit rng, a)
    else => :polynomial(List.filled(rng.below(4), 0) + [rng.below(prime), rng.below(prime)])
  }
}

// Dividing by these coefficients rounds, where dividing by 1 or 2 wouldn't.
pub fn rounding_system(edit rng: random.Rng, mix: Mix) -> List<Formula> {
  random_system(edit rng, mix).map(formula => match formula {
    // A logarithm or a power needs its constant term left at one.
    :polynomial([1, ..]) if mix is :calculus | :division => formula
    :polynomial(given) => Formula.polynomial(given.map(n => n * 7))
    else => formula
  })
}

// Returns a system as it stands after each step of building it. Each name is defined at a random
// time after its body has been added.
pub fn random_stages(edit rng: random.Rng, formulas: [Formula]) -> List<List<Formula>> {
  var stages = List<List<Formula>>(), stage = List<Formula>()
  while stage != formulas {
    at = rng.below(2 * name_count)
    if at < stage.size and stage[at] != formulas[at] {
      if formulas[at] is :name(some(body)) and body >= stage.size { continue }
      stage[at] = formulas[at]
    } else {
      next = formulas.get(stage.size) else continue
      stage.push(if next is :name(_) { :name(none) } else { next })
    }

    stages.push(stage)
  }

  stages
}

pub fn shuffled_requests(edit rng: random.Rng) -> List<(Int, Int)> {
  var requests = List.filled_by(formula_count * length, i => (i / length, i % length))
  rng.shuffle(edit requests)
  requests
}
