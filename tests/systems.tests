// Random systems of equations, which refer to themselves and are often faulty.

import random
import series { Problem, Reason, Series, Workspace }
import ../fields { Field, Floats, Residue, Residues }
import ./blame { Flaw, Verdict }
import ./model { Formula, length, prime }

const systems_per_seed = 10
const staged_systems_per_seed = 3
const name_count = 3
const formula_count = 16

// Which kinds of series a system is drawn from. With calculus, it has the algebraic ones too.
// To look ahead is to have many derivatives, and many zeros that may spare them.
// With division, it has many quotients, and many operands that start with zeros.
type Mix = algebra | calculus | look_ahead | division

// The names come first, and then x.
fn random_system(edit rng: random.Rng, mix: Mix) -> List<Formula> {
  var formulas = List<Formula>()
  for _ in 0..name_count {
    formulas.push(:name(if rng.below(10) == 0 { none } else { rng.below(formula_count) }))
  }

  formulas.push(:polynomial([0, 1]))
  for at in formulas.size..formula_count {
    (a, b) = (rng.below(at), rng.below(at))
    formulas.push(match mix {
      // Few series start with one by chance, so this often makes one that does.
      :calculus if at == name_count + 1 => :polynomial([1, rng.below(prime), rng.below(prime)])
      :calculus if formulas[at - 1] is :integral(_) => :sum(name_count + 1, at - 1)
      :calculus if rng.below(2) == 0 =>
        calculus_formula(edit rng, if rng.below(2) == 0 { a } else { at - 1 })
      :algebra | :calculus => algebraic_formula(edit rng, a, b)
      :look_ahead if at == name_count + 1 => :polynomial([])
      :look_ahead => look_ahead_formula(edit rng, a, b, at - 1)
      :division if at == name_count + 1 => :polynomial([1, rng.below(prime), rng.below(prime)])
      :division => division_formula(edit rng, a, b, at - 1)
    })
  }

  formulas
}

fn algebraic_formula(edit rng: random.Rng, a: Int, b: Int) -> Formula {
  match rng.below(12) {
    0 | 1 => :polynomial(List.filled_by(rng.below(5), _ => rng.below(prime) - 2))
    2 | 3 => :sum(a, b)
    4 => :difference(a, b)
    5 | 6 => :product(a, b)
    7 => :product(name_count, a)
    8 => :product(a, name_count)
    9 => :reciprocal(a)
    10 => :composition(a, b)
    else => :reversion(a)
  }
}

fn calculus_formula(edit rng: random.Rng, a: Int) -> Formula {
  match rng.below(5) {
    0 => :derivative(a)
    1 => :integral(a)
    2 => :exponential(a)
    3 => :logarithm(a)
    else => :power(a, rng.below(prime) - 2)
  }
}

// It expects zero to come after x.
fn look_ahead_formula(edit rng: random.Rng, a: Int, b: Int, previous: Int) -> Formula {
  match rng.below(8) {
    0 => :derivative(a)
    1 | 2 => :derivative(previous)
    3 | 4 => :product(a, name_count + 1)
    5 => :product(a, b)
    6 => :product(name_count, a)
    else => :sum(a, previous)
  }
}

// It expects a series that starts with one to come after x. It draws no composition or reversion,
// since 0/0 can ask for a hundred terms, and the model's would take too long.
fn division_formula(edit rng: random.Rng, a: Int, b: Int, previous: Int) -> Formula {
  match rng.below(12) {
    0 => :quotient(a, b)
    1 => :quotient(previous, a)
    2 => :quotient(previous, name_count)
    3 | 4 => :product(name_count, previous)
    5 => :product(a, b)
    6 => :sum(name_count + 1, previous)
    7 => :sum(a, previous)
    8 => :difference(a, b)
    9 => :reciprocal(a)
    10 => calculus_formula(edit rng, a)
    else => :polynomial(List.filled(rng.below(4), 0) + [rng.below(prime), rng.below(prime)])
  }
}

// Adds the series for the next formula. A name is left undefined.
fn add_series<F: Field>(edit space: Workspace<F>, edit built: List<Series>, formula: Formula) {
  built.push(match formula {
    :polynomial(given) => space.int_polynomial(given)
    :name(_) => space.declare("S{built.size}")
    :sum(a, b) => space.sum(built[a], built[b])
    :difference(a, b) => space.difference(built[a], built[b])
    :product(a, b) => space.product(built[a], built[b])
    :reciprocal(a) => space.reciprocal(built[a])
    :quotient(a, b) => space.quotient(built[a], built[b])
    :composition(a, b) => space.composition(built[a], built[b])
    :reversion(a) => space.reversion(built[a])
    :derivative(a) => space.derivative(built[a])
    :integral(a) => space.integral(built[a])
    :exponential(a) => space.exponential(built[a])
    :logarithm(a) => space.logarithm(built[a])
    :power(a, exponent) => space.power(built[a], space.field.from_int(exponent))
  })
}

fn build<F: Field>(edit space: Workspace<F>, formulas: [Formula]) -> List<Series> {
  var built = List<Series>()
  for formula in formulas { add_series(edit space, edit built, formula) }
  define_names(edit space, built, formulas)
  built
}

fn define_names<F: Field>(edit space: Workspace<F>, built: [Series], formulas: [Formula]) {
  for at, formula in formulas {
    if formula is :name(some(body)) { space.define(built[at], built[body]) }
  }
}

// Returns a system as it stands after each step of building it. Each name is defined at a random
// time after its body has been added.
fn random_stages(edit rng: random.Rng, formulas: [Formula]) -> List<List<Formula>> {
  var stages = List<List<Formula>>(), stage = List<Formula>()
  while stage != formulas {
    at = rng.below(2 * name_count)
    if at < stage.size and stage[at] != formulas[at] {
      if formulas[at] is :name(some(body)) and body >= stage.size { continue }
      stage[at] = formulas[at]
    } else {
      next = formulas.get(stage.size) else continue
      stage.push(if next is :name(_) { :name(none) } else { next })
    }

    stages.push(stage)
  }

  stages
}

// Takes the one step that leads from a stage to the next.
fn take_step<F: Field>(
  edit space: Workspace<F>,
  edit built: List<Series>,
  before: [Formula],
  after: [Formula],
) {
  if after.size > before.size { add_series(edit space, edit built, after[before.size]) }
  for at, formula in before {
    if formula != after[at] and after[at] is :name(some(body)) {
      space.define(built[at], built[body])
    }
  }
}

fn shuffled_requests(edit rng: random.Rng) -> List<(Int, Int)> {
  var requests = List.filled_by(formula_count * length, i => (i / length, i % length))
  rng.shuffle(edit requests)
  requests
}

// Makes a request, and expects the model's value, or else a problem that the model agrees with.
fn check_request(
  edit space: Workspace<Residues>,
  built: [Series],
  verdict: Verdict,
  at: Int,
  index: Size,
) {
  found = space.coefficient(built[at], index) catch problem {
    blamed = built.find(problem.series) else panic("a hidden series is never at fault")
    flaw = Flaw.from_name(problem.reason.name) else panic("the model has every reason")
    expect verdict.known[at].size <= index and verdict.may_blame(at, blamed, flaw)
    expect problem.name == if flaw is :circular | :undefined { "S{blamed}" } else { none }
    return
  }

  expect verdict.known[at].get(index) == Int(found.value)
}

test "requests in any order get the model's values, and fail just where it has none" (seed: u32) {
  mix = each(Mix.all)
  var rng = random.new(seed)
  for _ in 0..systems_per_seed {
    formulas = random_system(edit rng, mix)
    verdict = Verdict.of(formulas)
    var space = Workspace.new(Residues.new(prime))
    built = build(edit space, formulas)
    for (at, index) in shuffled_requests(edit rng) {
      check_request(edit space, built, verdict, at, index)
    }
  }
}

test "requests between definitions get what the model makes of the system so far" (seed: u32) {
  mix = each(Mix.all)
  var rng = random.new(seed)
  for _ in 0..staged_systems_per_seed {
    var space = Workspace.new(Residues.new(prime)), built = List<Series>(), before = List<Formula>()
    for stage in random_stages(edit rng, random_system(edit rng, mix)) {
      take_step(edit space, edit built, before, stage)
      verdict = Verdict.of(stage)
      for _ in 0..rng.below(stage.size + 1) {
        check_request(edit space, built, verdict, rng.below(stage.size), rng.below(length))
      }

      before = stage
    }

    verdict = Verdict.of(before)
    for (at, index) in shuffled_requests(edit rng) {
      check_request(edit space, built, verdict, at, index)
    }
  }
}

// Returns a residue that a far larger prime made, and that stands for n modulo the model's prime.
fn disguised(edit rng: random.Rng, n: Int) -> Residue {
  Residues.new(1_000_003).from_int(n + prime * rng.between(1, 1000))
}

test "values that another prime made give the model's answers, in reduced form" (seed: u32) {
  mix = each(Mix.all)
  var rng = random.new(seed)
  formulas = random_system(edit rng, mix)
  var space = Workspace.new(Residues.new(prime)), built = List<Series>()
  for formula in formulas {
    match formula {
      :polynomial(given) => built.push(space.polynomial(given.map(n => disguised(edit rng, n))))
      :power(a, exponent) => built.push(space.power(built[a], disguised(edit rng, exponent)))
      else => add_series(edit space, edit built, formula)
    }
  }

  define_names(edit space, built, formulas)
  verdict = Verdict.of(formulas)
  for (at, index) in shuffled_requests(edit rng) {
    check_request(edit space, built, verdict, at, index)
  }
}

type Answer = bits(u64) | problem(Problem)

fn ask(edit space: Workspace<Floats>, series: Series, index: Size) -> Answer {
  value = space.coefficient(series, index) catch problem { return :problem(problem) }
  :bits(value.bits())
}

// Dividing by these coefficients rounds, where dividing by 1 or 2 wouldn't.
fn rounding_system(edit rng: random.Rng, mix: Mix) -> List<Formula> {
  random_system(edit rng, mix).map(formula => match formula {
    // A logarithm or a power needs its constant term left at one.
    :polynomial([1, ..]) if mix is :calculus | :division => formula
    :polynomial(given) => Formula.polynomial(given.map(n => n * 7))
    else => formula
  })
}

test "earlier requests change neither an error nor a float's last bit" (seed: u32) {
  mix = each(Mix.all)
  var rng = random.new(seed)
  for _ in 0..systems_per_seed {
    var space = Workspace.new(Floats {})
    built = build(edit space, rounding_system(edit rng, mix))
    untouched = copy space
    for (at, index) in shuffled_requests(edit rng) {
      var fresh = copy untouched
      expect ask(edit space, built[at], index) == ask(edit fresh, built[at], index)
    }
  }
}

fn problem_of(edit space: Workspace<Residues>, series: Series, index: Size) -> Problem? {
  _ = space.coefficient(series, index) catch problem { return problem }
  none
}

// The model allows any true fault, and no index is zero in the floats.
test "earlier requests don't change which fault is reported where indexes can be zero" (seed: u32) {
  mix = each(Mix.calculus, Mix.division)
  var rng = random.new(seed)
  for _ in 0..systems_per_seed {
    var space = Workspace.new(Residues.new(u32(2 + rng.below(2))))
    built = build(edit space, random_system(edit rng, mix))
    untouched = copy space
    for (at, index) in shuffled_requests(edit rng) {
      var fresh = copy untouched
      expect problem_of(edit space, built[at], index) == problem_of(edit fresh, built[at], index)
    }
  }
}

// A prime field whose powers are all multiplied out, as the whole powers of floats are. It doesn't
// round, so its answers can be compared exactly with those of Residues.
data Multiplying { inner: Residues }

Multiplying is Field {
  Value = Residue

  fn zero(self) -> Residue { @inner.zero() }
  fn one(self) -> Residue { @inner.one() }
  fn is_zero(self, a: Residue) -> Bool { @inner.is_zero(a) }
  fn add(self, a: Residue, b: Residue) -> Residue { @inner.add(a, b) }
  fn negate(self, a: Residue) -> Residue { @inner.negate(a) }
  fn multiply(self, a: Residue, b: Residue) -> Residue { @inner.multiply(a, b) }
  fn invert(self, a: Residue) -> Residue { @inner.invert(a) }
  fn exponent_as_count(self, exponent: Residue) -> Size? { exponent.value }
}

test "multiplying powers out changes no value, error or demand" (seed: u32) {
  field = Residues.new(each(3, 11))
  var rng = random.new(seed)
  for _ in 0..systems_per_seed {
    formulas = random_system(edit rng, :calculus)
    var usual = Workspace.new(field), space = Workspace.new(Multiplying { inner: field })
    (usual_built, built) = (build(edit usual, formulas), build(edit space, formulas))
    for (at, index) in shuffled_requests(edit rng) {
      expect outcome(edit space, built, at, index) == outcome(edit usual, usual_built, at, index)
      expect built.map(series => space.known_count(series))
        == usual_built.map(series => usual.known_count(series))
    }
  }
}

// The series that's blamed is given by its position, since hidden series change its handle.
type Outcome = value(Residue) | fault(Reason, Int?)

fn outcome<F: Field of Residue>(
  edit space: Workspace<F>,
  built: [Series],
  at: Int,
  index: Size,
) -> Outcome {
  value = space.coefficient(built[at], index) catch problem {
    return :fault(problem.reason, built.find(problem.series))
  }

  :value(value)
}

test "requests that came before a definition leave no trace in later answers" (seed: u32) {
  mix = each(Mix.all)
  var rng = random.new(seed)
  for _ in 0..systems_per_seed {
    var space = Workspace.new(Floats {}), built = List<Series>(), before = List<Formula>()
    for stage in random_stages(edit rng, rounding_system(edit rng, mix)) {
      take_step(edit space, edit built, before, stage)
      for _ in 0..rng.below(stage.size + 1) {
        (at, index) = (rng.below(stage.size), rng.below(length))
        var fresh = Workspace.new(Floats {})
        rebuilt = build(edit fresh, stage)
        expect ask(edit space, built[at], index) == ask(edit fresh, rebuilt[at], index)
      }

      before = stage
    }
  }
}
