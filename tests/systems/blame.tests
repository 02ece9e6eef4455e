// A plain account of which series may be blamed when a coefficient has no value. Like the model,
// it uses nothing from the package.

import ./model { Formula, most_zeros, zeros }

pub type Flaw =
  | circular
  | undefined
  | zero_constant_term
  | nonzero_constant_term
  | zero_linear_term
  | zero_index
  | constant_term_not_one
  | not_a_power_series
  | too_many_zeros

// What the model makes of a system.
pub type Verdict {
  formulas: List<Formula>,
  pub readonly known: List<List<Int>>,
  // How many coefficients each series would have if only cycles were left to stop it.
  mended_counts: List<Int>,
}

pub fn Verdict.of(formulas: [Formula]) -> Verdict {
  known = model.solve(formulas)
  Verdict { formulas, known, mended_counts: mended(formulas, known).map(row => row.size) }
}

// Whether the series that was asked for is held up by the one that's blamed, which has this flaw.
pub fn Verdict.may_blame(self, asked: Int, blamed: Int, flaw: Flaw) -> Bool {
  if asked != blamed and not @waits_for(asked, blamed) { return false }
  if flaw is not :circular { return own_flaw(@formulas, @known, blamed) == flaw }

  // It needs its own next coefficient, and that's not for want of some other mend. Without a
  // derivative or a quotient, that can only be its constant term.
  @formulas[blamed] is :name(some(_))
    and @waits_for(blamed, blamed)
    and (@known[blamed].is_empty()
      or @formulas.any(formula => formula is :derivative(_) | :quotient(_, _)))
    and @mended_counts[blamed] == @known[blamed].size
    and @mended_counts[asked] == @known[asked].size
}

// Whether one series' first missing coefficient needs another's, directly or through others.
fn Verdict.waits_for(self, from: Int, to: Int) -> Bool {
  var reached = @missing_operands(from), done = 0
  while reached.get(done) is some(at) {
    for operand in @missing_operands(at) { reached.push_unique(operand) }
    done += 1
  }

  reached.has(to)
}

fn Verdict.missing_operands(self, at: Int) -> List<Int> {
  n = @known[at].size
  match @formulas[at] {
    :polynomial(_) | :name(none) => []
    :name(some(a)) | :reciprocal(a) | :reversion(a) => @lacking(a, n)
    :exponential(a) | :logarithm(a) | :power(a, _) => @lacking(a, n)
    :derivative(a) => @lacking(a, n + 1)
    :integral(a) => @lacking(a, n - 1)
    :sum(a, b) | :difference(a, b) => @lacking(a, n) + @lacking(b, n)
    :product(a, b) => @lacking(a, n - @zeros(b)) + @lacking(b, n - @zeros(a))
    :quotient(a, b) => @lacking(a, n + @zeros(b)) + @lacking(b, n + @zeros(b))
    :composition(outer, inner) => if @known[inner].size <= n {
      [inner]
    } else if @zeros(inner) > 0 {
      @lacking(outer, n / @zeros(inner))
    } else {
      []
    }
  }
}

fn Verdict.lacking(self, operand: Int, index: Int) -> List<Int> {
  if @known[operand].size <= index { [operand] } else { [] }
}

fn Verdict.zeros(self, at: Int) -> Int { zeros(@known[at]) }

// The flaw that a series has by itself, whatever else is missing.
fn own_flaw(formulas: [Formula], known: [List<Int>], at: Int) -> Flaw? {
  match formulas[at] {
    :name(none) => :undefined
    :reciprocal(a) if known[a].get(0) == 0 => :zero_constant_term
    :quotient(a, b) if min(zeros(known[a]), zeros(known[b])) > most_zeros => :too_many_zeros
    :quotient(a, b) if zeros(known[a]) < min(known[a].size, zeros(known[b])) => :not_a_power_series
    :composition(_, a) | :reversion(a) | :exponential(a)
      if known[a].get(0) is some(1..model.prime) => :nonzero_constant_term
    :reversion(a) if known[a].get(1) == 0 => :zero_linear_term
    :logarithm(a) | :power(a, _) if known[a].get(0) is some(0 | 2..model.prime) =>
      :constant_term_not_one
    :integral(_) | :exponential(_) | :logarithm(_) | :power(_, _)
      if known[at].size == model.prime => :zero_index
    else => none
  }
}

// Solves the system again, with zeros for all that its flawed series lack.
fn mended(formulas: [Formula], known: [List<Int>]) -> List<List<Int>> {
  var patched = formulas.list(), rows = known.list()
  loop {
    flawed =
      List.filled_by(formulas.size, at => at).filter(at => own_flaw(patched, rows, at) is not none)
    if flawed.is_empty() { return rows }
    for at in flawed { patched[at] = :polynomial(rows[at]) }
    rows = model.solve(patched)
  }
}

test "a name is only circular if it's on a cycle that no mend would break" {
  verdict = Verdict.of([
    :name(0),
    :name(0),  // This only leads to a cycle.
    :name(7),  // This is stuck on 1/x.
    :name(8),  // This would be 0 if 1/x were.
    :name(4),  // Nothing else needs this one.
    :polynomial([0, 1]),
    :product(5, 0),
    :reciprocal(5),
    :product(3, 7),
  ])

  names = [0, 1, 2, 3, 4]
  expect names.filter(at => verdict.may_blame(at, at, :circular)) == [0, 4]
  asked = each(1, 6)
  expect names.filter(at => verdict.may_blame(asked, at, :circular)) == [0]
  expect names.filter(at => verdict.may_blame(at, 7, :zero_constant_term)) == [2, 3]
}
