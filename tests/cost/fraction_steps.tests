// Counts the work of exact fractions, which cost more as they grow. In a test, CPU time is a count
// of calls and loop passes, which is the same on every machine.

import random
import series { Series, Workspace }
import tasks
import series/rationals { Rational, Rationals }
import ../helpers { exact_workspace, fraction }

const terms = 80

// In each of these, a coefficient is the last one times a short fraction, or plus one.
type Simple =
  | reciprocal
  | quotient
  | multiple
  | derivative
  | integral
  | exponential
  | logarithm
  | power
  | running_total

fn short_fraction(edit rng: random.Rng) -> Rational {
  (sign, low, high) = (1 - 2 * rng.below(2), 1 << 61, 1 << 62)
  fraction(sign * rng.between(low, high), rng.between(low, high))
}

fn build(edit space: Workspace<Rationals>, kind: Simple, seed: u32) -> Series {
  var rng = random.new(seed)
  (b, c) = (short_fraction(edit rng), short_fraction(edit rng))
  (line, unit_line) = (space.polynomial([c, b]), space.polynomial([space.field.one(), b]))
  match kind {
    :reciprocal => space.reciprocal(line)
    :quotient => space.quotient(unit_line, line)
    :multiple => space.product(space.constant(c), space.reciprocal(line))
    :derivative => space.derivative(space.reciprocal(line))
    :integral => space.integral(space.reciprocal(line))
    :exponential => space.exponential(space.polynomial([space.field.zero(), b]))
    :logarithm => space.logarithm(unit_line)
    :power => space.power(unit_line, c)
    :running_total => {
      steps = space.polynomial(List.filled_by(terms, _ => short_fraction(edit rng)))
      space.quotient(steps, space.int_polynomial([1, -1]))
    }
  }
}

// Works out the series' terms, and returns how many words they take.
fn run(kind: Simple, seed: u32) -> Int {
  var space = exact_workspace()
  values = space.coefficients(build(edit space, kind, seed), terms)
  values.sum(value => value.numerator.magnitude.limbs.size + value.denominator.limbs.size)
}

// A microsecond for each word is about five times what's needed. A gcd of two long numbers for each
// coefficient would take several times the limit.
test "a simple series takes work in step with the size of its fractions" (seed: u32) {
  kind = each(Simple.all)
  limits = tasks.Limits { cpu: :total(1us * run(kind, seed)) }
  _ = tasks.isolated(limits, f: () => run(kind, seed))
}
