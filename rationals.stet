// Exact fractions of any size, as a field.

pub module

import big { Integer, Nat }
import ./fields { Field }

// A fraction is always in its lowest terms, so == compares values.
pub type Rational { pub readonly numerator: Integer, pub readonly denominator: Nat }
  where not denominator.is_zero()

pub Rational is Equal

pub Rational is Shown {
  fn text(self) -> Text {
    if is_one(@denominator) { "{@numerator}" } else { "{@numerator}/{@denominator}" }
  }
}

// Returns none if the denominator is zero.
pub fn Rational.of(numerator: Int, denominator: Int) -> Rational? {
  Rational.of_integers(Integer.from_int(numerator), Integer.from_int(denominator))
}

// Returns none if the denominator is zero.
pub fn Rational.of_integers(numerator: Integer, denominator: Integer) -> Rational? {
  if denominator.is_zero() { return none }
  lowest_terms(
    if denominator.negative { numerator.neg() } else { numerator },
    denominator.magnitude,
  )
}

fn lowest_terms(take numerator: Integer, take denominator: Nat) -> Rational {
  if is_one(denominator) { return Rational { numerator, denominator } }
  cancel(numerator, denominator, numerator.magnitude.gcd(denominator))
}

// Divides both by a factor that they have in common.
fn cancel(take numerator: Integer, take denominator: Nat, common: Nat) -> Rational {
  if is_one(common) { return fraction(numerator, denominator) }

  magnitude = without_factor(numerator.magnitude, common)
  fraction(
    Integer.from_sign_and_magnitude(numerator.negative, magnitude),
    without_factor(denominator, common),
  )
}

fn fraction(take numerator: Integer, take denominator: Nat) -> Rational {
  if denominator.is_zero() {
    panic("a denominator is a multiple of what's cancelled from it")
  }

  Rational { numerator, denominator }
}

fn whole(take numerator: Integer) -> Rational {
  Rational { numerator, denominator: Nat.from_u64(1) }
}

fn is_one(n: Nat) -> Bool { n.limbs == [1] }

// Counting problems stay among whole numbers, and needn't pay for a gcd.
fn are_whole(a: Rational, b: Rational) -> Bool { is_one(a.denominator) and is_one(b.denominator) }

// A gcd takes time in proportion to the product of the two sizes. So reducing a result is quick if
// its denominator is short. Otherwise it's quicker to look for common factors in the operands.
fn have_short_denominators(a: Rational, b: Rational) -> Bool {
  a.denominator.limbs.size == 1 and b.denominator.limbs.size == 1
}

// Divides n by one of its factors.
fn without_factor(n: Nat, factor: Nat) -> Nat {
  if is_one(factor) { return n }
  (n.div_rem(factor) else panic("a denominator's divisor isn't zero")).quotient
}

fn times(n: Integer, factor: Nat) -> Integer {
  Integer.from_sign_and_magnitude(n.negative, n.magnitude.mul(factor))
}

pub data Rationals {}

pub Rationals is Field {
  Value = Rational

  fn zero(self) -> Rational { @from_int(0) }
  fn one(self) -> Rational { @from_int(1) }
  fn is_zero(self, a: Rational) -> Bool { a.numerator.is_zero() }
  fn from_int(self, n: Int) -> Rational { whole(Integer.from_int(n)) }

  fn add(self, a: Rational, b: Rational) -> Rational {
    if are_whole(a, b) { return whole(a.numerator.add(b.numerator)) }
    if @is_zero(a) { return b }  // Every sum of products starts so.
    if a.denominator == b.denominator {
      return lowest_terms(a.numerator.add(b.numerator), a.denominator)
    }

    if have_short_denominators(a, b) {
      numerator = times(a.numerator, b.denominator).add(times(b.numerator, a.denominator))
      return lowest_terms(numerator, a.denominator.mul(b.denominator))
    }

    // Over the least common denominator, only a factor that both denominators have can cancel.
    common = a.denominator.gcd(b.denominator)
    a_only = without_factor(a.denominator, common)
    b_only = without_factor(b.denominator, common)
    numerator = times(a.numerator, b_only).add(times(b.numerator, a_only))
    cancel(numerator, a_only.mul(b.denominator), numerator.magnitude.gcd(common))
  }

  fn negate(self, a: Rational) -> Rational {
    Rational { numerator: a.numerator.neg(), denominator: a.denominator }
  }

  fn multiply(self, a: Rational, b: Rational) -> Rational {
    if are_whole(a, b) { return whole(a.numerator.mul(b.numerator)) }
    if have_short_denominators(a, b) {
      return lowest_terms(a.numerator.mul(b.numerator), a.denominator.mul(b.denominator))
    }

    // A numerator can only cancel with the other fraction's denominator.
    left = lowest_terms(a.numerator, b.denominator)
    right = lowest_terms(b.numerator, a.denominator)
    fraction(left.numerator.mul(right.numerator), left.denominator.mul(right.denominator))
  }

  fn invert(self, a: Rational) -> Rational {
    if a.numerator.is_zero() { panic("zero has no inverse") }

    Rational {
      numerator: Integer.from_sign_and_magnitude(a.numerator.negative, a.denominator),
      denominator: a.numerator.magnitude,
    }
  }
}
