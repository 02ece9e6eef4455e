// Exact fractions of any size, as a field.

pub module

import big { Integer, Nat }
import ./fields { Field }

// A fraction is always in its lowest terms, so == compares values.
pub type Rational { pub readonly numerator: Integer, pub readonly denominator: Nat }
  where not denominator.is_zero()

pub Rational is Equal

pub Rational is Shown {
  fn text(self) -> Text {
    if is_one(@denominator) { "{@numerator}" } else { "{@numerator}/{@denominator}" }
  }
}

// Returns none if the denominator is zero.
pub fn Rational.of(numerator: Int, denominator: Int) -> Rational? {
  Rational.of_integers(Integer.from_int(numerator), Integer.from_int(denominator))
}

// Returns none if the denominator is zero.
pub fn Rational.of_integers(numerator: Integer, denominator: Integer) -> Rational? {
  if denominator.is_zero() { return none }
  lowest_terms(
    if denominator.negative { numerator.neg() } else { numerator },
    denominator.magnitude,
  )
}

fn lowest_terms(take numerator: Integer, take denominator: Nat) -> Rational {
  // Counting problems stay among whole numbers, and needn't pay for a gcd.
  if is_one(denominator) { return Rational { numerator, denominator } }

  common = numerator.magnitude.gcd(denominator)
  magnitude = quotient(numerator.magnitude, common)
  reduced = quotient(denominator, common)
  if reduced.is_zero() {
    panic("a denominator is a multiple of its gcd with the numerator")
  }

  Rational {
    numerator: Integer.from_sign_and_magnitude(numerator.negative, magnitude),
    denominator: reduced,
  }
}

fn is_one(n: Nat) -> Bool { n.limbs == [1] }

fn quotient(n: Nat, common: Nat) -> Nat {
  (n.div_rem(common) else panic("a denominator's divisor isn't zero")).quotient
}

fn times(n: Integer, factor: Nat) -> Integer {
  Integer.from_sign_and_magnitude(n.negative, n.magnitude.mul(factor))
}

pub data Rationals {}

pub Rationals is Field {
  Value = Rational

  fn zero(self) -> Rational { @from_int(0) }
  fn one(self) -> Rational { @from_int(1) }
  fn is_zero(self, a: Rational) -> Bool { a.numerator.is_zero() }

  fn from_int(self, n: Int) -> Rational {
    Rational { numerator: Integer.from_int(n), denominator: Nat.from_u64(1) }
  }

  fn add(self, a: Rational, b: Rational) -> Rational {
    if a.denominator == b.denominator {
      return lowest_terms(a.numerator.add(b.numerator), a.denominator)
    }

    numerator = times(a.numerator, b.denominator).add(times(b.numerator, a.denominator))
    lowest_terms(numerator, a.denominator.mul(b.denominator))
  }

  fn negate(self, a: Rational) -> Rational {
    Rational { numerator: a.numerator.neg(), denominator: a.denominator }
  }

  fn multiply(self, a: Rational, b: Rational) -> Rational {
    lowest_terms(a.numerator.mul(b.numerator), a.denominator.mul(b.denominator))
  }

  fn invert(self, a: Rational) -> Rational {
    if a.numerator.is_zero() { panic("zero has no inverse") }

    Rational {
      numerator: Integer.from_sign_and_magnitude(a.numerator.negative, a.denominator),
      denominator: a.numerator.magnitude,
    }
  }
}
