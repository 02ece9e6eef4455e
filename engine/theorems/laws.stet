// What it means for a field's arithmetic to be exact, and the algebra that the identities need.

import ../../fields { Field }
import ../specs/sums { held }

// The laws of a field, for three values. A type may have values that its field never returns, such
// as 2/4, so no law says that a result is identical to an operand. Adding zero tidies such a value.
pub spec fn obeys_laws<F: Field>(field: F, a: F.Value, b: F.Value, c: F.Value) -> Bool {
  (zero, one) = (field.zero(), field.one())
  (sum, product, tidy) = (field.add(a, b), field.multiply(a, b), field.add(a, zero))
  identical(sum, field.add(b, a))
    and identical(field.add(sum, c), field.add(a, field.add(b, c)))
    and identical(field.add(sum, zero), sum)
    and identical(field.add(a, field.negate(a)), zero)
    and identical(product, field.multiply(b, a))
    and identical(field.multiply(product, c), field.multiply(a, field.multiply(b, c)))
    and identical(field.multiply(a, one), tidy)
    and identical(field.multiply(a, field.add(b, c)), field.add(product, field.multiply(a, c)))
    and field.is_zero(a) == identical(tidy, zero)
    and identical(if field.is_zero(a) { product } else { zero }, zero)
    and (field.is_zero(a) or identical(field.multiply(a, field.invert(a)), one))
    and (field.is_zero(b)
      or identical(field.divide_by_nonzero(a, b), field.multiply(a, field.invert(b))))
    and identical(field.add(one, zero), one)
    and not field.is_zero(one)
}

pub spec fn is_exact<F: Field>(field: F) -> Bool {
  opaque
  every a: F.Value, b: F.Value, c: F.Value { obeys_laws(field, a, b, c) }
}

pub proof fn laws<F: Field>(field: F, a: F.Value, b: F.Value, c: F.Value) {
  require is_exact(field)
  claim obeys_laws(field, a, b, c)
}

pub proof fn zero_is_zero<F: Field>(field: F) {
  require is_exact(field)
  claim field.is_zero(field.zero())
    and identical(field.add(field.zero(), field.zero()), field.zero())

  laws(field, field.one(), field.negate(field.one()), field.one())
}

pub proof fn inverse_is_nonzero<F: Field>(field: F, a: F.Value) {
  require is_exact(field), not field.is_zero(a)
  claim not field.is_zero(field.invert(a)) and not field.is_zero(field.one())
  claim identical(field.multiply(a, field.invert(a)), field.one())
  claim identical(field.add(field.one(), field.zero()), field.one())
  claim identical(field.add(field.zero(), field.one()), field.one())
}

// b = -rest/a solves a·b + rest = 0.
pub proof fn solution_cancels<F: Field>(field: F, a: F.Value, rest: F.Value) {
  require is_exact(field), not field.is_zero(a)

  spec b = field.negate(field.multiply(rest, field.invert(a)))
  claim identical(field.add(field.multiply(a, b), rest), field.zero())
  claim if field.is_zero(b) { field.is_zero(rest) }

  (zero, inverse) = (field.zero(), field.invert(a))
  (quotient, term) = (field.multiply(rest, inverse), field.multiply(a, b))
  prove identical(field.multiply(a, quotient), field.add(rest, zero)) by {
    laws(field, a, inverse, a)
    laws(field, rest, inverse, a)
  }

  prove identical(field.add(term, field.multiply(a, quotient)), zero) by {
    laws(field, quotient, b, a)
    laws(field, zero, a, a)
  }

  prove identical(field.add(term, rest), zero)
  laws(field, b, a, a)
}

// Whether two values are the same once they're tidied.
pub spec fn are_equal<F: Field>(field: F, a: F.Value, b: F.Value) -> Bool {
  identical(field.add(a, field.zero()), field.add(b, field.zero()))
}

// Storing a value and reading it back gives an equal one.
pub proof fn held_is_equal<F: Field>(field: F, a: F.Value) {
  require is_exact(field)
  claim are_equal(field, held(field, a) else field.zero(), a)
}

pub proof fn products_are_equal<F: Field>(field: F, factor: F.Value, a: F.Value, b: F.Value) {
  require is_exact(field), are_equal(field, a, b)
  claim are_equal(field, field.multiply(factor, a), field.multiply(factor, b))
  claim are_equal(field, field.multiply(a, factor), field.multiply(b, factor))

  zero = field.zero()
  laws(field, zero, factor, zero)
  laws(field, factor, a, zero)
  laws(field, factor, b, zero)
}

// divisor·(a/divisor) = a
pub proof fn quotient_cancels<F: Field>(field: F, divisor: F.Value, a: F.Value, quotient: F.Value) {
  require is_exact(field), not field.is_zero(divisor)
  require are_equal(field, quotient, field.divide_by_nonzero(a, divisor))
  claim are_equal(field, field.multiply(divisor, quotient), a)

  inverse = field.invert(divisor)
  laws(field, a, divisor, a)
  products_are_equal(field, divisor, quotient, field.multiply(a, inverse))
  laws(field, divisor, inverse, a)
  laws(field, a, inverse, divisor)
  laws(field, a, field.zero(), a)
}

// rest + (-(-a + rest)/divisor)·divisor = a
pub proof fn remainder_cancels<F: Field>(
  field: F,
  divisor: F.Value,
  a: F.Value,
  rest: F.Value,
  overshoot: F.Value,
  quotient: F.Value,
) {
  require is_exact(field), not field.is_zero(divisor)
  require identical(field.add(overshoot, field.zero()), field.add(field.negate(a), rest))
  require are_equal(field, quotient, field.divide_by_nonzero(field.negate(overshoot), divisor))
  claim are_equal(field, field.add(rest, field.multiply(quotient, divisor)), a)

  (zero, left_over, term) =
    (field.zero(), field.negate(overshoot), field.multiply(quotient, divisor))
  prove identical(field.add(rest, term), field.add(rest, left_over)) by {
    quotient_cancels(field, divisor, left_over, quotient)
    laws(field, quotient, divisor, zero)
    laws(field, rest, term, zero)
    laws(field, rest, left_over, zero)
  }

  prove identical(field.add(a, overshoot), field.add(rest, zero)) by {
    laws(field, a, overshoot, zero)
    laws(field, a, field.negate(a), rest)
    laws(field, rest, zero, zero)
  }

  prove identical(field.add(field.add(rest, zero), left_over), field.add(rest, left_over)) by {
    laws(field, rest, zero, left_over)
    laws(field, zero, left_over, zero)
  }

  laws(field, a, overshoot, left_over)
  laws(field, overshoot, zero, zero)
}

// (rest + divisor·a)/divisor - rest/divisor = a
pub proof fn rest_cancels<F: Field>(
  field: F,
  divisor: F.Value,
  a: F.Value,
  rest: F.Value,
  b: F.Value,
) {
  require is_exact(field), not field.is_zero(divisor)

  spec term = field.multiply(divisor, a)
  spec part = field.divide_by_nonzero(rest, divisor)

  require are_equal(field, b, field.divide_by_nonzero(field.add(rest, term), divisor))

  claim are_equal(field, field.add(b, field.negate(part)), a)

  (zero, minus, inverse) = (field.zero(), field.negate(part), field.invert(divisor))
  undone = field.multiply(term, inverse)
  prove identical(undone, field.add(a, zero)) by {
    laws(field, divisor, a, inverse)
    laws(field, a, divisor, inverse)
  }

  prove identical(field.add(b, zero), field.add(undone, part)) by {
    laws(field, rest, divisor, rest)
    laws(field, field.add(rest, term), divisor, rest)
    laws(field, inverse, rest, term)
    laws(field, inverse, term, rest)
    laws(field, inverse, field.add(rest, term), rest)
    laws(field, part, undone, zero)
  }

  prove identical(field.add(b, minus), field.add(field.add(b, zero), minus)) by {
    laws(field, minus, b, zero)
    laws(field, minus, field.add(b, zero), zero)
  }

  laws(field, undone, part, minus)
  laws(field, a, zero, zero)
}
