import ./rationals { Rational }

test "fractions obey the laws that the identities need" (parts: [(i16, i16); 3]) {
  values = parts.filter_map(((numerator, denominator)) => Rational.of(numerator, denominator))
  [a, b, c] = values else return
  rationals_are_exact(a, b, c)
}
