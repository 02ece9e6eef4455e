import ./rationals { Rational }

test "fractions obey the laws that the identities need" (parts: [(i16, i16); 3]) {
  values = parts.filter_map(((numerator, denominator)) => Rational.of(numerator, denominator))
  [a, b, c] = values else return
  rationals_are_exact(a, b, c)
}

test "a polynomial's power ends, even if its coefficients overflow" {
  var space = Workspace.new(Floats {})
  expect not power_of_polynomial(edit space, [1.0, -1e200, 1e200], 5, 10).is_finite()
  expect power_of_polynomial(edit space, [1.0, -1e200, 1e200], 5, 11) == 0.0
}
