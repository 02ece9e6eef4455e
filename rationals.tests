fn shown(numerator: Int, denominator: Int) -> Text? { "{try Rational.of(numerator, denominator)}" }

test shown {
  6, 4                => "3/2"
  6, -4               => "-3/2"
  -6, -3              => "2"
  0, -5               => "0"
  Int.min_value(), -1 => "9223372036854775808"
  1, 0                => none
}

test "fractions follow the schoolbook rules" (a: i16, b: i16, c: i16, d: i16) {
  field = Rationals {}
  x = Rational.of(a, b) else return
  y = Rational.of(c, d) else return
  expect field.add(x, y) == Rational.of(Int(a) * d + Int(c) * b, Int(b) * d)
  expect field.multiply(x, y) == Rational.of(Int(a) * c, Int(b) * d)
  expect field.add(x, field.negate(x)) == field.zero()
  expect field.is_zero(x) == (a == 0)
  expect a == 0 or field.invert(x) == Rational.of(b, a)
}

test "fractions can outgrow an Int" {
  field = Rationals {}
  large = field.from_int(1 << 62)
  square = field.multiply(large, large)
  expect "{field.invert(square)}" == "1/21267647932558653966460912964485513216"
  expect field.multiply(field.invert(square), square) == field.one()
}
