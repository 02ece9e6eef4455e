import random

fn shown(numerator: Int, denominator: Int) -> Text? { "{try Rational.of(numerator, denominator)}" }

test shown {
  6, 4                => "3/2"
  6, -4               => "-3/2"
  -6, -3              => "2"
  0, -5               => "0"
  Int.min_value(), -1 => "9223372036854775808"
  1, 0                => none
}

test "fractions follow the schoolbook rules" (a: i16, b: i16, c: i16, d: i16) {
  field = Rationals {}
  x = Rational.of(a, b) else return
  y = Rational.of(c, d) else return
  expect field.add(x, y) == Rational.of(Int(a) * d + Int(c) * b, Int(b) * d)
  expect field.multiply(x, y) == Rational.of(Int(a) * c, Int(b) * d)
  expect field.add(x, field.negate(x)) == field.zero()
  expect field.is_zero(x) == (a == 0)
  expect a == 0 or field.invert(x) == Rational.of(b, a)
}

test "fractions can outgrow an Int" {
  field = Rationals {}
  large = field.from_int(1 << 62)
  square = field.multiply(large, large)
  expect "{field.invert(square)}" == "1/21267647932558653966460912964485513216"
  expect field.multiply(field.invert(square), square) == field.one()
}

// A product of a few factors from a short list, so that two of them usually have some in common.
fn random_product(edit rng: random.Rng) -> Integer {
  factors = [-1, 2, 3, 1 << 40, 1_000_000_007, Int.max_value()]
  var product = Integer.from_int(1)
  for _ in 0..rng.below(8) { product = product.mul_int(factors[rng.below(factors.size)]) }
  product
}

test "long fractions follow the same rules, and end in lowest terms" (seed: u32) {
  var rng = random.new(seed)
  field = Rationals {}
  for _ in 0..20 {
    (a, b) = (random_product(edit rng).add_int(rng.below(2)), random_product(edit rng))
    (c, d) = (random_product(edit rng).add_int(rng.below(2)), random_product(edit rng))
    x = Rational.of_integers(a, b) else panic("no factor is zero")
    y = Rational.of_integers(c, d) else panic("no factor is zero")
    expect field.add(x, y) == Rational.of_integers(a.mul(d).add(c.mul(b)), b.mul(d))
    expect field.multiply(x, y) == Rational.of_integers(a.mul(c), b.mul(d))

    // These cancel all that was brought in.
    expect field.add(field.add(x, y), field.negate(y)) == x
    expect field.add(x, field.negate(x)) == field.zero()
    expect field.multiply(x, field.zero()) == field.zero()
    expect field.is_zero(y) or field.multiply(field.multiply(x, y), field.invert(y)) == x
  }
}
