test "only a prime is accepted as a modulus" {
  accepted = List.filled_by(30, n => u32(n)).filter(n => {
    _ = Residues.new(n) catch _ { return false }
    true
  })

  expect accepted == [2, 3, 5, 7, 11, 13, 17, 19, 23, 29]
  expect Residues.new(65_521 * 65_521) fails NotPrime { .. }
}

test "residues agree with arithmetic on integers" (a: i32, b: i32) {
  prime: u32 = each(2, 7, 4_294_967_291)
  field = Residues.new(prime)
  (x, y) = (field.from_int(a), field.from_int(b))
  expect x.value < prime and (Int(a) - Int(x.value)) % Int(prime) == 0
  expect field.add(x, y) == field.from_int(Int(a) + Int(b))
  expect field.multiply(x, y) == field.from_int(Int(a) * Int(b))
  expect field.is_zero(field.add(x, field.negate(x)))
  expect field.is_zero(x) or field.multiply(x, field.invert(x)) == field.one()
}

test "a residue that another prime made is taken for its remainder" {
  (small, large) = (Residues.new(5), Residues.new(11))
  expect small.is_zero(large.from_int(10))
  expect small.invert(large.from_int(7)) == small.from_int(3)
}

test "every nonzero residue has its inverse" {
  field = Residues.new(each(2, 3, 5, 101))
  for n in 1..Int(field.prime) {
    a = field.from_int(n)
    expect field.invert(a).value < field.prime and field.multiply(a, field.invert(a)) == field.one()
  }
}

// A field of a user's own, which leaves out from_int.
data Sevens {}

Sevens is Field {
  Value = Int

  fn zero(self) -> Int { 0 }
  fn one(self) -> Int { 1 }
  fn is_zero(self, a: Int) -> Bool { a == 0 }
  fn add(self, a: Int, b: Int) -> Int { (a + b) % 7 }
  fn negate(self, a: Int) -> Int { (7 - a) % 7 }
  fn multiply(self, a: Int, b: Int) -> Int { a * b % 7 }
  fn invert(self, a: Int) -> Int { a.pow(5) % 7 }
}

test "any field has the integers" (n: Int) {
  expect Sevens {}.from_int(n) == n.floor_mod(7)
  expect Sevens {}.from_int(Int.min_value()) == 6
}

test "floats have the usual arithmetic" {
  field = Floats {}
  expect field.add(field.one(), field.multiply(field.from_int(3), field.invert(4.0))) == 1.75
  expect field.negate(2.0) == -2.0
  expect field.is_zero(field.negate(field.zero())) and not field.is_zero(1e-300)
}

test "floats take just the whole exponents from 0 to a billion as counts" {
  field = Floats {}
  for count in [0, 1, 2, 999_999_999, 1_000_000_000] {
    expect field.exponent_as_count(F64(count)) == count
  }

  expect field.exponent_as_count(-0.0) == 0
  for other in [-1.0, -0.5, 1e-300, 2.5, 999_999_999.5, 1e9 + 1.0, F64.infinity(), 0.0 / 0.0] {
    expect field.exponent_as_count(other) is none
  }
}

test "a field takes no exponent as a count unless it says so" {
  expect Sevens {}.exponent_as_count(each(0..7)) is none
}
