// The arithmetic that a series' coefficients need, and two fields that are ready to use.

pub module

// A field's values and arithmetic. The field is a value of its own, so that it can hold something
// that's chosen at run time, such as a modulus. Each member has to give the same result whenever
// it's given the same arguments.
pub trait Field: Owned {
  type Value: Owned + Copy

  zero(self) -> Self.Value
  one(self) -> Self.Value
  is_zero(self, a: Self.Value) -> Bool
  add(self, a: Self.Value, b: Self.Value) -> Self.Value
  negate(self, a: Self.Value) -> Self.Value
  multiply(self, a: Self.Value, b: Self.Value) -> Self.Value

  // A workspace never passes this a value for which is_zero is true.
  invert(self, a: Self.Value) -> Self.Value

  // Returns a/b. A field that rounds should have its own, since this one would round twice.
  divide_by_nonzero(self, a: Self.Value, b: Self.Value) -> Self.Value { @multiply(a, @invert(b)) }

  // Returns a value as this field's own arithmetic would write it. A workspace calls this on each
  // value that it's given, since another field with the same type of value may have made it.
  in_own_form(self, take a: Self.Value) -> Self.Value { a }

  // Returns the sum of n ones.
  from_int(self, n: Int) -> Self.Value {
    var total = @zero(), step = if n < 0 { @negate(@one()) } else { @one() }, rest = n
    while rest != 0 {
      if rest % 2 != 0 { total = @add(total, step) }
      step = @add(step, step)
      rest /= 2
    }

    total
  }

  // Returns n to have a power with this exponent worked out as a product of n factors, and then the
  // exponent has to be the sum of n ones. That's for a field that rounds. Any other power comes
  // from a recurrence, which takes less work but can magnify rounding errors without limit.
  exponent_as_count(self, _exponent: Self.Value) -> Size? { none }
}

const max_whole_exponent = 1_000_000_000

// Floating-point numbers. Rounding, overflow or underflow can ruin an answer with no error, so see
// README.md for what to trust. Only an exact 0 counts as zero.
pub data Floats {}

pub Floats is Field {
  Value = F64

  fn zero(self) -> F64 { 0.0 }
  fn one(self) -> F64 { 1.0 }
  fn is_zero(self, a: F64) -> Bool { a == 0.0 }
  fn add(self, a: F64, b: F64) -> F64 { a + b }
  fn negate(self, a: F64) -> F64 { -a }
  fn multiply(self, a: F64, b: F64) -> F64 { a * b }
  fn invert(self, a: F64) -> F64 { 1.0 / a }
  fn divide_by_nonzero(self, a: F64, b: F64) -> F64 { a / b }
  fn from_int(self, n: Int) -> F64 { F64(n) }

  fn exponent_as_count(self, exponent: F64) -> Size? {
    count = try exponent.to_int(0, max_whole_exponent)
    if F64(count) == exponent { count } else { none }
  }
}

// The integers modulo a prime.
pub type Residues { pub readonly prime: u32 } where prime >= 2
  claim every divisor in 2..Int(@prime) { @prime % divisor != 0 }

// A number from 0 up to, but not including, the prime of the Residues that made it.
pub type Residue { pub readonly value: u32 }

pub Residue is Equal

pub Residue is Shown {
  fn text(self) -> Text { "{@value}" }
}

pub data NotPrime { modulus: u32 }

NotPrime is Shown {
  fn text(self) -> LogLine {
    "the integers modulo {@modulus} aren't a field, as it isn't prime"
  }
}

pub fn Residues.new(prime: u32) -> Residues fails NotPrime {
  claim if fails {
    prime < 2 or any divisor in 2..Int(prime) { prime % divisor == 0 }
  }

  if prime < 2 { fail NotPrime { modulus: prime } }
  for divisor in 2..=Int(prime).isqrt() {
    if Int(prime) % divisor == 0 { fail NotPrime { modulus: prime } }
  }

  prove every d in 2..Int(prime) { prime % d != 0 } by {
    has_small_divisor(prime, d, Int(prime).isqrt())
  }

  Residues { prime }
}

fn Residues.reduce(self, n: u64) -> Residue { Residue { value: u32(n % u64(@prime)) } }

pub Residues is Field {
  Value = Residue

  fn zero(self) -> Residue { Residue { value: 0 } }
  fn one(self) -> Residue { Residue { value: 1 } }
  fn is_zero(self, a: Residue) -> Bool { a.value % @prime == 0 }
  fn add(self, a: Residue, b: Residue) -> Residue { @reduce(u64(a.value) + u64(b.value)) }
  fn negate(self, a: Residue) -> Residue { @from_int(-Int(a.value)) }
  fn multiply(self, a: Residue, b: Residue) -> Residue { @reduce(u64(a.value) * u64(b.value)) }
  fn in_own_form(self, take a: Residue) -> Residue { @reduce(u64(a.value)) }
  fn from_int(self, n: Int) -> Residue { Residue { value: u32(n.floor_mod(Int(@prime))) } }

  fn invert(self, a: Residue) -> Residue {
    if @is_zero(a) { panic("zero has no inverse") }
    @inverse(a)
  }
}

// This is Euclid's algorithm. Each remainder is kept with what a is multiplied by to give it.
fn Residues.inverse(self, a: Residue) -> Residue {
  require a.value % @prime != 0
  claim Int(a.value) * result.value % @prime == 1
  claim never panics
  claim terminates

  var large: u32 = @prime, large_factor = @zero()
  var small: u32 = a.value % @prime, small_factor = @one()
  while small > 1 {
    invariant (Int(a.value) * large_factor.value - large) % @prime == 0
    invariant (Int(a.value) * small_factor.value - small) % @prime == 0
    invariant every d in 2..=Int(@prime) { large % d != 0 or small % d != 0 }

    taken = @multiply(Residue { value: large / small }, small_factor)
    next_factor = @add(large_factor, @negate(taken))
    (large, small) = (small, large % small)
    (large_factor, small_factor) = (small_factor, next_factor)
  }

  small_factor
}

proof fn has_small_divisor(n: Int, d: Int, root: Int) {
  require 2 <= d < n, root >= 0, n < (root + 1) * (root + 1)
  claim if n % d == 0 and d > root { 2 <= n / d <= root and n % (n / d) == 0 }
}
