// A prime field whose arithmetic can be counted.

import ../fields { Field, Residue, Residues }

pub port Meter {
  tick()
  reading() -> Int
}

pub data Counter { ticks: Int = 0 }

pub Counter is Meter {
  fn tick(edit self) { @ticks += 1 }
  fn reading(self) -> Int { @ticks }
}

// It ticks the meter for each operation. With `multiplies_out`, all of its powers are multiplied
// out, as the whole powers of floats are, but its answers can be compared exactly with Residues'.
pub data Metered { inner: Residues, multiplies_out: Bool = false }

pub Metered is Field {
  Value = Residue

  fn zero(self) -> Residue { @inner.zero() }
  fn one(self) -> Residue { @inner.one() }
  fn from_int(self, n: Int) -> Residue { @inner.from_int(n) }
  fn is_zero(self, a: Residue) -> Bool { @inner.is_zero(a) }
  fn add(self, a: Residue, b: Residue) -> Residue { ticked(@inner.add(a, b)) }
  fn negate(self, a: Residue) -> Residue { ticked(@inner.negate(a)) }
  fn multiply(self, a: Residue, b: Residue) -> Residue { ticked(@inner.multiply(a, b)) }
  fn invert(self, a: Residue) -> Residue { ticked(@inner.invert(a)) }

  fn exponent_as_count(self, exponent: Residue) -> Size? {
    if @multiplies_out { exponent.value } else { none }
  }
}

fn ticked(value: Residue) -> Residue {
  Meter.tick()
  value
}
