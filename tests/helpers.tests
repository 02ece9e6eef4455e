import series { Series, Workspace }
import ../fields { Field }
import ../rationals { Rational, Rationals }

pub fn exact_workspace() -> Workspace<Rationals> { Workspace.new(Rationals {}) }

pub fn fraction(numerator: Int, denominator: Int) -> Rational {
  Rational.of(numerator, denominator) else panic("the denominator isn't zero")
}

// Returns a series' first coefficients, with a space between each two.
pub fn shown<F: Field of Shown>(edit space: Workspace<F>, series: Series, count: Size) -> Text {
  space.coefficients(series, count).map(value => "{value}").join(" ")
}

// The tolerance is relative, so a zero has to be exact.
pub fn is_close(found: F64, right: F64, tolerance: F64) -> Bool {
  (found - right).abs() <= tolerance * right.abs()
}
