#!/bin/sh
# Adds the package to a new program, and releases that. An importer's build checks the package
# again for its own fields, so it can refuse what passes here.
set -eu

package=$PWD
folder=$(mktemp -d)
trap 'rm -rf "$folder"' EXIT
cd "$folder"
stet new . tool empty > /dev/null
stet add "$package" local/series

# Its field uses a port, so no claim can call that field's arithmetic.
cat > src/main.stet <<'END'
import local/series { Workspace }
import local/series/fields { Field, Floats }
import local/series/rationals { Rationals }

data Bits {}

Bits is Field {
  Value = Bool

  fn zero(self) -> Bool { false }
  fn one(self) -> Bool { true }
  fn is_zero(self, a: Bool) -> Bool { not a }
  fn add(self, a: Bool, b: Bool) -> Bool { a != b }
  fn negate(self, a: Bool) -> Bool { a }
  fn multiply(self, a: Bool, b: Bool) -> Bool { a and b }

  fn invert(self, a: Bool) -> Bool {
    Log.line("inverting")
    a
  }
}

fn main() {
  var bits = Workspace.new(Bits {})
  Console.print("{bits.coefficients(bits.reciprocal(bits.int_polynomial([1, -1, -1])), 4)}")

  var exact = Workspace.new(Rationals {})
  Console.print("{exact.coefficient(exact.reversion(exact.int_polynomial([0, 2, 1])), 4)}")

  var rough = Workspace.new(Floats {})
  Console.print("{rough.coefficient(rough.reciprocal(rough.int_polynomial([2, -1])), 2)}")
}
END

stet release
test "$(out/main)" = "[true, true, false, true]
-5/128
0.125"
