#!/bin/sh
# Adds the package to a new program, and releases that. An importer's build checks the package
# again for its own fields, so it can refuse what passes here.
set -eu

package=$PWD
folder=$(mktemp -d)
trap 'rm -rf "$folder"' EXIT
cd "$folder"
stet new . tool empty > /dev/null
stet add "$package" local/series

# The program makes every call, over each of the package's fields and over fields of its own.
cat > src/main.stet <<'END'
import local/series { Workspace }
import local/series/fields { Field, Floats, Residues }
import local/series/rationals { Rationals }

// The field of two elements, whatever they're written as.
data Bits<V: Owned + Copy + Equal> { off: V, on: V }

Bits<V: Owned + Copy + Equal> is Field {
  Value = V

  fn zero(self) -> V { @off }
  fn one(self) -> V { @on }
  fn is_zero(self, a: V) -> Bool { a == @off }
  fn add(self, a: V, b: V) -> V { if a == b { @off } else { @on } }
  fn negate(self, a: V) -> V { a }
  fn multiply(self, a: V, b: V) -> V { if a == @off { a } else { b } }
  fn invert(self, a: V) -> V { a }
}

// This one uses a port, so no claim can call its arithmetic.
data LoggedBits {}

LoggedBits is Field {
  Value = Bool

  fn zero(self) -> Bool { false }
  fn one(self) -> Bool { true }
  fn is_zero(self, a: Bool) -> Bool { not a }
  fn add(self, a: Bool, b: Bool) -> Bool { a != b }
  fn negate(self, a: Bool) -> Bool { a }
  fn multiply(self, a: Bool, b: Bool) -> Bool { a and b }

  fn invert(self, a: Bool) -> Bool {
    Log.line("inverting")
    a
  }
}

// A member of Field with the same name as one of these would stop this field from building.
fn LoggedBits.divide(self, a: Bool, _b: Bool) -> Bool { a }
fn LoggedBits.reduce(self, a: Bool) -> Bool { a }
fn LoggedBits.normalize(self, a: Bool) -> Bool { a }

data Pair { re: F64, im: F64 }
data Mismatch { field: Text }

// Finds the Catalan numbers as 1/(1 - r), where r is the reversion of x - x², and by T = 1 + xT².
fn count_trees<F: Field>(name: Str, take field: F) {
  var space = Workspace.new(field)
  (one, x, t) = (space.one(), space.x(), space.declare("T"))
  space.define(t, space.sum(one, space.product(x, space.product(t, t))))
  ones = space.reciprocal(space.difference(space.constant(space.field.one()), x))
  u = space.composition(ones, space.reversion(space.int_polynomial([0, 1, -1])))
  minus_t = space.polynomial(space.coefficients(space.negation(t), 6))
  for n, count in [1, 1, 2, 5, 14, 42] {
    (found, negated) = (space.coefficient(u, n), space.coefficients(minus_t, 6)[n])
    if not space.field.is_zero(space.field.add(found, space.field.from_int(-count)))
        or not space.field.is_zero(space.field.add(found, negated))
        or space.known_count(u) != n + 1 {
      fail Mismatch { field: name }
    }
  }

  // (T - 1)/xT = T
  same = space.quotient(space.difference(t, one), space.product(x, t))
  for value in space.coefficients(space.difference(same, t), 6) {
    if not space.field.is_zero(value) { fail Mismatch { field: name } }
  }

  use_calculus(name, edit space)
}

// Every field has the first two terms of ∫(exp(log((1 + x)^-1)))', which are those of -x.
fn use_calculus<F: Field>(name: Str, edit space: Workspace<F>) {
  inverse = space.power(space.int_polynomial([1, 1]), space.field.from_int(-1))
  minus_x = space.integral(space.derivative(space.exponential(space.logarithm(inverse))))
  for value in space.coefficients(space.sum(minus_x, space.x()), 2) {
    if not space.field.is_zero(value) { fail Mismatch { field: name } }
  }
}

fn main() {
  count_trees("Floats", Floats {})
  count_trees("Residues", Residues.new(11))
  count_trees("Rationals", Rationals {})
  count_trees("logged", LoggedBits {})
  count_trees("Int", Bits<Int> { off: 0, on: 1 })
  count_trees("F32", Bits<F32> { off: 0.0, on: 1.0 })
  count_trees("Text", Bits<Text> { off: "0", on: "1" })
  count_trees("optional", Bits<Int?> { off: none, on: 0 })
  count_trees("tuple", Bits<(Int, Int)> { off: (0, 1), on: (1, 1) })
  count_trees("list", Bits<List<u8>> { off: [], on: [1] })
  count_trees("record", Bits { off: Pair { re: 0.0, im: 0.0 }, on: Pair { re: 1.0, im: 0.0 } })

  var bits = Workspace.new(LoggedBits {})
  _ = bits.field.divide(bits.field.reduce(true), bits.field.normalize(true))
  Console.print("{bits.coefficients(bits.reciprocal(bits.int_polynomial([1, -1, -1])), 4)}")

  var exact = Workspace.new(Rationals {})
  Console.print("{exact.coefficient(exact.reversion(exact.int_polynomial([0, 2, 1])), 4)}")

  var rough = Workspace.new(Floats {})
  Console.print("{rough.coefficient(rough.reciprocal(rough.int_polynomial([2, -1])), 2)}")
  Console.print("{rough.coefficient(rough.power(rough.polynomial([1.0, 3.3, 0.7]), 3.0), 50)}")
}
END

stet release
printed=$(out/main)
test "$printed" = "[true, true, false, true]
-5/128
0.125
0"
