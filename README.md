# series
Lazy formal power series over any field, as a Stet package. You build series in a workspace, which works out each coefficient when it's first needed and remembers it. A series can be named before it's defined, so it can refer to itself.

Add it to your program with `stet add PATH/TO/series local/series`. This one counts binary trees, by T = 1 + xT²:

```stet
import local/series { Workspace }
import local/series/rationals { Rationals }

fn main() {
  var space = Workspace.new(Rationals {})
  t = space.declare("T")
  space.define(t, space.sum(space.one(), space.product(space.x(), space.product(t, t))))
  Console.print("{space.coefficients(t, 8)}")  // [1, 1, 2, 5, 14, 42, 132, 429]
}
```

demo/main.stet also models a queue with floats, reverts a series and catches an error. Run it with `stet run demo/main.stet`.

## The workspace
| Call | What it gives | Arithmetic for n terms |
|-|-|-|
| `polynomial(values)`, `int_polynomial(ints)` | A polynomial, constant term first | |
| `constant(value)`, `one()`, `x()` | The usual small ones | |
| `sum(a, b)`, `difference(a, b)`, `negation(a)` | a + b, a − b, −a | n |
| `product(a, b)` | a·b | n², or n·d with a factor of degree d |
| `reciprocal(a)` | 1/a | n², or n·d if a has degree d |
| `composition(outer, inner)` | outer(inner(x)) | n³, with n² values kept |
| `reversion(a)` | The r for which a(r(x)) = x | n³, with n² values kept |
| `declare(name)`, `define(series, body)` | A series to use now, and define once | |
| `coefficient(series, index)` | One coefficient, after all the earlier ones | |
| `coefficients(series, count)` | The first `count` of them | |
| `known_count(series)` | How many are known already | |

A `Series` is a small handle. Use it only with the workspace that made it: another workspace would panic, or take it for one of its own.

Modulo a prime, 10,000 terms of T take about 0.3 s, and 1,000 terms of a dense composition or reversion about 1 s.

## Errors
Building a series never fails. Asking for a coefficient fails with a `Problem`, which has the series at fault and one of these reasons:

| Reason | Meaning |
|-|-|
| `:circular` | A coefficient needs its own value, as in S = 1 + S |
| `:undefined` | A declared series is needed, and has no definition yet |
| `:zero_constant_term` | A reciprocal's operand starts with zero |
| `:nonzero_constant_term` | A reversion's operand, or a composition's inner series, doesn't start with zero |
| `:zero_linear_term` | A reversion's operand has no term in x. This is reported from coefficient 1 on |

Zero times anything is zero, so a factor that starts with k zeros delays the demand on the other by k coefficients. It can be on either side, and its zeros can be computed ones. It delays a fault too: coefficient 0 of x·(1/x) is 0, and coefficient 1 is the error.

Equations are unfolded, and not solved. A = x + A² is circular, since its constant term needs itself (and could be 0 or 1). Write it as A = x/(1 − A).

## Fields
`rationals` has `Rationals {}`, for exact fractions of any size. `fields` has `Floats {}`, and `Residues.new(prime)` for the integers modulo a prime that fits in a u32. For any other field, give a type the `Field` trait:

```stet
import local/series { Workspace }
import local/series/fields { Field }

data Bits {}

Bits is Field {
  Value = Bool

  fn zero(self) -> Bool { false }
  fn one(self) -> Bool { true }
  fn is_zero(self, a: Bool) -> Bool { not a }
  fn add(self, a: Bool, b: Bool) -> Bool { a != b }
  fn negate(self, a: Bool) -> Bool { a }
  fn multiply(self, a: Bool, b: Bool) -> Bool { a and b }
  fn invert(self, a: Bool) -> Bool { a }
}

fn main() {
  var space = Workspace.new(Bits {})
  odd_fibonacci = space.reciprocal(space.int_polynomial([1, -1, -1]))
  Console.print("{space.coefficients(odd_fibonacci, 4)}")  // [true, true, false, true]
}
```

## What's proved
These are checked for `Residues` or for a sample field, and for calls that return or fail.
- No call loses or changes a coefficient that's known, or replaces a definition.
- Each coefficient that's returned is remembered. Asking for it again, after any other requests, succeeds with the same value and leaves the workspace as it was.
- The rule for a product's demand says to go ahead exactly when each term has both factors known, or one that's known to be zero. It never asks a factor for a coefficient that the other's leading zeros make needless. That the scheduler follows this rule is only tested.

## What's only tested
- That the coefficients are right, including the identities for reciprocals and reversions, and the three fields' arithmetic. Random systems of equations are compared with a plain model, and long series with a closed form.
- That a request ends, and fails just when the model finds no value, with a reason that the model agrees with.
- That the order of first requests changes neither a value, down to a float's last bit, nor an error.
- That no arithmetic is repeated, and that it grows as the table says. The tests count it.

Reading a coefficient that isn't known yet would be a bug in the package. That's checked at run time, and panics.
