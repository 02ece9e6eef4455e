# series
This Stet package computes with formal power series, such as the generating functions that count trees or give a queue's probabilities. You write down a series' equation, which may refer to the series itself, and then ask for any coefficient. Each one is worked out when it's first needed, and remembered. Coefficients can be exact fractions, integers modulo a prime, floats, or the values of a field of your own.

**Two mistakes can give a wrong answer with no error.**
- **Floats can be far off,** even for small inputs. Read [what to trust with floats](#what-to-trust-with-floats) before you use them.
- **A `Series` is only a handle, so use it only with the workspace that made it.** Another workspace would panic, or take it for one of its own.

## Getting started
Add the package to your program with `stet add PATH/TO/series local/series`. Make a workspace for a field, build series in it, and ask for their coefficients. If a series refers to itself, `declare` it first, and then `define` it once. This program counts binary trees, by T = 1 + xT²:

```stet
import local/series { Workspace }
import local/series/rationals { Rationals }

fn main() {
  var space = Workspace.new(Rationals {})
  t = space.declare("T")
  space.define(t, space.sum(space.one(), space.product(space.x(), space.product(t, t))))
  Console.print("{space.coefficients(t, 8)}")  // [1, 1, 2, 5, 14, 42, 132, 429]
}
```

`coefficients(t, 8)` gives the first eight, `coefficient(t, 7)` gives that of x⁷, and `known_count(t)` says how many are known already. A series' coefficients are always worked out in order.

For more examples, run `stet run demo/main.stet`. It counts labeled trees, finds the Bernoulli numbers, models a queue with floats and catches an error.

## Building series
| Call | What it gives |
|-|-|
| `polynomial(values)`, `int_polynomial(ints)` | A polynomial, constant term first |
| `constant(value)`, `one()`, `x()` | The usual small ones |
| `sum(a, b)`, `difference(a, b)`, `negation(a)`, `product(a, b)` | a + b, a − b, −a and a·b |
| `reciprocal(a)` | 1/a, where a doesn't start with zero |
| `quotient(a, b)` | a/b, where a starts with at least as many zeros as b |
| `composition(outer, inner)` | outer(inner(x)), where inner starts with zero |
| `reversion(a)` | The r for which a(r(x)) = x, where a starts with zero and has a term in x |
| `derivative(a)`, `integral(a)` | a′, and ∫a, which starts with zero |
| `exponential(a)` | exp(a), where a starts with zero |
| `logarithm(a)` | log(a), where a starts with exactly one |
| `power(a, c)` | exp(c·log a), where a starts with exactly one and c is any value of the field |

If an operand has the wrong constant term, take a constant out yourself. Write Poisson arrivals, exp(λ(x − 1)), as e^−λ·exp(λx), and √(4 + x) as 2·√(1 + x/4).

A quotient finds the k zeros that b starts with, and cancels x^k from both operands, so x/(exp(x) − 1) works. It cancels at most 100, since no search could tell that a series is all zeros.

### Equations that refer to themselves
Equations are unfolded, and not solved, so each coefficient has to follow from earlier ones. A = x + A² is circular, since its constant term needs itself. Write it as x times the reciprocal of 1 − A.
- **A factor that starts with k zeros delays the demand on the other by k coefficients.** It can be on either side, and its zeros can be computed ones.
- **An integral delays demand by one,** so write Y′ = 1 + Y² as Y = ∫(1 + Y²).
- **A derivative looks one coefficient ahead.** F = 1 + x²·F′ works, but F = 1 + x·F′ is circular from coefficient 1.
- **A quotient looks ahead by the zeros that it cancels,** and needs its divisor from the start. F = 1 + x + x²·((F·F − 1)/x) works, but A = x/(1 − A) is circular as a quotient.

## Errors
Building a series never fails. Asking for a coefficient fails with a `Problem`, which has the series at fault and one of these reasons:

| Reason | Meaning |
|-|-|
| `:circular` | A coefficient needs its own value, as in S = 1 + S, or a later one of its own series, as in S = S′ |
| `:undefined` | A declared series is needed, and has no definition yet |
| `:zero_constant_term` | A reciprocal's operand starts with zero |
| `:nonzero_constant_term` | The operand of a reversion or an exponential, or a composition's inner series, doesn't start with zero |
| `:zero_linear_term` | A reversion's operand has no term in x. This is reported from coefficient 1 on |
| `:constant_term_not_one` | The operand of a logarithm or a power doesn't start with exactly one, whatever the exponent is |
| `:zero_index` | Coefficient n of an integral, an exponential, a logarithm or a power is divided by n, which is zero in this field |
| `:not_a_power_series` | A quotient's dividend starts with fewer zeros than its divisor, as in 1/x or 1/0 |
| `:too_many_zeros` | A quotient's dividend and divisor both start with over 100 zeros, as in 0/0 |

A factor's zeros delay a fault in the other factor too. Coefficient 0 of x·(1/x) is 0, coefficient 1 is the error, and 0·(1/x) never fails. So to find out whether a reciprocal or a quotient exists, ask for its own coefficient 0, and for a reversion its coefficient 1.

## Fields
The module `rationals` has `Rationals {}`, for exact fractions of any size. The module `fields` has `Floats {}`, and `Residues.new(prime)` for the integers modulo a prime that fits in a u32. A `Residue` that another prime made is taken for its remainder, and every coefficient comes back reduced.

**Modulo a prime p, an integral, an exponential, a logarithm or a power has only coefficients 0 to p − 1,** even for ∫1 or (1 + x)². Choose a prime above the last index that you need, or write a whole power as a product.

For any other field, give a type the `Field` trait:

```stet
import local/series { Workspace }
import local/series/fields { Field }

data Bits {}

Bits is Field {
  Value = Bool

  fn zero(self) -> Bool { false }
  fn one(self) -> Bool { true }
  fn is_zero(self, a: Bool) -> Bool { not a }
  fn add(self, a: Bool, b: Bool) -> Bool { a != b }
  fn negate(self, a: Bool) -> Bool { a }
  fn multiply(self, a: Bool, b: Bool) -> Bool { a and b }
  fn invert(self, a: Bool) -> Bool { a }
}

fn main() {
  var space = Workspace.new(Bits {})
  odd_fibonacci = space.reciprocal(space.int_polynomial([1, -1, -1]))
  Console.print("{space.coefficients(odd_fibonacci, 4)}")  // [true, true, false, true]
}
```

The trait has four more members, whose defaults you can replace.
- If your field rounds, give it `divide_by_nonzero` and `exponent_as_count`, as `Floats` has. Without the first, a/a may not be 1, and without the second, rounding errors can swamp any power.
- If a value can be written in several forms, give it `in_own_form`, which a workspace calls on each value that you pass in.
- The default `from_int` takes about log n additions. A derivative, an integral, an exponential, a logarithm or a power calls it for each coefficient, so your own may be quicker.

## What to trust with floats
**You can trust just these,** and only as far as their operands are right.
- **A power whose exponent c is a whole number from 0 to a billion** is multiplied out, so it's as accurate as the products written out.
  - If the operand has no negative coefficient, the power has none. Each of its first thousand is then right to a relative 1e-9, unless a value overflows or underflows. With mixed signs, terms can cancel and lose digits.
  - For a polynomial of degree d, it's exactly zero past coefficient c·d, whatever the signs are.
- **A quotient that comes out even** is exact, in two cases. Any other is as accurate as long division in floats, which can be far off.
  - If a has finite coefficients and a/a exists, it's exactly 1, 0, 0, ….
  - If a is b times q, all three have whole coefficients, and no sum or product along the way passes 2^53 in size, a/b is exactly q wherever it exists.

**Anything else can be ruined by rounding, overflow or underflow, with no error.** That includes a logarithm, an exponential, a composition, a reversion, a reciprocal, and any other power or quotient.

| Series | Coefficient | With floats | True value |
|-|-|-|-|
| log((1 + x)^100) | 20 | 1.5e11 | −5 |
| exp(50·log(1 + 6x + 3x²)) | 70 | 8.9e51 | 5.8e47 |
| exp(20x) to the power 1/2 | 30 | −8.6 | 0.00377 |
| x/(1 − x) composed with x/(1 + x) | 70 | −817 | 0 |
| The reversion of x/(1 − x) | 100 | 1.1e12 | −1 |
| The reversion of 1e200·x + 1e300·x² | 2 | 0 | −1e-300 |

- **Overflow gives infinity or NaN.** exp(λx) overflows once λ is much over 700. Taking the constant out of a power makes it likelier: (0.1 + 0.6x + 0.3x²)^c has only probabilities, but (1 + 6x + 3x²)^c overflows from c = 310. Then leave the constant in, and square the series repeatedly with `product`.
- **Only an exact 0 is a zero.** If a divisor starts with 0.1 + 0.2 − 0.3, that rounding error is divided by, which gives huge numbers.

**To check an answer, build the same series with `Rationals`, and compare.** Give its inputs as the fractions that you mean, such as `Rational.of(1, 10)` for 0.1. Check the coefficient that you need, since the earlier ones can be right when it isn't.

```stet
import local/series { Workspace }
import local/series/fields { Field, Floats }
import local/series/rationals { Rationals }

fn answer<F: Field>(take field: F) -> F.Value {
  var space = Workspace.new(field)
  power = space.power(space.int_polynomial([1, 1]), space.field.from_int(100))
  space.coefficient(space.logarithm(power), 20)
}

fn main() {
  (rough, exact) = (answer(Floats {}), answer(Rationals {}))
  Console.print("{rough} should be {exact}")  // 152299241472 should be -5
}
```

## How long it takes
| Series | Arithmetic for n terms | Time for dense operands, modulo a prime |
|-|-|-|
| A sum, a derivative or an integral | n | |
| A product, a reciprocal or a quotient | n² | About 0.3 s for 10,000 terms |
| An exponential or a logarithm | n² | About 0.7 s for 10,000 terms |
| A power | n² | About 1.5 s for 10,000 terms |
| A composition or a reversion | n³, with n² values kept | About 1 s for 1,000 terms |

Each n² falls to n·d if a factor, the divisor or the one operand is a polynomial of degree d. For a cubic, a million terms take under a second.

With floats, a whole power c takes up to n²·log c, and keeps n·log c values. That's about 4 s for 10,000 terms to the power of a billion.

With rationals, fractions grow as a series goes on. A series stays quick if each coefficient is the last one times or plus a short fraction, as in the first three here. Combining two long fractions is slow, so a dense series of fractions takes minutes for a few thousand terms. If residues will do, work modulo a prime.

| Series, with rationals | Terms | Time | Time for twice as many |
|-|-|-|-|
| The reciprocal of 1000 − 999x | 10,000 | 0.2 s | 0.8 s |
| 1 + x to the power 1/2 | 20,000 | 0.3 s | 1.4 s |
| −log(1 − x)/(1 − x) | 30,000 | 0.4 s | 2 s |
| exp(−x)/(1 − x) | 5,000 | 4 s | 40 s |
| T = 1 + xT², which has only whole numbers | 2,000 | 0.6 s | 11 s |
| x/(exp(x) − 1) | 800 | 3 s | 45 s |

## What's proved
The proofs are for any field whose members have no effects and always return, and whose `is_zero` is true of its `zero`. A coefficient is *known* once it has been given or worked out, so a rule about known operands doesn't cover a request that has to work them out first. [engine/README.md](engine/README.md) says where the proofs are.

**Values**
- Each call builds the series that it names, from the operands that it's given, or from its values as `in_own_form` returns them. `declare` always makes a new series, and a power that's multiplied out has as many factors as `exponent_as_count` says.
- Modulo a prime, each value of a `polynomial` reads back as its remainder.
- Every known coefficient was given, or is exactly what its formula in engine/specs/formulas.stet gives, down to a float's last bit.
- No call loses or changes a known coefficient or a definition, and only `define` defines a declared series. Asking for a known coefficient again gives the same value, and changes nothing.
- If two copies of a workspace get different requests, and both then find a coefficient, they find the same value.
- With floats and a whole exponent c from 0 to a billion, a power has no negative coefficient unless its operand has one. If the operand is a `polynomial` of d + 1 values, each coefficient that's found past c·d is exactly zero.

**Identities**

These hold if the field obeys the laws in engine/theorems/laws.stet. That's proved for `Residues`, with any prime, and only tested for `Rationals`.

| Each coefficient that's found of | Equals that of | Coefficient n is sure to be found if |
|-|-|-|
| a times 1/a, in either order, if 1/a has a coefficient 0 | 1 | a is known up to n, and doesn't start with zero |
| a/b times b, in either order, if a/b has a coefficient 0 | a | b starts with exactly k zeros, k is at most 100, a starts with at least k, and both are known up to n + k |
| a(r(x)), where r is the reversion of a | x | a is known up to n, starts with zero, and is known to have a term in x |
| The derivative of ∫a | a | a is known up to n, and none of 1 to n + 1 is zero in the field |
| log(exp(a)) | a | a is known up to n and starts with zero, and none of 1 to n is zero in the field |

**Demand**
- A coefficient is computed only when its operands are suitable and known far enough. One that isn't known is never taken for a zero.
- Coefficient n waits for its operands only up to n, except as follows. An integral waits up to n − 1, and a derivative up to n + 1.
- If one factor is known to start with k zeros, a product waits for the other up to n − k. If its inner series is, a composition waits for the outer one up to n/k. If its divisor is, a quotient waits up to n + k.
- T = 1 + xT² has every coefficient, in each of the six ways to multiply out xT².

**Errors**
- A request fails only if it's stuck: nothing that it waits for can be computed, and no work on other series would change that.
- The series that's blamed has the fault that's reported. It's the one that was asked for, or one that the request waits for.
- `:circular` blames a declared series that waits for itself. It's only reported if the request waits for no undefined series or unsuitable operand.
- If a is known to start with exactly j zeros, j is at most 100, and b is known to start with more, then every coefficient of a/b fails with `:not_a_power_series`, which blames the quotient.

**No hang or crash**
- Every call on a workspace ends without a panic, unless it's given a foreign handle, a series outgrows 2^56 coefficients, or memory runs out. That leaves out the field's own arithmetic, but a field is never asked to invert or divide by zero.
- Every call panics if it's given a handle whose number isn't in use when the call begins. A foreign handle whose number is in use isn't noticed.

`stet add` doesn't try the longer proofs, so it still reports some loops, guards and calls of `panic`. The proofs cover them, apart from the panics above and those in the fields. Those check at run time that zero isn't inverted, and that a fraction's denominator isn't zero once it's reduced.

## What's only tested
- The formulas are the ones that mathematics means, beyond the five identities. For example, a power is exp(c·log a), and r(a(x)) is x too. Random systems of equations are compared with a plain model, and long series with a closed form.
- The order of requests doesn't change whether one fails, or with which error, and a request before a definition leaves no trace. A `Problem` has the right name.
- A request works out no more than it waits for. Multiplying a power out changes neither that nor its errors.
- Whole powers and quotients with floats are as accurate as this page says, beyond the signs and zeros that are proved.
- The arithmetic of `Rationals` and `Floats` is right, and so is each field's `from_int`. Fractions stay in lowest terms, and the series that are built from residues are reduced.
- No arithmetic is repeated, apart from a quotient's `invert`, and it grows as the first table of times says. So does the search for what to compute next, which doesn't depend on the rest of the workspace. It grows in step with a definition's depth, except for nested derivatives and quotients.
- With rationals, if each coefficient is the last one times or plus a short fraction, the work is in step with the fractions' size. The times on this page, and memory, were measured by hand.
- Another program can add the package and be released, with fields of its own too, and the programs on this page print what they show.
