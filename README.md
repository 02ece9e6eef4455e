# series
Lazy formal power series over any field, as a Stet package. You build series in a workspace, which works out each coefficient when it's first needed and remembers it. A series can be named before it's defined, so it can refer to itself.

Add it to your program with `stet add PATH/TO/series local/series`. This one counts binary trees, by T = 1 + xT²:

```stet
import local/series { Workspace }
import local/series/rationals { Rationals }

fn main() {
  var space = Workspace.new(Rationals {})
  t = space.declare("T")
  space.define(t, space.sum(space.one(), space.product(space.x(), space.product(t, t))))
  Console.print("{space.coefficients(t, 8)}")  // [1, 1, 2, 5, 14, 42, 132, 429]
}
```

demo/main.stet also counts labeled trees, finds the Bernoulli numbers, models a queue with floats, reverts a series and catches an error. Run it with `stet run demo/main.stet`.

## The workspace
| Call | What it gives | Arithmetic for n terms |
|-|-|-|
| `polynomial(values)`, `int_polynomial(ints)` | A polynomial, constant term first | |
| `constant(value)`, `one()`, `x()` | The usual small ones | |
| `sum(a, b)`, `difference(a, b)`, `negation(a)` | a + b, a − b, −a | n |
| `product(a, b)` | a·b | n², or n·d with a factor of degree d |
| `reciprocal(a)` | 1/a | n², or n·d if a has degree d |
| `quotient(a, b)` | a/b, [cancelling the zeros](#quotients) that b starts with | n², or n·d if b has degree d |
| `composition(outer, inner)` | outer(inner(x)) | n³, with n² values kept |
| `reversion(a)` | The r for which a(r(x)) = x | n³, with n² values kept |
| `derivative(a)` | a′. Coefficient n needs a up to n + 1 | n |
| `integral(a)` | ∫a, which starts with zero. Coefficient n needs a up to n − 1 | n |
| `exponential(a)` | exp(a), where a starts with zero | n², or n·d if a has degree d |
| `logarithm(a)` | log(a), where a starts with exactly one | n², or n·d if a has degree d |
| `power(a, c)` | exp(c·log a), for any value c of the field, where a starts with exactly one | n², or n·d if a has degree d. A [whole power with floats](#what-to-trust-with-floats) takes up to n²·log c, with n·log c values kept |
| `declare(name)`, `define(series, body)` | A series to use now, and define once | |
| `coefficient(series, index)` | One coefficient, after all the earlier ones | |
| `coefficients(series, count)` | The first `count` of them | |
| `known_count(series)` | How many are known already | |

A `Series` is a small handle. **Use it only with the workspace that made it.** Another workspace would panic, or take it for one of its own and give a wrong answer with no error.

Modulo a prime, 10,000 terms of T take about 0.3 s, and 1,000 terms of a dense composition or reversion about 1 s. 10,000 terms of a dense exponential or logarithm take about 0.7 s, and of a power twice that. A million terms of any of those take under 1 s for a cubic.

### Times with rationals
Fractions grow as a series goes on, so each operation costs more than the last. It's quick to multiply a long fraction by a short one, or to add a short one to it. A series that needs no more than that takes four or five times as long for twice the terms. But adding or multiplying two long fractions takes a long gcd, so any other series is slower, and above all a dense one. Whole numbers need no gcd.

| Series | Terms | Time | Time for twice as many |
|-|-|-|-|
| The reciprocal of 1000 − 999x | 10,000 | 0.2 s | 0.8 s |
| 1 + x to the power 1/2 | 20,000 | 0.3 s | 1.4 s |
| −log(1 − x)/(1 − x), as a quotient | 30,000 | 0.4 s | 2 s |
| exp(−x)/(1 − x), which adds two long fractions for each term | 5,000 | 4 s | 40 s |
| T = 1 + xT², which is dense but whole | 2,000 | 0.6 s | 11 s |
| The Bernoulli numbers, x/(exp(x) − 1), which is dense | 800 | 3 s | 45 s |

So a dense series of fractions takes minutes for a few thousand terms. If residues will do, work modulo a prime.

## Quotients
If b starts with exactly k zeros, `quotient(a, b)` cancels x^k from both and divides what's left. It finds k itself, so the zeros can be computed ones. Coefficient n of x/(exp(x) − 1) is the nth Bernoulli number, divided by n!:

```stet
var space = Workspace.new(Rationals {}), factorial = 1
x = space.x()
bernoulli = space.quotient(x, space.difference(space.exponential(x), space.one()))
for n, value in space.coefficients(bernoulli, 7) {  // 1, -1/2, 1/12, 0, -1/720, 0, 1/30240
  number = space.field.multiply(value, space.field.from_int(factorial))
  Console.print("B{n} = {number}")  // 1, -1/2, 1/6, 0, -1/30, 0, 1/42
  factorial *= n + 1
}
```

- **a has to start with at least as many zeros as b.** Otherwise, as in 1/x or 1/0, every coefficient fails with `:not_a_power_series`.
- **At most 100 zeros are cancelled,** since no search could tell that a series is all zeros. If a and b both start with more, as in 0/0, every coefficient fails with `:too_many_zeros`.
- **Coefficient n needs both a and b up to n + k,** and no further. So F = 1 + x + x²·((F·F − 1)/x) works. But a quotient needs b from the start, so A = x/(1 − A) is circular as a quotient. Write it as x times the reciprocal of 1 − A.
- **With floats, it's as accurate as long division,** and only an exact 0 is cancelled. See [what to trust](#what-to-trust-with-floats).

Modulo a prime, 10,000 terms with a dense divisor take about 0.2 s, and a million with a cubic one under 1 s. Each coefficient takes one division.

## Exponentials, logarithms and powers
Labeled trees satisfy T = x·exp(T). Coefficient n is the number with n nodes, divided by n!.

```stet
var space = Workspace.new(Rationals {})
t = space.declare("T")
space.define(t, space.product(space.x(), space.exponential(t)))
Console.print("{space.coefficients(t, 7)}")  // [0, 1, 1, 3/2, 8/3, 125/24, 54/5]
```

Poisson arrivals are exp(λ(x − 1)). That operand starts with −λ, so it's refused, since a field needn't have e^−λ. Work that constant out yourself, and write e^−λ·exp(λx):

```stet
rate = 2.0
var space = Workspace.new(Floats {})
growth = space.exponential(space.polynomial([0.0, rate]))
arrivals = space.product(space.constant((-rate).exp()), growth)
Console.print(space.coefficient(arrivals, 3).to_fixed(4))  // 0.1804
```

With floats, see [what to trust](#what-to-trust-with-floats). Take a constant out of a logarithm or a power in the same way: √(4 + x) is 2·√(1 + x/4).

**Modulo a prime p, an integral, an exponential, a logarithm or a power has only coefficients 0 to p − 1.** Coefficient p would be divided by p, so it and all later ones fail with `:zero_index`, even for ∫1 or (1 + x)². Choose a prime above the last index that you need, or write a whole power as a product. A derivative has no such limit.

## What to trust with floats
**You can trust just these,** and only as far as their operands are right.
- **A power whose exponent c is a whole number from 0 to a billion** is multiplied out by repeated squaring, so it's as accurate as the products written out. 10,000 terms of a dense series to the power of a billion take about 4 s.
  - If the operand has no negative coefficient, the power has none. Each of its first thousand is then right to a relative 1e-9, unless a value overflows or underflows. With mixed signs, terms can cancel and lose digits, as in any product.
  - For a polynomial of degree d, it's exactly zero past coefficient c·d, whatever the signs are.
- **A quotient that comes out even** is exact, in two cases. Any other is as accurate as long division in floats, which can be far off.
  - If a has finite coefficients and a/a exists, it's exactly 1, 0, 0, ….
  - If a is b times q, all three have whole coefficients, and no sum or product along the way passes 2^53 in size, a/b is exactly q wherever it exists.

**Anything else can be ruined by rounding, overflow or underflow, with no error.** That includes a logarithm, an exponential, a composition, a reversion, a reciprocal, and any other power or quotient. Rounding errors can grow faster than the true coefficients, even where the operands are small whole numbers.

| Series | Coefficient | With floats | True value |
|-|-|-|-|
| log((1 + x)^100) | 20 | 1.5e11 | −5 |
| exp(50·log(1 + 6x + 3x²)) | 70 | 8.9e51 | 5.8e47 |
| exp(20x) to the power 1/2 | 30 | −8.6 | 0.00377 |
| x/(1 − x) composed with x/(1 + x) | 70 | −817 | 0 |
| The reversion of x/(1 − x) | 100 | 1.1e12 | −1 |
| The reversion of 1e200·x + 1e300·x² | 2 | 0 | −1e-300 |

- **Overflow gives infinity or NaN.** exp(λx) overflows once λ is much over 700. Taking the constant out of a power makes it likelier: (0.1 + 0.6x + 0.3x²)^c has only probabilities, but (1 + 6x + 3x²)^c overflows from c = 310. Then leave the constant in, and square the series repeatedly with `product`.
- **Only an exact 0 is a zero.** If a divisor starts with 0.1 + 0.2 − 0.3, that rounding error is divided by, which gives huge numbers.

**To check an answer, build the same series with `Rationals`, and compare.** Give its inputs as the fractions that you mean, such as `Rational.of(1, 10)` for 0.1. Check the coefficient that you need, since the earlier ones can be right when it isn't. That [may be slow](#times-with-rationals), but an answer that looks plausible shows nothing.

```stet
import local/series { Workspace }
import local/series/fields { Field, Floats }
import local/series/rationals { Rationals }

fn answer<F: Field>(take field: F) -> F.Value {
  var space = Workspace.new(field)
  power = space.power(space.int_polynomial([1, 1]), space.field.from_int(100))
  space.coefficient(space.logarithm(power), 20)
}

fn main() {
  exact = answer(Rationals {})
  right = exact.numerator.divide_to_float(exact.denominator.to_integer()) else panic("too large")
  Console.print("{answer(Floats {})} should be {right}")  // 152299241472 should be -5
}
```

## Errors
Building a series never fails. Asking for a coefficient fails with a `Problem`, which has the series at fault and one of these reasons:

| Reason | Meaning |
|-|-|
| `:circular` | A coefficient needs its own value, as in S = 1 + S, or a later one of its own series, as in S = S′ |
| `:undefined` | A declared series is needed, and has no definition yet |
| `:zero_constant_term` | A reciprocal's operand starts with zero |
| `:nonzero_constant_term` | The operand of a reversion or an exponential, or a composition's inner series, doesn't start with zero |
| `:zero_linear_term` | A reversion's operand has no term in x. This is reported from coefficient 1 on |
| `:zero_index` | Coefficient n of an integral, an exponential, a logarithm or a power is divided by n, which is zero in this field |
| `:constant_term_not_one` | The operand of a logarithm or a power doesn't start with exactly one, whatever the exponent is |
| `:not_a_power_series` | A quotient's dividend starts with fewer zeros than its divisor |
| `:too_many_zeros` | A quotient's dividend and divisor both start with over 100 zeros |

Zero times anything is zero, so a factor that starts with k zeros delays the demand on the other by k coefficients. It can be on either side, and its zeros can be computed ones. It delays a fault too: coefficient 0 of x·(1/x) is 0, and coefficient 1 is the error. A factor that's all zeros hides the fault for good, so to find out whether a reciprocal or a quotient exists, ask for its own coefficient 0, and for a reversion its coefficient 1.

Equations are unfolded, and not solved. A = x + A² is circular, since its constant term needs itself (and could be 0 or 1). Write it as A = x/(1 − A), with a reciprocal and not a quotient. Write a differential equation with an integral, which delays demand by one as x does: Y′ = 1 + Y² is Y = ∫(1 + Y²). A derivative looks one coefficient ahead, so F = 1 + x²·F′ works, but F = 1 + x·F′ is circular from coefficient 1.

## Fields
`rationals` has `Rationals {}`, for exact fractions of any size. `fields` has `Floats {}`, which [can be far off](#what-to-trust-with-floats), and `Residues.new(prime)` for the integers modulo a prime that fits in a u32. For any other field, give a type the `Field` trait:

```stet
import local/series { Workspace }
import local/series/fields { Field }

data Bits {}

Bits is Field {
  Value = Bool

  fn zero(self) -> Bool { false }
  fn one(self) -> Bool { true }
  fn is_zero(self, a: Bool) -> Bool { not a }
  fn add(self, a: Bool, b: Bool) -> Bool { a != b }
  fn negate(self, a: Bool) -> Bool { a }
  fn multiply(self, a: Bool, b: Bool) -> Bool { a and b }
  fn invert(self, a: Bool) -> Bool { a }
}

fn main() {
  var space = Workspace.new(Bits {})
  odd_fibonacci = space.reciprocal(space.int_polynomial([1, -1, -1]))
  Console.print("{space.coefficients(odd_fibonacci, 4)}")  // [true, true, false, true]
}
```

A derivative, an integral, an exponential, a logarithm or a power calls the field's `from_int` once for each coefficient. If a field doesn't have its own, that takes about log n additions.

A workspace modulo a prime reduces any `Residue` that another prime made. If your field can also be given a value that isn't in its usual form, give it `in_own_form`, which a workspace calls on each value that you pass in.

If your field rounds, give it two more members, as `Floats` has.
- `divide_by_nonzero` divides one value by another. Without it, a workspace multiplies by the inverse, which rounds twice, so a/a may not be 1.
- With `exponent_as_count`, its whole powers are multiplied out. Without that, rounding errors can swamp any of its powers.

## What's proved
The proofs are for any field whose members have no effects and always return, and whose `is_zero` is true of its `zero`. proved.stet has the results that span several calls.

A coefficient is *known* once it has been given or worked out, as `known_count` reports. So a rule about operands that are known doesn't cover a request that has to work them out first. For that request, the rules under "Errors" still say when it may fail.

**Values**
- Each call builds the series that it names, from the operands that it's given, or from its values as `in_own_form` returns them. `declare` always makes a new series. A power that's multiplied out has as many factors as `exponent_as_count` says.
- Modulo a prime, each value of a `polynomial` reads back as its remainder, whichever prime made it. That the series which are built from it have reduced coefficients too is only tested.
- Every known coefficient was given, or is exactly what its formula in engine/specs/formulas.stet gives, down to a float's last bit. A coefficient that isn't known is never taken for a zero. Beyond the identities below, it's only tested that those are the right formulas.
- No call loses or changes a coefficient that's known, or replaces a definition, and a declared series stays undefined until it's passed to `define`. Asking for a known coefficient again succeeds with the same value, and leaves the workspace as it was.
- If two copies of a workspace get different requests, and both then find a coefficient, they find the same value.
- With floats and a whole exponent c from 0 to a billion, a power has no negative coefficient unless its operand has one, though it can overflow. If the operand is a `polynomial` of d + 1 values, each coefficient that's found past c·d is exactly zero. Nothing else is proved about how accurate floats are.

**Identities, with exact arithmetic**

"Exact" means the laws in engine/theorems/laws.stet. They're proved for `Residues`, with any prime. For `Rationals` they're only tested, so there the identities rest on those tests.

| Each coefficient that's found of | Equals that of | Coefficient n is sure to be found if |
|-|-|-|
| a times 1/a, in either order, if 1/a has a coefficient 0 | 1 | a is known up to n, and doesn't start with zero |
| a/b times b, in either order, if a/b has a coefficient 0 | a | b starts with exactly k zeros, k is at most 100, a starts with at least k, and both are known up to n + k |
| a(r(x)), where r is the reversion of a | x | a is known up to n, starts with zero, and is known to have a term in x |
| The derivative of ∫a | a | a is known up to n, and none of 1 to n + 1 is zero in the field |
| log(exp(a)) | a | a is known up to n and starts with zero, and none of 1 to n is zero in the field |

**Demand**
- A coefficient is computed only when its operands are suitable and known far enough. For a product, that's exactly when each term has both factors known, or one that's known to be zero. For a quotient whose divisor starts with k zeros, coefficient n needs both operands up to n + k.
- Coefficient n waits for its operands only up to n, apart from the cases below. It's only tested that a request works out no more than it waits for.
  - A derivative waits up to n + 1, and an integral up to n − 1.
  - A quotient waits up to n + k, if its divisor is known to start with k zeros.
  - A product waits for one factor up to n − k, if the other is known to start with k zeros.
  - A composition waits for its outer series up to n/k, if the inner one is known to start with k zeros.
- T = 1 + xT² has every coefficient, in each of the six ways to multiply out xT².

**Errors**
- A request fails only if it's stuck: nothing that it waits for can be computed, and no work on other series would change that.
- The series that's blamed has the fault that's reported. It's the one that was asked for, or one that the request waits for.
- `:circular` blames a declared series that waits for itself. It's only reported if the request waits for no undefined series or unsuitable operand.
- If a is known to start with exactly j zeros, j is at most 100, and b is known to start with more, then every coefficient of a/b fails with `:not_a_power_series`, which blames the quotient.

**No hang or crash**
- Every call on a workspace ends, and doesn't panic, unless it's given a handle from another workspace, a series outgrows 2^56 coefficients, or memory runs out.
- A call that's given a handle whose number isn't in use when the call begins never returns or fails. It panics.
- The first of those leaves out the field's own arithmetic. The `invert` of `Residues` and of `Rationals` panics on zero, but a workspace inverts in just one place and divides in one other, and both are proved never to do so by zero.

`stet add` doesn't try the longer proofs, so it still reports some loops, guards and calls of `panic`. The proofs above cover them, apart from the panics for a foreign handle, for the count of coefficients and in the fields.

## What's only tested
- That the formulas are the ones that mathematics means, beyond the five identities. That includes that a power is exp(c·log a), and that r(a(x)) is x too, if a is suitable. Random systems of equations are compared with a plain model, and long series with a closed form.
- How accurate a whole power is with floats. Random ones are compared with the binomial theorem and with their products written out, and a thousand terms with a closed form.
- How accurate a quotient is with floats. Random ones are compared with long division, to the last bit, and with the exact answer where they come out even.
- That multiplying a power out doesn't change how far its operand is worked out, or which error it gives. Random systems are solved both ways, modulo a prime.
- The arithmetic of `Rationals` and `Floats`, that fractions stay in lowest terms, and each field's `from_int`.
- That the order of requests doesn't change whether one fails, or with which error, and that a request before a definition leaves no trace. The random systems are also built a step at a time, with requests in between.
- The name in a `Problem`.
- That a request only works on what it waits for, so that x·f works out one coefficient fewer of f.
- That no arithmetic is repeated, apart from a quotient's `invert`, and that it grows as the table says. Other tests count all the work, including the search for what to compute next. That grows no faster with the number of terms, grows in step with a definition's depth, and doesn't depend on the rest of the workspace. Nested derivatives and quotients are the exception on depth, since each can need more coefficients than the last. Memory was only measured by hand.
- That with rationals, a series whose next coefficient is the last one times a short fraction, or plus one, takes work in step with the size of its fractions. The times for other series were measured by hand.
- That another program can add the package and be released, with the package's fields and with several of its own.

## What's checked at run time
Each of these panics if it fails.
- That a handle's number is in use in this workspace. A foreign handle whose number is in use isn't noticed.
- That a fraction's denominator isn't zero once it's reduced, which rests on the gcd of `big`.
- That zero isn't inverted, in `Residues` and `Rationals`.
