# Reviews

## 2027-01-06, of 31a92f6, which has quotients
**No bug found.** I tried these from a program that imports the package:
- 79,000 random systems with self-reference and every kind of series, over the rationals and six primes from 2 to 4294967291. The first six coefficients of each series, and whether they exist, matched a model written for this review. Values, reasons and blame were the same in four orders of requests, two of them with requests before the definitions.
- Quotients built from a known answer, with 0 to 100 zeros to cancel. Each gave that answer, and worked out both operands to exactly n + k. Also 99, 100 and 101 zeros on either side, 1/0 and 0/0.
- Whole powers with floats, up to a billion, against the binomial theorem. The worst relative error was 1e-13.
- Large inputs. Half a million nested quotients took 0.5 s, and a million terms after 100 cancelled zeros 0.2 s. The 800th Bernoulli number took 13 s, and the same recurrence takes 11 s with Python's fractions.

### For the owner to decide
README.md or NOTES.md names each of these gaps, so I don't count them as bugs. I saw each one, and each could hurt a user. The worst is first.

1. **With floats, a quotient can be far off with no error, even for small whole numbers.** With a = 49 + 490x, a/a should be 1, 0, 0, …, which long division in floats gives exactly. It starts with 0.9999999999999999, and coefficient 30 is −1.2e14. With 48 + 480x it's right. n/n misses 1 for 82 of the whole numbers up to 1,000. README.md only warns of later coefficients, but the first matters too:
   - log((49 + x)/49) fails with `:constant_term_not_one`, and so does a power of that quotient.
   - x/((49x + x²)/(49x) − 1) should be the constant 49. It starts 0, −9.0e15, −1.7e30.
2. **With floats, a zero that's off by rounding isn't cancelled,** as the ticket asks. With b = 0.1 + 0.2 − 0.3 + x, x/b starts 0, 1.8e16, −3.2e32 with no error, and b/x fails with `:not_a_power_series`. Both stand for 1.
3. **With floats, rounding can swamp small coefficients, with no error.** For a queue with fixed service times at a load of 0.5, the length is 0.5(1 − x)K/(K − x), where K = exp(0.5(x − 1)). Coefficient 40 comes out as 8.7e-17, for a true 2.5e-22. Coefficient 30 of exp(20x) to the power 1/2 is −34.5, for a true 0.00377.
4. **A handle from another workspace can give a wrong answer, with no error.** Make the constant 7 in one new workspace, and 9 in another. Asked for the first handle's constant term, the second workspace says 9.
5. **Floats overflow with no error.** Coefficient 372 of (1 + 6x + 3x²)^310 is infinity, as is coefficient 800 of exp(800x).
6. **A zero factor hides a fault.** Coefficient 0 of x·(1/x) is 0, and only coefficient 1 fails. 0·(1/0) gives zeros.
7. **Some series that exist are refused,** each with a clear error: x^101/x^101, coefficient 5 of (1 + x) to the power 2 modulo 5, and x² composed with 1 + x.
8. **A `Residue` from another prime can come back unreduced.** A constant 7 that was made modulo 11 reads back as 7 modulo 5.

## 2027-01-06, of 690e5b2, looking where the last review didn't
**One bug, of speed.** I found no wrong answer with exact arithmetic. I tried these from a program that imports the package:
- `Rationals` alone: 29,863 results on fractions of thousands of digits, with awkward bit patterns and common factors. All matched Python's fractions. Then long exact runs, where the bug is.
- 4,200 identities on random series, to 150 terms modulo four primes and to 30 with fractions, with requests in a random order. They included the chain rule, associativity of composition, a reversion against two self-referential definitions of it, and the laws of logarithms and powers. All held.
- Large systems, for time only: about 8,000 of 1,500 equations each, and random walks on up to 80 states written as full matrices. I asked directly, and through derivatives and quotients. None took over 0.3 s.
- Logarithms, exponentials, compositions and reversions with floats, against the exact answers.
- Two copies of a workspace that define one name differently, defining twice, an error's text, the smallest Int, and moduli at both ends of a u32, including a prime's square.

### Bug: with `Rationals`, a long run of a simple series takes minutes, where under a second would do
Each input is one call of `coefficient` in a new workspace, in a release build. The first is the harmonic number 1 + 1/2 + … + 1/50,000:

```stet
var space = Workspace.new(Rationals {})
less = space.int_polynomial([1, -1])
harmonic = space.quotient(space.negation(space.logarithm(less)), less)
value = space.coefficient(harmonic, 50_000)
```

| Series | Coefficient | The package | A loop |
|-|-|-|-|
| −log(1 − x)/(1 − x) | 50,000 | 350 s | 0.7 s |
| 1 + x to the power 1/2 | 20,000 | 149 s | 0.2 s |
| The reciprocal of 1000 − 999x, a queue's length at a load of 0.999 | 10,000 | 128 s | 0.2 s |

**What's right.** Each should take seconds at most. The loop ran in the same program, with the same `big` library. It worked out every earlier coefficient in lowest terms too, and ended with the same fraction. At the second and third rows' sizes, Python's fractions also take under a second. README.md gives n·d arithmetic for these series, with d = 1, recommends `Rationals` where floats can't be trusted, and doesn't warn of their speed.

**What the program did.** The values are right, but twice the terms take about seven times as long, where the loop takes four. For 2,500, 5,000 and 10,000 terms of the queue, the package took 2.3, 17 and 128 s, and the loop 0.012, 0.055 and 0.21 s.

### For the owner to decide
This adds to the eight gaps above.

9. **With floats, a logarithm, an exponential, a composition or a reversion can be far off too, with no error.** README.md says that their accuracy isn't proved, but it only warns of rounding in powers, reciprocals and quotients, so a reader could take these four for safe.
   - Coefficient 20 of log((1 + x)^100) is −2.7e10, for a true −5.
   - The reversion of x/(1 − x) should go 0, 1, −1, 1, −1 and so on, and floats hold that operand exactly. Coefficient 59 is 0, and coefficient 100 is 1.1e12.
   - x/(1 − x) composed with x/(1 + x) should be x. Coefficient 70 is −817.
   - Coefficient 70 of exp(50·log(1 + 6x + 3x²)) is −1.1e52, for a true 5.8e47.

   I don't count it as a bug, since floats may leave no right answer. With exact arithmetic, changing the operand by no more than a float's rounding moved the first answer to 3.3e8, and the reversion's coefficient 100 to −2.2e13.
