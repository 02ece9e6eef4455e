# Reviews

## 2027-01-06, of 31a92f6, which has quotients
**No bug found.** I tried these from a program that imports the package:
- 79,000 random systems with self-reference and every kind of series, over the rationals and six primes from 2 to 4294967291. The first six coefficients of each series, and whether they exist, matched a model written for this review. Values, reasons and blame were the same in four orders of requests, two of them with requests before the definitions.
- Quotients built from a known answer, with 0 to 100 zeros to cancel. Each gave that answer, and worked out both operands to exactly n + k. Also 99, 100 and 101 zeros on either side, 1/0 and 0/0.
- Whole powers with floats, up to a billion, against the binomial theorem. The worst relative error was 1e-13.
- Large inputs. Half a million nested quotients took 0.5 s, and a million terms after 100 cancelled zeros 0.2 s. The 800th Bernoulli number took 13 s, and the same recurrence takes 11 s with Python's fractions.

### For the owner to decide
README.md or NOTES.md names each of these gaps, so I don't count them as bugs. I saw each one, and each could hurt a user. The worst is first.

1. **With floats, a quotient can be far off with no error, even for small whole numbers.** With a = 49 + 490x, a/a should be 1, 0, 0, …, which long division in floats gives exactly. It starts with 0.9999999999999999, and coefficient 30 is −1.2e14. With 48 + 480x it's right. n/n misses 1 for 82 of the whole numbers up to 1,000. README.md only warns of later coefficients, but the first matters too:
   - log((49 + x)/49) fails with `:constant_term_not_one`, and so does a power of that quotient.
   - x/((49x + x²)/(49x) − 1) should be the constant 49. It starts 0, −9.0e15, −1.7e30.
2. **With floats, a zero that's off by rounding isn't cancelled,** as the ticket asks. With b = 0.1 + 0.2 − 0.3 + x, x/b starts 0, 1.8e16, −3.2e32 with no error, and b/x fails with `:not_a_power_series`. Both stand for 1.
3. **With floats, rounding can swamp small coefficients, with no error.** For a queue with fixed service times at a load of 0.5, the length is 0.5(1 − x)K/(K − x), where K = exp(0.5(x − 1)). Coefficient 40 comes out as 8.7e-17, for a true 2.5e-22. Coefficient 30 of exp(20x) to the power 1/2 is −34.5, for a true 0.00377.
4. **A handle from another workspace can give a wrong answer, with no error.** Make the constant 7 in one new workspace, and 9 in another. Asked for the first handle's constant term, the second workspace says 9.
5. **Floats overflow with no error.** Coefficient 372 of (1 + 6x + 3x²)^310 is infinity, as is coefficient 800 of exp(800x).
6. **A zero factor hides a fault.** Coefficient 0 of x·(1/x) is 0, and only coefficient 1 fails. 0·(1/0) gives zeros.
7. **Some series that exist are refused,** each with a clear error: x^101/x^101, coefficient 5 of (1 + x) to the power 2 modulo 5, and x² composed with 1 + x.
8. **A `Residue` from another prime can come back unreduced.** A constant 7 that was made modulo 11 reads back as 7 modulo 5.
