# Notes

## Open questions about the spec
None.

## Rules that must always hold
1. **Values.** Every coefficient is right. With exact arithmetic, a series times its reciprocal is one, and composed with its reversion it's x. As far as the coefficients exist, the derivative of its integral is the series, so is the logarithm of its exponential, and a/b times b is a. Fractions are in lowest terms.
2. **Memory.** Each coefficient is computed once, and never changes afterward.
3. **Order.** The order of requests never changes an answer, or which error is reported.
4. **Ending.** Every request ends, with the right value or a true error, and never divides by zero. It's never a hang, a crash or a made-up number. A coefficient is an error if it needs its own value or a later one of its own series, has an unsuitable operand, or divides by an index that's zero in the field. So that 0/0 ends, a/b is refused with `:too_many_zeros` if both start with over 100 zeros, even for x^101/x^101.
5. **Demand.**
   - Multiplying by x delays demand, on either side, so T = 1 + xT² works however it's bracketed. An integral delays it by one too.
   - A derivative looks one coefficient ahead, and that's no fault in itself. If b starts with exactly k zeros, coefficient n of a/b needs both a and b up to n + k, and no further.
   - An exponential, a logarithm or a power never looks ahead. A power that's multiplied out needs its operand just as far as any other, and fails in the same places, with the same reason and blame.
6. **Work,** for n terms.
   - A product takes quadratic work, and a composition or a reversion at most cubic. A quotient takes quadratic work, or about n·d if its divisor is a polynomial of degree d.
   - A derivative or an integral takes about linear work. An exponential, a logarithm or a power takes quadratic work, or about n·d for a polynomial of degree d. Those five keep a number of values in step with n, except that a power that's multiplied out to c factors may take about n²·log c work and keep n·log c values.
   - With rationals, a long run of a simple series takes a few seconds at most: 10,000 terms of 1/(1000 − 999x), 20,000 of (1 + x)^(1/2), or 30,000 of the harmonic numbers.
7. **Floats.**
   - A power whose exponent c is a whole number from 0 to a billion is as accurate as the products written out. If the operand has no negative coefficient, the power has none, and each of its first thousand is right to a relative 1e-9, unless a value overflows or underflows. For a polynomial of degree d, it's exactly zero past coefficient c·d, whatever the signs are.
   - A quotient is as accurate as long division. If a has finite coefficients and a/a exists, it's exactly 1, 0, 0, …. If a is b times q, all three have whole coefficients, and no sum or product along the way passes 2^53 in size, a/b is exactly q wherever it exists.
8. **Fields.** A user's field needs only `zero`, `one`, `is_zero`, `add`, `negate`, `multiply` and `invert`.

## Other rules
- If a coefficient is an error, so is every later one of its series.
- A failed request spoils nothing. One that failed for want of a definition can succeed once that's given.
- Names are only labels for errors, so two series may have the same one.
- An operand with the wrong constant term is reported from coefficient 0 on. The blame is on the series that was built from it, such as the logarithm.
- A composition's inner series has to start with zero even if the outer one is a polynomial.
- A zero index is an error even if what's to be divided is zero, and it's reported without asking the operand for any more.
- A derivative's coefficient n needs its operand's coefficient n + 1 even where n + 1 is zero in the field.
- A quotient looks for its zeros in both operands at once, an index at a time and the dividend first, and reports the first fault that it meets. So 1/(x·U) isn't a power series, even while U is undefined.
- A zero dividend hides no fault in the divisor, as a zero factor would. So 0/U is an error while U is undefined.
