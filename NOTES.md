# Notes

## Open questions about the spec
None.

## Rules that must always hold
1. Every coefficient is right. With exact arithmetic, a series times its reciprocal is one, and composed with its reversion it's x. As far as the coefficients exist, the derivative of its integral is the series, and so is the logarithm of its exponential. As far as the coefficients of a quotient a/b exist, it times b is a.
2. Each coefficient is computed once, and never changes afterward.
3. The order of my requests never changes an answer, or which error I get.
4. Every request ends, with the right value or a true error, and never divides by zero. A coefficient that needs its own value or a later one of its own series, has an unsuitable operand, or divides by an index that's zero in the field, is an error. It's never a hang, a crash or a made-up number.
5. Multiplying by x delays demand, on either side, so T = 1 + xT² works however I bracket it. An integral delays it by one too. A derivative looks one coefficient ahead, and that's no fault in itself. An exponential, a logarithm or a power never looks ahead. If b starts with exactly k zeros, coefficient n of a/b needs both a and b up to coefficient n + k, and no further.
6. n terms of a product take quadratic work, and of a composition or a reversion at most cubic. A derivative or an integral takes about linear work. An exponential, a logarithm or a power takes quadratic work, or about n·d for a polynomial of degree d. Those five keep a number of values in step with n. The exception is a power that's multiplied out, as in rule 7, which may take about n²·log c work and keep n·log c values. A quotient takes quadratic work, or about n·d if its divisor is a polynomial of degree d.
7. With floats, a power whose exponent c is a whole number from 0 to a billion is as accurate as the products written out. If the operand has no negative coefficient, the power has none, and each of its first thousand is right to a relative 1e-9, unless a value overflows or underflows. For a polynomial of degree d, it's exactly zero past coefficient c·d, whatever the signs are.
8. A power that's multiplied out needs its operand just as far as any other power, and fails in the same places, with the same reason and blame.
9. With floats, a quotient is as accurate as long division. If a has finite coefficients and a/a exists, it's exactly 1, 0, 0, …. If a is b times q, all three have whole coefficients, and no sum or product along the way passes 2^53 in size, a/b is exactly q wherever it exists.
10. A field that I've already written works unchanged.
11. Fractions stay in lowest terms. With rationals, a long run of a simple series takes a few seconds at most: 10,000 terms of 1/(1000 − 999x), 20,000 of (1 + x)^(1/2), or 30,000 of the harmonic numbers.
12. If a and b both start with over 100 zeros, a/b is refused with `:too_many_zeros`, even for x^101/x^101.

## Other rules
- A series' coefficients are worked out in order, so if one is an error, every later one is too.
- A zero factor delays a fault in the other factor, and does so for good if it's all zeros. So 0·(1/0) is never an error.
- A reversion's zero linear term is reported from coefficient 1 on, so that F = x + x·reversion(F) isn't circular.
- A handle from another workspace is the caller's mistake. Every call panics if its number isn't in use when the call begins, and otherwise it's taken for the series that has that number.
- A composition's inner series has to have a zero constant term, even if the outer one is a polynomial.
- An exponential's operand has to start with zero, and that of a logarithm or a power with exactly one, whatever the exponent is. Otherwise every coefficient is an error, which blames the exponential, logarithm or power.
- Coefficient n of an integral, an exponential, a logarithm or a power is an error if n is positive but zero in the field, even if what's to be divided is zero. That's reported without asking the operand for any more.
- A derivative's coefficient n needs its operand's coefficient n + 1, even where n + 1 is zero in the field.
- If a starts with fewer zeros than b, every coefficient of a/b is an error, which blames the quotient. That includes 1/0.
- A quotient looks for its zeros in both operands at once, an index at a time and a before b, and reports the first fault that it meets. So 1/(x·U) isn't a power series, even while U is undefined.
- A zero dividend hides no fault in the divisor, as a zero factor would. So 0/U is an error while U is undefined.
- A failed request spoils nothing. One that failed for want of a definition can succeed once that's given.
- Names are only labels for errors, so two series may have the same one.
- A `Residue` that another prime made is taken for its remainder, so 10 counts as zero modulo 5. Every coefficient that a workspace gives is reduced by its own prime.
