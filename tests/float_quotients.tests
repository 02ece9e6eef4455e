// Division with floats, where rounding twice would spoil an answer that comes out even.

import random
import series { Workspace }
import ../fields { Floats }
import ./helpers { is_close }

const tolerance = 1e-14

// Returns the first coefficients of one polynomial divided by another.
fn quotient_of(a: [F64], b: [F64], count: Size) -> List<F64> {
  var space = Workspace.new(Floats {})
  space.coefficients(space.quotient(space.polynomial(a), space.polynomial(b)), count)
}

fn padded(values: [F64], count: Size) -> List<F64> {
  List.filled_by(count, n => values.get(n) else 0.0)
}

test "n + 10n·x divided by itself is exactly one" {
  for n in 1..=1000 {
    a = [F64(n), F64(10 * n)]
    expect quotient_of(a, a, 31) == padded([1.0], 31)
  }
}

test "a divisor can be too small to have an inverse" {
  expect quotient_of([1e-310, 1e-310], [1e-310, 1e-310], 31) == padded([1.0], 31)
}

test "a division that comes out even is exact" {
  found = quotient_of([0.0, 49.0, 588.0, 1127.0, 1470.0], [0.0, 49.0, 490.0], 31)
  expect found == padded([1.0, 2.0, 3.0], 31)
}

test "3 divided by 10 is the float 0.3" { expect quotient_of([3.0], [10.0], 2) == [0.3, 0.0] }

test "x/((49x + x²)/49x - 1) is 49" {
  var space = Workspace.new(Floats {})
  q = space.quotient(space.int_polynomial([0, 49, 1]), space.int_polynomial([0, 49]))
  found = space.coefficients(space.quotient(space.x(), space.difference(q, space.one())), 3)
  expect is_close(found[0], 49.0, tolerance) and found[1..] == [0.0, 0.0]
}

// Random bits give every size of float, from those too small to invert to those that overflow.
test "any finite series divided by itself is exactly one" (seed: u32, start: [F64; 2]) {
  var rng = random.new(seed)
  rest = List.filled_by(rng.below(8), _ => F64.from_bits(rng.next()))
  a = (List.filled(rng.below(90), 0.0) + start + rest).filter(value => value.is_finite())
  if a.all(value => value == 0.0) { return }
  expect quotient_of(a, a, 12) == padded([1.0], 12)
}

// Each step divides the remainder's first term by b's, and takes that multiple of b away.
fn long_division(a: [F64], b: [F64], count: Size) -> List<F64> {
  var remainder = padded(a, count + b.size), q = List<F64>()
  for n in 0..count {
    q.push(remainder[n] / b[0])
    for i, value in b { remainder[n + i] -= q[n] * value }
  }

  q
}

test "a quotient is what long division gives, to the last bit" (seed: u32) {
  var rng = random.new(seed)
  zeros = List.filled(rng.below(3), 0.0)
  a = List.filled_by(rng.below(25), _ => 200.0 * rng.float() - 100.0)
  b = List.filled_by(1 + rng.below(25), _ => 200.0 * rng.float() - 100.0)
  expect quotient_of(zeros + a, zeros + b, 20) == long_division(a, b, 20)
}

const max_exact = 1 << 53

// Returns b·q, or none if a sum or a product along the way passes 2^53 in size.
fn exact_product(b: [Int], q: [Int]) -> List<Int>? {
  var a = List.filled(b.size + q.size, 0)
  for i, left in b {
    for j, right in q {
      a[i + j] += left * right
      if max((left * right).abs(), a[i + j].abs()) > max_exact { return none }
    }
  }

  a
}

test "a product of whole numbers up to 2^53 divides exactly" (seed: u32) {
  var rng = random.new(seed)
  b_limit = each(1, 3, 1000, 1 << 26)
  q_limit = each(1000, max_exact / b_limit)
  for _ in 0..20 {
    b = List.filled_by(1 + rng.below(5), _ => rng.between(-b_limit, b_limit))
    q = List.filled_by(rng.below(6), _ => rng.between(-q_limit, q_limit))
    if b.all(value => value == 0) { continue }
    a = exact_product(b, q) else continue
    expect quotient_of(a.map(F64), b.map(F64), 12) == padded(q.map(F64), 12)
  }
}
