// Division with floats, where rounding twice would spoil an answer that comes out even.

import series { Workspace }
import ../fields { Floats }

// Returns the first coefficients of one polynomial divided by another.
fn quotient_of(a: [F64], b: [F64], count: Size) -> List<F64> {
  var space = Workspace.new(Floats {})
  space.coefficients(space.quotient(space.polynomial(a), space.polynomial(b)), count)
}

fn padded(values: [F64], count: Size) -> List<F64> {
  List.filled_by(count, n => values.get(n) else 0.0)
}

fn is_close(found: F64, right: F64) -> Bool { (found - right).abs() <= 1e-14 * right.abs() }

test "n + 10n·x divided by itself is exactly one" {
  for n in 1..=1000 {
    a = [F64(n), F64(10 * n)]
    expect quotient_of(a, a, 31) == padded([1.0], 31)
  }
}

test "a divisor can be too small to have an inverse" {
  expect quotient_of([1e-310, 1e-310], [1e-310, 1e-310], 31) == padded([1.0], 31)
}

test "a division that comes out even is exact" {
  found = quotient_of([0.0, 49.0, 588.0, 1127.0, 1470.0], [0.0, 49.0, 490.0], 31)
  expect found == padded([1.0, 2.0, 3.0], 31)
}

test "3 divided by 10 is the float 0.3" { expect quotient_of([3.0], [10.0], 2) == [0.3, 0.0] }

test "(49 + x)/49 has a logarithm" {
  var space = Workspace.new(Floats {})
  q = space.quotient(space.int_polynomial([49, 1]), space.constant(49.0))
  found = space.coefficients(space.logarithm(q), 3)
  expect found[0] == 0.0 and is_close(found[1], 1.0 / 49.0) and is_close(found[2], -1.0 / 4802.0)
}

test "x/((49x + x²)/49x - 1) is 49" {
  var space = Workspace.new(Floats {})
  q = space.quotient(space.int_polynomial([0, 49, 1]), space.int_polynomial([0, 49]))
  found = space.coefficients(space.quotient(space.x(), space.difference(q, space.one())), 3)
  expect is_close(found[0], 49.0) and found[1..] == [0.0, 0.0]
}
