// Integrals, exponentials, logarithms and powers with floats, which need a division to be exact.

import series { Workspace }
import ../fields { Floats }
import ./helpers { is_close }

const tolerance = 1e-14

test "dividing by an index is exact where it comes out even" (whole: i16) {
  var space = Workspace.new(Floats {})
  (c, n) = (F64(whole), each(3, 49, 107))
  term = space.polynomial(List.filled(n, 0.0) + [c])
  a = space.sum(space.one(), term)
  expect space.coefficient(space.integral(space.derivative(term)), n) == c
  expect space.coefficient(space.exponential(term), n) == c
  expect space.coefficient(space.logarithm(a), 2 * n) == -c * c / 2.0
  expect space.coefficient(space.power(a, -1.0), n) == -c
}

test "(49 + x)/49 has a logarithm" {
  var space = Workspace.new(Floats {})
  q = space.quotient(space.int_polynomial([49, 1]), space.constant(49.0))
  found = space.coefficients(space.logarithm(q), 3)
  expect found[0] == 0.0
    and is_close(found[1], 1.0 / 49.0, tolerance)
    and is_close(found[2], -1.0 / 4802.0, tolerance)
}
