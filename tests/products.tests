import series { Workspace }
import ../fields { Floats }
import ./helpers { exact_workspace, shown }

test "products multiply out" {
  var space = exact_workspace()
  a = space.int_polynomial([1, 2, 3])
  b = space.int_polynomial([0, 4, 0, -1])
  expect shown(edit space, space.product(a, b), 7) == "0 4 8 11 -2 -3 0"
  expect shown(edit space, space.product(b, b), 8) == "0 0 16 0 -8 0 1 0"
  expect shown(edit space, space.product(a, space.int_polynomial([])), 3) == "0 0 0"
}

test "repeated squaring gives the binomial coefficients" {
  var space = exact_workspace()
  var power = space.int_polynomial([1, 1])
  for _ in 0..7 { power = space.product(power, power) }
  expect "{space.coefficient(power, 64)}" == "23951146041928082866135587776380551750"
}

test "multiplying by x delays demand, on either side" {
  var space = exact_workspace()
  f = space.sum(space.one(), space.x())
  delayed = if each(true, false) {
    space.product(space.x(), f)
  } else {
    space.product(f, space.x())
  }

  for n in 0..4 {
    _ = space.coefficient(delayed, n)
    expect space.known_count(f) == n
  }
}

test "a zero times an infinity is zero, however much is already known" {
  var space = Workspace.new(Floats {})
  f = space.negation(space.polynomial([1.0, F64.infinity()]))
  _ = space.coefficients(f, each(0..4))
  expect space.coefficients(space.product(space.x(), f), 2) == [0.0, -1.0]
}

test "with floats, the terms are added in the order of the left factor's coefficients" {
  var space = Workspace.new(Floats {})
  (a, b) = (space.polynomial([1e16, 1.0, 1.0]), space.polynomial([1.0, 1.0, 1.0]))
  expect space.coefficient(space.product(a, b), 2) == 1e16
  expect space.coefficient(space.product(b, a), 2) == 1e16 + 2.0
}
