import ./helpers { exact_workspace, fraction, shown }

test "sums and differences go term by term" {
  var space = exact_workspace()
  a = space.int_polynomial([1, 2, 3])
  b = space.int_polynomial([5, -2])
  expect shown(edit space, space.sum(a, b), 4) == "6 0 3 0"
  expect shown(edit space, space.difference(a, b), 4) == "-4 4 3 0"
  expect shown(edit space, space.difference(a, a), 4) == "0 0 0 0"
}

test "a sum of fractions is in lowest terms" {
  var space = exact_workspace()
  a = space.polynomial([fraction(1, 6), fraction(1, 2), fraction(5, 6)])
  b = space.polynomial([fraction(1, 3), fraction(-1, 2), fraction(1, 6)])
  found = space.coefficients(space.sum(a, b), 3)
  expect found == [fraction(1, 2), space.field.zero(), space.field.one()]
}
