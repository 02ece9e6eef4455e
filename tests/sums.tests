import series { Workspace }
import ../fields { Residues }
import ./helpers { exact_workspace, fraction, shown }

test "a polynomial's coefficients are followed by zeros" {
  var space = exact_workspace()
  expect shown(edit space, space.int_polynomial([0, 3, 0, -1]), 6) == "0 3 0 -1 0 0"
  expect shown(edit space, space.int_polynomial([]), 2) == "0 0"
  expect shown(edit space, space.one(), 3) == "1 0 0"
  expect shown(edit space, space.x(), 3) == "0 1 0"
  expect shown(edit space, space.x(), 0) == ""
}

test "sums and differences go term by term" {
  var space = exact_workspace()
  a = space.int_polynomial([1, 2, 3])
  b = space.int_polynomial([5, -2])
  expect shown(edit space, space.sum(a, b), 4) == "6 0 3 0"
  expect shown(edit space, space.difference(a, b), 4) == "-4 4 3 0"
  expect shown(edit space, space.difference(a, a), 4) == "0 0 0 0"
}

test "a sum of fractions is in lowest terms" {
  var space = exact_workspace()
  a = space.polynomial([fraction(1, 6), fraction(1, 2), fraction(5, 6)])
  b = space.polynomial([fraction(1, 3), fraction(-1, 2), fraction(1, 6)])
  found = space.coefficients(space.sum(a, b), 3)
  expect found == [fraction(1, 2), space.field.zero(), space.field.one()]
}

test "nothing is computed until it's needed" {
  var space = exact_workspace()
  inner = space.sum(space.one(), space.x())
  outer = space.negation(inner)
  unused = space.negation(inner)
  expect space.known_count(inner) == 0

  expect "{space.coefficient(outer, 1)}" == "-1"
  expect [inner, outer, unused].map(series => space.known_count(series)) == [2, 2, 0]
}

test "definitions can nest deeper than the call stack" {
  var space = exact_workspace()
  x = space.x()
  var total = x
  for _ in 1..100_000 { total = space.sum(total, x) }
  expect shown(edit space, total, 2) == "0 100000"
}

test "a residue that another prime made comes back reduced" {
  (small, large) = (Residues.new(5), Residues.new(11))
  var space = Workspace.new(small)
  a = space.polynomial([large.from_int(7), large.from_int(10), large.from_int(9)])
  named = space.declare("A")
  space.define(named, a)
  series = each(a, named, space.composition(a, space.x()), space.product(a, space.one()))
  expect space.coefficients(series, 3) == [small.from_int(2), small.zero(), small.from_int(4)]
  expect space.coefficient(space.constant(large.from_int(7)), 0) == small.from_int(2)
}
