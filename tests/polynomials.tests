import series { Workspace }
import ../fields { Residues }
import ./helpers { exact_workspace, shown }

test "a polynomial's coefficients are followed by zeros" {
  var space = exact_workspace()
  expect shown(edit space, space.int_polynomial([0, 3, 0, -1]), 6) == "0 3 0 -1 0 0"
  expect shown(edit space, space.int_polynomial([]), 2) == "0 0"
  expect shown(edit space, space.one(), 3) == "1 0 0"
  expect shown(edit space, space.x(), 3) == "0 1 0"
  expect shown(edit space, space.x(), 0) == ""
}

test "a residue that another prime made comes back reduced" {
  (small, large) = (Residues.new(5), Residues.new(11))
  var space = Workspace.new(small)
  a = space.polynomial([large.from_int(7), large.from_int(10), large.from_int(9)])
  named = space.declare("A")
  space.define(named, a)
  series = each(a, named, space.composition(a, space.x()), space.product(a, space.one()))
  expect space.coefficients(series, 3) == [small.from_int(2), small.zero(), small.from_int(4)]
  expect space.coefficient(space.constant(large.from_int(7)), 0) == small.from_int(2)
}
