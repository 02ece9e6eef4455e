import series { AlreadyDefined, Problem }
import ./helpers { exact_workspace, shown }

test "T = 1 + xT² counts binary trees, however it's bracketed" {
  var space = exact_workspace()
  t = space.declare("T")
  factors = each([space.x(), t, t], [t, space.x(), t], [t, t, space.x()])
  nodes = if each(true, false) {
    space.product(space.product(factors[0], factors[1]), factors[2])
  } else {
    space.product(factors[0], space.product(factors[1], factors[2]))
  }

  space.define(t, space.sum(space.one(), nodes))
  _ = space.coefficients(each(t, nodes), each(0..3))
  expect shown(edit space, t, 9) == "1 1 2 5 14 42 132 429 1430"
}

test "series can be defined in terms of each other" {
  var space = exact_workspace()
  (tree, forest) = (space.declare("tree"), space.declare("forest"))
  space.define(tree, space.product(space.x(), forest))
  space.define(forest, space.reciprocal(space.difference(space.one(), tree)))
  expect shown(edit space, tree, 7) == "0 1 1 2 5 14 42"
}

test "a zero that has to be computed delays demand too" {
  var space = exact_workspace()
  ones = space.reciprocal(space.int_polynomial([1, -1]))
  part = space.difference(ones, space.one())
  c = space.declare("compositions")
  longer = if each(true, false) { space.product(part, c) } else { space.product(c, part) }
  space.define(c, space.sum(space.one(), longer))
  expect shown(edit space, c, 7) == "1 1 2 4 8 16 32"
}

test "a series that was set aside goes on once the cycle is broken" {
  var space = exact_workspace()
  (a, b) = (space.declare("A"), space.declare("B"))
  late_x = space.negation(space.int_polynomial([0, -1]))
  space.define(b, space.sum(space.one(), a))
  space.define(a, space.product(b, late_x))
  _ = space.coefficient(each(a, b), 0)
  expect shown(edit space, b, 4) == "1 1 1 1"
}

test "a coefficient that needs its own value is reported" {
  var space = exact_workspace()
  t = space.declare("T")
  one = space.one()
  space.define(t, each(t, space.sum(one, t), space.sum(space.x(), space.product(t, t))))
  outer = space.declare("outside the cycle")
  space.define(outer, space.sum(one, t))
  for index in [2, 0, 2] {
    expect space.coefficient(outer, index) fails Problem { reason: :circular, series: t, name: "T" }
  }
}

test "x delays a fault by one coefficient" {
  var space = exact_workspace()
  t = space.declare("T")
  space.define(t, t)
  delayed = space.product(t, space.x())
  expect shown(edit space, delayed, 1) == "0"
  expect space.coefficient(delayed, 1) fails Problem { reason: :circular, .. }
}

test "a missing definition is blamed before the cycle that it could break, and can be given later" {
  var space = exact_workspace()
  (t, u) = (space.declare("T"), space.declare("U"))
  space.define(t, space.sum(space.one(), space.product(t, u)))
  expect space.coefficient(t, 0) fails Problem { reason: :undefined, series: u, name: "U" }

  space.define(u, space.x())
  expect shown(edit space, t, 3) == "1 1 1"
}

test "a definition can't be replaced" {
  var space = exact_workspace()
  (t, x) = (space.declare("T"), space.x())
  space.define(t, x)
  expect space.define(t, space.one()) fails AlreadyDefined { series: t }
  expect space.define(x, space.one()) fails AlreadyDefined { series: x }
  expect shown(edit space, t, 3) == "0 1 0"
}

test "a long cycle is reported" {
  var space = exact_workspace()
  t = space.declare("T")
  var body = t
  for _ in 0..20_000 { body = space.product(body, body) }
  space.define(t, body)
  expect space.coefficient(t, 0) fails Problem { reason: :circular, series: t, name: "T" }
}

test "two series can have one name" {
  var space = exact_workspace()
  (first, second) = (space.declare("A"), space.declare("A"))
  space.define(first, space.x())
  total = space.sum(first, second)
  expect space.coefficient(total, 0) fails Problem { reason: :undefined, series: second, name: "A" }

  space.define(second, space.x())
  expect shown(edit space, total, 3) == "0 2 0"
}
