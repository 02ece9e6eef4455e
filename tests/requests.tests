// How a request is worked out, whatever kinds of series it meets.

import ./helpers { exact_workspace, shown }

test "nothing is computed until it's needed" {
  var space = exact_workspace()
  inner = space.sum(space.one(), space.x())
  outer = space.negation(inner)
  unused = space.negation(inner)
  expect space.known_count(inner) == 0

  expect "{space.coefficient(outer, 1)}" == "-1"
  expect [inner, outer, unused].map(series => space.known_count(series)) == [2, 2, 0]
}

test "definitions can nest deeper than the call stack" {
  var space = exact_workspace()
  x = space.x()
  var total = x
  for _ in 1..100_000 { total = space.sum(total, x) }
  expect shown(edit space, total, 2) == "0 100000"
}
