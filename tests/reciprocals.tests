import series { Problem }
import ./helpers { exact_workspace, shown }

test "1/(1 - x - x²) gives the Fibonacci numbers" {
  var space = exact_workspace()
  fibonacci = space.reciprocal(space.int_polynomial([1, -1, -1]))
  expect shown(edit space, fibonacci, 8) == "1 1 2 3 5 8 13 21"
  expect "{space.coefficient(fibonacci, 99)}" == "354224848179261915075"
}

test "a constant term needn't be one" {
  var space = exact_workspace()
  expect shown(edit space, space.reciprocal(space.int_polynomial([-2, 3])), 3) == "-1/2 -3/4 -9/8"
}

test "a series times its reciprocal is one" (constant: i8, rest: [i8; 5]) {
  if constant == 0 { return }
  var space = exact_workspace()
  a = space.int_polynomial([Int(constant)].list() + rest.map(Int))
  expect shown(edit space, space.product(a, space.reciprocal(a)), 9) == "1 0 0 0 0 0 0 0 0"
}

test "a zero constant term is reported, with the reciprocal that has it" {
  var space = exact_workspace()
  cancelled = space.difference(space.int_polynomial([1, 1]), space.one())
  bad = space.reciprocal(each(space.x(), cancelled, space.int_polynomial([])))
  outer = space.sum(space.one(), bad)
  for index in [3, 0, 3] {
    expect space.coefficient(outer, index) fails Problem {
      reason: :zero_constant_term,
      series: bad,
      name: none,
    }
  }
}

test "a factor that's all zeros never needs the other, even if that has no value" {
  var space = exact_workspace()
  zero = space.int_polynomial([])
  bad = space.reciprocal(zero)
  expect shown(edit space, space.product(zero, bad), 5) == "0 0 0 0 0"
  expect space.coefficient(bad, 0) fails Problem { reason: :zero_constant_term, .. }
}
