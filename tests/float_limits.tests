// README.md's examples of float answers that are ruined, and its way to check one.

import series { Series, Workspace }
import ../fields { Field, Floats }
import ./helpers { exact_workspace, is_close }

// README.md rounds its numbers to about two digits.
const tolerance = 0.05

type Example = logarithm | exponential | power | composition | reversion

fn build<F: Field>(edit space: Workspace<F>, example: Example) -> Series {
  x = space.x()
  ones = space.quotient(x, space.int_polynomial([1, -1]))
  match example {
    :logarithm =>
      space.logarithm(space.power(space.int_polynomial([1, 1]), space.field.from_int(100)))
    :exponential => space.exponential(
      space.product(space.int_polynomial([50]), space.logarithm(space.int_polynomial([1, 6, 3])))
    )
    :power => space.power(
      space.exponential(space.int_polynomial([0, 20])),
      space.field.invert(space.field.from_int(2)),
    )
    :composition => space.composition(ones, space.quotient(x, space.int_polynomial([1, 1])))
    :reversion => space.reversion(ones)
  }
}

fn with_floats(example: Example, index: Size) -> F64 {
  var space = Workspace.new(Floats {})
  space.coefficient(build(edit space, example), index)
}

fn with_rationals(example: Example, index: Size) -> F64 {
  var space = exact_workspace()
  value = space.coefficient(build(edit space, example), index)
  value.numerator.divide_to_float(value.denominator.to_integer()) else panic("it fits in a float")
}

test "rounding ruins these answers with no error, and rationals show it" {
  (example, index, rough, right) = each(
    (Example.logarithm, 20, 1.5e11, -5.0),
    (Example.exponential, 70, 8.9e51, 5.8e47),
    (Example.power, 30, -8.6, 0.00377),
    (Example.composition, 70, -817.0, 0.0),
    (Example.reversion, 100, 1.1e12, -1.0),
  )

  expect is_close(with_floats(example, index), rough, tolerance)
  expect is_close(with_rationals(example, index), right, tolerance)
}

test "underflow and overflow give no error either" {
  var space = Workspace.new(Floats {})
  expect space.coefficient(space.reversion(space.polynomial([0.0, 1e200, 1e300])), 2) == 0.0
  large = space.power(space.int_polynomial([1, 6, 3]), 310.0)
  expect space.coefficient(large, 372) == F64.infinity()
}
