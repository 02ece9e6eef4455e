import sim
import tasks
import ./helpers { exact_workspace, fraction, shown }

test "a handle whose number isn't in use is refused" {
  var space = exact_workspace(), other = exact_workspace()
  own = space.declare("S")
  _ = other.one()
  foreign = other.x()

  sim.allow_panics(1)
  use = each(0..12)
  expect tasks.isolated(() => {
    var copied = copy space
    match use {
      0 => _ = copied.sum(own, foreign)
      1 => _ = copied.composition(foreign, own)
      2 => copied.define(own, foreign)
      3 => _ = copied.coefficients(foreign, 0)
      4 => _ = copied.derivative(foreign)
      5 => _ = copied.integral(foreign)
      6 => _ = copied.exponential(foreign)
      7 => _ = copied.logarithm(foreign)
      8 => _ = copied.power(foreign, copied.field.one())
      9 => _ = copied.quotient(foreign, own)
      10 => _ = copied.quotient(own, foreign)
      else => _ = copied.known_count(foreign)
    }
  }) fails tasks.StopReport { reason: :panic, .. }
}

test "a difference refuses a handle whose number would be the next in use" {
  var other = exact_workspace(), space = exact_workspace()
  _ = other.int_polynomial([7])
  (eight, nine) = (other.int_polynomial([8]), space.int_polynomial([9]))

  sim.allow_panics(1)
  (a, b) = each((eight, nine), (nine, eight))
  expect tasks.isolated(() => {
    var copied = copy space
    _ = copied.difference(a, b)
  }) fails tasks.StopReport { reason: :panic, .. }
}

test "a foreign handle whose number is in use is taken for the series that has it" {
  var first = exact_workspace(), second = exact_workspace()
  seven = first.constant(fraction(7, 1))
  _ = second.constant(fraction(9, 1))
  expect second.coefficient(seven, 0) == fraction(9, 1)
}

test "a copy of a workspace keeps its handles, and then goes its own way" {
  var space = exact_workspace()
  s = space.declare("S")
  var copied = copy space
  space.define(s, space.one())
  copied.define(s, copied.x())
  expect shown(edit space, s, 2) == "1 0" and shown(edit copied, s, 2) == "0 1"
}
