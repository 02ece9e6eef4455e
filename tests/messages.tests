// How each failure reads.

import series { Problem }
import ../fields { Residues }
import ./helpers { exact_workspace }

fn message_of<E: Shown>(action: fn() fails E) -> Text? {
  action() catch failure { return "{failure}" }
  none
}

test "a problem's message gives its reason" {
  var space = exact_workspace()
  bad = space.reciprocal(space.x())
  expect message_of(() => { _ = space.coefficient(bad, 0) })
    == "a reciprocal's operand has a zero constant term"
}

test "a problem's message names the series" {
  var space = exact_workspace()
  t = space.declare("T")
  expect "{Problem { reason: :circular, series: t, name: "T" }}"
    == "T: a coefficient needs its own value"
}

test "an undefined series is named in the message" {
  var space = exact_workspace()
  u = space.declare("U")
  expect message_of(() => { _ = space.coefficient(u, 0) })
    == "U: a series was declared but hasn't been defined"
}

test "a polynomial is said to have a definition already" {
  var space = exact_workspace()
  (x, one) = (space.x(), space.one())
  expect message_of(() => space.define(x, one)) == "the series already has a definition"
}

test "a modulus that isn't prime is given in the message" {
  expect message_of(() => { _ = Residues.new(9) })
    == "the integers modulo 9 aren't a field, as it isn't prime"
}
