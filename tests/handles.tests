import series { Series, Workspace }
import sim
import tasks
import ../rationals { Rationals }
import ./helpers { exact_workspace, fraction, shown }

// Each call that takes a handle, by how many it takes.
table Call     | handle_count: Int {
  sum          | 2
  difference   | 2
  product      | 2
  quotient     | 2
  composition  | 2
  define       | 2
  negation     | 1
  reciprocal   | 1
  reversion    | 1
  derivative   | 1
  integral     | 1
  exponential  | 1
  logarithm    | 1
  power        | 1
  coefficient  | 1
  coefficients | 1
  known_count  | 1
}

// A call that takes one handle is given a.
fn make(edit space: Workspace<Rationals>, call: Call, a: Series, b: Series) {
  match call {
    :sum => _ = space.sum(a, b)
    :difference => _ = space.difference(a, b)
    :product => _ = space.product(a, b)
    :quotient => _ = space.quotient(a, b)
    :composition => _ = space.composition(a, b)
    :define => space.define(a, b)
    :negation => _ = space.negation(a)
    :reciprocal => _ = space.reciprocal(a)
    :reversion => _ = space.reversion(a)
    :derivative => _ = space.derivative(a)
    :integral => _ = space.integral(a)
    :exponential => _ = space.exponential(a)
    :logarithm => _ = space.logarithm(a)
    :power => _ = space.power(a, space.field.one())
    :coefficient => _ = space.coefficient(a, 0)
    :coefficients => _ = space.coefficients(a, 0)
    :known_count => _ = space.known_count(a)
  }
}

// The foreign handle has the number that a call's first hidden series would take.
test "a handle whose number isn't in use is refused" {
  var space = exact_workspace(), other = exact_workspace()
  own = space.declare("S")
  _ = other.one()
  foreign = other.x()

  sim.allow_panics(1)
  call = each(Call.all)
  (a, b) = if call.handle_count == 2 {
    each((foreign, own), (own, foreign))
  } else {
    (foreign, own)
  }

  expect tasks.isolated(() => {
    var copied = copy space
    make(edit copied, call, a, b)
  }) fails tasks.StopReport { reason: :panic, .. }
}

test "a foreign handle whose number is in use is taken for the series that has it" {
  var first = exact_workspace(), second = exact_workspace()
  seven = first.constant(fraction(7, 1))
  _ = second.constant(fraction(9, 1))
  expect second.coefficient(seven, 0) == fraction(9, 1)
}

test "a copy of a workspace keeps its handles, and then goes its own way" {
  var space = exact_workspace()
  s = space.declare("S")
  var copied = copy space
  space.define(s, space.one())
  copied.define(s, copied.x())
  expect shown(edit space, s, 2) == "1 0" and shown(edit copied, s, 2) == "0 1"
}
