// Counts all the work that requests cost, including that of finding what to compute next.
//
// In a test, CPU time is a count of calls and loop passes, which is the same on every machine. So
// the least limit that a job fits in measures it exactly.

import series { Series, Workspace }
import sim
import tasks
import series/fields { Residues }

// Doubling the number of terms may multiply a job's work by `growth`.
table Job     | growth: Int | terms: Size {
  sum         | 2           | 200
  times_x     | 2           | 200
  // A product whose factors are all zeros, so that it never knows which of them to ask.
  zeros       | 2           | 200
  fibonacci   | 2           | 200
  // A product that never needs its circular factor, but meets it for every coefficient.
  past_cycle  | 2           | 200
  // A request that fails, and is made again for each term.
  faulty      | 2           | 200
  trees       | 4           | 150
  reciprocal  | 4           | 150
  cubic_of    | 4           | 150
  composition | 8           | 40
  reversion   | 8           | 40
  derivative  | 2           | 200
  integral    | 2           | 200
  // A product that never needs the derivative of its own series.
  past_ahead  | 2           | 200
  // An exponential, a logarithm and a power, of short polynomials and then of dense series.
  short_of    | 2           | 200
  dense_of    | 4           | 150
  // A dense series divided by a short polynomial, and then by a dense series.
  over_short  | 2           | 200
  over_dense  | 4           | 150
  // A product that never needs a quotient of its own series.
  past_over   | 2           | 200
}

// A definition that can be nested to any depth.
type Nest = sums | shared_sums | cycle | undefined | woken | fan

// What's built, and then asked for.
type Plan = job(Job) | nest(Nest, Size) | derivative_of(Nest, Size) | quotient_of(Nest, Size)

fn build_job(edit space: Workspace<Residues>, job: Job) -> Series {
  (one, x, t) = (space.one(), space.x(), space.declare("T"))
  fibonacci = space.reciprocal(space.int_polynomial([1, -1, -1]))
  dense = space.product(x, fibonacci)
  body = match job {
    :sum => space.sum(fibonacci, dense)
    :times_x => space.sum(one, space.product(t, x))
    :zeros => space.product(space.product(t, t), space.difference(x, x))
    :fibonacci => fibonacci
    :past_cycle => space.product(circular(edit space), space.difference(x, x))
    :faulty => space.product(circular(edit space), space.reciprocal(x))
    :trees => space.sum(one, space.product(t, space.product(x, t)))
    :reciprocal => space.reciprocal(space.sum(one, dense))
    :cubic_of => space.composition(space.int_polynomial([1, 1, 1, 1]), dense)
    :composition => space.composition(fibonacci, dense)
    :reversion => space.reversion(dense)
    :derivative => space.derivative(fibonacci)
    :integral => space.integral(fibonacci)
    :past_ahead => space.sum(x, space.product(space.derivative(t), space.difference(x, x)))
    :short_of => expansions(edit space, space.product(x, space.int_polynomial([1, 2, 3])))
    :dense_of => expansions(edit space, dense)
    :over_short => space.quotient(dense, space.int_polynomial([0, 1, 2, 3]))
    :over_dense => space.quotient(dense, space.sum(x, dense))
    :past_over => space.sum(x, space.product(space.quotient(t, x), space.difference(x, x)))
  }

  space.define(t, body)
  t
}

// exp(a) + log(1 + a) + (1 + a)^-3
fn expansions(edit space: Workspace<Residues>, a: Series) -> Series {
  b = space.sum(space.one(), a)
  space.sum(
    space.exponential(a),
    space.sum(space.logarithm(b), space.power(b, space.field.from_int(-3))),
  )
}

fn circular(edit space: Workspace<Residues>) -> Series {
  s = space.declare("S")
  space.define(s, s)
  s
}

fn build_nest(edit space: Workspace<Residues>, nest: Nest, depth: Size) -> Series {
  (one, t) = (space.one(), space.declare("T"))
  var body = if nest is :sums | :shared_sums { one } else { t }
  for _ in 0..depth {
    body = match nest {
      :sums | :woken => space.sum(body, one)
      :shared_sums => space.sum(body, body)
      :cycle | :undefined => space.product(body, body)
      :fan => space.product(body, space.negation(t))
    }
  }

  match nest {
    :sums | :shared_sums | :cycle => space.define(t, body)
    :undefined => {}
    // All of the body is set aside before the other factor turns out to start with a zero.
    :woken | :fan => space.define(t, space.product(body, space.negation(space.x())))
  }

  body
}

// Builds the plan's series among `idle` others that it doesn't need, and asks for its first terms.
fn run(plan: Plan, terms: Size, idle: Size) {
  var space = Workspace.new(Residues.new(1_000_003))
  for _ in 0..idle { _ = space.coefficient(build_job(edit space, :reversion), 2) }
  series = match plan {
    :job(job) => build_job(edit space, job)
    :nest(nest, depth) => build_nest(edit space, nest, depth)
    :derivative_of(nest, depth) => space.derivative(build_nest(edit space, nest, depth))
    :quotient_of(nest, depth) => {
      cube = space.int_polynomial([0, 0, 0, 1])
      space.quotient(space.product(cube, build_nest(edit space, nest, depth)), cube)
    }
  }

  for index in 0..terms {
    _ = space.coefficient(series, index) catch _ { continue }
  }
}

// Returns the work of the requests alone, in simulated microseconds.
fn work(plan: Plan, terms: Size, idle: Size = 0) -> Int {
  least_limit(plan, terms, idle) - least_limit(plan, 0, idle)
}

fn least_limit(plan: Plan, terms: Size, idle: Size) -> Int {
  var short = 0, enough = 1
  while not fits(plan, terms, idle, enough) { (short, enough) = (enough, 2 * enough) }
  while short + 1 < enough {
    middle = (short + enough) / 2
    if fits(plan, terms, idle, middle) { enough = middle } else { short = middle }
  }

  enough
}

fn fits(plan: Plan, terms: Size, idle: Size, limit: Int) -> Bool {
  limits = tasks.Limits { cpu: :total(1us * limit) }
  tasks.isolated(limits, f: () => run(plan, terms, idle)) catch tasks.StopReport(report) {
    expect report.reason is :cpu
    return false
  }

  true
}

// Lets `fits` have its runs stopped. It still refuses one that panics.
fn allow_stops() { sim.allow_panics(1000) }

// Lower-order terms may put the ratio a little to either side, so this allows a tenth more. The
// lower limit shows that the work was really done and counted.
fn grows_by(before: Int, after: Int, growth: Int) -> Bool {
  before * growth / 2 < after <= before * growth * 11 / 10
}

test "all the work grows with the number of terms no faster than promised" {
  allow_stops()
  job = each(Job.all)
  expect grows_by(work(:job(job), job.terms), work(:job(job), 2 * job.terms), job.growth)
}

test "the work grows in step with the depth of a definition, even if that's stuck" {
  allow_stops()
  nest = each(Nest.all)
  expect grows_by(work(:nest(nest, 256), 3), work(:nest(nest, 512), 3), 2)
}

test "so does the work for a derivative of such a definition" {
  allow_stops()
  nest = each(Nest.all)
  expect grows_by(work(:derivative_of(nest, 256), 2), work(:derivative_of(nest, 512), 2), 2)
}

test "so does the work for a quotient of such a definition" {
  allow_stops()
  nest = each(Nest.all)
  expect grows_by(work(:quotient_of(nest, 256), 2), work(:quotient_of(nest, 512), 2), 2)
}

test "series that a request doesn't need add nothing to its work" {
  allow_stops()
  plan = Plan.job(each(Job.all))

  // Each of the four limits is rounded up to a microsecond.
  expect (work(plan, 20, idle: 100) - work(plan, 20)).abs() <= 2
}
