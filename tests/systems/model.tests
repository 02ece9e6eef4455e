// A slow, plain account of what each coefficient is, modulo a small prime. It uses nothing from the
// package. Whatever can be deduced is, over and over, and what's left at the end has no value.

pub const prime = 5
pub const length = 7
pub const most_zeros = 100

// Operands are positions in a list of formulas. A name may refer to a later one.
pub type Formula =
  | polynomial(List<Int>)
  | name(Int?)
  | sum(Int, Int)
  | difference(Int, Int)
  | product(Int, Int)
  | reciprocal(Int)
  | quotient(Int, Int)
  | composition(Int, Int)
  | reversion(Int)
  | derivative(Int)
  | integral(Int)
  | exponential(Int)
  | logarithm(Int)
  // The second number is the exponent itself.
  | power(Int, Int)

// Returns each formula's coefficients, up to the first that has no value, or at least `length` of
// them. It goes further for each derivative and quotient, since those look ahead.
pub fn solve(formulas: [Formula]) -> List<List<Int>> {
  var known = List.filled(formulas.size, List<Int>())
  loop {
    limit = length + formulas.sum(formula => look_ahead(formula, known))
    before = known.sum(row => row.size)
    for at, formula in formulas {
      if known[at].size < limit and deduce(formula, known[at], known) is some(value) {
        known[at].push(value.floor_mod(prime))
      }
    }

    if known.sum(row => row.size) == before { return known }
  }
}

fn look_ahead(formula: Formula, known: [List<Int>]) -> Int {
  match formula {
    :derivative(_) => 1
    :quotient(a, b) => min(min(zeros(known[a]), zeros(known[b])), most_zeros)
    else => 0
  }
}

// How many zeros a series is known to start with.
pub fn zeros(known: [Int]) -> Int { known.find_where(value => value != 0) else known.size }

fn deduce(formula: Formula, own: [Int], known: [List<Int>]) -> Int? {
  n = own.size
  match formula {
    :polynomial(given) => given.get(n) else 0
    :name(body) => known[try body].get(n)
    :sum(a, b) => (try known[a].get(n)) + (try known[b].get(n))
    :difference(a, b) => (try known[a].get(n)) - (try known[b].get(n))
    :product(a, b) => product_at(known[a], known[b], n)
    :reciprocal(a) => {
      if known[a].size <= n { return none }
      search(own, guess => product_at(known[a], guess, n) == Int(n == 0))
    }
    :quotient(a, b) => quotient_at(known[a], known[b], own)
    :composition(outer, inner) => composition_at(known[outer], known[inner], n)
    :reversion(a) => {
      if known[a].size <= n { return none }
      search(own, guess => composition_at(known[a], guess, n) == Int(n == 1))
    }
    :derivative(a) => (n + 1) * (try known[a].get(n + 1))
    :integral(_) if n == 0 => 0
    :integral(a) => divide(try known[a].get(n - 1), n)
    :exponential(a) => exponential_at(known[a], n)
    :logarithm(a) => logarithm_at(known[a], n)
    :power(a, exponent) => power_at(known[a], exponent, n)
  }
}

// Cancels x^k from both, and divides what's left.
fn quotient_at(a: [Int], b: [Int], own: [Int]) -> Int? {
  (k, n) = (zeros(b), own.size)
  if k > most_zeros or zeros(a) < k or a.size <= n + k or b.size <= n + k { return none }
  search(own, guess => product_at(b[k..], guess, n) == a[k + n])
}

// 1 + a + a²/2! + …
fn exponential_at(a: [Int], n: Int) -> Int? {
  var outer: List<Int> = [1]
  for k in 1..=n { outer.push(try divide(outer[k - 1], k)) }
  composition_at(outer, a, n)
}

// b - b²/2 + b³/3 - …, where b = a - 1.
fn logarithm_at(a: [Int], n: Int) -> Int? {
  if a.first() != 1 { return none }

  var outer: List<Int> = [0]
  for k in 1..=n {
    outer.push(try divide(if k % 2 == 1 { 1 } else { -1 }, k))
  }

  composition_at(outer, [0].list() + a[1..], n)
}

// exp(exponent·log a)
fn power_at(a: [Int], exponent: Int, n: Int) -> Int? {
  var scaled = List<Int>()
  for k in 0..=n {
    scaled.push((exponent * (try logarithm_at(a, k))).floor_mod(prime))
  }

  exponential_at(scaled, n)
}

fn divide(dividend: Int, divisor: Int) -> Int? {
  if divisor % prime == 0 { return none }
  search([], guess => (guess[0] * divisor - dividend) % prime == 0)
}

// Tries every value for the next coefficient.
fn search(own: [Int], fits: fn([Int]) -> Bool) -> Int? {
  for value in 0..prime {
    if fits(own + [value]) { return value }
  }

  none
}

// Zero times anything is zero, even if that has no value.
fn product_at(a: [Int], b: [Int], n: Int) -> Int? {
  var total = 0
  for i in 0..=n {
    if a.get(i) != 0 and b.get(n - i) != 0 { total += (try a.get(i)) * (try b.get(n - i)) }
  }

  total % prime
}

fn composition_at(outer: [Int], inner: [Int], n: Int) -> Int? {
  if inner.size <= n or inner[0] != 0 { return none }

  var total = 0, power = List.filled_by(n + 1, i => Int(i == 0))
  for k in 0..=n {
    if power.all(value => value == 0) { break }
    total += (try outer.get(k)) * power[n]
    power = List.filled_by(n + 1, i => product_at(power, inner, i) else panic("both are known"))
  }

  total % prime
}
