// A program that uses the package: it counts trees exactly, finds a queue's probabilities with
// floats, and shows what a faulty definition reports.

import series { Workspace }
import series/fields { Floats }
import series/rationals { Rationals }

fn count_trees() {
  var space = Workspace.new(Rationals {})

  // A binary tree is empty, or is a node with two subtrees: T = 1 + xT².
  trees = space.declare("T")
  space.define(trees, space.sum(space.one(), space.product(space.x(), space.product(trees, trees))))
  Console.print("Binary trees by nodes: {space.coefficients(trees, 10)}")
  Console.print("With 50 nodes: {space.coefficient(trees, 50)}")

  // If a node has up to two children, M = x(1 + M + M²), so M is the reversion of x/(1 + x + x²).
  shape = space.product(space.x(), space.reciprocal(space.int_polynomial([1, 1, 1])))
  Console.print("Unary-binary trees by nodes: {space.coefficients(space.reversion(shape), 10)}")
}

// A labeled tree is a root with a set of subtrees: T = x·exp(T). Coefficient n is their number,
// over n!.
fn count_labeled_trees() {
  var space = Workspace.new(Rationals {})
  trees = space.declare("T")
  space.define(trees, space.product(space.x(), space.exponential(trees)))
  Console.print("Labeled trees by nodes, over n!: {space.coefficients(trees, 7)}")
}

// Coefficient n of x/(exp(x) - 1) is the nth Bernoulli number, over n!.
fn find_bernoulli_numbers() {
  var space = Workspace.new(Rationals {}), factorial = 1
  x = space.x()
  bernoulli = space.quotient(x, space.difference(space.exponential(x), space.one()))
  Console.print("The Bernoulli numbers:")
  for n, value in space.coefficients(bernoulli, 7) {
    number = space.field.multiply(value, space.field.from_int(factorial))
    Console.print("  B{n} = {number}")
    factorial *= n + 1
  }
}

// An exponential's operand has to start with zero, so exp(λ(x - 1)) is written as exp(-λ)·exp(λx).
fn model_arrivals(rate: F64) {
  var space = Workspace.new(Floats {})
  growth = space.exponential(space.polynomial([0.0, rate]))
  arrivals = space.product(space.constant((-rate).exp()), growth)
  chances = space.coefficients(arrivals, 4).map(chance => chance.to_fixed(4))
  Console.print("The chances of 0 to 3 arrivals, at a rate of {rate}: {chances.join(", ")}")
}

// In a queue with one server, each customer who arrives during a service starts a busy period of
// their own. So if A counts those arrivals, the customers of a busy period are counted by B =
// xA(B).
fn model_queue(load: F64) {
  var space = Workspace.new(Floats {})
  arrivals = space.reciprocal(space.polynomial([1.0 + load, -load]))
  busy = space.declare("B")
  space.define(busy, space.product(space.x(), space.composition(arrivals, busy)))

  Console.print("The chance that a busy period serves n customers, at a load of {load}:")
  for n in 1..=4 {
    Console.print("  {n}: {space.coefficient(busy, n).to_fixed(4)}")
  }
}

fn show_fault() {
  var space = Workspace.new(Rationals {})
  endless = space.declare("S")
  space.define(endless, space.sum(space.one(), endless))
  _ = space.coefficient(endless, 0) catch problem {
    Console.print("S = 1 + S fails with {problem}")
  }
}

fn main() {
  count_trees()
  count_labeled_trees()
  find_bernoulli_numbers()
  model_arrivals(2.0)
  model_queue(0.5)
  show_fault()
}
