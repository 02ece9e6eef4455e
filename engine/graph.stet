// Every series of a workspace, as a definition and the coefficients that are known so far.

import ./terms { Terms }

// A series' position in its graph.
pub type Id = Size

pub type Definition =
  // This many coefficients are given from the start, and the rest are zero.
  | polynomial(Size)
  | sum(Id, Id)
  | negation(Id)
  | product(Id, Id)
  | reciprocal(Id)
  // The dividend, and then the divisor.
  | quotient(Id, Id)
  // The outer series, and then the inner one.
  | composition(Id, Id)
  | reversion(Id)
  | derivative(Id)
  // Coefficient n is n, in the field. A series that divides by its index has one of these as its
  // last operand, so that it can tell where the index is zero without doing arithmetic.
  | indexes
  | integral(Id, Id)
  | exponential(Id, Id)
  // log(1 + excess). The first operand of a logarithm or a power is the excess, which is the user's
  // series less one. It starts with zero if that starts with one, which takes no arithmetic to see.
  | logarithm(Id, Id)
  // (1 + excess)^c, where c is the constant term of the second operand.
  | power(Id, Id, Id)
  // A power of 1 + excess that has been multiplied out, as the second operand. It has that series'
  // coefficients, but needs as much of the excess as any power does, and has the same faults.
  | whole_power(Id, Id, Id)
  // It has the coefficients of the series that it's defined as, once it has been.
  | named(Id?)

// Whether a definition may be that of series `id`, in a graph of this many. Only a name can refer
// to itself or to a newer series.
pub fn Definition.fits(self, id: Id, count: Size) -> Bool {
  match self {
    :polynomial(_) | :indexes | :named(none) => true
    :negation(a) | :reciprocal(a) | :reversion(a) | :derivative(a) => a < id
    :sum(a, b) | :product(a, b) | :quotient(a, b) | :composition(a, b) => a < id and b < id
    :integral(a, indexes) | :exponential(a, indexes) | :logarithm(a, indexes) =>
      a < id and indexes < id
    :power(a, b, indexes) | :whole_power(a, b, indexes) => a < id and b < id and indexes < id
    :named(some(body)) => body < count
  }
}

pub data Node<V: Owned + Copy> { definition: Definition, terms: Terms<V> }

pub type Graph<V: Owned + Copy> { pub readonly nodes: List<Node<V>> = [] }
  claim every id, node in @nodes { node.definition.fits(id, @nodes.size) }
  claim every node in @nodes {
    node.definition is not :reversion(_) or node.terms.at(0) is none
  }
  claim every node in @nodes {
    if node.definition is :polynomial(given) { node.terms.size >= given }
  }
  claim every method { @extends(old self) }

pub fn Graph.new() -> Graph<V> { Graph {} }

pub fn Graph.add(edit self, definition: Definition) -> Id {
  require definition.fits(@nodes.size, @nodes.size), definition is not :polynomial(_)

  @nodes.push(Node { definition, terms: Terms.new() })
  @nodes.size - 1
}

pub fn Graph.add_polynomial(edit self, take given: Terms<V>) -> Id {
  @nodes.push(Node { definition: :polynomial(given.size), terms: given })
  @nodes.size - 1
}

// Returns false, and changes nothing, unless the series is named and has no definition yet.
pub fn Graph.define(edit self, id: Id, body: Id) -> Bool {
  require @has(id), @has(body)

  if @nodes[id].definition is not :named(none) { return false }
  @nodes[id].definition = :named(body)
  true
}

pub fn Graph.has(self, id: Id) -> Bool { id < @nodes.size }

internal fn Graph.definition(self, id: Id) -> Definition {
  proved require @has(id)

  @node(id).definition
}

internal fn Graph.terms(self, id: Id) -> read Terms<V> {
  proved require @has(id)

  @node(id).terms
}

fn Graph.node(self, id: Id) -> read Node<V> {
  claim @has(id)

  @nodes.get(id) else panic("an Id comes from its graph")
}

// Stores a series' next coefficient, which is none if it's zero.
internal fn Graph.record(edit self, id: Id, take value: V?) {
  require @has(id)
  proved require if @nodes[id].definition is :reversion(_) and @terms(id).size == 0 {
    value is none
  }

  claim @is_one_step_after(old self, id)
    and identical(@terms(id).at((old self).terms(id).size), old value)

  @nodes[id].terms.push(value)
}

pub spec fn Graph.knows(self, id: Id, n: Int) -> Bool { @has(id) and 0 <= n < @terms(id).size }

// Whether this has every series, definition and coefficient that `earlier` has.
pub spec fn Graph.extends(self, earlier: Graph<V>) -> Bool {
  @nodes.size >= earlier.nodes.size and every id, node in earlier.nodes {
    @nodes[id].terms.extends(node.terms)
      and (node.definition is :named(none) or @nodes[id].definition == node.definition)
  }
}

// Whether the series that are undefined in `earlier` still are, apart from one.
pub spec fn Graph.defines_no_more(self, earlier: Graph<V>, apart_from: Id?) -> Bool {
  every id, node in earlier.nodes {
    if node.definition is :named(none) and id != apart_from {
      @has(id) and @nodes[id].definition is :named(none)
    }
  }
}

// Whether the coefficients that both graphs know are the same.
pub spec fn Graph.agrees(self, other: Graph<V>) -> Bool {
  every id in 0..min(@nodes.size, other.nodes.size) {
    @nodes[id].terms.agrees(other.nodes[id].terms)
  }
}

// Whether this differs from `earlier` only in that one series has one more coefficient.
pub spec fn Graph.is_one_step_after(self, earlier: Graph<V>, id: Id) -> Bool {
  earlier.has(id)
    and @nodes.size == earlier.nodes.size
    and @nodes[id].definition == earlier.nodes[id].definition
    and @terms(id).size == earlier.terms(id).size + 1
    and @terms(id).extends(earlier.terms(id))
    and every other, node in earlier.nodes { other == id or identical(@nodes[other], node) }
}
