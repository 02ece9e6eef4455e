// Every series of a workspace, as a definition and the coefficients that are known so far.

import ./terms { Terms }

// A series' position in its graph.
pub type Id = Size

pub type Definition =
  // Its given coefficients are known from the start, and the rest are zero.
  | polynomial
  | sum(Id, Id)
  | negation(Id)
  | product(Id, Id)
  | reciprocal(Id)
  // The outer series, and then the inner one.
  | composition(Id, Id)
  | reversion(Id)
  // It has the coefficients of the series that it's defined as, once it has been.
  | named(Id?)

pub data Node<V: Owned + Copy> { definition: Definition, terms: Terms<V> }

pub type Graph<V: Owned + Copy> { pub readonly nodes: List<Node<V>> = [] }
  claim every method { @extends(old self) }

pub fn Graph.new() -> Graph<V> { Graph {} }

pub fn Graph.add(edit self, definition: Definition) -> Id {
  @nodes.push(Node { definition, terms: Terms.new() })
  @nodes.size - 1
}

// Returns false, and changes nothing, unless the series is named and has no definition yet.
pub fn Graph.define(edit self, id: Id, body: Id) -> Bool {
  if @nodes[id].definition is not :named(none) { return false }
  @nodes[id].definition = :named(body)
  true
}

pub fn Graph.terms(self, id: Id) -> read Terms<V> { @nodes[id].terms }

// Stores a series' next coefficient, which is none if it's zero.
pub fn Graph.record(edit self, id: Id, take value: V?) { @nodes[id].terms.push(value) }

// Whether this has every series, definition and coefficient that `earlier` has.
pub spec fn Graph.extends(self, earlier: Graph<V>) -> Bool {
  @nodes.size >= earlier.nodes.size and every id, node in earlier.nodes {
    @nodes[id].terms.extends(node.terms)
      and (node.definition is :named(none) or @nodes[id].definition == node.definition)
  }
}
