// A quotient that isn't a power series is always refused, and for that reason.

import ../demand { Reason, has_flaw, is_ready }
import ../graph { Graph, Id }
import ../specs/waiting { is_closed, leads_to, waits_within }
import ../terms { Terms, keeps_leading_zeros }

// Whether a is known to start with fewer zeros than b, and with at most a hundred.
pub spec fn starts_sooner<V: Owned + Copy>(a: Terms<V>, b: Terms<V>) -> Bool {
  not a.is_all_zeros() and a.leading_zeros < b.leading_zeros and a.leading_zeros <= 100
}

// Such a quotient is never ready, waits for nothing, and has just the one fault.
pub proof fn quotient_is_refused<V: Owned + Copy>(
  graph: Graph<V>,
  later: Graph<V>,
  a: Id,
  b: Id,
  q: Id,
) {
  require graph.has(a), graph.has(b), starts_sooner(graph.terms(a), graph.terms(b))
  require later.extends(graph), later.has(q), later.definition(q) == :quotient(a, b)
  claim every n: Int { not is_ready(later, q, n) }
  claim every id: Id {
    if leads_to(later, q, id) { id == q }
  }

  claim every reason: Reason {
    if has_flaw(later, q, reason) { reason is :not_a_power_series }
  }

  keeps_leading_zeros(graph.terms(a), later.terms(a))
  prove is_closed(later, Set<Id>()) and waits_within(later, q, Set<Id>())
}
