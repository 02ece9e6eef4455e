// The series whose next coefficient has been asked for and not yet computed.

import ./graph { Id }

// Each series is a key of `waiters`, which lists those to come back to once it has made progress.
pub type Agenda {
  pub readonly stack: List<Id> = [],
  pub readonly parked: Set<Id> = Set(),
  pub readonly waiters: Map<Id, List<Id>> = Map(),
}
  // Each is either parked, or on the stack just once.
  claim every id in @stack { @waiters.has(id) and not @parked.has(id) }
  claim every id in @parked { @waiters.has(id) }
  claim every id, _ in @waiters { @parked.has(id) or @stack.has(id) }
  claim every j in 0..@stack.size {
    every i in 0..j { @stack[i] != @stack[j] }
  }

internal fn Agenda.new() -> Agenda { Agenda {} }

internal fn Agenda.has(self, id: Id) -> Bool { @waiters.has(id) }

// The series to try next.
internal fn Agenda.top(self) -> Id? { @stack.last() }

internal fn Agenda.start(edit self, id: Id) {
  proved require not @has(id)
  claim @stack == old @stack + [id]
  claim @waiters.size == old @waiters.size + 1 and identical(@parked, old @parked)
  claim every other: Id { @has(other) == (other == id or (old self).has(other)) }
  claim every operand: Id, waiter: Id {
    @wakes(operand, waiter) == (old self).wakes(operand, waiter)
  }

  @waiters[id] = []
  @stack.push(id)
}

// Sets the top series aside, until one of these operands makes progress.
internal fn Agenda.park(edit self, id: Id, operands: [Id]) {
  proved require @top() == id, every operand in operands { @has(operand) }
  claim @stack == (old @stack)[..old @stack.size - 1] and @waiters.size == old @waiters.size
  claim every other: Id { @has(other) == (old self).has(other) }
  claim every other: Id {
    @parked.has(other) == (other == id or (old @parked).has(other))
  }

  claim every operand in operands { @wakes(operand, id) }
  claim every operand: Id, waiter: Id {
    if (old self).wakes(operand, waiter) { @wakes(operand, waiter) }
  }

  _ = @stack.pop()
  @parked.add(id)
  for operand in operands { @waiters[operand].push(id) }
}

// Removes the top series, which has made progress, and wakes those that were waiting for it.
internal fn Agenda.finish(edit self, id: Id) {
  proved require @top() == id
  claim @has_finished(old self, id) and @has_stacked_waiters(old self, id)

  _ = @stack.pop()
  waiters = @waiters.swap_remove(id) else never
  for waiter in waiters {
    // One that waited for either of two operands may have been woken by the other.
    if @parked.swap_remove(waiter) { @stack.push(waiter) }
  }
}

// Forgets the series that are parked. Any that's still needed will be started again.
internal fn Agenda.drop_parked(edit self) {
  claim @stack == old @stack and @parked.size == 0

  for id in @parked { _ = @waiters.swap_remove(id) }
  @parked = Set()
}

// Whether an operand's progress would wake this series, if it were parked.
pub spec fn Agenda.wakes(self, operand: Id, waiter: Id) -> Bool {
  @waiters.get(operand) is some(waiters) and waiters.has(waiter)
}

// Whether this is `earlier` without one series, and with all that waited for it woken.
pub spec fn Agenda.has_finished(self, earlier: Agenda, id: Id) -> Bool {
  (every other: Id { @has(other) == (other != id and earlier.has(other)) })
    and (every waiter in @parked { earlier.parked.has(waiter) and not earlier.wakes(id, waiter) })
    and every operand: Id, waiter: Id {
      if operand != id and earlier.wakes(operand, waiter) { @wakes(operand, waiter) }
    }
}

// Whether this stack is that of `earlier`, with its top replaced by series that waited for it.
pub spec fn Agenda.has_stacked_waiters(self, earlier: Agenda, id: Id) -> Bool {
  kept = earlier.stack.size - 1
  @stack.size >= kept and every at, other in @stack {
    if at < kept {
      other == earlier.stack[at]
    } else {
      earlier.parked.has(other) and earlier.wakes(id, other)
    }
  }
}
