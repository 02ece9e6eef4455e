// The cache of one series: its first few coefficients, in order.

import ../fields { Field }

// A zero is held as none. Those before the first nonzero coefficient and after the last take no
// room, so that a polynomial stays small however far it's read.
pub type Terms<V: Owned + Copy> {
  // How many coefficients are known.
  pub readonly size: Size = 0,
  pub readonly leading_zeros: Size = 0,
  span: List<V?> = [],
}
  claim if @span.is_empty() { @leading_zeros == @size } else { @end() <= @size }
  claim @span.is_empty() or @span[0] is not none

pub fn Terms.new() -> Terms<V> { Terms {} }

// Every known coefficient from this index on is zero.
pub fn Terms.end(self) -> Int { @leading_zeros + @span.size }

pub fn Terms.is_all_zeros(self) -> Bool { @leading_zeros == @size }

pub fn Terms.has(self, index: Int) -> Bool { index < @size }

// Returns a coefficient, or none if it's zero or isn't known.
pub fn Terms.get(self, index: Int) -> read V? {
  claim identical(result, @at(index))

  if @leading_zeros <= index < @end() { try @span[index - @leading_zeros] } else { none }
}

// Returns a known coefficient, or none if it's zero. The engine reads them this way, so that it
// can't take one that isn't known for a zero.
internal fn Terms.nonzero(self, index: Int) -> read V? {
  proved require 0 <= index < @size

  @get(index)
}

// Adds the next coefficient, which is none if it's zero.
pub fn Terms.push(edit self, take value: V?) {
  claim @size == old @size + 1 and identical(@at(old @size), old value)
  claim @extends(old self)

  size = Size.of(@size + 1) else count_is_full()
  if value is not none {
    @span.grow_to(@size - @leading_zeros, none)
    @span.push(value)
  } else if @span.is_empty() {
    @leading_zeros += 1
  }

  @size = size
}

pub fn count_is_full() -> never { panic("a series can't have over 2^56 coefficients") }

// What `get` returns, for claims.
pub spec fn Terms.at(self, index: Int) -> V? {
  if @leading_zeros <= index < @leading_zeros + @span.size {
    @span[index - @leading_zeros]
  } else {
    none
  }
}

pub spec fn Terms.has_zero_at(self, index: Int) -> Bool {
  0 <= index < @size and @at(index) is none
}

// Whether this has all the coefficients that `earlier` has, with the same values.
pub spec fn Terms.extends(self, earlier: Terms<V>) -> Bool {
  @size >= earlier.size and every i in 0..earlier.size { identical(@at(i), earlier.at(i)) }
}

// Whether the coefficients that both know are the same.
pub spec fn Terms.agrees(self, other: Terms<V>) -> Bool {
  every i in 0..min(@size, other.size) { identical(@at(i), other.at(i)) }
}

pub proof fn keeps_leading_zeros<V: Owned + Copy>(earlier: Terms<V>, later: Terms<V>) {
  require later.extends(earlier)
  claim later.leading_zeros >= earlier.leading_zeros
  claim earlier.is_all_zeros() or later.leading_zeros == earlier.leading_zeros
}

// Returns a value in the form that Terms holds it.
pub fn unless_zero<F: Field>(field: F, take value: F.Value) -> F.Value? {
  if field.is_zero(value) { none } else { value }
}

// Returns a known coefficient, whether or not it's zero.
internal fn value_at<F: Field>(field: F, terms: Terms<F.Value>, index: Int) -> F.Value {
  proved require 0 <= index < terms.size

  terms.nonzero(index) else field.zero()
}
