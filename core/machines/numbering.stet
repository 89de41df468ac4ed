// Gives each different value a number, in the order that they're first seen.

import ./proofs/stepping { has_no_repeats }

pub trait Numbering<T: Equal> {
  // The values so far, each at its number.
  spec values(self) -> [T]

  // Returns the value's number, which is a new one if it hasn't been seen before.
  number_of(edit self, value: T) -> Size
    claim if result < (old self).values().size {
      identical(@values(), (old self).values()) and @values()[result] == value
    } else {
      identical(@values(), (old self).values() + [value])
        and result == (old self).values().size
        and not (old self).values().has(value)
    }

  // Returns the value's number, if it has been seen. That may be quicker if it's `guess`, or the
  // one after.
  known_number(self, value: T, guess: Size) -> Size?
    claim if result is some(number) {
      @values().get(number) == value
    } else {
      not @values().has(value)
    }

  numbered(self, number: Size) -> T
    claim number < @values().size and identical(result, @values()[number])

  seen_count(self) -> Size
    claim result == @values().size
}

// Takes an empty numbering, and numbers each of a model's values by its position.
pub fn numbered_in_order<T: Equal + Owned, Values: Numbering<T> + Owned>(
  known: [T],
  take empty: Values,
) -> Values {
  proved require empty.values().size == 0

  claim identical(result.values(), known) and has_no_repeats(known)

  var numbering = empty
  for at, value in known {
    if numbering.number_of(value) != at { panic("a model lists each value once") }
  }

  numbering
}

// Finds a value by its hash.
pub Set<T: Key + Copy + Owned> is Numbering<T> {
  spec fn values(self) -> [T] { @items().map(entry => entry.key) }

  fn number_of(edit self, value: T) -> Size {
    if @position(value) is some(number) { return number }
    @add(value)
    @size - 1
  }

  fn known_number(self, value: T, _guess: Size) -> Size? { @position(value) }
  fn numbered(self, number: Size) -> T { @key_at(number) }
  fn seen_count(self) -> Size { @size }
}

// Finds a value by comparing it with each of the others.
pub List<T: Equal + Copy + Owned> is Numbering<T> {
  spec fn values(self) -> [T] { self }

  fn number_of(edit self, value: T) -> Size {
    if @find(value) is some(number) { return number }
    @push(value)
    @size - 1
  }

  fn known_number(self, value: T, guess: Size) -> Size? {
    for number in guess..min(guess + 2, @size) {
      if self[number] == value { return number }
    }

    @find(value)
  }

  fn numbered(self, number: Size) -> T { self[number] }
  fn seen_count(self) -> Size { @size }
}
