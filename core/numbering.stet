// Gives each different value a number, in the order that they're first seen.

pub trait Numbering<T> {
  // Returns the value's number, which is a new one if it hasn't been seen before.
  number_of(edit self, value: T) -> Size
  numbered(self, number: Size) -> T
  seen_count(self) -> Size
  into_values(take self) -> List<T>
}

// Finds a value by its hash.
pub Set<T: Key + Copy + Owned> is Numbering<T> {
  fn number_of(edit self, value: T) -> Size {
    if @position(value) is some(number) { return number }
    @add(value)
    @size - 1
  }

  fn numbered(self, number: Size) -> T { @key_at(number) }
  fn seen_count(self) -> Size { @size }
  fn into_values(take self) -> List<T> { @into_list() }
}

// Finds a value by comparing it with each of the others.
pub List<T: Equal + Copy + Owned> is Numbering<T> {
  fn number_of(edit self, value: T) -> Size {
    if @find(value) is some(number) { return number }
    @push(value)
    @size - 1
  }

  fn numbered(self, number: Size) -> T { self[number] }
  fn seen_count(self) -> Size { @size }
  fn into_values(take self) -> List<T> { self }
}
