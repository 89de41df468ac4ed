// Turns the inputs or outputs of a user's tests back into the numbers that a model's machine uses.

import ./numbering { Numbering }

pub type Codebook<T: Equal + Owned, Values: Numbering<T> + Owned> {
  numbering: Values,
  // The number for any value that doesn't equal itself, such as a NaN.
  nan_number: Size?,
}

// Takes an empty numbering, and numbers each of the model's values by its position.
pub fn Codebook.of(known: [T], take empty: Values) -> Codebook<T, Values> {
  var numbering = empty, nans = List<Size>()
  for at, value in known {
    if numbering.number_of(value) != at { panic("a model lists each value once") }
    if value != value { nans.push(at) }
  }

  // There's no telling which of several is meant, so a NaN is then taken to be none of them.
  Codebook { numbering, nan_number: if nans.size == 1 { nans[0] } else { none } }
}

// A value that the model doesn't have gets a number beyond the model's.
pub fn Codebook.number_of(edit self, value: T) -> Size {
  if value == value { return @numbering.number_of(value) }
  number = @nan_number else @numbering.number_of(value)
  @nan_number = number
  number
}

pub fn Codebook.numbered(self, number: Size) -> T { @numbering.numbered(number) }
