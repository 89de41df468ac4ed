// Turns the inputs or outputs of a user's tests back into the numbers that a model's machine uses,
// in order to explain a run.
//
// Explaining's rule for NaNs is that all values that don't equal themselves count as one. Otherwise
// a model's own tests of a NaN would be refused, and an implementation that always gave one would
// be unrepeatable. Skipping has the opposite rule, in `passed_input_number`.

import ../machines/numbering { Numbering, numbered_in_order }
import ../machines/proofs/stepping { has_no_repeats }

pub type Codebook<T: Equal + Owned, Values: Numbering<T> + Owned> {
  numbering: Values,
  // The number that `numbers_of` gives any value that doesn't equal itself, such as a NaN.
  nan_number: Size?,
}

// The values so far, each at its number.
pub spec fn Codebook.values(self) -> [T] { @numbering.values() }

// Whether it's an earlier one with new values added, or none.
pub spec fn Codebook.grew_from(self, earlier: Codebook<T, Values>) -> Bool {
  earlier.values().is_prefix_of(@values())
    and (has_no_repeats(@values()) or not has_no_repeats(earlier.values()))
}

// Takes an empty numbering, and numbers each of the model's values by its position.
pub fn Codebook.of(known: [T], take empty: Values) -> Codebook<T, Values> {
  proved require empty.values().size == 0

  claim identical(result.values(), known) and has_no_repeats(known)

  var nans = List<Size>()
  for at, value in known {
    if value != value { nans.push(at) }
  }

  // There's no telling which of several is meant, so a NaN is then taken to be none of them.
  nan_number = if nans.size == 1 { nans[0] } else { none }
  Codebook { numbering: numbered_in_order(known, empty), nan_number }
}

// A value that the model doesn't have gets a number beyond the model's.
fn Codebook.number_of(edit self, value: T) -> Size {
  claim @grew_from(old self)
  claim if value == value { @values().get(result) == value }

  if value == value { return @numbering.number_of(value) }
  number = @nan_number else @numbering.number_of(value)
  @nan_number = number
  number
}

pub fn Codebook.numbered(self, number: Size) -> T {
  claim number < @values().size and identical(result, @values()[number])

  @numbering.numbered(number)
}

pub fn Codebook.numbers_of(edit self, values: [T]) -> List<Size> {
  claim @grew_from(old self)
  claim result.size == values.size and every at, value in values {
    if value == value { @values().get(result[at]) == value }
  }

  var numbers = List<Size>()
  for value in values { numbers.push(@number_of(value)) }

  numbers
}
