// Writes a user's input or output for a message.

// It's written as it would be in a list. So text is quoted and escaped, and numbers and names
// aren't.
pub fn quoted<T: Shown>(value: T) -> Text {
  alone: [read T; 1] = [value]
  list = "{alone}"
  list[1..list.size - 1]
}
