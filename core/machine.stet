// A state machine as a table. Its states, inputs and outputs are all numbers, so that the
// algorithms needn't know the user's types.

// A sequence of inputs.
pub type Word = List<Size>

pub data Transition { target: Size, output: Size }

// Each state has a row, with a transition for each input.
pub data Machine { input_count: Size, rows: List<List<Transition>> }
  where rows.size > 0 and every row in rows {
    row.size == input_count and every transition in row { transition.target < rows.size }
  }

pub const start_state = 0

pub fn Machine.size(self) -> Size { @rows.size }

// Returns the output for each input of the word, starting in the state `from`.
pub fn Machine.run(self, from: Size, word: [Size]) -> List<Size> {
  var state = from, outputs = List<Size>()
  for input in word {
    transition = @rows[state][input]
    outputs.push(transition.output)
    state = transition.target
  }

  outputs
}
