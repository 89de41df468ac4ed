// A state machine as a table. Its states, inputs and outputs are all numbers, so that the
// algorithms needn't know the user's types.

// A sequence of inputs.
pub type Word = List<Size>

pub data Transition { target: Size, output: Size }

// Each state has a row, with a transition for each input.
pub data Machine { input_count: Size, rows: List<List<Transition>> }
  where rows.size > 0 and every row in rows {
    row.size == input_count and every transition in row { transition.target < rows.size }
  }

pub const start_state = 0

pub fn Machine.size(self) -> Size {
  claim result == @rows.size

  @rows.size
}

// Returns the output for each input of the word, starting in the state `from`.
pub fn Machine.run(self, from: Size, word: [Size]) -> List<Size> {
  claim result == @outputs(from, word)
  claim every input in word { input < @input_count }

  var state = from, outputs = List<Size>()
  for at, input in word {
    invariant state == @state_after(from, word[..at]) and outputs == @outputs(from, word[..at])

    transition = @rows[state][input]
    outputs.push(transition.output)
    state = transition.target
  }

  outputs
}

// The claims are written in terms of these definitions, which are never compiled.

// A Word has to fit in memory, but this can be of any length.
pub spec data AnyWord { inputs: List<Size> }

// So that a claim can speak of every word, an input that the machine doesn't have resets it.
pub spec fn Machine.transition(self, state: Int, input: Int) -> Transition {
  claim result.target < @rows.size

  is_known = 0 <= state < @rows.size and 0 <= input < @input_count
  if is_known { @rows[state][input] } else { Transition { target: start_state, output: 0 } }
}

pub spec fn Machine.state_after(self, from: Int, word: [Size]) -> Int {
  claim if 0 <= from < @rows.size { 0 <= result < @rows.size }

  last = word.last() else return from
  @transition(@state_after(from, word[..word.size - 1]), last).target
}

pub spec fn Machine.outputs(self, from: Int, word: [Size]) -> [Size] {
  claim result.size == word.size

  last = word.last() else return []
  before = word[..word.size - 1]
  @outputs(from, before) + [@transition(@state_after(from, before), last).output]
}

// Whether two machines give the same outputs for a word, from their starting states.
pub spec fn Machine.agrees_on(self, other: Machine, word: [Size]) -> Bool {
  @outputs(start_state, word) == other.outputs(start_state, word)
}

pub spec fn Machine.behaves_like(self, other: Machine) -> Bool {
  every word: AnyWord { @agrees_on(other, word.inputs) }
}

pub spec fn Machine.has_inputs(self, word: [Size]) -> Bool {
  every input in word { input < @input_count }
}

// Whether two states give the same outputs for every sequence of the machine's inputs.
pub spec fn Machine.are_alike(self, a: Int, b: Int) -> Bool {
  opaque

  every word: AnyWord {
    if @has_inputs(word.inputs) { @outputs(a, word.inputs) == @outputs(b, word.inputs) }
  }
}

pub spec fn Machine.has_no_two_alike(self) -> Bool {
  every a in 0..@size() {
    every b in 0..a { not @are_alike(a, b) }
  }
}

pub spec fn Machine.can_reach(self, state: Int) -> Bool {
  any word: AnyWord {
    @has_inputs(word.inputs) and @state_after(start_state, word.inputs) == state
  }
}

pub spec fn Machine.can_reach_all(self) -> Bool {
  every state in 0..@size() { @can_reach(state) }
}

pub spec fn Machine.is_minimal(self) -> Bool { @can_reach_all() and @has_no_two_alike() }

// Whether two states give different outputs within the first `size` inputs of a word.
pub spec fn Machine.differ_within(self, a: Int, b: Int, word: [Size], size: Int) -> Bool {
  size <= word.size and any at in 0..size { @outputs(a, word)[at] != @outputs(b, word)[at] }
}

pub proof fn one_more_input(machine: Machine, word: [Size], input: Size) {
  claim machine.state_after(start_state, word + [input])
    == machine.transition(machine.state_after(start_state, word), input).target
}

pub proof fn runs_in_two_parts(machine: Machine, from: Int, first: [Size], second: [Size]) {
  spec middle = machine.state_after(from, first)

  claim machine.outputs(from, first + second)
    == machine.outputs(from, first) + machine.outputs(middle, second)
  claim machine.state_after(from, first + second) == machine.state_after(middle, second)

  if second.size > 0 {
    runs_in_two_parts(machine, from, first, second[..second.size - 1])
  }
}

// If two machines' outputs are the same for a word, they're the same for each part of it.
pub proof fn same_outputs_in_parts(
  a: Machine,
  a_from: Int,
  b: Machine,
  b_from: Int,
  first: [Size],
  second: [Size],
) {
  require a.outputs(a_from, first + second) == b.outputs(b_from, first + second)

  claim a.outputs(a_from, first) == b.outputs(b_from, first)
  claim a.outputs(a.state_after(a_from, first), second)
    == b.outputs(b.state_after(b_from, first), second)

  runs_in_two_parts(a, a_from, first, second)
  runs_in_two_parts(b, b_from, first, second)
}

// States that are alike give the same output for an input, and go on to states that are alike.
pub proof fn alike_states_stay_alike(machine: Machine, a: Int, b: Int, input: Size) {
  spec first = machine.transition(a, input)
  spec second = machine.transition(b, input)

  require machine.are_alike(a, b), input < machine.input_count

  claim first.output == second.output and machine.are_alike(first.target, second.target)

  prove every word: AnyWord {
    if machine.has_inputs(word.inputs) {
      machine.outputs(first.target, word.inputs) == machine.outputs(second.target, word.inputs)
    }
  } by {
    same_outputs_in_parts(machine, a, machine, b, [input], word.inputs)
  }
}
