// Machines that differ from a model in one transition.

import ./machine { Machine, Transition, start_state }

// In this state, this input takes this transition instead.
pub data Change { state: Size, input: Size, transition: Transition }

// The transition that the changed machine takes.
pub fn Change.step(self, machine: Machine, state: Size, input: Size) -> Transition {
  if state == @state and input == @input { @transition } else { machine.rows[state][input] }
}

pub fn Change.applied_to(self, machine: Machine) -> Machine {
  var rows = copy machine.rows
  rows[@state][@input] = @transition
  Machine { input_count: machine.input_count, rows }
}

// The outputs that the changed machine gives from its start.
pub fn Change.run(self, machine: Machine, word: [Size]) -> List<Size> {
  var state: Size = start_state, outputs = List<Size>()
  for input in word {
    transition = @step(machine, state, input)
    outputs.push(transition.output)
    state = transition.target
  }

  outputs
}
