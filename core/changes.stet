// Machines that differ from a model in one transition.

import ./machine { Machine, Transition, start_state }

// In this state, this input gives this output.
pub data Site { state: Size, input: Size, output: Size }

pub data Change { site: Site, target: Size }

// The transition that the changed machine takes.
pub fn Change.step(self, machine: Machine, state: Size, input: Size) -> Transition {
  if state == @site.state and input == @site.input {
    Transition { target: @target, output: @site.output }
  } else {
    machine.rows[state][input]
  }
}

pub fn Change.applied_to(self, machine: Machine) -> Machine {
  var rows = copy machine.rows
  rows[@site.state][@site.input] = Transition { target: @target, output: @site.output }
  Machine { input_count: machine.input_count, rows }
}

// The outputs that the changed machine gives from its start.
pub fn Change.run(self, machine: Machine, word: [Size]) -> List<Size> {
  var state: Size = start_state, outputs = List<Size>()
  for input in word {
    transition = @step(machine, state, input)
    outputs.push(transition.output)
    state = transition.target
  }

  outputs
}
