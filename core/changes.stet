// Machines that differ from a model in one transition.

import ./machine { Machine, Transition }

// In this state, this input takes this transition instead.
pub data Change { state: Size, input: Size, transition: Transition }

// The transition that the changed machine takes.
pub fn Change.step(self, machine: Machine, state: Size, input: Size) -> Transition {
  if state == @state and input == @input { @transition } else { machine.rows[state][input] }
}
