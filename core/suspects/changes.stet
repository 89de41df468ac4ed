// Machines that differ from a model in one transition.

import ../machines/machine { Machine, Transition }

// In this state, this input gives this output.
pub data Site { state: Size, input: Size, output: Size }

pub fn Site.is_at(self, state: Size, input: Size) -> Bool { @state == state and @input == input }

pub data Change { site: Site, target: Size }

pub fn Change.is_for(self, machine: Machine) -> Bool {
  @site.state < machine.size() and @site.input < machine.input_count and @target < machine.size()
}

// The changed machine.
pub spec fn Change.on(self, machine: Machine) -> Machine {
  opaque

  claim result.input_count == machine.input_count and result.size() == machine.size()
  claim if @is_for(machine) {
    every state, row in result.rows {
      every input, transition in row {
        transition
          == if state == @site.state and input == @site.input {
            Transition { target: @target, output: @site.output }
          } else {
            machine.rows[state][input]
          }
      }
    }
  }

  if not @is_for(machine) { return machine }
  transition = Transition { target: @target, output: @site.output }
  row = machine.rows[@site.state].with_item_at(@site.input, transition)
  Machine { input_count: machine.input_count, rows: machine.rows.with_item_at(@site.state, row) }
}

// The transition that the changed machine takes.
pub fn Change.step(self, machine: Machine, state: Size, input: Size) -> Transition {
  claim if @is_for(machine) { result == @on(machine).transition(state, input) }

  if @site.is_at(state, input) {
    Transition { target: @target, output: @site.output }
  } else {
    machine.rows[state][input]
  }
}

pub fn Change.applied_to(self, machine: Machine) -> Machine {
  claim @is_for(machine) and result == @on(machine)

  var rows = copy machine.rows
  rows[@site.state][@site.input] = Transition { target: @target, output: @site.output }
  Machine { input_count: machine.input_count, rows }
}

// The outputs that the changed machine gives from a state, which it leaves where the word ends.
pub fn Change.run(self, machine: Machine, edit state: Size, word: [Size]) -> List<Size> {
  proved require @is_for(machine)

  claim result == @on(machine).outputs(old state, word)
  claim state == @on(machine).state_after(old state, word)

  var outputs = List<Size>()
  for at, input in word {
    invariant state == @on(machine).state_after(old state, word[..at])
      and outputs == @on(machine).outputs(old state, word[..at])

    transition = @step(machine, state, input)
    outputs.push(transition.output)
    state = transition.target
  }

  outputs
}
