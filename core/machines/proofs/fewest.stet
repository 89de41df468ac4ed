// Why a minimal machine has the fewest states that will do. Nothing here is compiled.

import ../machine {
  AnyWord, Machine, Transition, one_more_input, same_outputs_in_parts, start_state,
}

// Whether the row of some earlier state leads to this one.
pub spec fn has_earlier_source(rows: [List<Transition>], state: Int) -> Bool {
  any source, row in rows {
    source < state and any transition in row { transition.target == state }
  }
}

pub proof fn earlier_sources_lead_to(machine: Machine, state: Int) {
  require 0 <= state < machine.size(),
    every later in 1..machine.size() { has_earlier_source(machine.rows, later) }
  decreases state

  claim machine.can_reach(state)

  if state == start_state {
    is_reached_by(machine, [])
  } else {
    prove every source in 0..state {
      every input, transition in machine.rows[source] {
        if transition.target == state { machine.can_reach(state) }
      }
    } by {
      earlier_sources_lead_to(machine, source)
      prove every word: AnyWord {
        if machine.has_inputs(word.inputs)
            and machine.state_after(start_state, word.inputs) == source {
          machine.can_reach(state)
        }
      } by {
        one_more_input(machine, word.inputs, input)
      }
    }
  }
}

proof fn is_reached_by(machine: Machine, inputs: [Size]) {
  require machine.has_inputs(inputs)

  claim machine.can_reach(machine.state_after(start_state, inputs))
}

// Whether one machine gives the other's outputs for all of its inputs, from these two states.
pub spec fn acts_as(other: Machine, place: Int, machine: Machine, state: Int) -> Bool {
  every word: AnyWord {
    if machine.has_inputs(word.inputs) {
      other.outputs(place, word.inputs) == machine.outputs(state, word.inputs)
    }
  }
}

// Each state of a minimal machine needs a state of its own in any other that acts as it does.
pub proof fn none_is_smaller(machine: Machine, other: Machine) {
  require machine.is_minimal(), acts_as(other, start_state, machine, start_state)

  claim other.size() >= machine.size()

  prove every state in 0..machine.size() {
    0 <= stand_in(other, machine, state) < other.size()
      and acts_as(other, stand_in(other, machine, state), machine, state)
  } by {
    has_a_stand_in(machine, other, state)
  }

  prove every a in 0..machine.size() {
    every b in 0..a { stand_in(other, machine, a) != stand_in(other, machine, b) }
  } by {
    prove not machine.are_alike(a, b)
  }

  pigeonhole_in_range(
    range_list(0, machine.size()),
    state => stand_in(other, machine, state),
    0,
    other.size(),
  )
}

spec fn stand_in(other: Machine, machine: Machine, state: Int) -> Int {
  range_list(0, other.size()).find_where(place => acts_as(other, place, machine, state)) else -1
}

proof fn has_a_stand_in(machine: Machine, other: Machine, state: Int) {
  require machine.can_reach(state), acts_as(other, start_state, machine, start_state)

  claim stand_in(other, machine, state) >= 0

  prove every first: AnyWord {
    if machine.has_inputs(first.inputs)
        and machine.state_after(start_state, first.inputs) == state {
      stand_in(other, machine, state) >= 0
    }
  } by {
    spec place = other.state_after(start_state, first.inputs)
    prove every second: AnyWord {
      if machine.has_inputs(second.inputs) {
        other.outputs(place, second.inputs) == machine.outputs(state, second.inputs)
      }
    } by {
      same_outputs_in_parts(other, start_state, machine, start_state, first.inputs, second.inputs)
    }

    prove range_list(0, other.size())[place] == place and acts_as(other, place, machine, state)
  }
}
