// Merges the states of a machine that behave alike.

import ./machine { Machine, Transition, Word, start_state }
import ./partition { Partition }

pub fn minimise(machine: Machine) -> Machine {
  claim result.input_count == machine.input_count and result.behaves_like(machine)

  // Blocks are numbered by their first states, so that the start keeps its number.
  var first_states = Map<Size, Size>(), merged_into = List<Size>()
  for state, block in Partition.of(machine).block_of {
    merged_into.push(first_states.position_or_insert(block, state))
  }

  rows = first_states.map((_, state) => machine.rows[state].map(transition => {
    Transition { ..transition, target: merged_into[transition.target] }
  }))

  merged = Machine { input_count: machine.input_count, rows }

  // The partition isn't proved, so what came of it is checked.
  if not is_merger(machine, merged, merged_into) { panic("merged states should behave alike") }
  prove every word: Word { merged.agrees_on(machine, word) } by {
    merger_keeps_behaviour(machine, merged, merged_into, word)
  }

  merged
}

// Whether each state gives the outputs of the one that it was merged into, and moves as it does.
fn is_merger(machine: Machine, merged: Machine, merged_into: [Size]) -> Bool {
  merged_into.size == machine.size()
    and merged.input_count == machine.input_count
    and merged_into[start_state] == start_state
    and every state, row in machine.rows {
      merged_into[state] < merged.size() and every input, transition in row {
        merged.rows[merged_into[state]][input]
          == Transition { ..transition, target: merged_into[transition.target] }
      }
    }
}

proof fn merger_keeps_behaviour(
  machine: Machine,
  merged: Machine,
  merged_into: List<Size>,
  word: [Size],
) {
  require is_merger(machine, merged, merged_into)

  claim merged.state_after(start_state, word) == merged_into[machine.state_after(start_state, word)]
  claim merged.agrees_on(machine, word)

  if word.size > 0 {
    merger_keeps_behaviour(machine, merged, merged_into, word[..word.size - 1])
  }
}
