// Merges the states of a machine that behave alike.

import ./machine { AnyWord, Machine, Transition, start_state }
import ./partition { Partition }

pub fn minimise(machine: Machine) -> Machine {
  claim result.input_count == machine.input_count and result.behaves_like(machine)
  claim result.has_no_two_alike()
  claim if machine.can_reach_all() { result.is_minimal() }

  // Blocks are numbered by their first states, so that the start keeps its number.
  var first_states = Map<Size, Size>(), merged_into = List<Size>()
  partition = Partition.of(machine)
  for state, block in partition.block_of {
    invariant merged_into.size == state
    invariant every number, entry in first_states.entry_list() {
      entry.value < state
        and merged_into[entry.value] == number
        and partition.block_of[entry.value] == entry.key
    }

    merged_into.push(first_states.position_or_insert(block, state))
  }

  rows = first_states.map((_, state) => machine.rows[state].map(transition => {
    Transition { ..transition, target: merged_into[transition.target] }
  }))

  merged = Machine { input_count: machine.input_count, rows }

  // The partition is only proved not to split too much. That it splits enough is checked.
  if not is_merger(machine, merged, merged_into) { panic("merged states should behave alike") }
  prove every word: AnyWord { merged.agrees_on(machine, word.inputs) } by {
    merger_keeps_behaviour(machine, merged, merged_into, start_state, word.inputs)
  }

  spec kept = first_states.entry_list()
  prove every a in 0..merged.size() {
    every b in 0..a { not merged.are_alike(a, b) }
  } by {
    merger_keeps_differences(machine, merged, merged_into, kept[a].value, kept[b].value)
  }

  prove every state in 0..merged.size() {
    if machine.can_reach(kept[state].value) { merged.can_reach(state) }
  } by {
    prove every word: AnyWord {
      merged.state_after(start_state, word.inputs)
        == merged_into[machine.state_after(start_state, word.inputs)]
    }
  }

  merged
}

// Whether each state gives the outputs of the one that it was merged into, and moves as it does.
fn is_merger(machine: Machine, merged: Machine, merged_into: [Size]) -> Bool {
  merged_into.size == machine.size()
    and merged.input_count == machine.input_count
    and merged_into[start_state] == start_state
    and every state, row in machine.rows {
      merged_into[state] < merged.size() and every input, transition in row {
        merged.rows[merged_into[state]][input]
          == Transition { ..transition, target: merged_into[transition.target] }
      }
    }
}

proof fn merger_keeps_behaviour(
  machine: Machine,
  merged: Machine,
  merged_into: List<Size>,
  from: Int,
  word: [Size],
) {
  require is_merger(machine, merged, merged_into), 0 <= from < machine.size()

  claim merged.state_after(merged_into[from], word) == merged_into[machine.state_after(from, word)]
  claim merged.outputs(merged_into[from], word) == machine.outputs(from, word)

  if word.size > 0 {
    merger_keeps_behaviour(machine, merged, merged_into, from, word[..word.size - 1])
  }
}

proof fn merger_keeps_differences(
  machine: Machine,
  merged: Machine,
  merged_into: List<Size>,
  a: Int,
  b: Int,
) {
  require is_merger(machine, merged, merged_into), 0 <= a < machine.size(), 0 <= b < machine.size()

  claim if merged.are_alike(merged_into[a], merged_into[b]) { machine.are_alike(a, b) }

  if merged.are_alike(merged_into[a], merged_into[b]) {
    prove every word: AnyWord {
      if machine.has_inputs(word.inputs) {
        machine.outputs(a, word.inputs) == machine.outputs(b, word.inputs)
      }
    } by {
      merger_keeps_behaviour(machine, merged, merged_into, a, word.inputs)
      merger_keeps_behaviour(machine, merged, merged_into, b, word.inputs)
    }
  }
}
