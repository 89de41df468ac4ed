// Compares changes by sorting all the states of their machines into blocks that behave alike.

part of comparing

// Returns a shortest word that gets different outputs from the two changed machines, or none if
// they behave alike.
fn word_by_minimising(machine: Machine, one: Change, other: Change) -> Word? {
  claim if result is none { one.on(machine).behaves_like(other.on(machine)) }

  both = side_by_side(one.applied_to(machine), other.applied_to(machine))
  other_start = machine.size() + start_state
  partition = checked_partition(both)
  if partition.block_of[start_state] == partition.block_of[other_start] {
    spec blocks = partition.block_of
    proof matched_machines_are_alike(
      one.on(machine),
      blocks[..other_start],
      other.on(machine),
      blocks[other_start..],
    )
    return none
  }

  partition.separating_word(both, start_state, other_start)
}

// The partition is only proved not to split too much. That it splits enough is checked.
fn checked_partition(machine: Machine) -> Partition {
  claim are_matched(machine, result.block_of, machine, result.block_of)

  partition = Partition.of(machine)
  if not is_stable(machine, partition.block_of) {
    panic("the states of a block should behave alike")
  }

  partition
}

// Whether each state has the same outputs as one member of its block, and moves to the same blocks.
fn is_stable(machine: Machine, block_of: [Size]) -> Bool {
  require block_of.size == machine.size()

  claim if result { are_matched(machine, block_of, machine, block_of) }

  var members = List.filled(machine.size(), Size(0))
  for state, block in block_of { members[block] = state }
  for state, row in machine.rows {
    invariant every done in 0..state {
      steps_like(machine, block_of, done, members[block_of[done]])
    }

    for input, transition in row {
      other = machine.rows[members[block_of[state]]][input]
      if transition.output != other.output
          or block_of[transition.target] != block_of[other.target] {
        return false
      }
    }
  }

  true
}

// One table with the states of both machines.
fn side_by_side(one: Machine, other: Machine) -> Machine {
  proved require one.input_count == other.input_count

  claim has_both(result, one, other)

  moved = other.rows.map(row => row.map(transition => {
    Transition { ..transition, target: one.size() + transition.target }
  }))

  Machine { input_count: one.input_count, rows: one.rows + moved }
}

spec fn steps_like(machine: Machine, block_of: [Size], a: Int, b: Int) -> Bool {
  every input in 0..machine.input_count {
    (one, other) = (machine.transition(a, input), machine.transition(b, input))
    one.output == other.output and block_of.get(one.target) == block_of.get(other.target)
  }
}

spec fn has_both(both: Machine, one: Machine, other: Machine) -> Bool {
  both.input_count == one.input_count == other.input_count
    and both.size() == one.size() + other.size()
    and (every state, row in one.rows { both.rows[state] == row })
    and every state, row in other.rows {
      every input, transition in row {
        moved = both.rows[one.size() + state][input]
        moved.output == transition.output and moved.target == one.size() + transition.target
      }
    }
}

// Whether any two states in the same block, one from each machine, take like steps.
spec fn are_matched(
  one: Machine,
  one_blocks: [Size],
  other: Machine,
  other_blocks: [Size],
) -> Bool {
  one.input_count == other.input_count
    and one_blocks.size == one.size()
    and other_blocks.size == other.size()
    and every a in 0..one.size() {
      every b in 0..other.size() {
        every input in 0..one.input_count {
          if one_blocks[a] == other_blocks[b] {
            one.rows[a][input].output == other.rows[b][input].output
              and one_blocks[one.rows[a][input].target] == other_blocks[other.rows[b][input].target]
          }
        }
      }
    }
}

proof fn matched_machines_are_alike(
  one: Machine,
  one_blocks: [Size],
  other: Machine,
  other_blocks: [Size],
) {
  require are_matched(one, one_blocks, other, other_blocks),
    one_blocks[start_state] == other_blocks[start_state]

  claim one.behaves_like(other)

  prove every word: AnyWord { one.agrees_on(other, word.inputs) } by {
    matched_machines_keep_in_step(one, one_blocks, other, other_blocks, word.inputs)
  }
}

proof fn matched_machines_keep_in_step(
  one: Machine,
  one_blocks: [Size],
  other: Machine,
  other_blocks: [Size],
  word: [Size],
) {
  require are_matched(one, one_blocks, other, other_blocks),
    one_blocks[start_state] == other_blocks[start_state]

  claim one.agrees_on(other, word)
  claim one_blocks[one.state_after(start_state, word)]
    == other_blocks[other.state_after(start_state, word)]

  if word.size > 0 {
    matched_machines_keep_in_step(one, one_blocks, other, other_blocks, word[..word.size - 1])
  }
}
