// What the partition's claims are written in. Nothing here is compiled.
//
// A split never parts two states that behave alike, so long as its list has both or neither. That's
// so of the states that give some output, and of those that an input takes into an earlier block.

part of partition

// Whether `positions` undoes `order`, and each block's range there holds just its own states.
spec fn Partition.is_valid(self) -> Bool {
  @positions.size == @order.size == @block_of.size
    and (every at, state in @order { state < @order.size and @positions[state] == at })
    and (every state, at in @positions { at < @order.size and @order[at] == state })
    and (every number in @block_of { number < @blocks.size })
    and every number, block in @blocks {
      block.start + block.marked <= block.end <= @order.size and every state, at in @positions {
        (block.start <= at < block.end) == (@block_of[state] == number)
      }
    }
}

spec fn Partition.block(self, state: Int) -> Block {
  @blocks.get(@block_of.get(state) else 0) else Block { start: 0, end: 0 }
}

spec fn Partition.is_marked(self, state: Int) -> Bool {
  0 <= state < @positions.size and @positions[state] < @block(state).start + @block(state).marked
}

spec fn Partition.has_no_marks(self) -> Bool {
  every state in 0..@order.size { not @is_marked(state) }
}

// Whether each state's block lies within the range that its block had earlier.
spec fn Partition.refines(self, earlier: Partition) -> Bool {
  @order.size == earlier.order.size and every state in 0..@order.size {
    earlier.block(state).start <= @block(state).start
      and @block(state).end <= earlier.block(state).end
  }
}

// What holds between one split and the next.
spec fn Partition.is_sound(self, machine: Machine) -> Bool {
  @is_valid() and @has_no_marks() and @keeps_alike_together(machine)
}

spec fn are_empty(lists: [List<Size>], count: Int) -> Bool {
  lists.size == count and every list in lists { list.size == 0 }
}

// Whether a list that has a state also has all that behave like it.
spec fn has_all_alike(machine: Machine, states: [Size]) -> Bool {
  every a in 0..machine.size() {
    every b in 0..machine.size() {
      if machine.are_alike(a, b) { states.has(a) == states.has(b) }
    }
  }
}

// Whether each state's list has just the transitions into it, as far as a given row and input.
spec fn are_arrivals(
  machine: Machine,
  arrivals: [List<Arrival>],
  rows_done: Int,
  inputs_done: Int,
) -> Bool {
  arrivals.size == machine.size() and every target, listed in arrivals {
    every source in 0..machine.size() {
      every input in 0..machine.input_count {
        is_done = source < rows_done or (source == rows_done and input < inputs_done)
        listed.has(Arrival { source, input })
          == (is_done and machine.rows[source][input].target == target)
      }
    }
  }
}

// However an earlier block has been split since, its range has the same states.
proof fn range_keeps_its_states(earlier: Partition, later: Partition, number: Int) {
  spec block = earlier.blocks[number]

  require earlier.is_valid(),
    later.is_valid(),
    later.refines(earlier),
    0 <= number < earlier.blocks.size

  claim every state in 0..later.order.size {
    later.order[block.start..block.end].has(state) == (earlier.block_of[state] == number)
  }

  prove every state, at in later.positions {
    (block.start <= at < block.end) == (earlier.block_of[state] == number)
  } by {
    prove earlier.block(state).start <= at < earlier.block(state).end
    prove earlier.block_of[earlier.order[at]] == earlier.block_of[state]
  }
}
