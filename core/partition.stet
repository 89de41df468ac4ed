// Sorts a machine's states into blocks of states that behave alike.
//
// It works in rounds. After round r, two states share a block unless some word of r inputs tells
// them apart. As in Hopcroft's algorithm, a block that splits gives up its smaller part, and a
// round only looks at transitions into the parts that are new. So each transition is looked at
// about log(states) times, however many rounds there are.

import ./machine { Machine }

// A block's states are those at `start..end` of the partition's order. While a split is being made,
// the first `marked` of them are the ones on its marked side.
data Block { start: Size, end: Size, marked: Size = 0 }

pub type Partition {
  order: List<Size>,
  // For each state, where it is in `order`, and which block it's in.
  positions: List<Size>,
  pub readonly block_of: List<Size>,
  blocks: List<Block>,
}

data Arrival { source: Size, input: Size }

pub fn Partition.of(machine: Machine) -> Partition {
  var partition = Partition {
    order: List.filled_by(machine.size(), state => Size(state)),
    positions: List.filled_by(machine.size(), state => Size(state)),
    block_of: List.filled(machine.size(), 0),
    blocks: [Block { start: 0, end: machine.size() }],
  }

  partition.split_by_outputs(machine)
  partition.split_by_targets(machine)
  partition
}

fn Partition.split_by_outputs(edit self, machine: Machine) {
  for input in 0..machine.input_count {
    var by_output = Map<Size, List<Size>>()
    for state, row in machine.rows { by_output.get_or_insert(row[input].output, []).push(state) }
    for _, states in by_output { @split(states) }
  }
}

fn Partition.split_by_targets(edit self, machine: Machine) {
  arrivals = arrivals_by_target(machine)
  var sources_by_input = List.filled(machine.input_count, List<Size>()), first_new = 1
  while first_new < @blocks.size {
    // States only move within their blocks, so each of these ranges keeps the states that it has
    // now, even if its block is split during the round.
    splitters = copy @blocks[first_new..]
    first_new = @blocks.size

    for splitter in splitters {
      for target in @order[splitter.start..splitter.end] {
        for arrival in arrivals[target] { sources_by_input[arrival.input].push(arrival.source) }
      }

      for edit sources in sources_by_input {
        @split(sources)
        sources.clear()
      }
    }
  }
}

fn arrivals_by_target(machine: Machine) -> List<List<Arrival>> {
  var arrivals = List.filled(machine.size(), List<Arrival>())
  for source, row in machine.rows {
    for input, transition in row { arrivals[transition.target].push(Arrival { source, input }) }
  }

  arrivals
}

// Splits each block that has some of these states, but not only them. None may be listed twice.
fn Partition.split(edit self, states: [Size]) {
  for state in states { @mark(state) }
  for state in states {
    parent = @block_of[state]
    if @blocks[parent].marked > 0 { @split_at_marks(parent) }
  }
}

fn Partition.mark(edit self, state: Size) {
  edit block = @blocks[@block_of[state]]
  first_unmarked = @order[block.start + block.marked]
  @order.swap(@positions[state], @positions[first_unmarked])
  @positions.swap(state, first_unmarked)
  block.marked += 1
}

fn Partition.split_at_marks(edit self, parent: Size) {
  edit block = @blocks[parent]
  middle = block.start + replace(edit block.marked, 0)
  if middle == block.end { return }

  smaller = if middle - block.start <= block.end - middle {
    Block { start: replace(edit block.start, middle), end: middle }
  } else {
    Block { start: middle, end: replace(edit block.end, middle) }
  }

  for state in @order[smaller.start..smaller.end] { @block_of[state] = @blocks.size }
  @blocks.push(smaller)
}
