// Sorts a machine's states into blocks of states that behave alike.
//
// It works in rounds. After round r, two states share a block unless some word of r inputs tells
// them apart. As in Hopcroft's algorithm, a block that splits gives up its smaller part, and a
// round only looks at transitions into the parts that are new. So each transition is looked at
// about log(states) times, however many rounds there are.

import ./machine { Machine, Word }

// A block's states are those at `start..end` of the partition's order. While a split is being made,
// the first `marked` of them are the ones on its marked side.
data Block { start: Size, end: Size, marked: Size = 0 }

// A block was made when `input` told it apart from the rest of the block `parent`.
data Origin { parent: Size, input: Size }

pub type Partition {
  // The two sides of every split are next to each other here.
  pub readonly order: List<Size>,
  // For each state, where it is in `order`, and which block it's in.
  positions: List<Size>,
  pub readonly block_of: List<Size>,
  // Blocks are numbered in the order that they were made. The first has no origin.
  blocks: List<Block>,
  origins: Map<Size, Origin> = Map(),
}

data Arrival { source: Size, input: Size }

pub fn Partition.of(machine: Machine) -> Partition {
  var partition = Partition {
    order: List.filled_by(machine.size(), state => Size(state)),
    positions: List.filled_by(machine.size(), state => Size(state)),
    block_of: List.filled(machine.size(), 0),
    blocks: [Block { start: 0, end: machine.size() }],
  }

  partition.split_by_outputs(machine)
  partition.split_by_targets(machine)
  partition
}

fn Partition.split_by_outputs(edit self, machine: Machine) {
  for input in 0..machine.input_count {
    var by_output = Map<Size, List<Size>>()
    for state, row in machine.rows { by_output.get_or_insert(row[input].output, []).push(state) }
    for _, states in by_output { @split(states, input) }
  }
}

fn Partition.split_by_targets(edit self, machine: Machine) {
  arrivals = arrivals_by_target(machine)
  var sources_by_input = List.filled(machine.input_count, List<Size>()), first_new = 1
  while first_new < @blocks.size {
    // States only move within their blocks, so each of these ranges keeps the states that it has
    // now, even if its block is split during the round.
    splitters = copy @blocks[first_new..]
    first_new = @blocks.size

    for splitter in splitters {
      for target in @order[splitter.start..splitter.end] {
        for arrival in arrivals[target] { sources_by_input[arrival.input].push(arrival.source) }
      }

      for input, edit sources in sources_by_input {
        @split(sources, input)
        sources.clear()
      }
    }
  }
}

fn arrivals_by_target(machine: Machine) -> List<List<Arrival>> {
  var arrivals = List.filled(machine.size(), List<Arrival>())
  for source, row in machine.rows {
    for input, transition in row { arrivals[transition.target].push(Arrival { source, input }) }
  }

  arrivals
}

// Splits each block that has some of these states, but not only them. None may be listed twice.
fn Partition.split(edit self, states: [Size], input: Size) {
  for state in states { @mark(state) }
  for state in states {
    parent = @block_of[state]
    if @blocks[parent].marked > 0 { @split_at_marks(parent, input) }
  }
}

fn Partition.mark(edit self, state: Size) {
  edit block = @blocks[@block_of[state]]
  first_unmarked = @order[block.start + block.marked]
  @order.swap(@positions[state], @positions[first_unmarked])
  @positions.swap(state, first_unmarked)
  block.marked += 1
}

fn Partition.split_at_marks(edit self, parent: Size, input: Size) {
  edit block = @blocks[parent]
  middle = block.start + replace(edit block.marked, 0)
  if middle == block.end { return }

  smaller = if middle - block.start <= block.end - middle {
    Block { start: replace(edit block.start, middle), end: middle }
  } else {
    Block { start: middle, end: replace(edit block.end, middle) }
  }

  for state in @order[smaller.start..smaller.end] { @block_of[state] = @blocks.size }
  @origins[@blocks.size] = Origin { parent, input }
  @blocks.push(smaller)
}

// Returns the block whose making first parted two states. The later it was made, the longer a word
// it takes to tell them apart.
pub fn Partition.parting_block(self, a: Size, b: Size) -> Size {
  require @block_of[a] != @block_of[b]

  var one = @block_of[a], other = @block_of[b]
  loop {
    (younger, older) = (max(one, other), min(one, other))
    parent = @origins[younger].parent
    if parent == older { return younger }
    (one, other) = (parent, older)
  }
}

// Returns a shortest word that gets different outputs from two states of different blocks.
pub fn Partition.separating_word(self, machine: Machine, a: Size, b: Size) -> Word {
  var word = Word(), one = a, other = b
  loop {
    // This input either shows the difference, or leads to states that were parted a round earlier.
    input = @origins[@parting_block(one, other)].input
    word.push(input)
    (first, second) = (machine.rows[one][input], machine.rows[other][input])
    if first.output != second.output { return word }
    (one, other) = (first.target, second.target)
  }
}
