// Sorts a machine's states into blocks of states that behave alike.
//
// It works in rounds. After round r, two states share a block unless some word of r inputs tells
// them apart. As in Hopcroft's algorithm, a block that splits gives up its smaller part, and a
// round only looks at transitions into the parts that are new. So each transition is looked at
// about log(states) times, however many rounds there are.

part proofs/partition_terms

import ./machine { Machine, Word, alike_states_stay_alike }

// A block's states are those at `start..end` of the partition's order. While a split is being made,
// the first `marked` of them are the ones on its marked side.
data Block { start: Size, end: Size, marked: Size = 0 }

// A block was made when `input` told it apart from the rest of the block `parent`.
data Origin { parent: Size, input: Size }

pub type Partition {
  // The two sides of every split are next to each other here.
  pub readonly order: List<Size>,
  // For each state, where it is in `order`, and which block it's in.
  positions: List<Size>,
  pub readonly block_of: List<Size>,
  // Blocks are numbered in the order that they were made. The first has no origin.
  blocks: List<Block>,
  origins: Map<Size, Origin> = Map(),
}

// Whether every two states that behave alike share a block.
pub spec fn Partition.keeps_alike_together(self, machine: Machine) -> Bool {
  @block_of.size == machine.size() and every a in 0..machine.size() {
    every b in 0..machine.size() {
      if machine.are_alike(a, b) { @block_of[a] == @block_of[b] }
    }
  }
}

data Arrival { source: Size, input: Size }

pub fn Partition.of(machine: Machine) -> Partition {
  claim result.keeps_alike_together(machine)

  var partition = Partition {
    order: List.filled_by(machine.size(), state => Size(state)),
    positions: List.filled_by(machine.size(), state => Size(state)),
    block_of: List.filled(machine.size(), 0),
    blocks: [Block { start: 0, end: machine.size() }],
  }

  partition.split_by_outputs(machine)
  partition.split_by_targets(machine)
  partition
}

fn Partition.split_by_outputs(edit self, machine: Machine) {
  proved require @is_sound(machine)

  claim @is_sound(machine)

  for input in 0..machine.input_count {
    invariant @is_sound(machine)

    by_output = states_by_output(machine, input)
    prove every a in 0..machine.size() {
      every b in 0..machine.size() {
        if machine.are_alike(a, b) {
          machine.rows[a][input].output == machine.rows[b][input].output
        }
      }
    } by {
      alike_states_stay_alike(machine, a, b, input)
    }

    for _, states in by_output { @split(states, input) }
  }
}

fn states_by_output(machine: Machine, input: Size) -> Map<Size, List<Size>> {
  require input < machine.input_count

  claim every output, states in result {
    every state in 0..machine.size() {
      states.has(state) == (machine.rows[state][input].output == output)
    }
  }

  var by_output = Map<Size, List<Size>>()
  for state, row in machine.rows {
    invariant every done in 0..state { by_output.has(machine.rows[done][input].output) }
    invariant every output, states in by_output {
      every other in 0..machine.size() {
        states.has(other) == (other < state and machine.rows[other][input].output == output)
      }
    }

    by_output.get_or_insert(row[input].output, []).push(state)
  }

  by_output
}

fn Partition.split_by_targets(edit self, machine: Machine) {
  proved require @is_sound(machine)

  claim @is_sound(machine)

  arrivals = arrivals_by_target(machine)
  var sources_by_input = List.filled(machine.input_count, List<Size>()), first_new = 1
  while first_new < @blocks.size {
    // States only move within their blocks, so each of these ranges keeps the states that it has
    // now, even if its block is split during the round.
    splitters = copy @blocks[first_new..]
    spec earlier = self
    spec first_splitter = first_new
    first_new = @blocks.size

    for at, splitter in splitters {
      // The splitters are blocks of the partition as it was when the round began.
      invariant @is_sound(machine) and @refines(earlier)

      targets = @order[splitter.start..splitter.end]
      proof range_keeps_its_states(earlier, self, first_splitter + at)
      gather_sources(machine, arrivals, targets, edit sources_by_input)
      @split_by_sources(machine, edit sources_by_input)
    }
  }
}

// Lists the states that each input takes to one of the targets.
fn gather_sources(
  machine: Machine,
  arrivals: [List<Arrival>],
  targets: [Size],
  edit sources_by_input: List<List<Size>>,
) {
  proved require are_arrivals(machine, arrivals, machine.size(), 0)
    and are_empty(sources_by_input, machine.input_count)
  proved require has_all_alike(machine, targets)

  claim sources_by_input.size == machine.input_count
    and every sources in sources_by_input { has_all_alike(machine, sources) }

  for done, target in targets {
    for at, arrival in arrivals[target] {
      invariant sources_by_input.size == machine.input_count
        and every input, sources in sources_by_input {
          every state in 0..machine.size() {
            sources.has(state)
              == (targets[..done].has(machine.rows[state][input].target)
                or arrivals[target][..at].has(Arrival { source: state, input }))
          }
        }

      sources_by_input[arrival.input].push(arrival.source)
    }
  }

  prove every input, sources in sources_by_input {
    every a in 0..machine.size() {
      every b in 0..machine.size() {
        if machine.are_alike(a, b) { sources.has(a) == sources.has(b) }
      }
    }
  } by {
    alike_states_stay_alike(machine, a, b, input)
  }
}

// Splits by each input's sources in turn, and empties the lists for the next splitter.
fn Partition.split_by_sources(
  edit self,
  machine: Machine,
  edit sources_by_input: List<List<Size>>,
) {
  proved require @is_sound(machine)
    and every sources in sources_by_input { has_all_alike(machine, sources) }

  claim @is_sound(machine)
    and @refines(old self)
    and are_empty(sources_by_input, old sources_by_input.size)

  for input, edit sources in sources_by_input {
    @split(sources, input)
    sources.clear()
  }
}

fn arrivals_by_target(machine: Machine) -> List<List<Arrival>> {
  claim are_arrivals(machine, result, machine.size(), 0)

  var arrivals = List.filled(machine.size(), List<Arrival>())
  for source, row in machine.rows {
    for input, transition in row {
      invariant are_arrivals(machine, arrivals, source, input)

      arrivals[transition.target].push(Arrival { source, input })
    }
  }

  arrivals
}

// Splits each block that has some of these states, but not only them.
fn Partition.split(edit self, states: [Size], input: Size) {
  proved require @is_valid() and @has_no_marks()

  claim @is_valid() and @has_no_marks() and @refines(old self)

  // It only parts a state that's listed from one that isn't.
  claim every a in 0..@order.size {
    every b in 0..@order.size {
      if (old @block_of)[a] == (old @block_of)[b] and states.has(a) == states.has(b) {
        @block_of[a] == @block_of[b]
      }
    }
  }

  for at, state in states {
    invariant every other in 0..@order.size { @is_marked(other) == states[..at].has(other) }

    @mark(state)
  }

  for at, state in states {
    invariant @is_valid() and @refines(old self)
    invariant every other in 0..@order.size {
      if @is_marked(other) { states[at..].has(other) }
    }

    invariant every a in 0..@order.size {
      every b in 0..@order.size {
        if (old @block_of)[a] == (old @block_of)[b] and states.has(a) == states.has(b) {
          @block_of[a] == @block_of[b] and @is_marked(a) == @is_marked(b)
        }
      }
    }

    parent = @block_of[state]
    if @blocks[parent].marked > 0 { @split_at_marks(parent, input) }
  }
}

fn Partition.mark(edit self, state: Size) {
  proved require @is_valid()

  claim @is_valid() and @refines(old self) and @block_of == old @block_of
  claim every other in 0..@order.size {
    @is_marked(other) == (other == state or (old self).is_marked(other))
  }

  edit block = @blocks[@block_of[state]]
  if @positions[state] < block.start + block.marked { return }

  first_unmarked = @order[block.start + block.marked]
  @order.swap(@positions[state], @positions[first_unmarked])
  @positions.swap(state, first_unmarked)
  block.marked += 1
}

fn Partition.split_at_marks(edit self, parent: Size, input: Size) {
  proved require @is_valid()

  claim @is_valid() and @refines(old self)
  claim every state in 0..@order.size {
    @is_marked(state) == ((old self).is_marked(state) and (old @block_of)[state] != parent)
  }

  claim every a in 0..@order.size {
    every b in 0..@order.size {
      if (old @block_of)[a] == (old @block_of)[b]
          and (old self).is_marked(a) == (old self).is_marked(b) {
        @block_of[a] == @block_of[b]
      }
    }
  }

  edit block = @blocks[parent]
  middle = block.start + replace(edit block.marked, 0)
  if middle == block.end { return }

  smaller = if middle - block.start <= block.end - middle {
    Block { start: replace(edit block.start, middle), end: middle }
  } else {
    Block { start: middle, end: replace(edit block.end, middle) }
  }

  for done, state in @order[smaller.start..smaller.end] {
    invariant @block_of.size == @order.size and every other, at in @positions {
      @block_of[other]
        == if smaller.start <= at < smaller.start + done {
          @blocks.size
        } else {
          (old @block_of)[other]
        }
    }

    @block_of[state] = @blocks.size
  }

  @origins[@blocks.size] = Origin { parent, input }
  @blocks.push(smaller)
}

// Returns the block whose making first parted two states. The later it was made, the longer a word
// it takes to tell them apart.
pub fn Partition.parting_block(self, a: Size, b: Size) -> Size {
  require @block_of[a] != @block_of[b]

  var one = @block_of[a], other = @block_of[b]
  loop {
    (younger, older) = (max(one, other), min(one, other))
    parent = @origins[younger].parent
    if parent == older { return younger }
    (one, other) = (parent, older)
  }
}

// Returns a shortest word that gets different outputs from two states of different blocks.
pub fn Partition.separating_word(self, machine: Machine, a: Size, b: Size) -> Word {
  var word = Word(), one = a, other = b
  loop {
    // This input either shows the difference, or leads to states that were parted a round earlier.
    input = @origins[@parting_block(one, other)].input
    word.push(input)
    (first, second) = (machine.rows[one][input], machine.rows[other][input])
    if first.output != second.output { return word }
    (one, other) = (first.target, second.target)
  }
}
