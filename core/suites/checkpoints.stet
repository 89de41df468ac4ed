// Remembers where words take each state of a machine. W's words often share long beginnings, and
// to run each of them whole from every state can take time that grows with the cube of the states.

import ../machines/machine { Machine, Word }

// Only words whose sizes are multiples of this are kept, which costs a few steps and saves memory.
const spacing = 16

// Long words are kept further apart, or else memory would grow with the square of the states. The
// gap between them doubles whenever a word is longer than this many gaps.
const max_gaps = 256

fn is_kept(size: Size) -> Bool {
  var gap = spacing
  while gap * max_gaps < size { gap *= 2 }
  size % gap == 0
}

pub type Checkpoints { reached_by: Map<Word, List<Size>> }

// Whether `reached` has where the word takes each state.
pub spec fn are_reached_by(machine: Machine, word: [Size], reached: [Size]) -> Bool {
  reached.size == machine.size()
    and every state, now in reached { now == machine.state_after(state, word) }
}

pub spec fn Checkpoints.are_for(self, machine: Machine) -> Bool {
  every word, reached in @reached_by { are_reached_by(machine, word, reached) }
}

pub fn Checkpoints.new() -> Checkpoints { Checkpoints { reached_by: Map() } }

pub fn Checkpoints.note(edit self, machine: Machine, word: [Size], reached: [Size]) {
  proved require @are_for(machine) and are_reached_by(machine, word, reached)

  claim @are_for(machine)

  // With one input, W has one word. Its checkpoints would go unused, and dwarf the suite.
  if machine.input_count > 1 and is_kept(word.size) { @reached_by[word] = copy reached }
}

// Returns the size of the word's longest prefix that was kept, and where that takes each state.
pub fn Checkpoints.latest(self, machine: Machine, word: [Size]) -> (Size, List<Size>) {
  proved require @are_for(machine)

  claim result.0 <= word.size and are_reached_by(machine, word[..result.0], result.1)

  for count in reverse 0..word.size / spacing {
    size = (count + 1) * spacing
    if is_kept(size) and @reached_by.get(word[..size]) is some(reached) { return (size, reached) }
  }

  (0, List.filled_by(machine.size(), state => Size(state)))
}
