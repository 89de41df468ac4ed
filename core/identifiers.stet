// Chooses the words that tell a minimal machine's states apart.

import ./machine { Machine, Word }
import ./partition { Partition }

// The first `size` inputs of one of the words.
pub data Prefix { word: Size, size: Size }

pub data Identifiers {
  // The Wp method's W. No word is a prefix of another.
  words: List<Word>,
  // For each state, the parts of W that are enough to tell it from every other state.
  by_state: List<List<Prefix>>,
}

// Returns none as soon as the words have more than `max_inputs` inputs between them.
//
// Each word is for the two states that are hardest to tell apart, of those that the earlier words
// leave alike. Such a word tends to settle many easier pairs too, which keeps W small.
pub fn identify(machine: Machine, max_inputs: Size) -> Identifiers? {
  partition = Partition.of(machine)
  var identifiers = Identifiers { words: [], by_state: List.filled(machine.size(), List<Prefix>()) }

  // States that the words so far leave alike form a group, and all name one of them as its leader.
  var leaders = List.filled(machine.size(), Size(0)), input_count = 0
  while hardest_pair(partition, leaders) is some((a, b)) {
    word = partition.separating_word(machine, a, b)
    input_count += word.size
    if input_count > max_inputs { return none }

    for state, size in split_by_word(machine, word, edit leaders) {
      if size > 0 {
        identifiers.by_state[state].push(Prefix { word: identifiers.words.size, size })
      }
    }

    identifiers.words.push(word)
  }

  identifiers
}

// Returns the two states of a group that the partition parted last, or none if every state is
// alone. They're neighbours within their group, in the partition's order, so only those are
// compared.
fn hardest_pair(partition: Partition, leaders: [Size]) -> (Size, Size)? {
  var previous = List<Size?>.filled(leaders.size, none), hardest: (Size, Size)? = none, latest = 0
  for state in partition.order {
    neighbour = replace(edit previous[leaders[state]], state) else continue
    block = partition.parting_block(neighbour, state)
    if block > latest { (hardest, latest) = ((neighbour, state), block) }
  }

  hardest
}

// Runs the word from every state, and splits the groups by their outputs. Returns how much of the
// word each state needs: up to the last input that split its group.
fn split_by_word(machine: Machine, word: [Size], edit leaders: List<Size>) -> List<Size> {
  var needed = List.filled(machine.size(), Size(0))
  var reached = List.filled_by(machine.size(), state => Size(state))
  for at, input in word {
    transitions = reached.map(state => machine.rows[state][input])
    reached = transitions.map(transition => transition.target)
    was_split = split_by_outputs(transitions.map(transition => transition.output), edit leaders)
    needed =
      List.filled_by(needed.size, state => if was_split[state] { at + 1 } else { needed[state] })
  }

  needed
}

// Splits each group whose states have different outputs. Returns whether each state's group did.
fn split_by_outputs(outputs: [Size], edit leaders: List<Size>) -> List<Bool> {
  var is_mixed = List.filled(leaders.size, false)
  for state, leader in leaders {
    if outputs[state] != outputs[leader] { is_mixed[leader] = true }
  }

  was_split = leaders.map(leader => is_mixed[leader])
  var new_leaders = Map<(Size, Size), Size>()
  for state in 0..leaders.size {
    if was_split[state] {
      leaders[state] = new_leaders.get_or_insert((leaders[state], outputs[state]), state)
    }
  }

  was_split
}
