// Chooses the words that tell a minimal machine's states apart.

import ./machine { Machine, Word, output_at }
import ./partition { Partition }

// The first `size` inputs of one of the words.
pub data Prefix { word: Size, size: Size }

pub data Identifiers {
  // The Wp method's W. No word is a prefix of another.
  words: List<Word>,
  // For each state, the parts of W that are enough to tell it from every other state.
  by_state: List<List<Prefix>>,
}

// A state's prefixes, written out.
pub spec fn Identifiers.spelled(self, state: Int) -> [Word] {
  prefixes = @by_state.get(state) else return []
  prefixes.map(prefix => (@words.get(prefix.word) else []).first_items(prefix.size))
}

// Whether one of a state's prefixes tells it from the other state.
pub spec fn Identifiers.separate(self, machine: Machine, state: Int, other: Int) -> Bool {
  0 <= state < @by_state.size and any prefix in @by_state[state] {
    prefix.word < @words.size
      and machine.differ_within(state, other, @words[prefix.word], prefix.size)
  }
}

pub spec fn Identifiers.separate_all(self, machine: Machine) -> Bool {
  every state in 0..machine.size() {
    every other in 0..machine.size() { state == other or @separate(machine, state, other) }
  }
}

// Returns none as soon as the words have more than `max_inputs` inputs between them.
//
// Each word is for the two states that are hardest to tell apart, of those that the earlier words
// leave alike. Such a word tends to settle many easier pairs too, which keeps W small.
pub fn identify(machine: Machine, max_inputs: Size) -> Identifiers? {
  claim if result is some(found) { found.separate_all(machine) }

  partition = Partition.of(machine)
  var identifiers = Identifiers { words: [], by_state: List.filled(machine.size(), List<Prefix>()) }

  // States that the words so far leave alike form a group, and all name one of them as its leader.
  var leaders = List.filled(machine.size(), Size(0)), input_count = 0
  while not are_all_alone(leaders) {
    invariant every a in 0..leaders.size {
      every b in 0..leaders.size {
        leaders[a] == leaders[b] or identifiers.separate(machine, a, b)
      }
    }

    (one, other) = hardest_pair(partition, leaders) else panic("some group has two states")
    word = partition.separating_word(machine, one, other)
    input_count += word.size
    if input_count > max_inputs { return none }

    needed = split_by_word(machine, word, edit leaders)
    identifiers.add(machine, word, needed)
  }

  identifiers
}

fn are_all_alone(leaders: [Size]) -> Bool {
  every state, leader in leaders { leader == state }
}

// Adds a word to W, and gives each state as much of it as that state needs.
fn Identifiers.add(edit self, machine: Machine, take word: Word, needed: [Size]) {
  require needed.size == @by_state.size

  claim @by_state.size == needed.size
  claim every a in 0..needed.size {
    every b in 0..needed.size {
      if (old self).separate(machine, a, b) or machine.differ_within(a, b, old word, needed[a]) {
        @separate(machine, a, b)
      }
    }
  }

  for state, size in needed {
    if size > 0 { @by_state[state].push(Prefix { word: @words.size, size }) }
  }

  @words.push(word)
}

// Returns the two states of a group that the partition parted last, or none if every state is
// alone. They're neighbours within their group, in the partition's order, so only those are
// compared.
fn hardest_pair(partition: Partition, leaders: [Size]) -> (Size, Size)? {
  var previous = List<Size?>.filled(leaders.size, none), hardest: (Size, Size)? = none, latest = 0
  for state in partition.order {
    neighbour = replace(edit previous[leaders[state]], state) else continue
    block = partition.parting_block(neighbour, state)
    if block > latest { (hardest, latest) = ((neighbour, state), block) }
  }

  hardest
}

// Runs the word from every state, and splits the groups by their outputs. Returns how much of the
// word each state needs: up to the last input that split its group.
fn split_by_word(machine: Machine, word: [Size], edit leaders: List<Size>) -> List<Size> {
  require leaders.size == machine.size()

  claim result.size == machine.size() and leaders.size == machine.size()
  claim explains_splits(machine, word, result, old leaders, leaders)

  var needed = List.filled(machine.size(), Size(0))
  var reached = List.filled_by(machine.size(), state => Size(state))
  for at, input in word {
    invariant needed.size == machine.size()
      and leaders.size == machine.size()
      and reached.size == machine.size()
    invariant every state, now in reached { now == machine.state_after(state, word[..at]) }
    invariant every size in needed { size <= at }
    invariant explains_splits(machine, word, needed, old leaders, leaders)

    transitions = reached.map(state => machine.rows[state][input])
    prove every state, transition in transitions {
      transition.output == machine.outputs(state, word)[at]
    } by {
      output_at(machine, state, word, at)
    }

    reached = transitions.map(transition => transition.target)
    was_split = split_by_outputs(transitions.map(transition => transition.output), edit leaders)
    needed =
      List.filled_by(needed.size, state => if was_split[state] { at + 1 } else { needed[state] })
  }

  needed
}

// Whether all the states that were split up differ within what each of them needs of the word.
spec fn explains_splits(
  machine: Machine,
  word: [Size],
  needed: [Size],
  before: [Size],
  after: [Size],
) -> Bool {
  needed.size == before.size == after.size and every a in 0..before.size {
    every b in 0..before.size {
      if before[a] == before[b] and after[a] != after[b] {
        machine.differ_within(a, b, word, needed[a])
      }
    }
  }
}

// Splits each group whose states have different outputs. Returns whether each state's group did.
fn split_by_outputs(outputs: [Size], edit leaders: List<Size>) -> List<Bool> {
  require outputs.size == leaders.size

  claim result.size == leaders.size == old leaders.size
  claim every a in 0..leaders.size {
    every b in 0..leaders.size {
      if old leaders[a] == old leaders[b] and leaders[a] != leaders[b] {
        result[a] and outputs[a] != outputs[b]
      }
    }
  }

  var is_mixed = List.filled(leaders.size, false)
  for state, leader in leaders {
    if outputs[state] != outputs[leader] { is_mixed[leader] = true }
  }

  was_split = leaders.map(leader => is_mixed[leader])
  var new_leaders = Map<(Size, Size), Size>()
  for state in 0..leaders.size {
    invariant every a, leader in leaders {
      if a < state and was_split[a] {
        new_leaders.get((old leaders[a], outputs[a])) == leader
      } else {
        leader == old leaders[a]
      }
    }

    if was_split[state] {
      leaders[state] = new_leaders.get_or_insert((leaders[state], outputs[state]), state)
    }
  }

  was_split
}
