// Chooses the words that tell a minimal machine's states apart.

import ./checkpoints { Checkpoints, are_reached_by }
import ./covering { covers_all, step_count }
import ./machine { Machine, Word, output_at }
import ./partition { Partition }
import ./word_tree { WordTree, root }

// The first `size` inputs of one of the words.
pub data Prefix { word: Size, size: Size }

pub data Identifiers {
  // The Wp method's W. No word is a prefix of another.
  words: List<Word>,
  // For each state, the parts of W that are enough to tell it from every other state.
  by_state: List<List<Prefix>>,
}

// A state's prefixes, written out.
pub spec fn Identifiers.spelled(self, state: Int) -> [Word] {
  prefixes = @by_state.get(state) else return []
  prefixes.map(prefix => (@words.get(prefix.word) else []).first_items(prefix.size))
}

// Whether one of a state's prefixes tells it from the other state.
pub spec fn Identifiers.separate(self, machine: Machine, state: Int, other: Int) -> Bool {
  0 <= state < @by_state.size and any prefix in @by_state[state] {
    prefix.word < @words.size
      and machine.differ_within(state, other, @words[prefix.word], prefix.size)
  }
}

pub spec fn Identifiers.separate_all(self, machine: Machine) -> Bool {
  every state in 0..machine.size() {
    every other in 0..machine.size() { state == other or @separate(machine, state, other) }
  }
}

// Whether the others are these with more words, or none.
pub spec fn Identifiers.are_start_of(self, others: Identifiers) -> Bool {
  @words.is_prefix_of(others.words)
    and @by_state.size == others.by_state.size
    and every state, prefixes in @by_state { prefixes.is_prefix_of(others.by_state[state]) }
}

// The words that have been chosen so far. States that they leave alike form a group, and all name
// one of them as its leader.
data Search { identifiers: Identifiers, leaders: List<Size>, checkpoints: Checkpoints }

// Where the search is after it has chosen `count` words, if it needs that many. No limit comes into
// it.
spec fn search_after(machine: Machine, count: Int) -> Search? {
  decreases count

  if count <= 0 {
    if Search.new(machine) returns search { return search }
    return none
  }

  search = try search_after(machine, count - 1)
  if are_all_alone(search.leaders) { return none }

  // `with_word` keeps the checkpoints right, and they're only tested here because it requires that.
  if search.checkpoints.are_for(machine)
      and Partition.of(machine) returns partition
      and search.next_word(machine, partition) returns word
      and search.with_word(machine, word) returns next {
    return next
  }

  none
}

// Whether these are what the search ends with, if nothing cuts it short.
pub spec fn Identifiers.are_chosen_for(self, machine: Machine) -> Bool {
  search_after(machine, @words.size) is some(search)
    and are_all_alone(search.leaders)
    and search.identifiers == self
}

// Returns none as soon as it would take more than `max_steps` steps to run the words, or when those
// so far `are_too_many`. That's first asked once their tree has more than `trial_size` nodes, and
// again each time that it doubles.
pub fn identify(
  machine: Machine,
  max_steps: Size,
  trial_size: Size,
  are_too_many: pure fn(Identifiers) -> Bool,
) -> Identifiers? {
  claim if result is some(found) {
    found.separate_all(machine) and found.are_chosen_for(machine)
  }

  // It doesn't give up on words that could be run within the limit.
  claim every chosen: Identifiers {
    every tests: List<Word> {
      if chosen.are_chosen_for(machine)
          and covers_all(tests, chosen.words)
          and step_count(tests) <= max_steps {
        result is not none
          or any so_far: Identifiers { so_far.are_start_of(chosen) and are_too_many(so_far) }
      }
    }
  }

  partition = Partition.of(machine)
  var search = Search.new(machine), tree = WordTree.new(max_steps), next_trial: Int = trial_size
  while not are_all_alone(search.leaders) {
    invariant every a in 0..search.leaders.size {
      every b in 0..search.leaders.size {
        search.leaders[a] == search.leaders[b] or search.identifiers.separate(machine, a, b)
      }
    }

    invariant search.leaders.size == machine.size() and search.checkpoints.are_for(machine)
    invariant identical(search_after(machine, search.identifiers.words.size), some(search))
    invariant every tests: List<Word> {
      if covers_all(tests, search.identifiers.words) and step_count(tests) <= max_steps {
        tree.fits_in(tests)
      }
    }

    word = search.next_word(machine, partition)
    prove every chosen: Identifiers {
      if chosen.are_chosen_for(machine) {
        (search.identifiers.words + [word]).is_prefix_of(chosen.words)
          and search.identifiers.are_start_of(chosen)
      }
    } by {
      search_goes_on(machine, search.identifiers.words.size, chosen.words.size)
    }

    if tree.node_count() > next_trial {
      if are_too_many(search.identifiers) { return none }
      next_trial = tree.node_count() * 2
    }

    tree.add_suffix(root, word) catch _ { return none }
    search = search.with_word(machine, word)
  }

  search.identifiers
}

fn Search.new(machine: Machine) -> Search {
  Search {
    identifiers: Identifiers { words: [], by_state: List.filled(machine.size(), List<Prefix>()) },
    leaders: List.filled(machine.size(), Size(0)),
    checkpoints: Checkpoints.new(),
  }
}

// Each word is for the two states that are hardest to tell apart, of those that the earlier words
// leave alike. Such a word tends to settle many easier pairs too, which keeps W small.
fn Search.next_word(self, machine: Machine, partition: Partition) -> Word {
  (one, other) = hardest_pair(partition, @leaders) else panic("some group has two states")
  partition.separating_word(machine, one, other)
}

fn Search.with_word(take self, machine: Machine, take word: Word) -> Search {
  proved require @checkpoints.are_for(machine)

  claim result.identifiers.words == @identifiers.words + [word]
  claim @identifiers.are_start_of(result.identifiers) and result.checkpoints.are_for(machine)

  var search = take self
  needed = split_by_word(machine, word, edit search.leaders, edit search.checkpoints)
  search.identifiers.add(machine, word, needed)
  search
}

// A search that isn't over after `count` words keeps them and its next one until it ends.
proof fn search_goes_on(machine: Machine, count: Int, later: Int) {
  require count >= 0,
    later >= 0,
    search_after(machine, count) is not none,
    search_after(machine, later) is not none
  decreases max(count, later)

  claim if search_after(machine, count) is some(search)
      and search_after(machine, later) is some(end) {
    if later < count {
      not are_all_alone(end.leaders)
    } else if later > count {
      partition = Partition.of(machine)
      (search.identifiers.words + [search.next_word(machine, partition)]).is_prefix_of(
        end.identifiers.words
      ) and search.identifiers.are_start_of(end.identifiers)
    } else {
      true
    }
  }

  if later + 1 < count { search_goes_on(machine, count - 1, later) }
  if later > count + 1 { search_goes_on(machine, count, later - 1) }
}

pub proof fn only_one_choice(machine: Machine, one: Identifiers, other: Identifiers) {
  require one.are_chosen_for(machine), other.are_chosen_for(machine)

  claim one == other

  search_goes_on(machine, one.words.size, other.words.size)
  search_goes_on(machine, other.words.size, one.words.size)
}

fn are_all_alone(leaders: [Size]) -> Bool {
  every state, leader in leaders { leader == state }
}

// Adds a word to W, and gives each state as much of it as that state needs.
fn Identifiers.add(edit self, machine: Machine, take word: Word, needed: [Size]) {
  require needed.size == @by_state.size

  claim (old self).are_start_of(self) and @words == old @words + [old word]
  claim every a in 0..needed.size {
    every b in 0..needed.size {
      if (old self).separate(machine, a, b) or machine.differ_within(a, b, old word, needed[a]) {
        @separate(machine, a, b)
      }
    }
  }

  for state, size in needed {
    if size > 0 { @by_state[state].push(Prefix { word: @words.size, size }) }
  }

  @words.push(word)
}

// Returns the two states of a group that the partition parted last, or none if every state is
// alone. They're neighbours within their group, in the partition's order, so only those are
// compared.
fn hardest_pair(partition: Partition, leaders: [Size]) -> (Size, Size)? {
  var previous = List<Size?>.filled(leaders.size, none), hardest: (Size, Size)? = none, latest = 0
  for state in partition.order {
    neighbour = replace(edit previous[leaders[state]], state) else continue
    block = partition.parting_block(neighbour, state)
    if block > latest { (hardest, latest) = ((neighbour, state), block) }
  }

  hardest
}

// Runs the word from every state, and splits the groups by their outputs. Returns how much of the
// word each state needs: up to the last input that split its group.
fn split_by_word(
  machine: Machine,
  word: [Size],
  edit leaders: List<Size>,
  edit checkpoints: Checkpoints,
) -> List<Size> {
  require leaders.size == machine.size()
  proved require checkpoints.are_for(machine)

  claim result.size == machine.size() and leaders.size == machine.size()
  claim checkpoints.are_for(machine)
  claim explains_splits(machine, word, result, old leaders, leaders)

  var needed = List.filled(machine.size(), Size(0))

  // What an earlier word has already run can't split a group again.
  (done, resumed) = checkpoints.latest(machine, word)
  var reached = resumed
  for at in done..word.size {
    invariant are_reached_by(machine, word[..at], reached) and checkpoints.are_for(machine)
    invariant every size in needed { size <= at }
    invariant explains_splits(machine, word, needed, old leaders, leaders)

    transitions = reached.map(state => machine.rows[state][word[at]])
    prove every state, transition in transitions {
      transition.output == machine.outputs(state, word)[at]
    } by {
      output_at(machine, state, word, at)
    }

    reached = transitions.map(transition => transition.target)
    checkpoints.note(machine, word[..at + 1], reached)
    was_split = split_by_outputs(transitions.map(transition => transition.output), edit leaders)
    needed =
      List.filled_by(needed.size, state => if was_split[state] { at + 1 } else { needed[state] })
  }

  needed
}

// Whether all the states that were split up differ within what each of them needs of the word.
spec fn explains_splits(
  machine: Machine,
  word: [Size],
  needed: [Size],
  before: [Size],
  after: [Size],
) -> Bool {
  needed.size == before.size == after.size and every a in 0..before.size {
    every b in 0..before.size {
      if before[a] == before[b] and after[a] != after[b] {
        machine.differ_within(a, b, word, needed[a])
      }
    }
  }
}

// Splits each group whose states have different outputs. Returns whether each state's group did.
fn split_by_outputs(outputs: [Size], edit leaders: List<Size>) -> List<Bool> {
  require outputs.size == leaders.size

  claim result.size == leaders.size == old leaders.size
  claim every a in 0..leaders.size {
    every b in 0..leaders.size {
      if old leaders[a] == old leaders[b] and leaders[a] != leaders[b] {
        result[a] and outputs[a] != outputs[b]
      }
    }
  }

  var is_mixed = List.filled(leaders.size, false)
  for state, leader in leaders {
    if outputs[state] != outputs[leader] { is_mixed[leader] = true }
  }

  was_split = leaders.map(leader => is_mixed[leader])
  var new_leaders = Map<(Size, Size), Size>()
  for state in 0..leaders.size {
    invariant every a, leader in leaders {
      if a < state and was_split[a] {
        new_leaders.get((old leaders[a], outputs[a])) == leader
      } else {
        leader == old leaders[a]
      }
    }

    if was_split[state] {
      leaders[state] = new_leaders.get_or_insert((leaders[state], outputs[state]), state)
    }
  }

  was_split
}
