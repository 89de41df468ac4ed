// Chooses the words that tell a minimal machine's states apart.

import ./checkpoints { Checkpoints, are_reached_by }
import ../machines/machine { Machine, Word }
import ../machines/partition { Partition }

// The first `size` inputs of one of the words.
pub data Prefix { word: Size, size: Size }

pub data Identifiers {
  // The Wp method's W. No word is a prefix of another.
  words: List<Word>,
  // For each state, the parts of W that are enough to tell it from every other state.
  by_state: List<List<Prefix>>,
}

// A state's prefixes, written out.
pub spec fn Identifiers.spelled(self, state: Int) -> [Word] {
  prefixes = @by_state.get(state) else return []
  prefixes.map(prefix => (@words.get(prefix.word) else []).first_items(prefix.size))
}

// Whether one of a state's prefixes tells it from the other state.
pub spec fn Identifiers.separate(self, machine: Machine, state: Int, other: Int) -> Bool {
  0 <= state < @by_state.size and any prefix in @by_state[state] {
    prefix.word < @words.size
      and machine.differ_within(state, other, @words[prefix.word], prefix.size)
  }
}

pub spec fn Identifiers.separate_all(self, machine: Machine) -> Bool {
  every state in 0..machine.size() {
    every other in 0..machine.size() { state == other or @separate(machine, state, other) }
  }
}

// Whether the others are these with more words, or more or longer prefixes, or none.
pub spec fn Identifiers.are_start_of(self, others: Identifiers) -> Bool {
  @words.is_prefix_of(others.words)
    and @by_state.size == others.by_state.size
    and every state, prefixes in @by_state {
      prefixes.size <= others.by_state[state].size and every at, prefix in prefixes {
        later = others.by_state[state][at]
        prefix.word == later.word and prefix.size <= later.size
      }
    }
}

pub fn Identifiers.last_word(self) -> [Size] {
  if @words.is_empty() { [] } else { @words[@words.size - 1] }
}

// The words that have been chosen so far. States that they leave alike form a group, and all name
// one of them as its leader.
data Search {
  identifiers: Identifiers,
  leaders: List<Size>,
  // How much of the last word has been run, and where that takes each state.
  done: Size,
  reached: List<Size>,
  checkpoints: Checkpoints,
}

// What holds between one step of the search and the next.
spec fn Search.is_for(self, machine: Machine) -> Bool {
  @leaders.size == @identifiers.by_state.size == machine.size()
    and @done <= @identifiers.last_word().size
    and are_reached_by(machine, @identifiers.last_word()[..@done], @reached)
    and @checkpoints.are_for(machine)
    and @identifiers.end_by(@done)
    and every a in 0..machine.size() {
      every b in 0..machine.size() {
        @leaders[a] == @leaders[b] or @identifiers.separate(machine, a, b)
      }
    }
}

// Whether each prefix is of an earlier word, or has at most `size` inputs of the last.
spec fn Identifiers.end_by(self, size: Int) -> Bool {
  every prefixes in @by_state {
    every prefix in prefixes {
      prefix.word < @words.size and (prefix.word < @words.size - 1 or prefix.size <= size)
    }
  }
}

// Where the search is after `count` steps, if it needs that many. No limit comes into it.
spec fn search_after(machine: Machine, count: Int) -> Search? {
  decreases count

  if count <= 0 {
    if Search.new(machine) returns search { return search }
    return none
  }

  search = try search_after(machine, count - 1)
  if are_all_alone(search.leaders) { return none }

  // Each step keeps the search right, and that's only tested here because the next requires it.
  if search.is_for(machine)
      and Partition.of(machine) returns partition
      and search.advanced(machine, partition) returns next {
    return next
  }

  none
}

// Whether these are what the search ends with, if nothing cuts it short.
pub spec fn Identifiers.are_chosen_for(self, machine: Machine) -> Bool {
  any steps: AnyCount { @are_found_after(machine, steps.count) }
}

// An Int that's ranged over has only 64 bits, but this can be of any size.
spec data AnyCount { count: Int }

spec fn Identifiers.are_found_after(self, machine: Machine, count: Int) -> Bool {
  count >= 0
    and search_after(machine, count) is some(search)
    and are_all_alone(search.leaders)
    and search.identifiers == self
}

// Each step of the search chooses a word, or runs one of its inputs from every state. Before each,
// `watch` is shown the identifiers so far, and how many inputs of the last word are still to be
// run. It can give up the search by failing.
pub fn identify<E>(machine: Machine, watch: fn(Identifiers, Int) fails E) -> Identifiers fails E {
  claim if succeeds {
    result.separate_all(machine) and result.are_chosen_for(machine)
  }

  partition = Partition.of(machine)
  var search = Search.new(machine)
  spec var count = 0
  while not are_all_alone(search.leaders) {
    invariant search.is_for(machine)
    invariant count >= 0 and identical(search_after(machine, count), some(search))

    proof search_leads_to_choice(machine, count, search)
    watch(search.identifiers, search.inputs_left())
    search = search.advanced(machine, partition)
    spec count += 1
  }

  spec steps = AnyCount { count }
  prove search.identifiers.are_found_after(machine, steps.count)
  search.identifiers
}

fn Search.new(machine: Machine) -> Search {
  claim result.is_for(machine) and result.identifiers.words.is_empty()

  Search {
    identifiers: Identifiers { words: [], by_state: List.filled(machine.size(), List<Prefix>()) },
    leaders: List.filled(machine.size(), Size(0)),
    done: 0,
    reached: List.filled_by(machine.size(), state => Size(state)),
    checkpoints: Checkpoints.new(),
  }
}

fn Search.inputs_left(self) -> Int { @identifiers.last_word().size - @done }

// Runs the last word's next input, or if it has none left, chooses another word.
fn Search.advanced(take self, machine: Machine, partition: Partition) -> Search {
  proved require @is_for(machine)

  claim result.is_for(machine) and @identifiers.are_start_of(result.identifiers)
  claim result.identifiers.words.size == @identifiers.words.size + Int(@inputs_left() == 0)

  var search = take self
  if search.inputs_left() == 0 {
    search.choose_word(machine, partition)
  } else {
    search.run_input(machine)
  }

  search
}

// Each word is for the two states that are hardest to tell apart, of those that the earlier words
// leave alike. Such a word tends to settle many easier pairs too, which keeps W small.
fn Search.choose_word(edit self, machine: Machine, partition: Partition) {
  proved require @is_for(machine)

  claim @is_for(machine) and (old @identifiers).are_start_of(@identifiers)
  claim @identifiers.words.size == old @identifiers.words.size + 1

  (one, other) = hardest_pair(partition, @leaders) else panic("some group has two states")
  word = partition.separating_word(machine, one, other)

  // What an earlier word has already run can't split a group again.
  (@done, @reached) = @checkpoints.latest(machine, word)
  @identifiers.words.push(word)
}

// Gives every state the last word's next input, and splits the groups by their outputs.
fn Search.run_input(edit self, machine: Machine) {
  proved require @is_for(machine) and @inputs_left() > 0

  claim @is_for(machine) and (old @identifiers).are_start_of(@identifiers)
  claim @identifiers.words == old @identifiers.words

  word = @identifiers.last_word()
  transitions = @reached.map(state => machine.rows[state][word[@done]])
  prove every state, transition in transitions {
    transition.output == machine.outputs(state, word)[@done]
  }

  @done += 1
  @reached = transitions.map(transition => transition.target)
  @checkpoints.note(machine, word[..@done], @reached)
  was_split = split_by_outputs(transitions.map(transition => transition.output), edit @leaders)
  @identifiers.lengthen(machine, was_split, @done)
}

// Whatever a search ends with has all that it had after `count` steps.
proof fn search_leads_to_choice(machine: Machine, count: Int, search: Search) {
  require count >= 0, identical(search_after(machine, count), some(search))

  claim every chosen: Identifiers {
    every later: AnyCount {
      if chosen.are_found_after(machine, later.count) { search.identifiers.are_start_of(chosen) }
    }
  } by {
    search_goes_on(machine, count, later.count)
  }
}

// A search that isn't over after `count` steps keeps what it has until it ends.
proof fn search_goes_on(machine: Machine, count: Int, later: Int) {
  require count >= 0,
    later >= 0,
    search_after(machine, count) is not none,
    search_after(machine, later) is not none
  decreases max(count, later)

  claim if search_after(machine, count) is some(search)
      and search_after(machine, later) is some(end) {
    if later < count {
      not are_all_alone(end.leaders)
    } else {
      search.identifiers.are_start_of(end.identifiers)
    }
  }

  if later + 1 < count { search_goes_on(machine, count - 1, later) }
  if later > count + 1 { search_goes_on(machine, count, later - 1) }
}

pub proof fn only_one_choice(machine: Machine, one: Identifiers, other: Identifiers) {
  require one.are_chosen_for(machine), other.are_chosen_for(machine)

  claim one == other

  prove every a: AnyCount {
    every b: AnyCount {
      if one.are_found_after(machine, a.count) and other.are_found_after(machine, b.count) {
        a == b
      }
    }
  } by {
    // Neither can end before the other.
    search_goes_on(machine, a.count, b.count)
    search_goes_on(machine, b.count, a.count)
  }
}

fn are_all_alone(leaders: [Size]) -> Bool {
  every state, leader in leaders { leader == state }
}

// A state needs a word up to the last input that split its group. So each that was just split now
// needs this much of the last word.
fn Identifiers.lengthen(edit self, machine: Machine, was_split: [Bool], size: Size) {
  require was_split.size == @by_state.size and @words.size > 0
  proved require size <= @last_word().size and @end_by(size)

  claim (old self).are_start_of(self) and @words == old @words and @end_by(size)
  claim every a in 0..was_split.size {
    every b in 0..was_split.size {
      if (old self).separate(machine, a, b)
          or (was_split[a] and machine.differ_within(a, b, @last_word(), size)) {
        @separate(machine, a, b)
      }
    }
  }

  needed = Prefix { word: @words.size - 1, size }
  for state, edit prefixes in @by_state {
    if not was_split[state] { continue }
    if prefixes.last()?.word == needed.word { _ = prefixes.pop() }
    prefixes.push(needed)
  }
}

// Returns the two states of a group that the partition parted last, or none if every state is
// alone. They're neighbours within their group, in the partition's order, so only those are
// compared.
fn hardest_pair(partition: Partition, leaders: [Size]) -> (Size, Size)? {
  var previous = List<Size?>.filled(leaders.size, none), hardest: (Size, Size)? = none, latest = 0
  for state in partition.order {
    neighbour = replace(edit previous[leaders[state]], state) else continue
    block = partition.parting_block(neighbour, state)
    if block > latest { (hardest, latest) = ((neighbour, state), block) }
  }

  hardest
}

// Splits each group whose states have different outputs. Returns whether each state's group did.
fn split_by_outputs(outputs: [Size], edit leaders: List<Size>) -> List<Bool> {
  require outputs.size == leaders.size

  claim result.size == leaders.size == old leaders.size
  claim every a in 0..leaders.size {
    every b in 0..leaders.size {
      if old leaders[a] == old leaders[b] and leaders[a] != leaders[b] {
        result[a] and outputs[a] != outputs[b]
      }
    }
  }

  var is_mixed = List.filled(leaders.size, false)
  for state, leader in leaders {
    if outputs[state] != outputs[leader] { is_mixed[leader] = true }
  }

  was_split = leaders.map(leader => is_mixed[leader])
  var new_leaders = Map<(Size, Size), Size>()
  for state in 0..leaders.size {
    invariant every a, leader in leaders {
      if a < state and was_split[a] {
        new_leaders.get((old leaders[a], outputs[a])) == leader
      } else {
        leader == old leaders[a]
      }
    }

    if was_split[state] {
      leaders[state] = new_leaders.get_or_insert((leaders[state], outputs[state]), state)
    }
  }

  was_split
}
