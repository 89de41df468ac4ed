import ../tests/machines { Recipe }
import ./machine { Transition }
import ./minimise { minimise }

fn minimal_machine(recipe: Recipe) -> Machine {
  rows =
    recipe.table().rows.map(row => row.map(((target, output)) => Transition { target, output }))
  minimise(Machine { input_count: recipe.input_count, rows })
}

fn identify_within(machine: Machine, max_steps: Size) -> Identifiers? {
  identify(machine, max_steps, trial_size: 0, are_too_many: _ => false)
}

// It counts its second input up to the size, and only gives an output of 1 as it wraps round.
fn counter(size: Size) -> Machine {
  rows = List.filled_by(
    size,
    count => [
      Transition { target: count, output: 0 },
      Transition { target: (count + 1) % size, output: Int(count == size - 1) },
    ].list(),
  )

  Machine { input_count: 2, rows }
}

test "one word serves a whole counter, and each state needs only part of it" {
  identifiers = identify_within(counter(4), 3) else panic("three inputs are enough")
  expect identifiers.words == [[1, 1, 1]]
  expect identifiers.by_state.map(prefixes => prefixes.map(prefix => prefix.size))
    == [[3], [3], [2], [1]]
  expect identify_within(counter(4), 2) is none
}

// Its first input counts up to the end, and its second says whether that was reached.
fn button(size: Size) -> Machine {
  rows = List.filled_by(
    size,
    count => [
      Transition { target: min(count + 1, size - 1), output: 0 },
      Transition { target: 0, output: Int(count == size - 1) },
    ].list(),
  )

  Machine { input_count: 2, rows }
}

test "words that resume from a checkpoint still split off one state each" {
  identifiers = identify_within(button(70), 10_000) else panic("the words have 2,415 inputs")
  expect identifiers.words == List.filled_by(69, at => List.filled(68 - at, Size(0)) + [1])
  expect identifiers.by_state.map(prefixes => prefixes.size)
    == List.filled_by(70, state => min(state + 1, 69))
}

test "the search is only given up for its words so far once their tree passes the trial size" {
  // The first word makes a tree of 70 nodes, and each of the other 68 adds one.
  expect identify(button(70), 10_000, 136, so_far => so_far.words.size == 68) is none
  expect identify(button(70), 10_000, 137, _ => true) == identify_within(button(70), 10_000)
}

test "the search can be given up partway through its first word" {
  needs_ten = Prefix { word: 0, size: 10 }
  expect identify(counter(70), 10_000, 10, so_far => so_far.by_state[0] == [needs_ten]) is none
}

test "a machine with one state needs no words" {
  expect identify_within(counter(1), 0) == Identifiers { words: [], by_state: [[]] }
}

test "each state's prefixes tell it from every other state" (recipe: Recipe) {
  machine = minimal_machine(recipe)
  identifiers = identify_within(machine, 1000) else panic("a small machine has short words")
  for state, prefixes in identifiers.by_state {
    words = prefixes.map(prefix => copy identifiers.words[prefix.word][..prefix.size])
    for other in 0..machine.size() {
      is_told_apart = words.any(word => machine.run(state, word) != machine.run(other, word))
      expect is_told_apart == (other != state)
    }
  }
}

test "no word is a prefix of another" (recipe: Recipe) {
  identifiers =
    identify_within(minimal_machine(recipe), 1000) else panic("a small machine has short words")
  for word in identifiers.words {
    expect identifiers.words.count(other => other.first_items(word.size) == word) == 1
  }
}

test "no shorter word separates two states than the partition's" (recipe: Recipe) {
  machine = minimal_machine(recipe)
  partition = Partition.of(machine)
  for a in 0..machine.size() {
    for b in 0..a {
      word = partition.separating_word(machine, a, b)
      expect machine.run(a, word) != machine.run(b, word)
      expect word.size == shortest_separation(machine, a, b)
    }
  }
}

fn shortest_separation(machine: Machine, a: Size, b: Size) -> Int {
  var pairs = Set.of([(a, b)]), size = 1
  loop {
    for (one, other) in pairs.keys() {
      for input in 0..machine.input_count {
        (first, second) = (machine.rows[one][input], machine.rows[other][input])
        if first.output != second.output { return size }
        pairs.add((first.target, second.target))
      }
    }

    size += 1
  }
}
