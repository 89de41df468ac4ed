import ../machines/sample_machines { button, counter, minimal_machine }
import ../../tests/machines { Recipe }

fn identifiers_of(machine: Machine) -> Identifiers {
  identify(machine, (_, _) => {})
}

test "one word serves a whole counter, and each state needs only part of it" {
  identifiers = identifiers_of(counter(4))
  expect identifiers.words == [[1, 1, 1]]
  expect identifiers.by_state.map(prefixes => prefixes.map(prefix => prefix.size))
    == [[3], [3], [2], [1]]
}

test "words that resume from a checkpoint still split off one state each" {
  identifiers = identifiers_of(button(70))
  expect identifiers.words == List.filled_by(69, at => List.filled(68 - at, Size(0)) + [1])
  expect identifiers.by_state.map(prefixes => prefixes.size)
    == List.filled_by(70, state => min(state + 1, 69))
}

test "a machine with one state needs no words" {
  expect identifiers_of(counter(1)) == Identifiers { words: [], by_state: [[]] }
}

test "each state's prefixes tell it from every other state" (recipe: Recipe) {
  machine = minimal_machine(recipe)
  identifiers = identifiers_of(machine)
  for state, prefixes in identifiers.by_state {
    words = prefixes.map(prefix => copy identifiers.words[prefix.word][..prefix.size])
    for other in 0..machine.size() {
      is_told_apart = words.any(word => machine.run(state, word) != machine.run(other, word))
      expect is_told_apart == (other != state)
    }
  }
}

test "no word is a prefix of another" (recipe: Recipe) {
  identifiers = identifiers_of(minimal_machine(recipe))
  for word in identifiers.words {
    expect identifiers.words.count(other => other.first_items(word.size) == word) == 1
  }
}

test "no shorter word separates two states than the partition's" (recipe: Recipe) {
  machine = minimal_machine(recipe)
  partition = Partition.of(machine)
  for a in 0..machine.size() {
    for b in 0..a {
      word = partition.separating_word(machine, a, b)
      expect machine.run(a, word) != machine.run(b, word)
      expect word.size == shortest_separation(machine, a, b)
    }
  }
}

fn shortest_separation(machine: Machine, a: Size, b: Size) -> Int {
  var pairs = Set.of([(a, b)]), size = 1
  loop {
    for (one, other) in pairs.keys() {
      for input in 0..machine.input_count {
        (first, second) = (machine.rows[one][input], machine.rows[other][input])
        if first.output != second.output { return size }
        pairs.add((first.target, second.target))
      }
    }

    size += 1
  }
}
