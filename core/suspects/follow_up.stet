// Chooses tests that tell suspects apart.

import ./changes { Change }
import ./comparing { Comparer, like_targets }
import ../machines/machine { Machine, Word, runs_in_two_parts, same_outputs_in_parts, start_state }
import ../machines/proofs/covering { covers_all }
import ../machines/word_tree { Full, WordTree, root }

// Suspects share a group until some word gets different outputs from them. `state` is where the
// last word left the changed machine.
data Rival { change: Change, group: Size = 0, state: Size = start_state }

// Returns the inputs of each test. Each word splits a group, so there are fewer words than
// suspects.
pub fn follow_up_words(machine: Machine, suspects: [Change], max_steps: Size) -> List<Word>
    fails Full {
  require every change in suspects { change.is_for(machine) }

  claim if succeeds { result.sum(word => word.size) <= max_steps }
  claim if succeeds {
    every one in suspects {
      every other in suspects {
        one.on(machine).behaves_like(other.on(machine)) or tell_apart(result, machine, one, other)
      }
    }
  }

  var tree = WordTree.new(max_steps), rivals = suspects.map(change => Rival { change })
  var last_word = Word()
  loop {
    // No behaviour is lost, and only the words so far have put rivals in different groups.
    invariant stand_for(rivals, machine, suspects) and are_grouped_by(rivals, machine, tree.words)

    word = settle_ties(machine, edit rivals) else break
    tree.add_suffix(root, word)
    rivals = split_by(machine, word, last_word, rivals)
    last_word = word
  }

  words = tree.longest_words()
  prove every one in suspects {
    every other in suspects {
      one.on(machine).behaves_like(other.on(machine)) or tell_apart(words, machine, one, other)
    }
  } by {
    lone_rivals_are_enough(rivals, machine, tree.words, one, other)
    longer_words_tell_apart(tree.words, words, machine, one, other)
  }

  words
}

// Drops each rival that behaves like the first of its group, until one doesn't. Returns a word that
// tells those two apart, or none if every rival is then alone.
fn settle_ties(machine: Machine, edit rivals: List<Rival>) -> Word? {
  proved require every rival in rivals { rival.change.is_for(machine) }

  claim every rival in rivals { (old rivals).has(rival) }
  claim every suspect: Change {
    if has_likeness(old rivals, machine, suspect) { has_likeness(rivals, machine, suspect) }
  }

  claim if result is none { are_all_alone(rivals) }

  var is_spare = List.filled(rivals.size, false), firsts = Map<Size, Size>()
  var comparer = Comparer.new(), word: Word? = none
  for at, rival in rivals {
    invariant comparer.is_for(machine)
      and word is none
      and are_spared(rivals, machine, is_spare, at)
    invariant every done in 0..at { is_spare[done] or firsts.get(rivals[done].group) == done }
    invariant every _, first in firsts { first < at and not is_spare[first] }

    if is_spare[at] { continue }
    first = firsts.get_or_insert(rival.group, at)
    if first == at { continue }
    word = comparer.telling_word(machine, rivals[first].change, rival.change)
    if word is not none { break }
    is_spare[at] = true
    if comparer.take_turn_to_minimise(machine) {
      spare_like_targets(machine, rivals, at, edit is_spare)
    }
  }

  rivals = without_spares(rivals, is_spare)
  word
}

// Marks the rivals that follow this one at its site, and whose targets are like its own.
fn spare_like_targets(machine: Machine, rivals: [Rival], at: Size, edit is_spare: List<Bool>) {
  proved require at < rivals.size and is_spare.size == rivals.size

  claim is_spare.size == rivals.size and every other, rival in rivals {
    is_spare[other] == (old is_spare)[other]
      or (is_spare[other]
        and other > at
        and rival.change.on(machine).behaves_like(rivals[at].change.on(machine)))
  }

  change = rivals[at].change
  if rivals.get(at + 1)?.change.site != change.site { return }

  is_like = like_targets(machine, change)
  for later in at + 1..rivals.size {
    if rivals[later].change.site != change.site { break }
    if is_like[rivals[later].change.target] { is_spare[later] = true }
  }
}

fn without_spares(rivals: [Rival], is_spare: [Bool]) -> List<Rival> {
  require is_spare.size == rivals.size

  claim every rival in result { rivals.has(rival) }
  claim every at, rival in rivals { is_spare[at] or result.has(rival) }
  claim if are_alone_but_for(rivals, is_spare) { are_all_alone(result) }

  var kept = List<Rival>()
  for at, rival in rivals {
    invariant every earlier in kept {
      any done in 0..at { not is_spare[done] and rivals[done] == earlier }
    }

    if not is_spare[at] { kept.push(rival) }
  }

  kept
}

// A word is tried on every group, since it often settles many more than the two that it was for.
//
// One test can grow an input at a time, and part one suspect with each. So a word that carries on
// the last is only run from where that ended.
fn split_by(machine: Machine, word: [Size], last_word: [Size], rivals: [Rival]) -> List<Rival> {
  proved require every rival in rivals { rival.change.is_for(machine) }
  proved require have_run(rivals, machine, last_word)

  claim is_split(rivals, result, machine, word) and have_run(result, machine, word)

  done = if word.first_items(last_word.size) == last_word { last_word.size } else { 0 }
  var groups = Map<(Size, List<Size>), Size>(), split = List<Rival>()
  for at, rival in rivals {
    invariant split.size == at
      and have_run(split, machine, word)
      and every before, earlier in split {
        outputs = earlier.change.on(machine).outputs(start_state, word)
        earlier.change == rivals[before].change
          and groups.get((rivals[before].group, outputs[done..])) == earlier.group
      }

    var state: Size = if done > 0 { rival.state } else { start_state }
    outputs = rival.change.run(machine, edit state, word[done..])
    proof runs_in_two_parts(rival.change.on(machine), start_state, word[..done], word[done..])
    group = groups.get_or_insert((rival.group, outputs), at)
    split.push(Rival { ..rival, group, state })
  }

  split
}

// Whether one of the words gets different outputs from the two changed machines.
pub spec fn tell_apart(words: [Word], machine: Machine, one: Change, other: Change) -> Bool {
  any word in words { not one.on(machine).agrees_on(other.on(machine), word) }
}

spec fn have_run(rivals: [Rival], machine: Machine, word: [Size]) -> Bool {
  every rival in rivals {
    rival.state == rival.change.on(machine).state_after(start_state, word)
  }
}

// Whether each suspect behaves like one of the rivals.
spec fn stand_for(rivals: [Rival], machine: Machine, suspects: [Change]) -> Bool {
  every suspect in suspects { has_likeness(rivals, machine, suspect) }
}

spec fn has_likeness(rivals: [Rival], machine: Machine, suspect: Change) -> Bool {
  any rival in rivals { suspect.on(machine).behaves_like(rival.change.on(machine)) }
}

// Whether the words tell apart any two rivals that are in different groups.
spec fn are_grouped_by(rivals: [Rival], machine: Machine, words: [Word]) -> Bool {
  every one in rivals {
    every other in rivals {
      one.group == other.group or tell_apart(words, machine, one.change, other.change)
    }
  }
}

// Whether these are the same rivals, and those that shared a group still do if they agree on the
// word.
spec fn is_split(before: [Rival], after: [Rival], machine: Machine, word: [Size]) -> Bool {
  after.size == before.size and every a, one in before {
    after[a].change == one.change and every b, other in before {
      if one.group == other.group
          and one.change.on(machine).agrees_on(other.change.on(machine), word) {
        after[a].group == after[b].group
      }
    }
  }
}

spec fn are_all_alone(rivals: [Rival]) -> Bool {
  every a, one in rivals {
    every b, other in rivals { a == b or one.group != other.group }
  }
}

spec fn are_alone_but_for(rivals: [Rival], is_spare: [Bool]) -> Bool {
  is_spare.size == rivals.size and every a, one in rivals {
    every b, other in rivals {
      a == b or is_spare[a] or is_spare[b] or one.group != other.group
    }
  }
}

// Whether each rival that's spare behaves like one of the first `count` that isn't.
spec fn are_spared(rivals: [Rival], machine: Machine, is_spare: [Bool], count: Int) -> Bool {
  count <= is_spare.size == rivals.size and every at, rival in rivals {
    not is_spare[at] or any kept in 0..count {
      not is_spare[kept] and rival.change.on(machine).behaves_like(rivals[kept].change.on(machine))
    }
  }
}

proof fn lone_rivals_are_enough(
  rivals: [Rival],
  machine: Machine,
  words: [Word],
  one: Change,
  other: Change,
) {
  require are_all_alone(rivals), are_grouped_by(rivals, machine, words)
  require has_likeness(rivals, machine, one), has_likeness(rivals, machine, other)

  claim one.on(machine).behaves_like(other.on(machine)) or tell_apart(words, machine, one, other)
}

proof fn longer_words_tell_apart(
  words: [Word],
  longer: [Word],
  machine: Machine,
  one: Change,
  other: Change,
) {
  require covers_all(longer, words)

  claim if tell_apart(words, machine, one, other) { tell_apart(longer, machine, one, other) }

  prove every word in words {
    every long in longer {
      if word.is_prefix_of(long) and one.on(machine).agrees_on(other.on(machine), long) {
        one.on(machine).agrees_on(other.on(machine), word)
      }
    }
  } by {
    same_outputs_in_parts(
      one.on(machine),
      start_state,
      other.on(machine),
      start_state,
      word,
      long[word.size..],
    )
  }
}
