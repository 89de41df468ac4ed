// Chooses tests that tell suspects apart.

import ./changes { Change }
import ./comparer { Comparer }
import ./covering { covers_all }
import ./likeness { like_targets }
import ./machine { Machine, Word, runs_in_two_parts, same_outputs_in_parts, start_state }
import ./word_tree { Full, WordTree, root }

// Suspects share a group until some word gets different outputs from them. `state` is where the
// last word left the changed machine.
data Rival { change: Change, group: Size = 0, state: Size = start_state }

// Each word splits a group, so there are fewer words than suspects.
pub fn telling_words(machine: Machine, suspects: [Change], max_steps: Size) -> List<Word>
    fails Full {
  require every change in suspects { change.is_for(machine) }

  claim if succeeds { result.sum(word => word.size) <= max_steps }
  claim if succeeds {
    every one in suspects {
      every other in suspects {
        one.on(machine).behaves_like(other.on(machine)) or tell_apart(result, machine, one, other)
      }
    }
  }

  var tree = WordTree.new(max_steps), rivals = suspects.map(change => Rival { change })
  var comparer = Comparer.new(), last_word = Word()
  while first_tie(rivals) is some((kept, tied)) {
    // No behaviour is lost, and only the words so far have put rivals in different groups.
    invariant stand_for(rivals, machine, suspects) and are_grouped_by(rivals, machine, tree.words)
    invariant comparer.is_for(machine) and have_run(rivals, machine, last_word)

    (one, other) = (rivals[kept].change, rivals[tied].change)
    spec earlier = rivals
    if comparer.parting_word(machine, one, other) is some(word) {
      spec earlier_words = tree.words
      tree.add_suffix(root, word)
      rivals = split_by(machine, word, last_word, rivals)
      proof split_keeps_grouping(earlier, rivals, machine, earlier_words, tree.words, word)
      last_word = word
    } else {
      // They behave alike, so one can stand for the other, and for all that are like the other.
      // Finding those goes through the whole machine, so it waits until comparing has done as much.
      _ = rivals.remove(tied)
      if comparer.work > machine.size() * machine.input_count {
        is_like = like_targets(machine, other)
        rivals.retain(rival => {
          rival.change == one or rival.change.site != other.site or not is_like[rival.change.target]
        })

        comparer.work = 0
      }

      prove every suspect in suspects { has_likeness(rivals, machine, suspect) } by {
        likeness_is_kept(earlier, rivals, machine, earlier[kept], other, suspect)
      }
    }
  }

  words = tree.longest_words()
  prove every one in suspects {
    every other in suspects {
      one.on(machine).behaves_like(other.on(machine)) or tell_apart(words, machine, one, other)
    }
  } by {
    lone_rivals_are_enough(rivals, machine, tree.words, one, other)
    longer_words_tell_apart(tree.words, words, machine, one, other)
  }

  words
}

// The positions of the first two rivals that share a group.
fn first_tie(rivals: [Rival]) -> (Size, Size)? {
  claim if result is none { are_all_alone(rivals) }

  var firsts = Map<Size, Size>()
  for at, rival in rivals {
    invariant every done in 0..at { firsts.get(rivals[done].group) == done }

    first = firsts.get_or_insert(rival.group, at)
    if first != at { return (first, at) }
  }

  none
}

// A word is tried on every group, since it often settles many more than the two that it was for.
//
// One test can grow an input at a time, and part one suspect with each. So a word that carries on
// the last is only run from where that ended.
fn split_by(machine: Machine, word: [Size], last_word: [Size], rivals: [Rival]) -> List<Rival> {
  proved require every rival in rivals { rival.change.is_for(machine) }
  proved require have_run(rivals, machine, last_word)

  claim is_split(rivals, result, machine, word) and have_run(result, machine, word)

  done = if word.first_items(last_word.size) == last_word { last_word.size } else { 0 }
  var groups = Map<(Size, List<Size>), Size>(), split = List<Rival>()
  for at, rival in rivals {
    invariant split.size == at
      and have_run(split, machine, word)
      and every before, earlier in split {
        outputs = earlier.change.on(machine).outputs(start_state, word)
        earlier.change == rivals[before].change
          and groups.get((rivals[before].group, outputs[done..])) == earlier.group
      }

    var state: Size = if done > 0 { rival.state } else { start_state }
    outputs = rival.change.run(machine, edit state, word[done..])
    proof runs_in_two_parts(rival.change.on(machine), start_state, word[..done], word[done..])
    group = groups.get_or_insert((rival.group, outputs), at)
    split.push(Rival { ..rival, group, state })
  }

  split
}

// Whether one of the words gets different outputs from the two changed machines.
pub spec fn tell_apart(words: [Word], machine: Machine, one: Change, other: Change) -> Bool {
  any word in words { not one.on(machine).agrees_on(other.on(machine), word) }
}

spec fn have_run(rivals: [Rival], machine: Machine, word: [Size]) -> Bool {
  every rival in rivals {
    rival.state == rival.change.on(machine).state_after(start_state, word)
  }
}

// Whether each suspect behaves like one of the rivals.
spec fn stand_for(rivals: [Rival], machine: Machine, suspects: [Change]) -> Bool {
  every suspect in suspects { has_likeness(rivals, machine, suspect) }
}

spec fn has_likeness(rivals: [Rival], machine: Machine, suspect: Change) -> Bool {
  any rival in rivals { suspect.on(machine).behaves_like(rival.change.on(machine)) }
}

// Whether the words tell apart any two rivals that are in different groups.
spec fn are_grouped_by(rivals: [Rival], machine: Machine, words: [Word]) -> Bool {
  every one in rivals {
    every other in rivals {
      one.group == other.group or tell_apart(words, machine, one.change, other.change)
    }
  }
}

// Whether these are the same rivals, and those that shared a group still do if they agree on the
// word.
spec fn is_split(before: [Rival], after: [Rival], machine: Machine, word: [Size]) -> Bool {
  after.size == before.size and every a, one in before {
    after[a].change == one.change and every b, other in before {
      if one.group == other.group
          and one.change.on(machine).agrees_on(other.change.on(machine), word) {
        after[a].group == after[b].group
      }
    }
  }
}

spec fn are_all_alone(rivals: [Rival]) -> Bool {
  every a, one in rivals {
    every b, other in rivals { a == b or one.group != other.group }
  }
}

proof fn split_keeps_grouping(
  before: [Rival],
  after: [Rival],
  machine: Machine,
  words: [Word],
  more_words: [Word],
  word: Word,
) {
  require are_grouped_by(before, machine, words), is_split(before, after, machine, word)
  require more_words.has(word), every earlier in words { more_words.has(earlier) }

  claim are_grouped_by(after, machine, more_words)
}

proof fn likeness_is_kept(
  before: [Rival],
  after: [Rival],
  machine: Machine,
  kept: Rival,
  dropped: Change,
  suspect: Change,
) {
  require has_likeness(before, machine, suspect), after.has(kept)
  require kept.change.on(machine).behaves_like(dropped.on(machine))
  require every rival in before {
    after.has(rival) or rival.change.on(machine).behaves_like(dropped.on(machine))
  }

  claim has_likeness(after, machine, suspect)
}

proof fn lone_rivals_are_enough(
  rivals: [Rival],
  machine: Machine,
  words: [Word],
  one: Change,
  other: Change,
) {
  require are_all_alone(rivals), are_grouped_by(rivals, machine, words)
  require has_likeness(rivals, machine, one), has_likeness(rivals, machine, other)

  claim one.on(machine).behaves_like(other.on(machine)) or tell_apart(words, machine, one, other)
}

proof fn longer_words_tell_apart(
  words: [Word],
  longer: [Word],
  machine: Machine,
  one: Change,
  other: Change,
) {
  require covers_all(longer, words)

  claim if tell_apart(words, machine, one, other) { tell_apart(longer, machine, one, other) }

  prove every word in words {
    every long in longer {
      if word.is_prefix_of(long) and one.on(machine).agrees_on(other.on(machine), long) {
        one.on(machine).agrees_on(other.on(machine), word)
      }
    }
  } by {
    same_outputs_in_parts(
      one.on(machine),
      start_state,
      other.on(machine),
      start_state,
      word,
      long[word.size..],
    )
  }
}
