// Chooses tests that tell suspects apart.

import ./changes { Change }
import ./likeness { like_targets, telling_word }
import ./machine { Machine, Word }
import ./word_tree { Full, WordTree, root }

// Suspects share a group until some word gets different outputs from them.
data Rival { change: Change, group: Size }

// Each word splits a group, so there are fewer words than suspects.
pub fn telling_words(machine: Machine, suspects: [Change], max_steps: Size) -> List<Word>
    fails Full {
  var tree = WordTree.new(max_steps), rivals = suspects.map(change => Rival { change, group: 0 })
  while first_tie(rivals) is some((kept, tied)) {
    (one, other) = (rivals[kept].change, rivals[tied].change)
    if telling_word(machine, one, other) is some(word) {
      tree.add_suffix(root, word)
      rivals = split_by(machine, word, rivals)
    } else {
      // They behave alike, so one can stand for the other, and for all that are like the other.
      is_like = like_targets(machine, other)
      rivals.retain(rival => {
        rival.change == one or rival.change.site != other.site or not is_like[rival.change.target]
      })
    }
  }

  tree.longest_words()
}

// The positions of the first two rivals that share a group.
fn first_tie(rivals: [Rival]) -> (Size, Size)? {
  var firsts = Map<Size, Size>()
  for at, rival in rivals {
    first = firsts.get_or_insert(rival.group, at)
    if first != at { return (first, at) }
  }

  none
}

// A word is tried on every group, since it often settles many more than the two that it was for.
fn split_by(machine: Machine, word: [Size], rivals: [Rival]) -> List<Rival> {
  var groups = Map<(Size, List<Size>), Size>(), split = List<Rival>()
  for at, rival in rivals {
    group = groups.get_or_insert((rival.group, rival.change.run(machine, word)), at)
    split.push(Rival { ..rival, group })
  }

  split
}
