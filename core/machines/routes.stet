// Finds a shortest word for each state of a machine.

import ./machine { Machine, Word, one_more_input, start_state }
import ./proofs/covering { is_tree }

// A state's route is an earlier route, at the position `parent`, and then one more input. The first
// is the empty word.
pub data LastStep { state: Size, parent: Size, input: Size }

pub type Routes {
  pub readonly last_steps: List<LastStep>,
  // Each route's word, for the claims.
  pub readonly words: ProofOnly<List<Word>>,
}
  claim spell_out(@last_steps, @words) and is_tree(@words)

spec fn spell_out(last_steps: [LastStep], words: [Word]) -> Bool {
  0 < last_steps.size == words.size and words[0].size == 0 and every at in 1..last_steps.size {
    last_steps[at].parent < at
      and words[at] == words[last_steps[at].parent] + [last_steps[at].input]
  }
}

// Whether each word leads to its route's state, and no two lead to the same one.
pub spec fn lead_apart(machine: Machine, last_steps: [LastStep], words: [Word]) -> Bool {
  last_steps.size == words.size and every at, step in last_steps {
    step.state == machine.state_after(start_state, words[at])
      and every other in 0..at { last_steps[other].state != step.state }
  }
}

pub fn Routes.of(machine: Machine) -> Routes {
  claim result.last_steps.size == machine.size()
    and lead_apart(machine, result.last_steps, result.words)

  var last_steps: List<LastStep> = [LastStep { state: start_state, parent: 0, input: 0 }]
  var reached = Set<Size>.of([start_state]), parent: Size = 0
  spec var words: List<Word> = [[]]
  while parent < last_steps.size {
    invariant spell_out(last_steps, words)
      and is_tree(words)
      and lead_apart(machine, last_steps, words)
    invariant every step in last_steps { reached.has(step.state) }

    for input in 0..machine.input_count {
      invariant spell_out(last_steps, words)
        and is_tree(words)
        and lead_apart(machine, last_steps, words)
      invariant parent < last_steps.size and every step in last_steps { reached.has(step.state) }

      target = machine.rows[last_steps[parent].state][input].target
      if reached.add(target) {
        proof one_more_input(machine, words[parent], input)
        last_steps.push(LastStep { state: target, parent, input })
        spec words = words + [words[parent] + [input]]
      }
    }

    parent += 1
  }

  if last_steps.size != machine.size() {
    panic("every state of an explored machine can be reached")
  }

  Routes { last_steps, words: proof_only(words) }
}

// Spells out the route at this position.
pub fn Routes.word(self, position: Size) -> Word {
  require position < @last_steps.size

  claim result == @words[position]

  var word = Word(), at = position
  while at > 0 {
    invariant at < @last_steps.size and @words[position] == @words[at] + word.reversed()

    word.push(@last_steps[at].input)
    at = @last_steps[at].parent
  }

  word.reversed()
}
