// The Wp method. A test is a probe, which leads to some state, and then a word that checks which
// state that is.
//
// The probes are a shortest word for each state, each followed by every sequence of up to
// `extra_states + 1` further inputs. Those that use all of the further inputs are outer probes, and
// only have to confirm their own state. The rest are inner probes, and get all of W.

part wp_theorem

import ./identifiers { Identifiers, identify }
import ./machine { Machine, Word, runs_in_two_parts, same_outputs_in_parts, start_state }
import ./word_tree { Full, WordTree, root }

// The probes are the first nodes of the tree, so a probe's position in its list is also its node.
// `further` counts its inputs beyond a state's shortest word.
data Probe { state: Size, further: Size }

// Returns the inputs of each test. The machine has to be minimal, with every state reachable.
pub fn generate(machine: Machine, extra_states: Size, max_steps: Size) -> List<Word> fails Full {
  if is_plainly_too_large(machine, extra_states, max_steps) { fail Full {} }

  var tree = WordTree.new(max_steps)
  var probes = reach_states(machine, edit tree)
  branch_count = tree.leaf_count()
  extend_probes(machine, extra_states, edit probes, edit tree)

  // Choosing W can take long for a machine whose suite is far too large, so it waits until the
  // probes are known to fit. It's also given up once it's too large to follow each branch of the
  // shortest words, since each of its words will need a test of its own there.
  identifiers = identify(machine, max_steps / branch_count) else fail Full {}
  check_states(probes, identifiers, extra_states, edit tree)
  tree.longest_words()
}

// Each outer probe needs a test of its own, with more than `extra_states` steps. Counting those
// refuses a huge allowance at once, even under a limit that's more than memory could hold.
fn is_plainly_too_large(machine: Machine, extra_states: Size, max_steps: Size) -> Bool {
  if machine.input_count == 0 { return false }

  // All the transitions but those that the shortest words take.
  first_steps = machine.size() * machine.input_count - (machine.size() - 1)
  endings = machine.input_count.checked_pow(extra_states) else return true
  outer_probes = endings.checked_mul(first_steps) else return true
  outer_probes > max_steps / (extra_states + 1)
}

// Adds a shortest word for each state to an empty tree.
fn reach_states(machine: Machine, edit tree: WordTree) -> List<Probe> fails Full {
  var probes: List<Probe> = [Probe { state: start_state, further: 0 }]
  var reached = Set<Size>.of([start_state]), node: Size = root
  while node < probes.size {
    for input in 0..machine.input_count {
      target = machine.rows[probes[node].state][input].target
      if reached.add(target) {
        _ = tree.add_input(node, input)
        probes.push(Probe { state: target, further: 0 })
      }
    }

    node += 1
  }

  if probes.size != machine.size() { panic("every state of an explored machine can be reached") }
  probes
}

// Follows each inner probe with each input, until only outer probes are left to follow.
fn extend_probes(
  machine: Machine,
  extra_states: Size,
  edit probes: List<Probe>,
  edit tree: WordTree,
) fails Full {
  var node: Size = root
  while node < probes.size {
    probe = probes[node]
    if probe.further <= extra_states {
      for input in 0..machine.input_count {
        is_new = tree.add_input(node, input) == probes.size
        if is_new {
          probes.push(Probe {
            state: machine.rows[probe.state][input].target,
            further: probe.further + 1,
          })
        }
      }
    }

    node += 1
  }
}

fn check_states(probes: [Probe], identifiers: Identifiers, extra_states: Size, edit tree: WordTree)
    fails Full {
  for node, probe in probes {
    if probe.further <= extra_states {
      for word in identifiers.words { tree.add_suffix(node, word) }
    } else {
      for prefix in identifiers.by_state[probe.state] {
        tree.add_suffix(node, identifiers.words[prefix.word][..prefix.size])
      }
    }
  }
}
