// What an implementation was seen to do in each test.

import ../machines/machine { Machine, Word, start_state }
import ../machines/word_tree { WordTree, root }

// A test's inputs, as far as it has outputs, and those outputs.
pub data Run { inputs: Word, outputs: List<Size> } where inputs.size == outputs.size

// Whether a machine gives all of the run's outputs.
pub spec fn Run.is_given_by(self, machine: Machine) -> Bool {
  machine.outputs(start_state, @inputs) == @outputs
}

// Two runs that have the same inputs through this step, and different outputs at it.
pub data Conflict { earlier: Size, later: Size, step: Size }

// Finds the first run that disagrees with an earlier one, the first step where it does, and the
// earliest run that it disagrees with there.
pub fn first_conflict(runs: [Run]) -> Conflict? {
  claim if result is some(found) {
    (earlier, later, end) = (runs[found.earlier], runs[found.later], found.step + 1)
    earlier.inputs[..end] == later.inputs[..end]
      and earlier.outputs[found.step] != later.outputs[found.step]
  }

  // The runs so far all agree, so it's enough to know the first to reach each node of their tree.
  var tree = WordTree.new(Size.largest()), first_runs: List<Size> = [0]
  for later, run in runs {
    invariant are_first_runs(first_runs, runs, tree.words)

    var node: Size = root
    for step, input in run.inputs {
      invariant node < tree.words.size and tree.words[node] == run.inputs[..step]

      node = tree.add_input(node, input) catch _ { panic("runs that fit in memory fit the tree") }
      if node == first_runs.size { first_runs.push(later) }
      earlier = first_runs[node]
      if runs[earlier].outputs[step] != run.outputs[step] {
        return Conflict { earlier, later, step }
      }
    }
  }

  none
}

// Whether each word but the root's is the start of the run that's listed for it.
spec fn are_first_runs(first_runs: [Size], runs: [Run], words: [Word]) -> Bool {
  first_runs.size == words.size and every node in 1..words.size {
    first_runs[node] < runs.size and words[node].is_prefix_of(runs[first_runs[node]].inputs)
  }
}
