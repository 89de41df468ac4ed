// Leaves out of a suite the tests that an implementation has already passed.

import ./codebook { Codebook }
import ./machine { Machine, Word, start_state }
import ./numbering { Numbering }
import ./suite { Suite, Test }
import ./word_tree { Full, WordTree }
import ./wp
import ../conformance { Model, SuiteTooLarge }

// The numbering is empty, and only decides how inputs are looked up.
pub fn remaining_tests<Input: Equal + Copy + Owned, Output: Equal + Copy + Owned, Inputs: Numbering<Input> + Owned>(
  model: Model<Input, Output>,
  extra_states: Size,
  max_steps: Size,
  passed: [Test<Input, Output>],
  take no_inputs: Inputs,
) -> Suite<Input, Output> fails SuiteTooLarge {
  proved require no_inputs.values().size == 0

  inputs = Codebook<Input, Inputs>.of(model.inputs, no_inputs)
  var starts = List<Word>(), guesses = List<Size>()
  for case in passed { starts.push(agreed_start(model, inputs, case, edit guesses)) }

  words = remaining_words(model.machine, extra_states, max_steps, starts) catch _ {
    fail SuiteTooLarge { extra_states, max_steps }
  }

  model.suite_of(words)
}

// Returns a test's inputs as numbers, up to the first that the model lacks or has another output
// for. Passing the test says nothing about the model from there on.
//
// `guesses` has the input that was last seen at each step. The next test usually has that one or
// the one after, which saves searching among inputs that can't be hashed.
fn agreed_start<Input: Equal + Copy + Owned, Output: Equal + Copy + Owned, Inputs: Numbering<Input> + Owned>(
  model: Model<Input, Output>,
  inputs: Codebook<Input, Inputs>,
  case: Test<Input, Output>,
  edit guesses: List<Size>,
) -> Word {
  guesses.grow_to(case.inputs.size, 0)
  var word = Word(), state: Size = start_state
  for at, input in case.inputs {
    number = inputs.known_number(input, guesses[at]) else break
    guesses[at] = number
    expected = case.expected.get(at) else break
    transition = model.machine.rows[state][number]
    if model.outputs[transition.output] != expected { break }
    word.push(number)
    state = transition.target
  }

  word
}

// Returns the usual suite's words, less those that a passed word begins with.
fn remaining_words(
  machine: Machine,
  extra_states: Size,
  max_steps: Size,
  passed: [Word],
) -> List<Word> fails Full {
  done = WordTree.of(passed, Size.largest()) catch _ { panic("the passed words fit in memory") }

  // No test of a suite is the start of another, so those that are left out have at most the steps
  // of the passed words. If the usual suite has more than this, what remains of it can't fit.
  usual_limit = max_steps.plus_capped(done.step_count())
  remaining = wp.generate(machine, extra_states, usual_limit).filter(word => not done.has(word))
  if remaining.sum(word => word.size) > max_steps { fail Full {} }
  remaining
}
