// Leaves out of a suite the tests that an implementation has already passed.

part proofs/skipping_terms

import ./suite { Suite, Test }
import ./wp
import ../machines/machine { AnyWord, Machine, Word, start_state }
import ../machines/numbering { Numbering, numbered_in_order }
import ../machines/proofs/covering { are_apart, covers, covers_all, no_fewer_steps, step_count }
import ../machines/proofs/stepping { has_no_repeats }
import ../machines/word_tree { Full, WordTree }
import ../../conformance { Model, SuiteTooLarge, are_tests_of }

// The numbering is empty, and only decides how inputs are looked up.
pub fn remaining_tests<Input: Equal + Copy + Owned, Output: Equal + Copy + Owned, Inputs: Numbering<Input> + Owned>(
  model: Model<Input, Output>,
  extra_states: Size,
  max_steps: Size,
  passed: [Test<Input, Output>],
  take no_inputs: Inputs,
) -> Suite<Input, Output> fails SuiteTooLarge {
  proved require no_inputs.values().size == 0

  claim if succeeds {
    any usual: List<Word> { is_whole_suite(usual, model.machine, extra_states) }
  }

  claim every usual: List<Word> {
    if is_whole_suite(usual, model.machine, extra_states) {
      left = unpassed(model, usual, passed)
      succeeds == (step_count(left) <= max_steps)
        and if succeeds { are_tests_of(model, result.tests, left) }
    }
  }

  inputs = numbered_in_order(model.inputs, no_inputs)
  var starts = List<Word>(), guesses = List<Size>()
  for done, case in passed {
    invariant starts.size == done
      and every at, start in starts { is_agreed_start(model, passed[at], start) }

    starts.push(agreed_start(model, inputs, case, edit guesses))
  }

  prove every usual: List<Word> {
    if is_whole_suite(usual, model.machine, extra_states) {
      uncovered(usual, starts) == unpassed(model, usual, passed)
    }
  } by {
    prove every word in usual {
      covers(starts, word) == passed.any(case => begins_with(model, case, word))
    }
  }

  words = remaining_words(model.machine, extra_states, max_steps, starts) catch _ {
    fail SuiteTooLarge { extra_states, max_steps }
  }

  model.suite_of(words)
}

// Returns a test's inputs as numbers, up to the first that the model lacks or has another output
// for. Passing the test says nothing about the model from there on.
//
// `guesses` has the input that was last seen at each step. The next test usually has that one or
// the one after, which saves searching among inputs that can't be hashed.
fn agreed_start<Input: Equal + Copy + Owned, Output: Equal + Copy + Owned, Inputs: Numbering<Input> + Owned>(
  model: Model<Input, Output>,
  inputs: Inputs,
  case: Test<Input, Output>,
  edit guesses: List<Size>,
) -> Word {
  spec is_numbered = identical(inputs.values(), model.inputs) and has_no_repeats(model.inputs)

  claim if is_numbered { is_agreed_start(model, case, result) }

  guesses.grow_to(case.inputs.size, 0)
  var word = Word(), state: Size = start_state
  for at, input in case.inputs {
    invariant word.size == at and state == model.machine.state_after(start_state, word)

    // So far, the test has the model's inputs and expects its outputs.
    invariant if is_numbered { begins_with(model, case, word) }

    number = passed_input_number(inputs, input, guesses[at]) else break
    guesses[at] = number
    expected = case.expected.get(at) else break
    transition = model.machine.rows[state][number]
    if model.outputs[transition.output] != expected { break }
    word.push(number)
    state = transition.target
  }

  prove if is_numbered { is_agreed_start(model, case, word) } by {
    start_is_agreed(model, case, word)
  }

  word
}

// Skipping's rule for NaNs is that an input that doesn't equal itself is never the model's. There's
// no telling which one was run, and to guess could leave out a test that never was. Explaining has
// the opposite rule, in explanations/codebook.stet.
fn passed_input_number<Input: Equal + Owned, Inputs: Numbering<Input>>(
  inputs: Inputs,
  input: Input,
  guess: Size,
) -> Size? {
  claim if result is some(number) {
    inputs.values().get(number) == input
  } else {
    not inputs.values().has(input)
  }

  if input == input { inputs.known_number(input, guess) } else { none }
}

// Returns the usual suite's words, less those that a passed word begins with.
fn remaining_words(
  machine: Machine,
  extra_states: Size,
  max_steps: Size,
  passed: [Word],
) -> List<Word> fails Full {
  claim if succeeds {
    any usual: List<Word> { is_whole_suite(usual, machine, extra_states) }
  }

  claim every usual: List<Word> {
    if is_whole_suite(usual, machine, extra_states) {
      left = uncovered(usual, passed)
      succeeds == (step_count(left) <= max_steps) and if succeeds { result == left }
    }
  }

  done = WordTree.of(passed, Size.largest()) catch _ { panic("the passed words fit in memory") }

  // No test of a suite is the start of another, so those that are left out have at most the steps
  // of the passed words. If the usual suite has more than this, what remains of it can't fit.
  usual_limit = max_steps.plus_capped(done.step_count())
  prove every usual: List<Word> {
    if are_apart(usual) {
      step_count(usual) <= step_count(uncovered(usual, passed)) + done.step_count()
    }
  } by {
    done.leaves_cover_all()
    few_steps_are_skipped(usual, passed, done.all_leaves())
  }

  words = wp.generate(machine, extra_states, usual_limit)
  prove is_whole_suite(words, machine, extra_states)
  prove every usual: List<Word> {
    if is_whole_suite(usual, machine, extra_states) { usual == words }
  } by {
    wp.only_one_usual(usual, words, machine, extra_states)
  }

  prove every word in words { done.words.has(word) == covers(passed, word) }
  remaining = words.filter(word => not done.has(word))
  prove remaining == uncovered(words, passed)
  if remaining.sum(word => word.size) > max_steps { fail Full {} }
  remaining
}
