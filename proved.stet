// The package's rules, stated from end to end on the calls that a user makes. Nothing here is
// compiled into a user's program.

part proofs/by_equality, proofs/end_to_end, proofs/explanations, proofs/passed_tests

import ./conformance { Explanation, Model, Suite, Test, are_tests_of, explore, explore_by_equality }
import ./core/explanations/judging {
  fault_of, follow_up_shows_difference, has_exact_suspects, is_about, is_disagreement, is_listed,
  routes_lead_to_states, word_is_found_again, has_surplus,
}
import ./core/explanations/proofs/faults { Fault }
import ./core/machines/machine { AnyWord, Machine, Transition, Word, start_state }
import ./core/machines/proofs/behaviour {
  outputs_of, state_after, table_keeps_step, treats_equals_alike,
}
import ./core/machines/proofs/covering { step_count }
import ./core/machines/proofs/fewest { acts_as, none_is_smaller }
import ./core/machines/proofs/stepping { are_below, has_no_repeats, is_table_of, picked }
import ./core/suites/skipping { begins_with, is_whole_suite, unpassed }
import ./core/suites/wp

// A proof needs a particular step function. This one looks its answers up, so it can be any
// function on finitely many states and inputs.
pub data Behaviour { start: Int, steps: Map<(Int, Int), (Int, Int)> }

fn Behaviour.step(self, state: Int, input: Int) -> (Int, Int) {
  @steps.get((state, input)) else (state, 0)
}

pub spec fn Behaviour.outputs(self, inputs: [Int]) -> [Int] {
  outputs_of(@start, inputs, (state, input) => @step(state, input))
}

// A sequence can be longer than memory could hold, but each of its inputs is a real Int.
pub spec data Sequence { inputs: List<Input> }
pub type Input = Int where Int.min_value() <= it <= Int.max_value()

// Whether two behaviours give the same outputs for every sequence of these inputs.
pub spec fn Behaviour.is_like(self, other: Behaviour, inputs: [Int]) -> Bool {
  every sequence: Sequence {
    if sequence.inputs.all(input => inputs.has(input)) {
      @outputs(sequence.inputs) == other.outputs(sequence.inputs)
    }
  }
}

// Whether these are the results of running each of a suite's tests from the start.
pub spec fn Behaviour.gives(self, results: [List<Int>], suite: Suite<Int, Int>) -> Bool {
  results.size == suite.tests.size
    and every at, case in suite.tests { results[at] == @outputs(case.inputs) }
}

// Whether these states begin with its start, and none of these inputs leads out of them.
pub spec fn Behaviour.stays_among(self, states: [Int], inputs: [Int]) -> Bool {
  states.first() == @start and every state in states {
    every input in inputs { states.has(@step(state, input).0) }
  }
}

// All that a user gives in order to get a model.
pub data Written { behaviour: Behaviour, inputs: List<Int>, max_states: Size?, is_hashed: Bool }

pub fn Written.model(self) -> Model<Int, Int> {
  claim if succeeds {
    every input: Int { result.inputs.has(input) == @inputs.has(input) }
  }

  claim if succeeds {
    result.is_made_from(@behaviour.start, (state, input) => @behaviour.step(state, input))
  }

  claim if @max_states is none { never fails }

  if @is_hashed {
    explore(@behaviour.start, @inputs, (state, input) => @behaviour.step(state, input), @max_states)
  } else {
    explore_by_equality(
      @behaviour.start,
      @inputs,
      (state, input) => @behaviour.step(state, input),
      @max_states,
    )
  }
}

// The minimised model behaves just like the one that I wrote.
pub proof fn model_behaves_as_written(written: Written, inputs: List<Int>) {
  claim if written.model() returns model and model.run(inputs) returns outputs {
    if inputs.all(input => written.inputs.has(input)) {
      outputs is some(given) and given == written.behaviour.outputs(inputs)
    } else {
      outputs is none
    }
  }

  if written.model() returns model and inputs.all(input => written.inputs.has(input)) {
    answers_as_written(model, written.behaviour, model.word_for(inputs))
    prove picked(model.inputs, model.word_for(inputs)) == inputs
  }
}

// Nothing that behaves like my model has fewer states than `state_count` says.
pub proof fn state_count_is_the_fewest(
  written: Written,
  implementation: Behaviour,
  states: List<Int>,
) {
  require implementation.is_like(written.behaviour, written.inputs)
  require implementation.stays_among(states, written.inputs)

  claim if written.model() returns model { model.state_count() <= states.size }

  if written.model() returns model {
    acts_as_its_table(model, written.behaviour, implementation, states)
    none_is_smaller(model.machine, implementation.numbered(states, model))
  }
}

// An implementation that behaves like my model passes every test.
pub proof fn correct_implementation_passes(
  written: Written,
  extra_states: Size,
  max_steps: Size,
  implementation: Behaviour,
  results: List<List<Int>>,
) {
  require implementation.is_like(written.behaviour, written.inputs)

  claim if written.model() returns model
      and model.suite(extra_states, max_steps) returns suite
      and implementation.gives(results, suite) {
    suite.first_mismatch(results) is none
  }

  tests_expect_what_was_written(written, extra_states, max_steps)
}

// One that passes every test behaves like my model, if it has no more states than the minimised
// model plus my allowance.
pub proof fn faulty_implementation_fails(
  written: Written,
  extra_states: Size,
  max_steps: Size,
  implementation: Behaviour,
  states: List<Int>,
  results: List<List<Int>>,
) {
  require implementation.stays_among(states, written.inputs)

  claim if written.model() returns model
      and model.suite(extra_states, max_steps) returns suite
      and states.size <= model.state_count() + extra_states
      and implementation.gives(results, suite)
      and suite.first_mismatch(results) is none {
    implementation.is_like(written.behaviour, written.inputs)
  }

  if written.model() returns model
      and model.suite(extra_states, max_steps) returns suite
      and states.size <= model.state_count() + extra_states
      and implementation.gives(results, suite)
      and suite.first_mismatch(results) is none {
    spec words = wp.generate(model.machine, extra_states, max_steps)
    spec machine = implementation.numbered(states, model)
    prove every at, word in words { machine.agrees_on(model.machine, word) } by {
      prove results[at] == suite.tests[at].expected
      answers_as_written(model, written.behaviour, word)
      agrees_as_its_table(model, written.behaviour, implementation, states, word)
    }

    // It passes every test within the allowance, so the Wp theorem applies.
    prove machine.behaves_like(model.machine)
    alike_as_its_table(model, written.behaviour, implementation, states)
  }
}

// A suite keeps to my limit, and only a limit that it doesn't fit gets a refusal.
pub proof fn suite_that_fits_is_not_refused(
  model: Model<Int, Int>,
  extra_states: Size,
  max_steps: Size,
  other_limit: Size,
) {
  claim if model.suite(extra_states, max_steps) returns suite {
    suite.tests.sum(case => case.inputs.size) <= max_steps
  }

  claim if model.suite(extra_states, max_steps) returns suite
      and model.suite(extra_states, other_limit) fails {
    suite.tests.sum(case => case.inputs.size) > other_limit
  }

  if model.suite(extra_states, max_steps) returns suite {
    spec words = wp.generate(model.machine, extra_states, max_steps)
    prove suite.tests.map(case => case.inputs.size) == words.map(word => word.size)
  }
}

// Every limit that's large enough gives the very same suite.
pub proof fn limit_does_not_change_suite(
  model: Model<Int, Int>,
  extra_states: Size,
  max_steps: Size,
  other_limit: Size,
) {
  claim if model.suite(extra_states, max_steps) returns suite
      and model.suite(extra_states, other_limit) returns other {
    suite == other
  }

  if wp.generate(model.machine, extra_states, max_steps) returns words
      and wp.generate(model.machine, extra_states, other_limit) returns others {
    wp.only_one_usual(words, others, model.machine, extra_states)
  }
}

// Every test expects just what my step function gives for its inputs, which are all among mine.
pub proof fn tests_expect_what_was_written(written: Written, extra_states: Size, max_steps: Size) {
  claim if written.model() returns model and model.suite(extra_states, max_steps) returns suite {
    every case in suite.tests {
      case.inputs.all(input => written.inputs.has(input))
        and case.expected == written.behaviour.outputs(case.inputs)
    }
  }

  if written.model() returns model and model.suite(extra_states, max_steps) returns suite {
    spec words = wp.generate(model.machine, extra_states, max_steps)
    prove every at, case in suite.tests {
      case.expected == written.behaviour.outputs(case.inputs)
    } by {
      answers_as_written(model, written.behaviour, words[at])
    }
  }
}

// All that a user gives in order to get the tests that remain, other than the model.
pub data Request {
  extra_states: Size,
  max_steps: Size,
  passed: List<Test<Int, Int>>,
  is_hashed: Bool,
}

pub fn Request.answered_by(self, model: Model<Int, Int>) -> Suite<Int, Int> {
  claim if succeeds {
    any usual: List<Word> { is_whole_suite(usual, model.machine, @extra_states) }
  }

  claim every usual: List<Word> {
    if is_whole_suite(usual, model.machine, @extra_states) {
      left = unpassed(model, usual, @passed)
      succeeds == (step_count(left) <= @max_steps)
        and if succeeds { are_tests_of(model, result.tests, left) }
    }
  }

  if @is_hashed {
    model.remaining_suite(@extra_states, @max_steps, @passed)
  } else {
    model.remaining_suite_by_equality(@extra_states, @max_steps, @passed)
  }
}

pub spec fn is_start_of(case: Test<Int, Int>, longer: Test<Int, Int>) -> Bool {
  case.inputs.is_prefix_of(longer.inputs) and case.expected.is_prefix_of(longer.expected)
}

pub spec fn not_yet_passed(tests: [Test<Int, Int>], passed: [Test<Int, Int>]) -> [Test<Int, Int>] {
  tests.filter(case => not passed.any(longer => is_start_of(case, longer)))
}

pub spec fn Behaviour.passes(self, tests: [Test<Int, Int>]) -> Bool {
  every case in tests { @outputs(case.inputs) == case.expected }
}

// I get the usual suite, in its order, less each test that I've passed. I'm refused just when what
// remains doesn't fit.
pub proof fn just_the_rest_remains(model: Model<Int, Int>, request: Request, any_limit: Size) {
  claim if model.suite(request.extra_states, any_limit) returns usual
      and request.answered_by(model) fails {
    not_yet_passed(usual.tests, request.passed).sum(case => case.inputs.size) > request.max_steps
  }

  claim if model.suite(request.extra_states, any_limit) returns usual
      and request.answered_by(model) returns suite {
    suite.tests == not_yet_passed(usual.tests, request.passed)
      and suite.tests.sum(case => case.inputs.size) <= request.max_steps
  }

  if model.suite(request.extra_states, any_limit) returns usual {
    spec words = wp.generate(model.machine, request.extra_states, any_limit)
    suite_is_whole(model, request.extra_states, any_limit)
    tests_remain_as_their_words(model, usual.tests, words, request.passed)

    if request.answered_by(model) returns suite {
      same_words_same_tests(
        model,
        suite.tests,
        not_yet_passed(usual.tests, request.passed),
        unpassed(model, words, request.passed),
      )
    }
  }
}

// The order of my passed tests, and any repeats among them, make no difference.
pub proof fn order_and_repeats_are_ignored(model: Model<Int, Int>, one: Request, other: Request) {
  require one.extra_states == other.extra_states, one.max_steps == other.max_steps
  require one.passed.all(case => other.passed.has(case)),
    other.passed.all(case => one.passed.has(case))

  claim if one.answered_by(model) returns _ { not (other.answered_by(model) fails) }
  claim if one.answered_by(model) returns suite and other.answered_by(model) returns again {
    again == suite
  }

  if one.answered_by(model) returns suite {
    prove every usual: List<Word> {
      unpassed(model, usual, one.passed) == unpassed(model, usual, other.passed)
    } by {
      same_passed_same_words(model, usual, one.passed, other.passed)
    }

    if other.answered_by(model) returns again {
      prove every usual: List<Word> {
        if is_whole_suite(usual, model.machine, one.extra_states) { again.tests == suite.tests }
      } by {
        same_words_same_tests(model, again.tests, suite.tests, unpassed(model, usual, one.passed))
      }
    }
  }
}

// Skipping hides no fault. An implementation within the allowance that passed the tests that I
// handed over, whatever model they were for, and passes those that remain, behaves like my model.
pub proof fn skipping_hides_no_fault(
  written: Written,
  request: Request,
  implementation: Behaviour,
  states: List<Int>,
) {
  require implementation.stays_among(states, written.inputs), implementation.passes(request.passed)

  claim if written.model() returns model
      and request.answered_by(model) returns suite
      and states.size <= model.state_count() + request.extra_states
      and implementation.passes(suite.tests) {
    implementation.is_like(written.behaviour, written.inputs)
  }

  if written.model() returns model
      and request.answered_by(model) returns suite
      and states.size <= model.state_count() + request.extra_states
      and implementation.passes(suite.tests) {
    spec machine = implementation.numbered(states, model)
    prove every usual: List<Word> {
      if is_whole_suite(usual, model.machine, request.extra_states) {
        machine.behaves_like(model.machine)
      }
    } by {
      every_word_is_answered(model, implementation, usual, request.passed, suite.tests)
      prove every word in usual { machine.agrees_on(model.machine, word) } by {
        answers_as_written(model, written.behaviour, word)
        agrees_as_its_table(model, written.behaviour, implementation, states, word)
      }
    }

    alike_as_its_table(model, written.behaviour, implementation, states)
  }
}

// All that a user gives in order to get an explanation, other than the model.
pub data Evidence { suite: Suite<Int, Int>, results: List<List<Int>>, is_hashed: Bool }

pub fn Evidence.explained_by(self, model: Model<Int, Int>) -> Explanation<Int, Int> {
  claim has_no_repeats(model.inputs) and succeeds == @suite.tests.all(case => model.passes(case))
  claim if succeeds {
    (result is :passed) == (@results == @suite.tests.map(case => case.expected))
  }

  claim if succeeds and not has_surplus(@suite.tests, @results) {
    (result is :faulty(_) | :unrepeatable(_))
      == any at, outputs in @results { not outputs.is_prefix_of(@suite.tests[at].expected) }
  }

  claim if succeeds and result is :unrepeatable(disagreement) {
    is_disagreement(disagreement, @suite.tests, @results)
  }

  claim if succeeds and result is :faulty(diagnosis) {
    is_about(diagnosis, model) and has_exact_suspects(diagnosis, model, @suite.tests, @results)
  }

  if @is_hashed {
    model.explain(@suite, @results)
  } else {
    model.explain_by_equality(@suite, @results)
  }
}

// A suite that my model wrote is never refused, however it's been filtered or reordered.
pub proof fn own_tests_are_explained(
  written: Written,
  extra_states: Size,
  max_steps: Size,
  evidence: Evidence,
) {
  claim if written.model() returns model
      and model.suite(extra_states, max_steps) returns suite
      and evidence.suite.tests.all(case => suite.tests.has(case)) {
    not (evidence.explained_by(model) fails)
  }

  if written.model() returns model
      and model.suite(extra_states, max_steps) returns suite
      and evidence.explained_by(model) fails {
    spec words = wp.generate(model.machine, extra_states, max_steps)
    prove every at, case in suite.tests { model.passes(case) } by {
      word_is_found_again(model, words[at])
    }
  }
}

// I'm told "passed" just when there's no mismatch.
pub proof fn passed_is_no_mismatch(model: Model<Int, Int>, evidence: Evidence) {
  claim if evidence.explained_by(model) returns explanation {
    (explanation is :passed) == (evidence.suite.first_mismatch(evidence.results) is none)
  }
}

// I'm never told "unrepeatable" for a deterministic implementation that's reset, even if some of
// its tests stopped early.
pub proof fn deterministic_is_repeatable(
  model: Model<Int, Int>,
  evidence: Evidence,
  implementation: Behaviour,
) {
  spec tests = evidence.suite.tests

  require every at in 0..min(evidence.results.size, tests.size) {
    evidence.results[at].is_prefix_of(implementation.outputs(tests[at].inputs))
  }

  claim if evidence.explained_by(model) returns explanation { explanation is not :unrepeatable(_) }

  if evidence.explained_by(model) returns explanation and explanation is :unrepeatable(found) {
    same_start_same_outputs(implementation, found.inputs, tests[found.earlier_test_index].inputs)
    same_start_same_outputs(implementation, found.inputs, tests[found.later_test_index].inputs)
  }
}

// The suspects are exactly the one-transition changes that give all my outputs.
pub proof fn suspects_are_exact(written: Written, evidence: Evidence, fault: Fault<Int, Int>) {
  claim if written.model() returns model
      and evidence.explained_by(model) returns explanation
      and explanation is :faulty(diagnosis) {
    is_listed(fault, diagnosis)
      == (fault.is_in(model) and fault.gives(model, evidence.suite.tests, evidence.results))
  }

  if written.model() returns model { made_model_is_well_numbered(model, written.behaviour) }
}

// The routes that name a suspect's two states lead to them.
pub proof fn routes_lead_to_their_states(model: Model<Int, Int>, evidence: Evidence, at: Size) {
  claim if evidence.explained_by(model) returns explanation
      and explanation is :faulty(diagnosis)
      and diagnosis.suspects.get(at) is some(suspect)
      and suspect.state.inputs() returns route
      and suspect.next_state.inputs() returns next_route {
    model.state_after(route) == fault_of(suspect).state
      and model.state_after(next_route) == fault_of(suspect).next_state
  }

  if evidence.explained_by(model) returns explanation
      and explanation is :faulty(diagnosis)
      and at < diagnosis.suspects.size {
    routes_lead_to_states(diagnosis, model, at)
  }
}

// The follow-up keeps to my limit.
pub fn follow_up_within(explanation: Explanation<Int, Int>, max_steps: Size) -> Suite<Int, Int> {
  claim if succeeds { result.tests.sum(case => case.inputs.size) <= max_steps }

  explanation.follow_up(max_steps)
}

// Any two suspects that behave differently give different outputs on some follow-up test.
pub proof fn follow_up_tells_suspects_apart(
  written: Written,
  evidence: Evidence,
  max_steps: Size,
  one: Fault<Int, Int>,
  other: Fault<Int, Int>,
  sequence: Sequence,
) {
  require sequence.inputs.all(input => written.inputs.has(input))

  claim if written.model() returns model
      and evidence.explained_by(model) returns explanation
      and explanation is :faulty(diagnosis)
      and is_listed(one, diagnosis)
      and is_listed(other, diagnosis)
      and one.outputs(model, sequence.inputs) != other.outputs(model, sequence.inputs)
      and explanation.follow_up(max_steps) returns more {
    any case in more.tests {
      one.outputs(model, case.inputs) != other.outputs(model, case.inputs)
    }
  }

  if written.model() returns model
      and evidence.explained_by(model) returns explanation
      and explanation is :faulty(diagnosis)
      and is_listed(one, diagnosis)
      and is_listed(other, diagnosis)
      and one.outputs(model, sequence.inputs) != other.outputs(model, sequence.inputs) {
    made_model_is_well_numbered(model, written.behaviour)
    follow_up_shows_difference(explanation, model, max_steps, one, other, sequence.inputs)
  }
}
