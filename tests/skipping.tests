// Examples of handing over the tests that have already been passed.

import conformance { Model, Suite, SuiteTooLarge, Test, explore, explore_by_equality }
import ./turnstile { Action, results_of, turnstile, turnstile_suite }

type Move = coin | push | kick

fn turnstile_with(moves: [Move]) -> Model<Move, Bool> {
  explore(false, moves, (is_paid, move) => match move {
    :coin => (true, false)
    :push => (false, is_paid)
    :kick => (is_paid, false)
  })
}

fn expecting<Input: Copy + Owned>(inputs: [Input], outputs: Str) -> Test<Input, Bool> {
  Test { inputs: copy inputs, expected: results_of([outputs])[0] }
}

fn inputs_left(passed: [Test<Action, Bool>]) -> List<List<Action>> {
  turnstile().remaining_suite(0, 100, passed).tests.map(case => case.inputs)
}

test "with nothing passed, the suite and its limit are the usual ones" {
  expect turnstile().remaining_suite(0, 8, passed: []) == turnstile_suite()
  expect turnstile().remaining_suite(0, 7, passed: []) fails SuiteTooLarge { max_steps: 7, .. }
}

test "the start of a passed test is skipped, and a test whose start was passed comes back whole" {
  passed = [
    expecting([Action.coin, :push, :push, :coin], "FTFF"),
    expecting([Action.coin, :coin], "FF"),
  ]

  expect turnstile().remaining_suite(0, 5, passed).tests
    == [expecting([Action.push, :push], "FF"), expecting([Action.coin, :coin, :push], "FFT")]
  expect turnstile().remaining_suite(0, 4, passed) fails refusal
    and refusal == SuiteTooLarge { extra_states: 0, max_steps: 4 }
}

test "a larger allowance's tests leave an empty suite, backwards and each twice" {
  six = turnstile().suite(1, 100).tests
  expect six.size == 6

  suite = turnstile().remaining_suite(0, 0, six.reversed().flat_map(case => [case, case].list()))
  expect suite.tests.is_empty() and suite.first_mismatch([]) is none
  expect turnstile().explain(suite, []) is :passed
}

test "a smaller allowance's tests leave all of a larger one's, or a refusal" {
  passed = turnstile_suite().tests
  suite = turnstile().remaining_suite(1, 22, passed)
  expect suite == turnstile().suite(1, 22) and suite.tests.size == 6 and suite.step_count() == 22
  expect turnstile().remaining_suite(100, each(10_000, 1 << 56), passed) fails SuiteTooLarge {
    extra_states: 100,
    ..,
  }
}

test "the largest limit still has room for passed tests" {
  expect turnstile().remaining_suite(0, 1 << 56, turnstile_suite().tests[1..]).tests.size == 1
}

test "a new input leaves just its own tests, which are counted from 0" {
  passed = turnstile_with([:coin, :push]).suite(0, 100).tests
  model = turnstile_with(Move.all)
  suite = model.remaining_suite(0, 5, passed)
  expect suite.tests
    == [expecting([Move.kick, :push], "FF"), expecting([Move.coin, :kick, :push], "FFT")]

  results = results_of(["FF", "FFF"])
  expect suite.first_mismatch(results) is some(mismatch)
    and "{mismatch}" == "test 1, after [coin, kick, push]: expected true, but got false"
  expect model.explain(suite, results) is :faulty(alone)
    and alone.symptoms.map(symptom => symptom.example_test_index) == [1]

  joined = Suite { tests: passed + suite.tests }
  expect model.explain(joined, passed.map(case => case.expected) + results) is :faulty(diagnosis)
    and "{diagnosis.suspects}" == "[kick in state [coin] goes to [] and gives false]"
}

test "a passed test counts up to an input that the model no longer has" {
  passed = [
    expecting([Move.push, :push, :kick], "FFF"),
    expecting([Move.kick, :coin, :coin, :push], "FFFT"),
  ]

  expect turnstile_with([:coin, :push]).remaining_suite(0, 100, passed).tests
    == [expecting([Move.coin, :coin, :push], "FFT"), expecting([Move.coin, :push, :push], "FTF")]
}

test "passed tests are matched by their inputs, however the model lists them" {
  passed = turnstile_with([:push, :coin]).suite(0, 100).tests
  expect turnstile_with([:coin, :push]).remaining_suite(0, 0, passed).tests.is_empty()
}

test "a test comes back if it was passed with other outputs" {
  passed = [expecting([Action.coin, :push, :push], each("TTF", "FFF", "FTT"))]
  expect turnstile().remaining_suite(0, 8, passed) == turnstile_suite()
}

test "a passed test counts up to an output that the model no longer gives" {
  expect inputs_left([expecting([Action.push, :push, :push], "FFT")])
    == [[:coin, :coin, :push], [:coin, :push, :push]]
}

test "of two passed tests that contradict each other, the one that the model agrees with counts" {
  both = [expecting([Action.push, :push], "FT"), expecting([Action.push, :push], "FF")]
  expect inputs_left(both).size == 2 and inputs_left(both.reversed()) == inputs_left(both)
}

test "a passed test counts as far as it has both inputs and outputs" {
  expect inputs_left([expecting([Action.push, :push], each("", "F"))]).size == 3
  expect inputs_left([expecting([Action.push], "FF"), expecting(List<Action>(), "")]).size == 3
  expect inputs_left([expecting([Action.push, :push], "FFT")]).size == 2
  expect inputs_left([expecting([Action.push, :push, :coin], "FF")]).size == 2
}

test "a model with no inputs has no tests left" {
  passed = turnstile_with(Move.all).suite(0, 100).tests
  expect turnstile_with([]).remaining_suite(each(0, 1 << 56), 0, passed).tests.is_empty()
}

test "outputs needn't be hashed" {
  model = explore_by_equality(0, [1, 2], (state, input) => (state, F64(input) / 2.0))
  expect model.remaining_suite(0, 1, [Test { inputs: [1], expected: [0.5] }]).tests
    == [Test { inputs: [2], expected: [1.0] }]
}

test "inputs that can't be hashed are compared instead" {
  model = explore_by_equality(0, [Set.of([1, 2]), Set.of([3])], (state, keys) => (state, keys.size))
  passed = [Test<Set<Int>, Int> { inputs: [Set.of([2, 1]), Set.of([4])], expected: [2, 1] }]
  expect model.remaining_suite_by_equality(0, 1, passed).tests == model.suite(0, 2).tests[1..]
}

fn sees_nan(inputs: [F64]) -> Model<F64, Bool> {
  explore_by_equality(0, inputs, (state, input) => (state, input.is_nan()))
}

test "a passed NaN is never recognised, however many the model has" {
  nan = F64.nan()
  passed = sees_nan([1.0, nan, nan]).suite(0, 100).tests
  expect sees_nan([1.0]).remaining_suite_by_equality(0, 0, passed).tests.is_empty()

  one = sees_nan([nan, 1.0]).remaining_suite_by_equality(0, 1, passed)
  expect one.tests.map(case => case.expected) == [[true]]

  several = sees_nan([1.0, nan, nan]).remaining_suite_by_equality(0, 2, passed)
  expect several.tests.map(case => case.expected) == [[true], [true]]
}

type Command = poll | speed(F64) | heat(F64)

// Its state is whether a setting was made since the last poll.
fn controller(setting: Command) -> Model<Command, Bool> {
  explore_by_equality(false, [Command.poll, setting], (is_set, command) => {
    if command is :poll { (false, is_set) } else { (true, false) }
  })
}

// This is written out, since a list that has a NaN equals no other.
fn commands_left(setting: Command, max_steps: Size, passed: [Test<Command, Bool>]) -> Text {
  suite = controller(setting).remaining_suite_by_equality(0, max_steps, passed)
  "{suite.tests.map(case => case.inputs)}"
}

test "tests of a new input that holds a NaN aren't skipped for those of another" {
  nan = F64.nan()
  passed = controller(:speed(nan)).suite(0, 100).tests
  expect passed.size == 3
  expect commands_left(:heat(nan), 6, passed)
    == "[[heat(NaN), poll, poll], [heat(NaN), heat(NaN), poll]]"
  expect commands_left(:heat(nan), 5, passed) fails SuiteTooLarge { max_steps: 5, .. }
}

test "a passed test counts up to its first NaN, even if the model hasn't changed" {
  speed = Command.speed(F64.nan())
  passed =
    each(controller(speed).suite(0, 100).tests, [expecting([Command.poll, :poll, speed], "FFF")])
  expect commands_left(speed, 100, passed)
    == "[[speed(NaN), poll, poll], [speed(NaN), speed(NaN), poll]]"
}

test "a passed float counts as any that equals it" {
  (earlier, later) = each((1.5, 1.5), (0.0, -0.0))
  expect commands_left(:speed(later), 0, controller(:speed(earlier)).suite(0, 100).tests) == "[]"
}

test "a passed test that expects a NaN matches no output" {
  model = explore_by_equality(0, [1], (state, _) => (state, 1.0))
  passed = [Test<Int, F64> { inputs: [1], expected: [F64.nan()] }]
  expect model.remaining_suite(0, 1, passed) == model.suite(0, 1)
}
