// Examples of faulty runs.

import conformance { Diagnosis, Explanation, Suite, Test, explore, explore_by_equality }
import ./turnstile { explained, turnstile }

fn diagnosis_of<Input: Owned, Output: Owned>(
  take explanation: Explanation<Input, Output>,
) -> Diagnosis<Input, Output> {
  :faulty(diagnosis) = take explanation else panic("the run should be faulty")
  diagnosis
}

fn symptoms_of<Input: Owned + Copy + Shown, Output: Owned + Shown>(
  diagnosis: Diagnosis<Input, Output>,
) -> List<Text> {
  diagnosis.symptoms.map(symptom => {
    "{symptom.input} in {symptom.state}: {symptom.actual} for {symptom.expected}, "
      + "{symptom.test_count} like {symptom.example_test_index} {symptom.example_inputs}"
  })
}

fn suspects_of<Input: Owned + Copy + Shown, Output: Owned + Shown>(
  diagnosis: Diagnosis<Input, Output>,
) -> List<Text> {
  diagnosis.suspects.map(suspect => {
    "{suspect.input} in {suspect.state}: {suspect.next_state} {suspect.output}"
  })
}

fn run_all<Input: Owned, Output: Owned, State: Owned + Copy>(
  suite: Suite<Input, Output>,
  start: State,
  step: fn(State, Input) -> (State, Output),
) -> List<List<Output>> {
  suite.tests.map(case => {
    var state = start
    case.inputs.map(input => {
      (next, output) = step(state, input)
      state = next
      output
    })
  })
}

test "a turnstile that stays open" {
  diagnosis = diagnosis_of(explained(["FF", "FFT", "FTT"]))
  expect symptoms_of(diagnosis) == ["push in []: true for false, 1 like 2 [coin, push, push]"]
  expect suspects_of(diagnosis) == ["push in [coin]: [coin] true"]
}

test "a turnstile that never opens" {
  diagnosis = diagnosis_of(explained(["FF", "FFF", "FFF"]))
  expect symptoms_of(diagnosis) == ["push in [coin]: false for true, 2 like 2 [coin, push]"]
  expect suspects_of(diagnosis)
    == ["coin in []: [] false", "push in [coin]: [] false", "push in [coin]: [coin] false"]
}

test "a run that stopped at its first output" {
  diagnosis = diagnosis_of(explained(["T"]))
  expect symptoms_of(diagnosis) == ["push in []: true for false, 1 like 0 [push]"]
  expect suspects_of(diagnosis) == ["push in []: [] true", "push in []: [coin] true"]
}

test "a turnstile with two faults" {
  diagnosis = diagnosis_of(explained(["TT", "FTT", "FTT"]))
  expect symptoms_of(diagnosis) == [
    "push in []: true for false, 2 like 0 [push]",
    "coin in [coin]: true for false, 1 like 1 [coin, coin]",
  ]
  expect diagnosis.suspects.is_empty()
}

test "a turnstile that counts coins" {
  suite = turnstile().suite(extra_states: 1, max_steps: 10_000)
  results = run_all(suite, 0, (coins, action) => match action {
    :coin => (min(coins + 1, 2), false)
    :push => (max(coins - 1, 0), coins > 0)
  })

  diagnosis = diagnosis_of(turnstile().explain(suite, results))
  expect symptoms_of(diagnosis) == ["push in []: true for false, 1 like 3 [coin, coin, push, push]"]
  expect diagnosis.suspects.is_empty()
}

type Packet = syn | ack | fin
type Reply = synack | bye | quiet
type Phase = closed | half | open

table handshake(phase: Phase, packet: Packet) -> (Phase, Reply) {
  :closed | :syn => (:half, :synack)
  :half   | :ack => (:open, :quiet)
  :half   | :fin => (:closed, :quiet)
  :open   | :fin => (:closed, :bye)
  _       | _    => (phase, :quiet)
}

fn closes_at_syn(phase: Phase, packet: Packet) -> (Phase, Reply) {
  if phase is :open and packet is :syn { (:closed, :quiet) } else { handshake(phase, packet) }
}

test "a handshake that closes at a second syn" {
  model = explore(Phase.closed, Packet.all, handshake)
  suite = model.suite(extra_states: 0, max_steps: 1000)
  diagnosis = diagnosis_of(model.explain(suite, run_all(suite, Phase.closed, closes_at_syn)))
  expect symptoms_of(diagnosis)
    == ["fin in [syn, ack]: quiet for bye, 1 like 8 [syn, ack, syn, fin]"]
  expect suspects_of(diagnosis) == ["syn in [syn, ack]: [] quiet", "syn in [syn, ack]: [syn] quiet"]
}

test "one follow-up test settles where the second syn goes" {
  model = explore(Phase.closed, Packet.all, handshake)
  suite = model.suite(extra_states: 0, max_steps: 1000)
  results = run_all(suite, Phase.closed, closes_at_syn)
  explanation = model.explain(suite, results)

  more = explanation.follow_up(max_steps: 1000)
  steps = more.step_count()
  expect more.tests.size == 1 and explanation.follow_up(steps) == more
  expect explanation.follow_up(steps - 1) fails refusal
    and "{refusal}" == "the follow-up tests need more than {steps - 1} steps (max_steps)"

  joined = Suite { tests: suite.tests + more.tests }
  diagnosis =
    diagnosis_of(model.explain(joined, results + run_all(more, Phase.closed, closes_at_syn)))
  expect suspects_of(diagnosis) == ["syn in [syn, ack]: [] quiet"]
}

test "a second coin settles where a wrong first one goes" {
  explanation = explained(["FF", "T"])
  expect diagnosis_of(explanation).suspects.map(suspect => "{suspect}") == [
    "coin in state [] goes to [] and gives true",
    "coin in state [] goes to [coin] and gives true",
  ]

  expect explanation.follow_up(max_steps: 2).tests
    == [Test { inputs: [:coin, :coin], expected: [false, false] }]
  expect explanation.follow_up(max_steps: 1) fails refusal
    and "{refusal}" == "the follow-up tests need more than 1 step (max_steps)"
}

test "there's no follow-up for one suspect, for none, or for those that behave alike" {
  results: List<Str> =
    each(["FF", "FFT", "FTT"], ["FF", "FFF", "FFF"], ["TT", "FTT", "FTT"], ["FF", "FFT", "FTF"])
  expect explained(results).follow_up(max_steps: 0).tests.is_empty()
}

test "a route prefers the input that was listed first, and is of the minimised model" {
  // Only whether the total is odd can be seen.
  model = explore(0, [2, 3, 1], (total, amount) => ((total + amount) % 10, total % 2))
  suite = Suite<Int, Int> { tests: [Test { inputs: [2, 1, 2], expected: [0, 0, 1] }] }
  expect diagnosis_of(model.explain(suite, [[0, 0, 7]])).symptoms[0].state.inputs() == [3]
}

test "an output that the model never gives can be a suspect's, even a NaN" {
  odd = each(2.0, F64.nan())
  model = explore_by_equality(0, [1.0], (state, input) => (state, input))
  twice = Suite { tests: model.suite(1, 100).tests + model.suite(1, 100).tests }
  diagnosis = diagnosis_of(model.explain_by_equality(twice, [[odd, odd], [odd]]))
  expect symptoms_of(diagnosis) == ["1 in []: {odd} for 1, 2 like 0 [1]"]
  expect suspects_of(diagnosis) == ["1 in []: [] {odd}"]
}

test "outputs that hold a NaN count as one, even if they differ elsewhere" {
  model = explore_by_equality(0, [0], (state, _) => (state, (0, 1.0)))
  twice = Suite { tests: model.suite(0, 100).tests + model.suite(0, 100).tests }
  diagnosis = diagnosis_of(model.explain_by_equality(twice, [[(7, F64.nan())], [(8, F64.nan())]]))
  expect diagnosis.symptoms.map(symptom => symptom.test_count) == [2]
  expect diagnosis.suspects.map(suspect => "{suspect}")
    == ["0 in state [] goes to [] and gives (7, NaN)"]

  expect "{model.explain_by_equality(twice, [[(7, 0.0)], [(8, 0.0)]])}"
    == "unrepeatable: after [0], test 0 gave (7, 0) and test 1 gave (8, 0)"
}
