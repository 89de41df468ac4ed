// Compares explanations with slow, plain readings of the rules for them.

import conformance { Disagreement, Suite, Test }
import random
import ./machines { Table }
import ./trials { Plan, Trial }

fn first_surplus(trial: Trial) -> Int? {
  for at, outputs in trial.results {
    case = trial.suite.tests.get(at) else return at
    if outputs.size > case.inputs.size { return at }
  }

  none
}

fn first_disagreement(trial: Trial) -> Disagreement<Int, Int>? {
  for later, outputs in trial.results {
    for step, later_output in outputs {
      inputs = trial.suite.tests[later].inputs[..step + 1]
      for earlier in 0..later {
        earlier_output = trial.results[earlier].get(step) else continue
        if trial.suite.tests[earlier].inputs[..step + 1] == inputs
            and earlier_output != later_output {
          return Disagreement {
            earlier_test_index: earlier,
            later_test_index: later,
            inputs: copy inputs,
            earlier_output,
            later_output,
          }
        }
      }
    }
  }

  none
}

fn first_wrong_step(trial: Trial, test_index: Int) -> Int? {
  for step, output in try trial.results.get(test_index) {
    if output != trial.suite.tests[test_index].expected[step] { return step }
  }

  none
}

fn test_indexes(trial: Trial) -> List<Int> { List.filled_by(trial.suite.tests.size, at => at) }

fn unfinished_tests(trial: Trial) -> List<Int> {
  test_indexes(trial).filter(at => {
    first_wrong_step(trial, at) is none
      and trial.results.get(at)?.size != trial.suite.tests[at].inputs.size
  })
}

test "the verdict is the first that applies" (plan: Plan) {
  trial = plan.trial()
  explanation = trial.explain()
  if first_surplus(trial) is some(first) {
    expect explanation is :surplus(at) and at == first
  } else if first_disagreement(trial) is some(first) {
    expect explanation is :unrepeatable(found) and found == first
  } else if test_indexes(trial).any(at => first_wrong_step(trial, at) is not none) {
    expect explanation is :faulty(found) and found.unfinished_count == unfinished_tests(trial).size
  } else if unfinished_tests(trial).first() is some(first) {
    expect explanation is :unfinished(count, at)
      and (count, at) == (unfinished_tests(trial).size, first)
  } else {
    expect explanation is :passed
  }
}

test "a run has passed just when it has no mismatch, and only a flaky rig is unrepeatable" (
  plan: Plan,
) {
  trial = plan.trial()
  expect (trial.explain() is :passed) == (trial.suite.first_mismatch(trial.results) is none)
  expect plan.rig is :flaky or trial.explain() is not :unrepeatable(_)
}

// A test's first wrong output, and what its symptom is known by.
data Sighting { test_index: Int, inputs: List<Int>, key: (Int, Int, Int) }

test "the symptoms group each test's first wrong output" (plan: Plan) {
  trial = plan.trial()
  :faulty(diagnosis) = trial.explain() else return

  sightings = test_indexes(trial)
    .filter_map(test_index => {
      step = try first_wrong_step(trial, test_index)
      inputs = copy trial.suite.tests[test_index].inputs[..step + 1]
      state = trial.written.state_after(inputs[..step])
      Sighting { test_index, inputs, key: (state, inputs[step], trial.results[test_index][step]) }
    })
    .sorted_by(sighting => sighting.inputs.size)
  examples = sightings.filter(one => sightings.first_where(other => other.key == one.key) == one)

  expect diagnosis.symptoms.size == examples.size
  routes = trial.written.routes()
  for at, symptom in diagnosis.symptoms {
    example = examples[at]
    (state, input, actual) = example.key
    expect routes.first_where(route => trial.written.state_after(route) == state)
      == symptom.state.inputs()
    expect (symptom.input, symptom.actual) == (input, actual)
    expect symptom.expected == trial.written.step(state, input).1
    expect symptom.test_count == sightings.count(sighting => sighting.key == example.key)
    expect symptom.example_test_index == example.test_index
    expect symptom.example_inputs == example.inputs
  }
}

fn gives_all_results(machine: Table, trial: Trial) -> Bool {
  every at, outputs in trial.results {
    machine.run(trial.suite.tests[at].inputs[..outputs.size]) == outputs
  }
}

fn expect_exact_suspects(trial: Trial) {
  :faulty(diagnosis) = trial.explain() else return

  routes = trial.written.routes()
  var expected = List<(List<Int>, Int, List<Int>, Int)>()
  for state in routes {
    for input in trial.written.inputs() {
      for next_state in routes {
        for output in 0..=3 {
          if gives_all_results(trial.written.changed(state, input, next_state, output), trial) {
            expected.push((state, input, next_state, output))
          }
        }
      }
    }
  }

  expect expected == diagnosis.suspects.map(suspect => {
    (suspect.state.inputs(), suspect.input, suspect.next_state.inputs(), suspect.output)
  })
}

test "the suspects are every one-transition change that gives all the outputs" (plan: Plan) {
  expect_exact_suspects(plan.trial())
}

test "a single fault that shows is always among the suspects" (plan: Plan) {
  trial = Plan { ..plan, implementation: :one_fault, rig: each(:reliable, :stops_early) }.trial()
  :faulty(diagnosis) = trial.explain() else return
  expect diagnosis.suspects.any(suspect => trial.machine_of(suspect) == trial.implementation)
}

test "both ways of explaining give the same" (plan: Plan) {
  trial = plan.trial()
  expect trial.model().explain_by_equality(trial.suite, trial.results) == trial.explain()
}

type TickCount = Int where 2 <= it <= 7

// Many of its suspects behave alike, and its tests are repeated until they're found by comparing.
test "a timer with any one fault has just the suspects that give all the outputs" (
  size: TickCount,
  seed: u32,
) {
  var rng = random.new(seed)
  rows = List.filled_by(size, ticks => {
    tick = ((ticks + 1) % size, Int(ticks == size - 1))
    wait_or_reset = (if seed % 2 == 0 { ticks } else { 0 }, 0)
    List.filled_by(2, input => if input == 0 { tick } else { wait_or_reset })
  })

  var trial = Trial {
    written: Table { rows },
    implementation: Table { rows },
    suite: Suite { tests: [] },
    results: [],
  }

  trial.implementation.rows[rng.below(size)][rng.below(2)] = (rng.below(size), 0)
  tests =
    trial.model().suite(extra_states: 0, max_steps: 10_000).tests.filter(_ => rng.below(3) > 0)
  for _ in 0..30 { trial.suite.tests += tests }
  ticking = List.filled(if seed % 3 == 0 { 300 } else { 1 }, 0)  // So many ticks are leapt through.
  trial.suite.tests.insert(0, Test { inputs: ticking, expected: trial.written.run(ticking) })
  trial.results = trial.suite.tests.map(case => trial.implementation.run(case.inputs))
  expect_exact_suspects(trial)
}
