// Explains runs of a few million steps, with the faults that are hardest for each stage.

import conformance { Explanation, Suite, Test }
import random
import ./support/harness { timed }
import ./support/models { count, hold, run, shift }

fn counter(state: Int, amount: Int) -> (Int, Int) { count(state, amount, 1000) }
fn button(ticks: Int, input: Int) -> (Int, Int) { hold(ticks, input, 1000) }

// A counter with one input, so its suite is one test.
fn tick(state: Int, _input: Int) -> (Int, Int) { count(state, 1, 5000) }

// No two of its transitions have the same output.
fn echo(state: Int, input: Int) -> (Int, Int) { ((state + input) % 500, state * 1000 + input) }

// One transition goes to the wrong state, but still gives the right output.
data Fault { state: Int, input: Int, next: Int }

fn explain(
  input_count: Size,
  step: pure fn(Int, Int) -> (Int, Int),
  fault: Fault,
) -> Explanation<Int, Int> {
  model = conformance.explore(0, List.filled_by(input_count, input => input), step)
  suite = model.suite(extra_states: 0, max_steps: 10_000_000)
  Console.print("{suite.step_count().with_commas()} steps")
  results = suite.tests.map(case => run(case.inputs, (state, input) => {
    (next, output) = step(state, input)
    (if (state, input) == (fault.state, fault.input) { fault.next } else { next }, output)
  }))

  model.explain(suite, results)
}

// Whether it has this many suspects, and they all behave alike.
fn has_like_suspects(explanation: Explanation<Int, Int>, suspect_count: Size) -> Bool {
  explanation is :faulty(diagnosis)
    and diagnosis.suspects.size == suspect_count
    and explanation.follow_up(max_steps: 0).tests.is_empty()
}

// Explains one test of this many drawn inputs, whose last output is wrong.
fn explain_walk(step_count: Size) -> Explanation<Int, Int> {
  var rng = random.new(1)
  inputs = List.filled_by(step_count, _ => rng.below(4))
  suite = Suite<Int, Int> { tests: [Test { inputs, expected: run(inputs, shift) }] }
  var outputs = run(inputs, shift)
  outputs[step_count - 1] = 9
  conformance.explore(0, [0, 1, 2, 3], shift).explain(suite, [outputs])
}

fn main() {
  timed("one fault among 5,003 states", () => {
    steps = conformance.explore(0, [0, 1, 2, 3], shift).suite(0, 10_000_000).step_count()
    :faulty(diagnosis) = explain(4, shift, Fault { state: 5, input: 2, next: 7 }) else return false
    steps == 3_162_990
      and diagnosis.symptoms.sum(symptom => symptom.test_count) == 4172
      and "{diagnosis.suspects}" == "[2 in state [1, 1] goes to [1, 3] and gives 1]"
  })

  // Any tick could have gone back, or nowhere, and the last one could have gone anywhere.
  timed("a counter that never wraps round", () => {
    has_like_suspects(explain(2, counter, Fault { state: 600, input: 1, next: 200 }), 500_500)
  })

  timed("a button that's never held for long enough", () => {
    has_like_suspects(explain(2, button, Fault { state: 600, input: 0, next: 200 }), 500_500)
  })

  // Any tick but the last five could have skipped five.
  timed("a counter that skips", () => {
    has_like_suspects(explain(2, counter, Fault { state: 600, input: 1, next: 606 }), 995)
  })

  timed("a clock that skips", () => {
    explain(1, tick, Fault { state: 600, input: 0, next: 606 }) is :faulty(diagnosis)
      and diagnosis.suspects.size == 4995
  })

  timed("1,000 inputs and 500,000 outputs", () => {
    has_like_suspects(explain(1000, echo, Fault { state: 5, input: 7, next: 3 }), 1)
  })

  timed("a test of 3 million steps", () => has_like_suspects(explain_walk(3_000_000), 0))

  timed("following up 5,003 suspects", () => {
    explanation = explain_walk(1)
    explanation is :faulty(diagnosis)
      and diagnosis.suspects.size == 5003
      and 0 < explanation.follow_up(max_steps: 100_000).tests.size < 100
  })
}
