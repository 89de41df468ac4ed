// Explores large models and writes or refuses their suites, for the shapes that are hardest for
// each stage.

import conformance
import ./support/harness { timed }
import ./support/models { count, hold, run }

// Goes to a state that looks random, with one bit of output.
fn scramble(state: Int, input: Int, size: Int) -> (Int, Bool) {
  seed = u64(state * 1000 + input + 1) *% 0x9e37_79b9_7f4a_7c15
  mixed = (seed ^ (seed >> 31)) *% 0xbf58_476d_1ce4_e5b9
  (Int(mixed >> 24) % size, mixed >> 63 == 0)
}

// Only shows where it is when the input names its state, so W needs a word for each state.
fn guess(state: Int, input: Int, size: Int) -> (Int, Bool) {
  ((state + input) % size, state == input)
}

// A combination lock, which starts again at a wrong bit. Each state needs a word of W to itself,
// and those have little in common.
fn unlock(entered: Int, bit: Int, size: Int) -> (Int, Bool) {
  if bit != scramble(entered, 0, 2).0 { return (0, false) }
  ((entered + 1) % size, entered == size - 1)
}

fn is_sound<Output: Key + Copy + Owned>(
  inputs: [Int],
  step: pure fn(Int, Int) -> (Int, Output),
  extra_states: Size,
) -> Bool {
  suite = conformance.explore(0, inputs, step).suite(extra_states, max_steps: 200_000_000)
  Console.print("{suite.tests.size.with_commas()} tests, {suite.step_count().with_commas()} steps")
  results = suite.tests.map(case => run(case.inputs, step))
  suite.step_count() > 0 and suite.first_mismatch(results) is none
}

fn is_refused<Output: Key + Copy + Owned>(
  inputs: [Int],
  step: pure fn(Int, Int) -> (Int, Output),
  extra_states: Size,
) -> Bool {
  model = conformance.explore(0, inputs, step)
  _ = model.suite(extra_states, max_steps: 10_000_000) catch _ { return true }
  false
}

fn just_fits(inputs: [Int], step: pure fn(Int, Int) -> (Int, Bool)) -> Bool {
  model = conformance.explore(0, inputs, step)
  suite = model.suite(extra_states: 0, max_steps: 200_000_000)
  steps = suite.step_count()
  if model.suite(extra_states: 0, max_steps: steps) != suite { return false }
  _ = model.suite(extra_states: 0, max_steps: steps - 1) catch _ { return true }
  false
}

fn main() {
  timed("a million states that minimise to ten", () => {
    model = conformance.explore(
      0,
      [0, 1],
      (state, amount) => ((state + amount) % 1_000_000, state % 10 == 0),
    )
    model.explored_state_count == 1_000_000 and model.state_count() == 10
  })

  timed(
    "50,000 scrambled states",
    () => is_sound([0, 1, 2, 3], (x, y) => scramble(x, y, 50_000), 0),
  )
  timed(
    "20 scrambled states and 6 extra",
    () => is_sound([0, 1, 2, 3], (x, y) => scramble(x, y, 20), 6),
  )
  timed("a counter to 2,000", () => is_sound([0, 1], (x, y) => count(x, y, 2000), 0))
  timed("a button held for 2,000 ticks", () => is_sound([0, 1], (x, y) => hold(x, y, 2000), 0))
  timed("a clock of 10,000 ticks", () => is_sound([1], (x, y) => count(x, y, 10_000), 0))
  timed("100 inputs", () => is_sound(List.filled_by(100, i => i), (x, y) => guess(x, y, 100), 0))
  timed(
    "just fitting 10,000 scrambled states",
    () => just_fits([0, 1, 2], (x, y) => scramble(x, y, 10_000)),
  )
  timed(
    "refusing a counter to 500,000",
    () => is_refused([0, 1], (x, y) => count(x, y, 500_000), 0),
  )
  timed("refusing a lock of 3,000 bits", () => is_refused([0, 1], (x, y) => unlock(x, y, 3000), 0))
  timed(
    "refusing 500,000 scrambled states",
    () => is_refused([0, 1], (x, y) => scramble(x, y, 500_000), 0),
  )
}
