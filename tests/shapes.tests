// Tries larger machines than a Recipe gives, in the shapes that strain the partition, the choice of
// W and the refusals by count, by share and by trial. No proof says that these end without a panic.

import conformance { SuiteTooLarge, explore }
import random
import ./machines { Table, UpToOneExtra }
import ./models { model_of }

type Shape =
  | scrambled
  // One input walks round a ring and the others jump back, so it takes long words to see the end.
  | ring
  // The shortest words branch as widely as they can.
  | bush
  // A state only shows itself when the input names it, so W has many words.
  | guessing

type LargerStateCount = Int where 1 <= it <= 80
type LargerInputCount = Int where 1 <= it <= 8

data Design {
  shape: Shape,
  state_count: LargerStateCount,
  input_count: LargerInputCount,
  seed: u32,
}

fn Design.table(self) -> Table {
  var rng = random.new(@seed), rows = List<List<(Int, Int)>>()
  for state in 0..@state_count {
    var row = List<(Int, Int)>()
    for input in 0..@input_count {
      next = match @shape {
        :scrambled | :guessing => rng.below(@state_count)
        :ring => if input == 0 { state + 1 } else { rng.below(state + 1) }
        :bush => state * @input_count + input + 1
      }

      is_marked = match @shape {
        :scrambled | :bush => rng.below(10) == 0
        :ring => state == @state_count - 1
        :guessing => state == input
      }

      row.push((next % @state_count, Int(is_marked)))
    }

    rows.push(row)
  }

  Table { rows }
}

fn expect_exact_limit(design: Design, extra_states: Size) {
  written = design.table()
  model = model_of(written)
  suite = model.suite(extra_states, max_steps: 100_000_000)
  expect suite.tests.all(case => written.run(case.inputs) == case.expected)

  steps = suite.step_count()
  expect model.suite(extra_states, max_steps: steps) == suite
  for max_steps in [steps - 1, steps / 2, steps / 100] {
    expect model.suite(extra_states, max_steps) fails refusal
      and refusal == SuiteTooLarge { extra_states, max_steps }
  }
}

test "a larger machine's suite is the same if it just fits, and refused otherwise" (
  design: Design,
  extra_states: UpToOneExtra,
) {
  set_time_limit(120s)
  expect_exact_limit(design, extra_states)
}

test "the limit is exact at the largest size of each shape" {
  design = Design { shape: each(Shape.all), state_count: 80, input_count: each(1, 2, 8), seed: 1 }
  expect_exact_limit(design, 0)
}

test "a larger machine keeps one state for each behaviour" (design: Design) {
  written = design.table()
  expect model_of(written).state_count() == written.minimal().rows.size
}

// Here the refusal by count finds the suite's very size, so it has no room to be wrong.
test "a machine with one state fits in just the steps of its outer probes" {
  (input_count, extra_states) = (each(1, 2, 7, 30), each(0, 1, 2))
  model = explore(0, List.filled_by(input_count, input => input), (state, input) => (state, input))
  steps = input_count.pow(extra_states + 1) * (extra_states + 1)
  expect model.suite(extra_states, max_steps: steps).step_count() == steps
  expect model.suite(extra_states, max_steps: steps - 1) fails SuiteTooLarge { .. }
}
