// Draws a model, a suite, and the results of some implementation on a rig that may be unreliable.

import conformance { Explanation, Model, Suite, Suspect, Test }
import random
import ./machines { Recipe, Table }
import ./models { model_of }

pub type Implementation = correct | one_fault | two_faults | unrelated
pub type Selection = whole | filtered | joined | with_long_walk
pub type Rig = reliable | stops_early | flaky | repeats_itself

pub data Plan { recipe: Recipe, implementation: Implementation, selection: Selection, rig: Rig }

pub data Trial {
  // The model, which is already minimal.
  written: Table,
  implementation: Table,
  suite: Suite<Int, Int>,
  results: List<List<Int>>,
}

pub fn Trial.model(self) -> Model<Int, Int> { model_of(@written) }
pub fn Trial.explain(self) -> Explanation<Int, Int> { @model().explain(@suite, @results) }

pub fn Trial.machine_of(self, suspect: Suspect<Int, Int>) -> Table {
  @written.changed(
    suspect.state.inputs(),
    suspect.input,
    suspect.next_state.inputs(),
    suspect.output,
  )
}

pub fn Plan.trial(self) -> Trial {
  var rng = random.new(@recipe.seed)
  written = @recipe.table().minimal()
  implementation = match @implementation {
    :correct => written
    :one_fault => with_fault(written, edit rng)
    :two_faults => with_fault(with_fault(written, edit rng), edit rng)
    :unrelated => Recipe { ..@recipe, seed: @recipe.seed +% 1 }.table()
  }

  var tests = model_of(written).suite(extra_states: 0, max_steps: 1_000_000).tests
  if @selection is not :whole { tests.retain(_ => rng.below(4) == 0) }
  if @selection is :joined and @recipe.input_count > 0 {
    for _ in 0..6 {
      inputs = List.filled_by(rng.below(12), _ => rng.below(@recipe.input_count))
      tests.push(Test { inputs, expected: written.run(inputs) })
    }

    rng.shuffle(edit tests)
  }

  if @selection is :with_long_walk and @recipe.input_count > 0 {
    // It's long enough that suspects are compared with each other, and not just tried on it.
    inputs = List.filled_by(
      40 * written.rows.size * @recipe.input_count,
      _ => rng.below(@recipe.input_count),
    )
    tests.push(Test { inputs, expected: written.run(inputs) })
  }

  var results = tests.map(case => implementation.run(case.inputs))
  @rig.spoil(edit results, edit rng)
  Trial { written, implementation, suite: Suite { tests }, results }
}

// No model gives the output 3.
fn with_fault(written: Table, edit rng: random.Rng) -> Table {
  var faulty = copy written
  if written.inputs().is_empty() { return faulty }
  (state, input) = (rng.below(written.rows.size), rng.below(written.inputs().size))
  output = if rng.below(3) == 0 { rng.below(4) } else { written.step(state, input).1 }
  faulty.rows[state][input] = (rng.below(written.rows.size), output)
  faulty
}

fn Rig.spoil(self, edit results: List<List<Int>>, edit rng: random.Rng) {
  for edit outputs in results {
    if rng.below(3) > 0 or outputs.is_empty() { continue }
    at = rng.below(outputs.size)
    match self {
      :reliable => {}
      :stops_early => outputs.truncate(at)
      :flaky => outputs[at] = rng.below(4)
      :repeats_itself => outputs.push(outputs[at])
    }
  }

  if self is :stops_early {
    results.truncate(results.size - rng.below(results.size / 2 + 1))
  }

  if self is :repeats_itself and rng.below(2) == 0 { results.push([]) }
}
