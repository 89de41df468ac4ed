// What a changed transition means in a user's own inputs and outputs, and why a numbered change
// means the same. Nothing here is compiled.

import ../../machines/machine { start_state }
import ../../machines/proofs/stepping { are_below, has_no_repeats, picked }
import ../../suites/suite { Test }
import ../../suspects/changes { Change }
import ../../suspects/runs { Run }
import ../../suspects/suspects { is_suspect }
import ../../../conformance { Model }

// Any change to one transition of a minimised model. The model needn't have its output.
pub data Fault<Input: Owned, Output: Owned> {
  state: Size,
  input: Input,
  next_state: Size,
  output: Output,
}

pub spec fn Fault.is_in<Input: Owned + Equal, Output: Owned>(
  self,
  model: Model<Input, Output>,
) -> Bool {
  @state < model.machine.size() and @next_state < model.machine.size() and model.inputs.has(@input)
}

pub spec fn Fault.step<Input: Owned + Equal, Output: Owned>(
  self,
  model: Model<Input, Output>,
  state: Int,
  input: Input,
) -> (Int, Output) {
  if state == @state and input == @input { return (@next_state, @output) }
  transition = model.machine.transition(state, model.inputs.find(input) else model.inputs.size)
  (transition.target, model.outputs.get(transition.output) else @output)
}

pub spec fn Fault.state_after<Input: Owned + Equal, Output: Owned>(
  self,
  model: Model<Input, Output>,
  inputs: [Input],
) -> Int {
  if inputs.size == 0 { return start_state }
  @step(model, @state_after(model, inputs[..inputs.size - 1]), inputs[inputs.size - 1]).0
}

// What the model gives for these inputs, once it has this fault.
pub spec fn Fault.outputs<Input: Owned + Equal, Output: Owned>(
  self,
  model: Model<Input, Output>,
  inputs: [Input],
) -> [Output] {
  claim result.size == inputs.size

  if inputs.size == 0 { return [] }
  before = inputs[..inputs.size - 1]
  @outputs(model, before) + [@step(model, @state_after(model, before), inputs[inputs.size - 1]).1]
}

// Whether it gives every output that was brought back.
pub spec fn Fault.gives<Input: Owned + Equal, Output: Owned + Equal>(
  self,
  model: Model<Input, Output>,
  tests: [Test<Input, Output>],
  results: [List<Output>],
) -> Bool {
  results.size <= tests.size and every at, outputs in results {
    outputs == @outputs(model, tests[at].inputs.first_items(outputs.size))
  }
}

// Whether these values can stand for a model's output numbers, and for some more.
pub spec fn extend_outputs<Input: Owned + Equal, Output: Owned + Equal>(
  values: [Output],
  model: Model<Input, Output>,
) -> Bool {
  model.outputs.is_prefix_of(values) and has_no_repeats(values) and has_no_repeats(model.inputs)
}

// Whether the change is this fault, when output numbers are positions in `values`.
pub spec fn Fault.is_numbered<Input: Owned + Equal, Output: Owned + Equal>(
  self,
  change: Change,
  model: Model<Input, Output>,
  values: [Output],
) -> Bool {
  change.is_for(model.machine)
    and change.site.state == @state
    and change.target == @next_state
    and model.inputs.get(change.site.input) == @input
    and values.get(change.site.output) == @output
}

// Whether the runs are these results, with their tests' inputs.
pub spec fn are_runs_of<Input: Owned + Equal, Output: Owned + Equal>(
  runs: [Run],
  model: Model<Input, Output>,
  values: [Output],
  tests: [Test<Input, Output>],
  results: [List<Output>],
) -> Bool {
  runs.size == results.size <= tests.size and every at, run in runs {
    model.spells(run.inputs, tests[at].inputs.first_items(results[at].size))
      and are_below(run.outputs, values.size)
      and picked(values, run.outputs) == results[at]
  }
}

pub proof fn fault_acts_as_change<Input: Owned + Equal, Output: Owned + Equal>(
  fault: Fault<Input, Output>,
  change: Change,
  model: Model<Input, Output>,
  values: [Output],
  word: [Size],
) {
  spec inputs = picked(model.inputs, word)
  spec numbers = change.on(model.machine).outputs(start_state, word)

  require model.is_well_numbered(),
    extend_outputs(values, model),
    fault.is_numbered(change, model, values)
  require are_below(word, model.inputs.size)
  decreases word.size

  claim fault.state_after(model, inputs) == change.on(model.machine).state_after(start_state, word)
  claim are_below(numbers, values.size) and fault.outputs(model, inputs) == picked(values, numbers)

  if word.size > 0 {
    spec before = word[..word.size - 1]
    spec last = word[word.size - 1]
    fault_acts_as_change(fault, change, model, values, before)
    prove inputs[..word.size - 1] == picked(model.inputs, before)
    prove model.inputs.find(model.inputs[last]) == last
  }
}

pub proof fn fault_explains_as_change<Input: Owned + Equal, Output: Owned + Equal>(
  fault: Fault<Input, Output>,
  change: Change,
  model: Model<Input, Output>,
  values: [Output],
  runs: [Run],
  tests: [Test<Input, Output>],
  results: [List<Output>],
) {
  require model.is_well_numbered(),
    extend_outputs(values, model),
    fault.is_numbered(change, model, values)
  require are_runs_of(runs, model, values, tests, results)

  claim fault.gives(model, tests, results) == is_suspect(model.machine, runs, change)

  prove every at, run in runs {
    run.is_given_by(change.on(model.machine))
      == (results[at] == fault.outputs(model, tests[at].inputs.first_items(results[at].size)))
  } by {
    fault_acts_as_change(fault, change, model, values, run.inputs)
  }
}
