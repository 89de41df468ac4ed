// Hands the tables of machines.tests to the package.

import conformance { Model, explore }
import ./machines { Table }

pub fn model_of(written: Table) -> Model<Int, Int> {
  explore(0, written.inputs(), (state, input) => written.step(state, input))
}
