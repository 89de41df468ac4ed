// Groups runs by their first wrong outputs.

import ../machines/machine { Machine, start_state }
import ../suspects/runs { Run }

// A transition of the model, and the output that was given in place of its own.
pub data Slip { state: Size, input: Size, actual: Size }

// The runs that begin to go wrong with the same slip, and the one that shows it soonest.
pub data Group { slip: Slip, count: Size, run: Size, step: Size }

// The groups are ordered by their examples, shortest and then earliest first.
pub fn group_by_slip(machine: Machine, runs: [Run]) -> List<Group> {
  var groups = Map<Slip, Group>()
  for at, run in runs {
    (step, slip) = first_slip(machine, run) else continue
    edit group = groups.get_or_insert(slip, Group { slip, count: 0, run: at, step })
    group.count += 1
    if step < group.step { (group.run, group.step) = (at, step) }
  }

  groups.values().sorted_by(group => (group.step, group.run))
}

fn first_slip(machine: Machine, run: Run) -> (Size, Slip)? {
  var state: Size = start_state
  for step, input in run.inputs {
    transition = machine.rows[state][input]
    actual = run.outputs[step]
    if actual != transition.output { return (step, Slip { state, input, actual }) }
    state = transition.target
  }

  none
}
