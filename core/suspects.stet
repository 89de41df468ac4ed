// Finds the changes to one transition with which a machine gives all the outputs of some runs.
//
// A changed machine does just what the model does, until a run first takes that transition. So
// every wrong run has to take it by its first wrong output, and only the rest of each run that
// takes it has to be tried.

import ./changes { Change }
import ./machine { Machine, Transition, start_state }
import ./runs { Run }

// The runs that take a transition by their first wrong output, and the step at which each first
// does.
type Visits = Map<Size, Size>

// `visits` has a row for each state, as the machine does.
data Trace { visits: List<List<Visits>>, wrong_runs: List<Size> }

// Some run has to have a wrong output. The changes are ordered by state, input and target.
pub fn find_suspects(machine: Machine, runs: [Run]) -> List<Change> {
  traced = trace_runs(machine, runs)
  var suspects = List<Change>()
  for state, row in traced.visits {
    for input, visits in row {
      if not traced.wrong_runs.all(run => visits.has(run)) { continue }

      // A wrong run shows what the output has to be, and soon rules out most of the targets.
      witness = traced.wrong_runs[0]
      output = runs[witness].outputs[visits[witness]]
      for target in 0..machine.size() {
        change = Change { state, input, transition: Transition { target, output } }
        if gives_rest(machine, change, runs[witness], visits[witness])
            and visits.all((run, step) => gives_rest(machine, change, runs[run], step)) {
          suspects.push(change)
        }
      }
    }
  }

  suspects
}

fn trace_runs(machine: Machine, runs: [Run]) -> Trace {
  var visits = List.filled(machine.size(), List.filled(machine.input_count, Visits()))
  var wrong_runs = List<Size>()
  for at, run in runs {
    var state: Size = start_state
    for step, input in run.inputs {
      _ = visits[state][input].get_or_insert(at, step)
      transition = machine.rows[state][input]
      if transition.output != run.outputs[step] {
        wrong_runs.push(at)
        break
      }

      state = transition.target
    }
  }

  Trace { visits, wrong_runs }
}

// Whether the changed machine gives a run's outputs from the step where it takes the change.
fn gives_rest(machine: Machine, change: Change, run: Run, first_step: Size) -> Bool {
  var state = change.state
  for step in first_step..run.inputs.size {
    transition = change.step(machine, state, run.inputs[step])
    if transition.output != run.outputs[step] { return false }
    state = transition.target
  }

  true
}
