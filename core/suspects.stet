// Finds the changes to one transition with which a machine gives all the outputs of some runs.
//
// A changed machine does just what the model does, until a run first takes that transition. So
// every wrong run has to take it by its first wrong output, and only the rest of each run that
// takes it has to be tried.

import ./changes { Change, Site }
import ./likeness { like_targets, telling_word }
import ./machine { Machine, Transition, start_state }
import ./runs { Run }

// The runs that take a transition by their first wrong output, and the step at which each first
// does.
type Visits = Map<Size, Size>

// `visits` has a row for each state, as the machine does.
data Trace { visits: List<List<Visits>>, wrong_runs: List<Size> }

// Where the machine with this target has got to in a run.
data Walker { target: Size, state: Size }

// Some run has to have a wrong output. The changes are ordered by state, input and target.
pub fn find_suspects(machine: Machine, runs: [Run]) -> List<Change> {
  traced = trace_runs(machine, runs)
  var suspects = List<Change>()
  for state, row in traced.visits {
    for input, visits in row {
      if not traced.wrong_runs.all(run => visits.has(run)) { continue }

      // A wrong run shows what the output has to be, and soon rules out most of the targets.
      witness = traced.wrong_runs[0]
      site = Site { state, input, output: runs[witness].outputs[visits[witness]] }
      targets = survivors(machine, site, new_targets(machine, site), runs[witness], visits[witness])
      is_suspect = try_targets(machine, runs, visits, site, targets, suspects.last())
      for target in 0..machine.size() {
        if is_suspect[target] { suspects.push(Change { site, target }) }
      }
    }
  }

  suspects
}

fn trace_runs(machine: Machine, runs: [Run]) -> Trace {
  var visits = List.filled(machine.size(), List.filled(machine.input_count, Visits()))
  var wrong_runs = List<Size>()
  for at, run in runs {
    var state: Size = start_state
    for step, input in run.inputs {
      _ = visits[state][input].get_or_insert(at, step)
      transition = machine.rows[state][input]
      if transition.output != run.outputs[step] {
        wrong_runs.push(at)
        break
      }

      state = transition.target
    }
  }

  Trace { visits, wrong_runs }
}

// Leaves out a target that would change nothing, since only a wrong output could rule it out, and
// that may come at the end of a long run.
fn new_targets(machine: Machine, site: Site) -> List<Size> {
  own = machine.rows[site.state][site.input]
  all = List.filled_by(machine.size(), target => Size(target))
  all.filter(target => Transition { target, output: site.output } != own)
}

// Returns the targets that give a run's outputs, from the step where it takes the change. Trying
// them side by side is several times faster than trying each in turn.
fn survivors(
  machine: Machine,
  site: Site,
  targets: [Size],
  run: Run,
  first_step: Size,
) -> List<Size> {
  var walkers = targets.map(target => Walker { target, state: site.state })
  for step in first_step..run.inputs.size {
    if walkers.is_empty() { break }
    advance(machine, site, run.inputs[step], run.outputs[step], edit walkers)
  }

  walkers.map(walker => walker.target)
}

// Gives each walker the input, and drops those that don't give the output.
fn advance(machine: Machine, site: Site, input: Size, output: Size, edit walkers: List<Walker>) {
  var kept: Size = 0
  for at in 0..walkers.size {
    walker = walkers[at]
    transition = Change { site, target: walker.target }.step(machine, walker.state, input)
    if transition.output == output {
      walkers[kept] = Walker { ..walker, state: transition.target }
      kept += 1
    }
  }

  walkers.truncate(kept)
}

// Says of each state whether it's one of the targets, and gives the outputs of all the visiting
// runs. `known` is a suspect that was found earlier.
//
// A timer that never fires has a suspect for nearly every pair of its states. Those behave alike,
// so they're mostly found by comparing machines, and not by trying each on every run.
fn try_targets(
  machine: Machine,
  runs: [Run],
  visits: Visits,
  site: Site,
  take targets: List<Size>,
  known: Change?,
) -> List<Bool> {
  var is_suspect = List.filled(machine.size(), false), untried = targets, work = 0
  while untried.pop() is some(target) {
    change = Change { site, target }
    if contradiction(machine, runs, visits, change, known, edit work) is some(run) {
      untried = survivors(machine, site, untried, runs[run], visits[run])
      continue
    }

    is_suspect[target] = true
    if is_worth_comparing(machine, work) and not untried.is_empty() {
      is_like = like_targets(machine, change)
      is_suspect = List.filled_by(machine.size(), other => is_suspect[other] or is_like[other])
      untried.retain(other => not is_like[other])
      work = 0
    }
  }

  is_suspect
}

// Returns a visiting run whose outputs the change doesn't give. If there's none, it adds the steps
// that it tried to `work`.
fn contradiction(
  machine: Machine,
  runs: [Run],
  visits: Visits,
  change: Change,
  known: Change?,
  edit work: Int,
) -> Size? {
  var uncompared = known, steps = 0
  for run, first_step in visits {
    if not gives_rest(machine, change, runs[run], first_step) { return run }
    steps += runs[run].inputs.size - first_step
    if is_worth_comparing(machine, steps)
        and uncompared.take() is some(suspect)
        and telling_word(machine, suspect, change) is none {
      break
    }
  }

  work += steps
  none
}

// Comparing machines takes about as long as 30 steps for each transition. It waits until that many
// steps have been tried, so it can't add much to the time even if it never helps.
fn is_worth_comparing(machine: Machine, steps: Int) -> Bool {
  steps > 30 * machine.size() * machine.input_count
}

// Whether the changed machine gives a run's outputs from the step where it takes the change.
fn gives_rest(machine: Machine, change: Change, run: Run, first_step: Size) -> Bool {
  var state = change.site.state
  for step in first_step..run.inputs.size {
    transition = change.step(machine, state, run.inputs[step])
    if transition.output != run.outputs[step] { return false }
    state = transition.target
  }

  true
}
