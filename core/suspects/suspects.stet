// Finds the changes to one transition with which a machine gives all the outputs of some runs.
//
// A changed machine does just what the model does, until a run first takes that transition. So
// every wrong run has to take it by its first wrong output, and only the rest of each run that
// takes it has to be tried.

part survivors, proofs/suspects_terms

import ./changes { Change, Site }
import ./comparing { are_alike, is_worth_minimising, like_targets }
import ./leaps { Beat, after_beats, leap_through, leaps_for }
import ./runs { Run }
import ../machines/machine { Machine, Transition, start_state }

// The runs that take a transition by their first wrong output, and the step at which each first
// does.
type Visits = Map<Size, Size>

// `visits` has a row for each state, as the machine does.
data Trace { visits: List<List<Visits>>, wrong_runs: List<Size> }

// Whether the machine gives all the runs' outputs once it has this change.
pub spec fn is_suspect(machine: Machine, runs: [Run], change: Change) -> Bool {
  change.is_for(machine) and every run in runs { run.is_given_by(change.on(machine)) }
}

// Some run has to have a wrong output. The changes are ordered by state, input and target.
pub fn find_suspects(machine: Machine, runs: [Run]) -> List<Change> {
  claim every change: Change { result.has(change) == is_suspect(machine, runs, change) }

  traced = trace_runs(machine, runs)
  var suspects = List<Change>()
  for state, row in traced.visits {
    for input, visits in row {
      invariant are_suspects_until(machine, runs, suspects, state, input)

      suspects += suspects_at(
        machine,
        runs,
        state,
        input,
        visits,
        traced.wrong_runs,
        suspects.last(),
      )
    }
  }

  suspects
}

// The suspects that change one transition, which has these visits. `known` is a suspect that was
// found earlier.
fn suspects_at(
  machine: Machine,
  runs: [Run],
  state: Size,
  input: Size,
  visits: Visits,
  wrong_runs: [Size],
  known: Change?,
) -> List<Change> {
  proved require state < machine.size() and input < machine.input_count
  proved require are_visits(machine, runs, state, input, visits)
    and are_wrong_runs(machine, runs, wrong_runs, runs.size)
  proved require if known is some(suspect) { is_suspect(machine, runs, suspect) }

  claim every change: Change {
    result.has(change)
      == (change.site.state == state
        and change.site.input == input
        and is_suspect(machine, runs, change))
  }

  prove every change: Change {
    if change.site.state == state
        and change.site.input == input
        and is_suspect(machine, runs, change) {
      every run in wrong_runs { visits.has(run) }
    }
  } by {
    only_visitors_differ(machine, runs, visits, change)
  }

  if not wrong_runs.all(run => visits.has(run)) { return [] }

  // A wrong run shows what the output has to be, and soon rules out most of the targets.
  (witness, step) = (runs[wrong_runs[0]], visits[wrong_runs[0]])
  site = Site { state, input, output: witness.outputs[step] }
  prove every change: Change {
    if change.site.state == state
        and change.site.input == input
        and is_suspect(machine, runs, change) {
      change.site == site
        and Transition { target: change.target, output: site.output } != machine.rows[state][input]
    }
  } by {
    visit_shows_the_output(machine, witness, change, step)
  }

  targets = survivors(machine, site, new_targets(machine, site), witness, step)
  is_found = try_targets(machine, runs, visits, site, targets, known)
  var suspects = List<Change>()
  for target in 0..machine.size() {
    invariant every change: Change {
      suspects.has(change)
        == (change.site == site and change.target < target and is_found[change.target])
    }

    if is_found[target] { suspects.push(Change { site, target }) }
  }

  suspects
}

fn trace_runs(machine: Machine, runs: [Run]) -> Trace {
  claim are_all_visits_until(machine, runs, result.visits, runs.size, 0)
  claim are_wrong_runs(machine, runs, result.wrong_runs, runs.size)

  var visits = List.filled(machine.size(), List.filled(machine.input_count, Visits()))
  var wrong_runs = List<Size>()
  for at in 0..runs.size {
    is_right = note_visits(machine, runs, at, edit visits)
    if not is_right { wrong_runs.push(at) }
  }

  Trace { visits, wrong_runs }
}

// Follows one run as far as its first wrong output. Returns whether it has none.
fn note_visits(machine: Machine, runs: [Run], at: Size, edit visits: List<List<Visits>>) -> Bool {
  proved require at < runs.size and are_all_visits_until(machine, runs, visits, at, 0)

  claim are_all_visits_until(machine, runs, visits, at + 1, 0)
  claim result == runs[at].is_given_by(machine)

  run = runs[at]
  proof given_is_right_to_the_end(machine, run)
  var state: Size = start_state
  for step, input in run.inputs {
    invariant state == state_at(machine, run, step) and is_right_until(machine, run, step)
    invariant are_all_visits_until(machine, runs, visits, at, step)

    _ = visits[state][input].get_or_insert(at, step)
    prove are_all_visits_until(machine, runs, visits, at, step + 1)
    transition = machine.rows[state][input]
    if transition.output != run.outputs[step] {
      proof wrong_stays_wrong(machine, run, step + 1, run.inputs.size)
      prove every from in 0..machine.size() {
        every other in 0..machine.input_count {
          first_visit(machine, run, from, other, run.inputs.size)
            == first_visit(machine, run, from, other, step + 1)
        }
      } by {
        no_visit_once_wrong(machine, run, from, other, step + 1, run.inputs.size)
      }

      return false
    }

    state = transition.target
  }

  true
}

fn all_states(machine: Machine) -> List<Size> {
  claim every state: Size { result.has(state) == (state < machine.size()) }

  List.filled_by(machine.size(), state => Size(state))
}

// Leaves out a target that would change nothing, since only a wrong output could rule it out, and
// that may come at the end of a long run.
fn new_targets(machine: Machine, site: Site) -> List<Size> {
  own = machine.rows[site.state][site.input]
  all_states(machine).filter(target => Transition { target, output: site.output } != own)
}

// Says of each state whether it's a suspect's target, given a list that has all those that are.
//
// A timer that never fires has a suspect for nearly every pair of its states. Those behave alike,
// so they're mostly found by comparing machines, and not by trying each on every run.
fn try_targets(
  machine: Machine,
  runs: [Run],
  visits: Visits,
  site: Site,
  take targets: List<Size>,
  known: Change?,
) -> List<Bool> {
  proved require is_visited_by_all_wrong(machine, runs, site, visits)
  proved require if known is some(suspect) { is_suspect(machine, runs, suspect) }
  proved require every target in targets { target < machine.size() }
  proved require every target in 0..machine.size() {
    if is_suspect(machine, runs, Change { site, target }) { targets.has(target) }
  }

  claim result.size == machine.size() and every target in 0..machine.size() {
    result[target] == is_suspect(machine, runs, Change { site, target })
  }

  var is_found = List.filled(machine.size(), false), untried = targets, work = 0
  while untried.pop() is some(target) {
    invariant is_found.size == machine.size() and every other in untried { other < machine.size() }
    invariant every other in 0..machine.size() {
      if is_suspect(machine, runs, Change { site, target: other }) {
        is_found[other] or untried.has(other)
      } else {
        not is_found[other]
      }
    }

    change = Change { site, target }
    if contradiction(machine, runs, visits, change, known, edit work) is some(run) {
      untried = survivors(machine, site, untried, runs[run], visits[run])
      continue
    }

    is_found[target] = true
    if is_worth_minimising(machine, work) and not untried.is_empty() {
      is_like = like_targets(machine, change)
      prove every other in 0..machine.size() {
        if is_like[other] { is_suspect(machine, runs, Change { site, target: other }) }
      } by {
        like_machines_give_alike(
          Change { site, target: other }.on(machine),
          change.on(machine),
          runs,
        )
      }

      is_found = List.filled_by(machine.size(), other => is_found[other] or is_like[other])
      untried.retain(other => not is_like[other])
      work = 0
    }
  }

  is_found
}

// Returns a visiting run whose outputs the change doesn't give. If there's none, it adds the steps
// that it tried to `work`.
fn contradiction(
  machine: Machine,
  runs: [Run],
  visits: Visits,
  change: Change,
  known: Change?,
  edit work: Int,
) -> Size? {
  proved require change.is_for(machine)
    and is_visited_by_all_wrong(machine, runs, change.site, visits)
  proved require if known is some(suspect) { is_suspect(machine, runs, suspect) }

  claim (result is none) == is_suspect(machine, runs, change)
  claim if result is some(run) { visits.has(run) }

  proof only_visitors_differ(machine, runs, visits, change)
  var uncompared = known, steps = 0
  for run, first_step in visits {
    invariant uncompared is none or uncompared == known
    invariant every done, _ in visits {
      _rest.has(done) or runs[done].is_given_by(change.on(machine))
    }

    if not gives_rest(machine, change, runs[run], first_step) { return run }
    steps += runs[run].inputs.size - first_step
    if is_worth_minimising(machine, steps)
        and uncompared.take() is some(suspect)
        and are_alike(machine, suspect, change) {
      // It behaves like a suspect, so it gives the remaining runs too.
      break
    }
  }

  work += steps
  none
}

// Whether the changed machine gives a run's outputs from the step where it takes the change.
fn gives_rest(machine: Machine, change: Change, run: Run, first_step: Size) -> Bool {
  spec changed = change.on(machine)

  proved require change.is_for(machine) and enters_at(machine, run, change.site, first_step)

  claim result == run.is_given_by(changed)

  proof same_until_visited(machine, run, change, run.inputs.size)
  proof given_is_right_to_the_end(changed, run)
  var state = change.site.state
  for step in first_step..run.inputs.size {
    invariant state == state_at(changed, run, step) and is_right_until(changed, run, step)

    transition = change.step(machine, state, run.inputs[step])
    if transition.output != run.outputs[step] { return false }
    state = transition.target
  }

  true
}
