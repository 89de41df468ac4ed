// What the claims about finding suspects are written in, and their lemmas. Nothing here is
// compiled.

part of suspects

// Where a machine is just before a step of a run.
spec fn state_at(machine: Machine, run: Run, step: Int) -> Int {
  claim 0 <= result < machine.size()

  if step <= 0 or step > run.inputs.size { return start_state }
  machine.transition(state_at(machine, run, step - 1), run.inputs[step - 1]).target
}

// Whether it gives all of a run's outputs before that step.
spec fn is_right_until(machine: Machine, run: Run, step: Int) -> Bool {
  if step <= 0 { return true }
  step <= run.inputs.size
    and is_right_until(machine, run, step - 1)
    and machine.transition(state_at(machine, run, step - 1), run.inputs[step - 1]).output
      == run.outputs[step - 1]
}

// Whether a run takes a transition at this step, with no wrong output before it.
spec fn is_visit(machine: Machine, run: Run, state: Int, input: Int, step: Int) -> Bool {
  0 <= step < run.inputs.size
    and run.inputs[step] == input
    and state_at(machine, run, step) == state
    and is_right_until(machine, run, step)
}

// The first such step before `end`.
spec fn first_visit(machine: Machine, run: Run, state: Int, input: Int, end: Int) -> Int? {
  if end <= 0 { return none }
  if first_visit(machine, run, state, input, end - 1) is some(step) { return step }
  if is_visit(machine, run, state, input, end - 1) { end - 1 } else { none }
}

// Whether the run first takes the site's transition at this step.
spec fn enters_at(machine: Machine, run: Run, site: Site, step: Int) -> Bool {
  first_visit(machine, run, site.state, site.input, run.inputs.size) == step
}

// Whether these are all the runs' first visits to a transition.
spec fn are_visits(machine: Machine, runs: [Run], state: Int, input: Int, visits: Visits) -> Bool {
  are_visits_until(machine, runs, state, input, visits, runs.size, 0)
}

// The same, for the runs before `count`, and the first `end` steps of the next.
spec fn are_visits_until(
  machine: Machine,
  runs: [Run],
  state: Int,
  input: Int,
  visits: Visits,
  count: Int,
  end: Int,
) -> Bool {
  (every run, _ in visits { run < runs.size }) and every at, run in runs {
    steps_done = if at < count { run.inputs.size } else if at == count { end } else { 0 }
    visits.get(at) == first_visit(machine, run, state, input, steps_done)
  }
}

spec fn are_all_visits_until(
  machine: Machine,
  runs: [Run],
  visits: [List<Visits>],
  count: Int,
  end: Int,
) -> Bool {
  visits.size == machine.size() and every state, row in visits {
    row.size == machine.input_count and every input, entry in row {
      are_visits_until(machine, runs, state, input, entry, count, end)
    }
  }
}

// Whether these are just the wrong ones among the first `count` runs.
spec fn are_wrong_runs(machine: Machine, runs: [Run], wrong_runs: [Size], count: Int) -> Bool {
  count <= runs.size
    and (every at in wrong_runs { at < count and not runs[at].is_given_by(machine) })
    and every at in 0..count { wrong_runs.has(at) or runs[at].is_given_by(machine) }
}

// Whether the site is at a transition that has these visits, which include all the wrong runs.
spec fn is_visited_by_all_wrong(machine: Machine, runs: [Run], site: Site, visits: Visits) -> Bool {
  site.state < machine.size()
    and site.input < machine.input_count
    and are_visits(machine, runs, site.state, site.input, visits)
    and every at, run in runs { visits.has(at) or run.is_given_by(machine) }
}

// Whether the list has only suspects, and has all those that are before this transition.
spec fn are_suspects_until(
  machine: Machine,
  runs: [Run],
  suspects: [Change],
  state: Int,
  input: Int,
) -> Bool {
  (every change in suspects { is_suspect(machine, runs, change) }) and every change: Change {
    if is_suspect(machine, runs, change)
        and (change.site.state < state
          or (change.site.state == state and change.site.input < input)) {
      suspects.has(change)
    }
  }
}

// Whether each walker is where its machine is at this step, having been right so far.
spec fn are_on_course(
  machine: Machine,
  site: Site,
  run: Run,
  step: Int,
  walkers: [Walker],
) -> Bool {
  every walker in walkers {
    changed = Change { site, target: walker.target }.on(machine)
    walker.target < machine.size()
      and is_right_until(changed, run, step)
      and walker.state == state_at(changed, run, step)
  }
}

spec fn is_kept_if_right(
  machine: Machine,
  site: Site,
  run: Run,
  step: Int,
  target: Size,
  walkers: [Walker],
) -> Bool {
  not is_right_until(Change { site, target }.on(machine), run, step)
    or any walker in walkers { walker.target == target }
}

// Whether there's still a walker for each of the targets that gives the whole run.
spec fn has_all_that_give(
  machine: Machine,
  site: Site,
  run: Run,
  targets: [Size],
  walkers: [Walker],
) -> Bool {
  every target in targets {
    if run.is_given_by(Change { site, target }.on(machine)) {
      any walker in walkers { walker.target == target }
    }
  }
}

spec fn repeats_until(run: Run, step: Int, end: Int) -> Bool {
  0 <= step < run.inputs.size and end <= run.inputs.size and every later in step..end {
    run.inputs[later] == run.inputs[step] and run.outputs[later] == run.outputs[step]
  }
}

proof fn beats_follow_the_run(machine: Machine, run: Run, step: Int, end: Int) {
  spec beat = Beat { input: run.inputs[step], output: run.outputs[step] }

  require step <= end, repeats_until(run, step, end), is_right_until(machine, run, step)
  decreases end

  claim match after_beats(machine, beat, state_at(machine, run, step), end - step) {
    some(state) => is_right_until(machine, run, end) and state == state_at(machine, run, end)
    none => not is_right_until(machine, run, end)
  }

  if end > step { beats_follow_the_run(machine, run, step, end - 1) }
}

proof fn right_until_is_a_prefix(machine: Machine, run: Run, step: Int) {
  require 0 <= step <= run.inputs.size
  decreases step

  claim state_at(machine, run, step) == machine.state_after(start_state, run.inputs[..step])
  claim is_right_until(machine, run, step)
    == (machine.outputs(start_state, run.inputs[..step]) == run.outputs[..step])

  if step > 0 { right_until_is_a_prefix(machine, run, step - 1) }
}

proof fn given_is_right_to_the_end(machine: Machine, run: Run) {
  claim run.is_given_by(machine) == is_right_until(machine, run, run.inputs.size)

  right_until_is_a_prefix(machine, run, run.inputs.size)
}

proof fn wrong_stays_wrong(machine: Machine, run: Run, step: Int, later: Int) {
  require 0 <= step <= later, not is_right_until(machine, run, step)
  decreases later

  claim not is_right_until(machine, run, later)

  if later > step { wrong_stays_wrong(machine, run, step, later - 1) }
}

proof fn given_is_right_throughout(machine: Machine, run: Run, step: Int) {
  require 0 <= step <= run.inputs.size

  claim if run.is_given_by(machine) { is_right_until(machine, run, step) }

  given_is_right_to_the_end(machine, run)
}

proof fn no_visit_once_wrong(
  machine: Machine,
  run: Run,
  state: Int,
  input: Int,
  step: Int,
  end: Int,
) {
  require 0 <= step <= end, not is_right_until(machine, run, step)
  decreases end

  claim first_visit(machine, run, state, input, end)
    == first_visit(machine, run, state, input, step)

  if end > step {
    no_visit_once_wrong(machine, run, state, input, step, end - 1)
  }
}

// Until a run takes the changed transition, the change makes no difference.
proof fn same_until_visited(machine: Machine, run: Run, change: Change, end: Int) {
  spec changed = change.on(machine)

  require change.is_for(machine), 0 <= end <= run.inputs.size
  decreases end

  claim if first_visit(machine, run, change.site.state, change.site.input, end) is some(step) {
    0 <= step < end and is_visit(changed, run, change.site.state, change.site.input, step)
  } else {
    is_right_until(changed, run, end) == is_right_until(machine, run, end)
      and (not is_right_until(machine, run, end)
        or state_at(changed, run, end) == state_at(machine, run, end))
  }

  if end > 0 { same_until_visited(machine, run, change, end - 1) }
}

proof fn like_machines_give_alike(one: Machine, other: Machine, runs: [Run]) {
  require one.behaves_like(other)

  claim every run in runs { run.is_given_by(one) == run.is_given_by(other) }
}

// A change can only explain the runs if every wrong one takes it.
proof fn only_visitors_differ(machine: Machine, runs: [Run], visits: Visits, change: Change) {
  require change.is_for(machine),
    are_visits(machine, runs, change.site.state, change.site.input, visits)

  claim every at, run in runs {
    visits.has(at) or run.is_given_by(change.on(machine)) == run.is_given_by(machine)
  }

  prove every at, run in runs {
    visits.has(at) or run.is_given_by(change.on(machine)) == run.is_given_by(machine)
  } by {
    same_until_visited(machine, run, change, run.inputs.size)
    given_is_right_to_the_end(change.on(machine), run)
  }
}

// A change gives a run that takes it only if it has that run's output there.
proof fn visit_shows_the_output(machine: Machine, run: Run, change: Change, step: Int) {
  require change.is_for(machine),
    enters_at(machine, run, change.site, step),
    run.is_given_by(change.on(machine))

  claim 0 <= step < run.outputs.size and change.site.output == run.outputs[step]

  same_until_visited(machine, run, change, run.inputs.size)
  given_is_right_throughout(change.on(machine), run, step + 1)
}
