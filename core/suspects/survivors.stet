// Tries many targets on one run. Side by side, that's several times faster than each in turn.

part of suspects

// Where the machine with this target has got to in a run.
data Walker { target: Size, state: Size }

// Returns the targets that give a run's outputs, from the step where it takes the change.
fn survivors(
  machine: Machine,
  site: Site,
  targets: [Size],
  run: Run,
  first_step: Size,
) -> List<Size> {
  proved require site.state < machine.size()
    and site.input < machine.input_count
    and enters_at(machine, run, site, first_step)
  proved require every target in targets { target < machine.size() }

  claim every target in result { target < machine.size() }
  claim every target in targets {
    if run.is_given_by(Change { site, target }.on(machine)) { result.has(target) }
  }

  prove every target in targets {
    is_visit(Change { site, target }.on(machine), run, site.state, site.input, first_step)
  } by {
    same_until_visited(machine, run, Change { site, target }, run.inputs.size)
  }

  prove every target in targets {
    every step in 0..run.inputs.size + 1 {
      if run.is_given_by(Change { site, target }.on(machine)) {
        is_right_until(Change { site, target }.on(machine), run, step)
      }
    }
  } by {
    given_is_right_throughout(Change { site, target }.on(machine), run, step)
  }

  var walkers = targets.map(target => Walker { target, state: site.state })
  var step = first_step
  while step < run.inputs.size and not walkers.is_empty() {
    // Only a target that gives a wrong output is ever dropped.
    invariant has_all_that_give(machine, site, run, targets, walkers)

    // Preparing the leaps takes as long as some dozens of steps for each state.
    end = end_of_beats(run, step)
    if (end - step) * walkers.size > 100 * machine.size() {
      walkers = after_leaping(machine, site, run, step, end, walkers)
    } else {
      for next in step..end {
        invariant are_on_course(machine, site, run, next, walkers)

        advance(machine, site, run, next, edit walkers)
      }
    }

    step = end
  }

  walkers.map(walker => walker.target)
}

// The first later step that has another input or output, or else the end of the run.
fn end_of_beats(run: Run, step: Size) -> Size {
  require step < run.inputs.size

  claim step < result <= run.inputs.size and repeats_until(run, step, result)

  var end = step + 1
  while end < run.inputs.size
      and run.inputs[end] == run.inputs[step]
      and run.outputs[end] == run.outputs[step] {
    end += 1
  }

  end
}

// Moves each walker through steps that are all the same, and drops those that don't give the
// output.
fn after_leaping(
  machine: Machine,
  site: Site,
  run: Run,
  step: Size,
  end: Size,
  walkers: [Walker],
) -> List<Walker> {
  proved require site.state < machine.size() and site.input < machine.input_count
  proved require step < end <= run.inputs.size and repeats_until(run, step, end)
  proved require are_on_course(machine, site, run, step, walkers)

  claim are_on_course(machine, site, run, end, result)
  claim every walker in walkers {
    is_kept_if_right(machine, site, run, end, walker.target, result)
  }

  beat = Beat { input: run.inputs[step], output: run.outputs[step] }
  leaps = leaps_for(machine, site, beat, end - step)
  var kept = List<Walker>()
  for walker in walkers {
    change = Change { site, target: walker.target }
    proof beats_follow_the_run(change.on(machine), run, step, end)
    if leap_through(machine, change, beat, leaps, walker.state, end - step) is some(state) {
      kept.push(Walker { ..walker, state })
    }
  }

  kept
}

// Moves each walker on by one step of the run, and drops those that don't give its output.
fn advance(machine: Machine, site: Site, run: Run, step: Size, edit walkers: List<Walker>) {
  proved require site.state < machine.size() and site.input < machine.input_count
  proved require step < run.inputs.size and are_on_course(machine, site, run, step, walkers)

  claim are_on_course(machine, site, run, step + 1, walkers)
  claim every walker in old walkers {
    is_kept_if_right(machine, site, run, step + 1, walker.target, walkers)
  }

  (input, output) = (run.inputs[step], run.outputs[step])
  var kept: Size = 0
  for at in 0..walkers.size {
    invariant kept <= at
      and walkers.size == old walkers.size
      and every later in at..walkers.size { walkers[later] == (old walkers)[later] }

    walker = walkers[at]
    transition = Change { site, target: walker.target }.step(machine, walker.state, input)
    if transition.output == output {
      walkers[kept] = Walker { ..walker, state: transition.target }
      kept += 1
    }
  }

  walkers.truncate(kept)
}
