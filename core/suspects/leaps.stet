// Runs a changed machine through many repeats of one input and output, as a timer's tests have,
// without taking each step.

import ./changes { Change, Site }
import ../machines/machine { Machine }

// An input, and the output that it has to get.
pub data Beat { input: Size, output: Size }

// Where each state is after `size` beats. It's none if an output would differ on the way, or if the
// site's transition would be taken. So it's the same for all changes at that site.
pub data Leap { size: Size, ends: List<Size?> }

// Where a machine is after this many beats, or none if it gives some other output.
pub spec fn after_beats(machine: Machine, beat: Beat, from: Int, count: Int) -> Int? {
  if count <= 0 { return from }
  transition = machine.transition(try after_beats(machine, beat, from, count - 1), beat.input)
  if transition.output == beat.output { transition.target } else { none }
}

pub spec fn Leap.is_for(self, machine: Machine, change: Change, beat: Beat) -> Bool {
  every state, end in @ends {
    if end is some(reached) {
      after_beats(change.on(machine), beat, state, @size) == reached
    }
  }
}

pub spec fn are_leaps(leaps: [Leap], machine: Machine, site: Site, beat: Beat) -> Bool {
  every leap in leaps {
    every target in 0..machine.size() { leap.is_for(machine, Change { site, target }, beat) }
  }
}

// Returns leaps of 1, 2, 4 and so on, up to `max_size` beats.
pub fn leaps_for(machine: Machine, site: Site, beat: Beat, max_size: Size) -> List<Leap> {
  proved require site.state < machine.size() and site.input < machine.input_count

  claim are_leaps(result, machine, site, beat)

  ends = List<Size?>.filled_by(machine.size(), state => {
    transition = machine.rows[state][beat.input]
    is_site = state == site.state and beat.input == site.input
    if is_site or transition.output != beat.output { none } else { transition.target }
  })

  var leaps: List<Leap> = [Leap { size: 1, ends }]
  while leaps.last() is some(half) and half.size * 2 <= max_size {
    invariant are_leaps(leaps, machine, site, beat)

    whole = Leap { size: half.size * 2, ends: half.ends.map(middle => half.ends[try middle]) }
    prove every target in 0..machine.size() {
      every state in 0..whole.ends.size {
        if whole.ends[state] is some(reached) {
          after_beats(Change { site, target }.on(machine), beat, state, whole.size) == reached
        }
      }
    } by {
      beats_add_up(Change { site, target }.on(machine), beat, state, half.size, half.size)
    }

    leaps.push(whole)
  }

  leaps
}

// Returns where the changed machine is after `count` beats, or none if it gives some other output.
pub fn leap_through(
  machine: Machine,
  change: Change,
  beat: Beat,
  leaps: [Leap],
  from: Size,
  count: Size,
) -> Size? {
  spec changed = change.on(machine)

  proved require change.is_for(machine) and are_leaps(leaps, machine, change.site, beat)

  claim after_beats(changed, beat, from, count) == result

  var state = from, left = count
  while left > 0 {
    invariant after_beats(changed, beat, from, count) == after_beats(changed, beat, state, left)

    (start, left_at_start) = (state, left)
    for leap in reverse leaps {
      invariant left <= left_at_start
        and after_beats(changed, beat, start, left_at_start - left) == state

      if leap.size <= left and leap.ends[state] is some(end) {
        proof beats_add_up(changed, beat, start, left_at_start - left, leap.size)
        (state, left) = (end, left - leap.size)
      }
    }

    if left == 0 { break }

    // No leap goes further, so this step takes the change or gives the wrong output.
    transition = change.step(machine, state, beat.input)
    proof beats_add_up(changed, beat, start, left_at_start - left + 1, left - 1)
    if transition.output != beat.output { return none }
    (state, left) = (transition.target, left - 1)

    // It has gone round a loop, and whole turns of that can be left out.
    if state == start {
      proof whole_turns_change_nothing(changed, beat, state, left_at_start - left, left)
      left %= left_at_start - left
    }
  }

  state
}

proof fn beats_add_up(machine: Machine, beat: Beat, from: Int, first: Int, second: Int) {
  require first >= 0, second >= 0
  decreases second

  claim after_beats(machine, beat, from, first + second)
    == match after_beats(machine, beat, from, first) {
      some(middle) => after_beats(machine, beat, middle, second)
      none => none
    }

  if second > 0 { beats_add_up(machine, beat, from, first, second - 1) }
}

proof fn whole_turns_change_nothing(
  machine: Machine,
  beat: Beat,
  state: Int,
  turn: Int,
  count: Int,
) {
  require turn > 0, count >= 0, after_beats(machine, beat, state, turn) == state
  decreases count

  claim after_beats(machine, beat, state, count) == after_beats(machine, beat, state, count % turn)

  if count >= turn {
    whole_turns_change_nothing(machine, beat, state, turn, count - turn)
  }
}
