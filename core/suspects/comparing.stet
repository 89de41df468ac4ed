// Finds out whether changes to a machine behave alike. There are three calls:
// - `Comparer.telling_word` gives a word that tells two changes apart. It's quick if their machines
//   soon meet again, so it suits comparing one pair after another.
// - `are_alike` only says whether there's no such word.
// - `like_targets` compares a change with all the others at its site at once.
//
// The last two always minimise a whole machine. So their callers wait until they've done enough
// cheaper work, as `is_worth_minimising` or `Comparer.take_turn_to_minimise` says.

part by_minimising, by_pairs

import ./changes { Change, Site }
import ../machines/machine { AnyWord, Machine, Transition, Word, start_state }
import ../machines/partition { Partition }

// Finding suspects counts plain steps, each of which runs one input on a changed machine.
// Minimising takes about as long as this many for each transition, so with this wait it can't add
// much to the time even if it never helps.
const plain_steps_per_transition = 30

// A comparer waits for fewer steps. Each looks a pair of states up in a Map, and takes about as
// long as five plain ones. And it has just found two changes alike, so minimising is likelier to
// help.
const pair_steps_per_transition = 1

pub fn is_worth_minimising(machine: Machine, plain_steps: Int) -> Bool {
  plain_steps > plain_steps_per_transition * machine.size() * machine.input_count
}

pub fn are_alike(machine: Machine, one: Change, other: Change) -> Bool {
  claim if result { one.on(machine).behaves_like(other.on(machine)) }

  word_by_minimising(machine, one, other) is none
}

// Says of each state whether it's like the change's target in the changed machine. The change would
// behave just the same with any of those as its target.
pub fn like_targets(machine: Machine, change: Change) -> List<Bool> {
  claim result.size == machine.size() and every target, is_like in result {
    if is_like {
      Change { ..change, target }.on(machine).behaves_like(change.on(machine))
    }
  }

  block_of = checked_partition(change.applied_to(machine)).block_of
  prove every target, block in block_of {
    if block == block_of[change.target] {
      Change { ..change, target }.on(machine).behaves_like(change.on(machine))
    }
  } by {
    matched_machines_are_alike(
      Change { ..change, target }.on(machine),
      block_of,
      change.on(machine),
      block_of,
    )
  }

  block_of.map(block => block == block_of[change.target])
}

pub type Comparer {
  // That of the last two changes, since the next two are usually at the same sites.
  ground: CommonGround? = none,
  // How many steps it has tried since its last turn to minimise.
  pair_steps: Int = 0,
}

pub spec fn Comparer.is_for(self, machine: Machine) -> Bool {
  if @ground is some(ground) { ground.is_in(machine) } else { true }
}

pub fn Comparer.new() -> Comparer { Comparer {} }

// Returns a word that gets different outputs from the two changed machines, or none if they behave
// alike.
pub fn Comparer.telling_word(edit self, machine: Machine, one: Change, other: Change) -> Word? {
  proved require @is_for(machine) and one.is_for(machine) and other.is_for(machine)

  claim @is_for(machine)
  claim if result is none { one.on(machine).behaves_like(other.on(machine)) }

  ground = match @ground.take() {
    some(last) if last.one == one.site and last.other == other.site => last
    else => CommonGround.of(machine, one.site, other.site)
  }

  word = ground.word_by_pairs(machine, one, other, edit @pair_steps)
  @ground = ground
  word
}

// Call this after it has found two changes alike. It returns whether its steps so far make it worth
// minimising, and if so, counts them afresh.
pub fn Comparer.take_turn_to_minimise(edit self, machine: Machine) -> Bool {
  if @pair_steps <= pair_steps_per_transition * machine.size() * machine.input_count {
    return false
  }

  @pair_steps = 0
  true
}
