// Refuses a suite that can't fit, sooner than writing it would. That could take far more time or
// memory than the limit is meant to allow. None of these turns away a suite that fits, and
// proofs/wp_bounds.stet says why.
// - The refusal by count comes before any work, and counts the outer probes.
// - The refusal by share comes while W is chosen, once W alone takes too many steps.
// - The refusal by trial comes then too, once the checks so far don't fit after the probes.

part of wp

// The refusal by count. Each outer probe needs a test of its own, with more than `extra_states`
// steps. Counting those refuses a huge allowance at once, even under a limit that's more than
// memory could hold.
fn refuse_by_count(machine: Machine, extra_states: Size, max_steps: Size) fails Full {
  claim if fails { least_steps(machine, extra_states) > max_steps }

  if machine.input_count == 0 { return }

  // All the transitions but those that the shortest words take.
  first_steps = machine.size() * machine.input_count - (machine.size() - 1)
  endings = machine.input_count.checked_pow(extra_states) else fail Full {}
  outer_probes = endings.checked_mul(first_steps) else fail Full {}
  if outer_probes > max_steps / (extra_states + 1) { fail Full {} }
}

// Chooses W as `identify` does, while watching for the other two refusals.
fn identify_or_refuse(
  machine: Machine,
  take share: Share,
  first_trial: TrialSchedule,
  run_trial: pure fn(Identifiers) fails Full,
) -> Identifiers fails Full {
  spec max_steps = old share.tree.max_steps

  proved require share.tree.words.size == 1

  claim if succeeds {
    result.separate_all(machine) and result.are_chosen_for(machine)
  }

  // It doesn't give up on words that could be run within the share.
  claim every chosen: Identifiers {
    every tests: List<Word> {
      if chosen.are_chosen_for(machine)
          and covers_all(tests, chosen.words)
          and step_count(tests) <= max_steps {
        succeeds
          or any so_far: Identifiers { so_far.are_start_of(chosen) and (run_trial(so_far) fails) }
      }
    }
  }

  var schedule = first_trial
  identify(machine, (so_far, inputs_left) => {
    invariant every chosen: Identifiers {
      every tests: List<Word> {
        if chosen.are_chosen_for(machine)
            and covers_all(tests, chosen.words)
            and step_count(tests) <= max_steps {
          share.tree.fits_in(tests)
        }
      }
    }

    refuse_by_share(so_far, edit share)
    if schedule.take_turn(share.tree.node_count() - inputs_left) { run_trial(so_far) }
  })
}

// The first `word_count` words of W, in a tree that's limited to one branch's share of the steps.
data Share { tree: WordTree, word_count: Size = 0 }

// Takes the tree of the shortest words.
fn Share.of(starts: WordTree) -> Share {
  Share { tree: WordTree.new(starts.max_steps / starts.leaf_count()) }
}

// The refusal by share. All of W has to follow each branch of the shortest words, in tests of that
// branch's own. So W can't take more than an equal share of the limit.
fn refuse_by_share(so_far: Identifiers, edit share: Share) fails Full {
  claim every tests: List<Word> {
    if (old share).tree.fits_in(tests) and covers_all(tests, so_far.words) {
      succeeds and share.tree.fits_in(tests)
    }
  }

  if so_far.words.size > share.word_count {
    share.tree.add_suffix(root, so_far.last_word())
    share.word_count = so_far.words.size
  }
}

// A trial is due once more than this many nodes of W's tree have been run, even partway through a
// word.
data TrialSchedule { due_after: Int }

// Each node is run from every state, so the first trial waits until that work passes the limit.
fn TrialSchedule.of(machine: Machine, max_steps: Size) -> TrialSchedule {
  TrialSchedule { due_after: max_steps / machine.size() }
}

// Returns whether a trial is due. If so, the next waits until the work has doubled.
fn TrialSchedule.take_turn(edit self, run_count: Int) -> Bool {
  if run_count <= @due_after { return false }
  @due_after = run_count * 2
  true
}

// The refusal by trial. It adds the checks that have been chosen so far to a copy of the probes'
// tree, since they may already be too many.
fn refuse_by_trial(probes: [Probe], so_far: Identifiers, extra_states: Size, tree: WordTree)
    fails Full {
  require 0 < probes.size <= tree.node_count() and probes[root].further == 0

  claim every tests: List<Word> {
    if tree.fits_in(tests) and run_checks(tests, so_far, extra_states, probes, tree.words) {
      succeeds
    }
  }

  last_word = so_far.words.last() else return
  earlier = WordTree.of(so_far.words[..so_far.words.size - 1], tree.max_steps)
  repeated = last_word[..period_of(last_word)]
  var trial = copy tree
  for node, probe in probes {
    invariant trial.grew_from(tree)
    invariant every tests: List<Word> {
      if tree.fits_in(tests) and run_checks(tests, so_far, extra_states, probes, tree.words) {
        trial.fits_in(tests)
      }
    }

    proof starts_of_checks_are_run(tree.words[node], so_far.words, earlier.words)
    check_probe(probe, node, earlier, so_far, extra_states, edit trial)
    if probe.further <= extra_states
        and not is_run_later(repeated, node, probes, extra_states, tree) {
      trial.add_suffix(node, last_word)
    }
  }
}

// Whether the inputs that a word repeats lead from this probe to another inner one. The test that
// follows that probe with the word then runs it after both.
//
// Only the start of W's last word may have been run, so a trial may not have time to walk all of it
// after every probe. It skips these, and elsewhere the word is a new test, which counts towards the
// limit.
fn is_run_later(
  repeated: [Size],
  node: Size,
  probes: [Probe],
  extra_states: Size,
  tree: WordTree,
) -> Bool {
  tree.find_after(node, repeated) is some(later) and probes[later].further <= extra_states
}
