// Refuses a suite that can't fit, sooner than writing it would. That could take far more time or
// memory than the limit is meant to allow. None of these turns away a suite that fits, and
// wp_bounds.stet says why.

part of wp

// The refusal by count. Each outer probe needs a test of its own, with more than `extra_states`
// steps. Counting those refuses a huge allowance at once, even under a limit that's more than
// memory could hold.
fn refuse_by_count(machine: Machine, extra_states: Size, max_steps: Size) fails Full {
  claim if fails { least_steps(machine, extra_states) > max_steps }

  if machine.input_count == 0 { return }

  // All the transitions but those that the shortest words take.
  first_steps = machine.size() * machine.input_count - (machine.size() - 1)
  endings = machine.input_count.checked_pow(extra_states) else fail Full {}
  outer_probes = endings.checked_mul(first_steps) else fail Full {}
  if outer_probes > max_steps / (extra_states + 1) { fail Full {} }
}

// The refusal by trial. It adds the checks that have been chosen so far to a copy of the probes'
// tree, since they may already be too many.
fn refuse_by_trial(probes: [Probe], so_far: Identifiers, extra_states: Size, tree: WordTree)
    fails Full {
  require 0 < probes.size <= tree.node_count() and probes[root].further == 0

  claim every tests: List<Word> {
    if tree.fits_in(tests) and run_checks(tests, so_far, extra_states, probes, tree.words) {
      succeeds
    }
  }

  last_word = so_far.words.last() else return
  earlier = WordTree.of(so_far.words[..so_far.words.size - 1], tree.max_steps)
  repeated = last_word[..period_of(last_word)]
  var trial = copy tree
  for node, probe in probes {
    invariant trial.grew_from(tree)
    invariant every tests: List<Word> {
      if tree.fits_in(tests) and run_checks(tests, so_far, extra_states, probes, tree.words) {
        trial.fits_in(tests)
      }
    }

    proof starts_of_checks_are_run(tree.words[node], so_far.words, earlier.words)
    check_probe(probe, node, earlier, so_far, extra_states, edit trial)
    if probe.further <= extra_states
        and not is_run_later(repeated, node, probes, extra_states, tree) {
      trial.add_suffix(node, last_word)
    }
  }
}

// Whether the inputs that a word repeats lead from this probe to another inner one. The test that
// follows that probe with the word then runs it after both.
//
// Only the start of W's last word may have been run, so a trial may not have time to walk all of it
// after every probe. It skips these, and elsewhere the word is a new test, which counts towards the
// limit.
fn is_run_later(
  repeated: [Size],
  node: Size,
  probes: [Probe],
  extra_states: Size,
  tree: WordTree,
) -> Bool {
  tree.find_after(node, repeated) is some(later) and probes[later].further <= extra_states
}
