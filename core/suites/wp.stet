// The Wp method. A test is a probe, which leads to some state, and then a word that checks which
// state that is.
//
// The probes are a shortest word for each state, each followed by every sequence of up to
// `extra_states + 1` further inputs. Those that use all of the further inputs are outer probes, and
// only have to confirm their own state. The rest are inner probes, and get all of W.
//
// The tests grow in a tree that fails once they pass the limit. refusals.stet has the three ways
// to see that coming.

part refusals, proofs/wp_bounds, proofs/wp_definition, proofs/wp_order, proofs/wp_theorem

import ./identifiers { Identifiers, identify, only_one_choice }
import ./period { period_of }
import ../machines/machine { AnyWord, Machine, Word, same_outputs_in_parts, start_state }
import ../machines/proofs/covering {
  are_apart, covered_word_takes_its_steps, covers, covers_all, each_takes_its_share,
  enough_ways_out, extensions, is_tree, rests_after, rests_cover, step_count, steps_through,
  ways_out,
}
import ../machines/proofs/word_order { longest_among, with_graft, with_suffixes }
import ../machines/routes { Routes, lead_apart }
import ../machines/word_tree { Full, WordTree, root }

// The probes are the first nodes of the tree, so a probe's position in its list is also its node.
// `further` counts its inputs beyond a state's shortest word.
data Probe { state: Size, further: Size }

// Whether any implementation within the allowance that passes these tests behaves like the model.
pub spec fn expose_all_faults(tests: [Word], model: Machine, extra_states: Int) -> Bool {
  every implementation: Machine {
    if implementation.input_count == model.input_count
        and implementation.size() <= model.size() + extra_states
        and (every word in tests { implementation.agrees_on(model, word) }) {
      implementation.behaves_like(model)
    }
  }
}

// Returns the inputs of each test. The machine has to be minimal, with every state reachable.
pub fn generate(machine: Machine, extra_states: Size, max_steps: Size) -> List<Word> fails Full {
  claim if succeeds { result.sum(word => word.size) <= max_steps }
  claim if succeeds { expose_all_faults(result, machine, extra_states) }
  claim if succeeds {
    is_wp_suite(result, machine, extra_states) and are_apart(result)
  }

  claim if succeeds {
    are_usual(result, machine, extra_states) and every word in result { word.size > 0 }
  }

  // It doesn't refuse if there's any way to run the Wp method's words within the limit.
  claim every rival: List<Word> {
    if is_wp_suite(rival, machine, extra_states) and step_count(rival) <= max_steps { succeeds }
  }

  proof no_suite_is_smaller(machine, extra_states)
  refuse_by_count(machine, extra_states, max_steps)

  routes = Routes.of(machine)
  spec method = Method { model: machine, extra_states, starts: routes.words }
  proof starts_are_run(method)

  var tree = WordTree.new(max_steps)
  var probes = reach_states(machine, routes, edit tree)
  share = Share.of(tree)
  proof w_fits_in_each_share(method, tree.all_leaves(), max_steps)
  extend_probes(machine, extra_states, edit probes, edit tree)

  // Choosing W can take long, so it waits until the probes are known to fit.
  spec probe_words = tree.words
  proof early_checks_are_run(method, probes, probe_words)
  identifiers = identify_or_refuse(
    machine,
    share,
    TrialSchedule.of(machine, max_steps),
    so_far => refuse_by_trial(probes, so_far, extra_states, tree),
  )

  proof checks_are_run(method, identifiers, probes, probe_words)
  check_states(probes, identifiers, extra_states, edit tree)
  proof more_words_keep_probes(machine, extra_states, probes, probe_words, tree.words)

  tests = tree.longest_words()
  spec plan = Plan { model: machine, extra_states, probes, identifiers, words: tree.words }
  proof longest_words_suffice(plan, tests)
  proof plan_has_every_word(plan, routes.words, tests)
  spec growth = Growth { probes, words: probe_words }
  prove first_growth(routes).ends_as(growth, machine, extra_states)
  prove tests == growth.tests(identifiers, extra_states)
  tests
}

// Adds a shortest word for each state to an empty tree.
fn reach_states(machine: Machine, routes: Routes, edit tree: WordTree) -> List<Probe> fails Full {
  proved require tree.words.size == 1
  proved require routes.last_steps.size == machine.size()
    and lead_apart(machine, routes.last_steps, routes.words)

  claim tree.max_steps == old tree.max_steps
  claim if succeeds {
    tree.words == routes.words
      and result == first_growth(routes).probes
      and result.size == machine.size()
      and lead_to_their_states(machine, result, tree.words)
      and begin_with_each_state(machine, result)
  }

  claim every tests: List<Word> {
    if (old tree).fits_in(tests) and covers_all(tests, routes.words) {
      succeeds and tree.fits_in(tests)
    }
  }

  for node in 1..routes.last_steps.size {
    invariant tree.max_steps == old tree.max_steps and tree.words == routes.words[..node]

    _ = tree.add_input(routes.last_steps[node].parent, routes.last_steps[node].input)
  }

  routes.last_steps.map(step => Probe { state: step.state, further: 0 })
}

// Follows each inner probe with each input, until only outer probes are left to follow.
fn extend_probes(
  machine: Machine,
  extra_states: Size,
  edit probes: List<Probe>,
  edit tree: WordTree,
) fails Full {
  spec method = Method { model: machine, extra_states, starts: old tree.words }
  spec first = Growth { probes: old probes, words: old tree.words }

  proved require probes.size == tree.words.size == machine.size()
  proved require lead_to_their_states(machine, probes, tree.words)
    and begin_with_each_state(machine, probes)

  claim tree.max_steps == old tree.max_steps
  claim if succeeds {
    lead_to_their_states(machine, probes, tree.words)
      and begin_with_each_state(machine, probes)
      and are_extended(machine, extra_states, probes, tree.words, probes.size)
      and method.has_probes(probes, tree.words)
  }

  claim if succeeds {
    first.ends_as(Growth { probes, words: tree.words }, machine, extra_states)
  }

  claim every tests: List<Word> {
    if (old tree).fits_in(tests) and method.is_probed_by(tests) { succeeds and tree.fits_in(tests) }
  }

  var node: Size = root
  while node < probes.size {
    // Each inner probe before this one has been followed by every input.
    invariant are_extended(machine, extra_states, probes, tree.words, node)
      and rise_by_one(probes, tree)
    invariant Growth { probes, words: tree.words }
      == first.after_probes(machine, extra_states, node)

    spec before = Growth { probes, words: tree.words }
    probe = probes[node]
    if probe.further <= extra_states {
      for input in 0..machine.input_count {
        invariant tree.max_steps == old tree.max_steps
          and probes.size == tree.words.size
          and node < probes.size
        invariant lead_to_their_states(machine, probes, tree.words)
          and begin_with_each_state(machine, probes)
        invariant are_extended(machine, extra_states, probes, tree.words, node)
          and rise_by_one(probes, tree)
        invariant probes[node] == probe
          and every done in 0..input { has_child(probes, tree.words, node, done) }
        invariant method.has_probes(probes, tree.words)
        invariant tree.words[node] == before.words[node]
        invariant Growth { probes, words: tree.words }
          == before.after_inputs(machine, probe, before.words[node], input)

        proof longer_probe_is_run(method, tree.words[node], probe.further, input)
        is_new = tree.add_input(node, input) == probes.size
        if is_new {
          probes.push(Probe {
            state: machine.rows[probe.state][input].target,
            further: probe.further + 1,
          })
        }
      }
    }

    node += 1
  }
}

// Follows each probe with the words that check its state.
fn check_states(probes: [Probe], identifiers: Identifiers, extra_states: Size, edit tree: WordTree)
    fails Full {
  spec growth = Growth { probes, words: old tree.words }

  proved require 0 < probes.size <= tree.words.size and probes[root].further == 0

  claim tree.grew_from(old tree)
  claim if succeeds {
    are_checked(identifiers, extra_states, probes, tree.words, probes.size)
  }

  claim if succeeds {
    tree.words == growth.checked(identifiers, extra_states, probes.size)
  }

  claim every tests: List<Word> {
    if (old tree).fits_in(tests)
        and run_checks(tests, identifiers, extra_states, probes, old tree.words) {
      succeeds and tree.fits_in(tests)
    }
  }

  all_of_w = WordTree.of(identifiers.words, tree.max_steps)
  for node, probe in probes {
    invariant every tests: List<Word> {
      if (old tree).fits_in(tests)
          and run_checks(tests, identifiers, extra_states, probes, old tree.words) {
        tree.fits_in(tests)
      }
    }

    invariant tree.grew_from(old tree)
      and are_checked(identifiers, extra_states, probes, tree.words, node)
    invariant tree.words == growth.checked(identifiers, extra_states, node)

    spec before = tree
    check_probe(probe, node, all_of_w, identifiers, extra_states, edit tree)
    prove every word in before.words { tree.words.has(word) }
  }
}

// Follows an inner probe with all of `w`, or an outer one with its own state's prefixes.
fn check_probe(
  probe: Probe,
  node: Size,
  w: WordTree,
  identifiers: Identifiers,
  extra_states: Size,
  edit tree: WordTree,
) fails Full {
  proved require node < tree.words.size

  if probe.further <= extra_states {
    tree.graft(node, w)
  } else {
    add_prefixes(identifiers, probe.state, node, edit tree)
  }
}

fn add_prefixes(identifiers: Identifiers, state: Size, node: Size, edit tree: WordTree) fails Full {
  spec own = identifiers.spelled(state)

  proved require node < tree.words.size

  claim tree.grew_from(old tree)
  claim if succeeds {
    every suffix in identifiers.spelled(state) { tree.words.has(tree.words[node] + suffix) }
  }

  claim if succeeds {
    tree.words == with_suffixes(old tree.words, old tree.words[node], own, own.size)
  }

  claim every tests: List<Word> {
    if (old tree).fits_in(tests)
        and run_after(tests, old tree.words[node], identifiers.spelled(state)) {
      succeeds and tree.fits_in(tests)
    }
  }

  for at, prefix in identifiers.by_state[state] {
    invariant every tests: List<Word> {
      if (old tree).fits_in(tests)
          and run_after(tests, old tree.words[node], identifiers.spelled(state)) {
        tree.fits_in(tests)
      }
    }

    invariant tree.grew_from(old tree)
    invariant tree.words == with_suffixes(old tree.words, old tree.words[node], own, at)
    invariant every done in 0..at {
      tree.words.has(tree.words[node] + identifiers.spelled(state)[done])
    }

    tree.add_suffix(node, identifiers.words[prefix.word][..prefix.size])
  }
}

// Whether each probe has at most one more further input than the probe that it extends.
spec fn rise_by_one(probes: [Probe], tree: WordTree) -> Bool {
  every node, probe in probes {
    0 <= tree.parent_of(node) < probes.size
      and probe.further <= probes[tree.parent_of(node)].further + 1
  }
}
