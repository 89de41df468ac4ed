// Why no refusal turns away a suite that would fit. Nothing here is compiled.
//
// Take any tests that run the Wp method's words within the limit. They run each word that goes into
// the tree, so it doesn't fill up, and they have at least the steps that the refusals by count, by
// share and by trial find.

part of wp

// Whether each of the code's probes is one of the method's.
spec fn Method.has_probes(self, probes: [Probe], words: [Word]) -> Bool {
  probes.size <= words.size
    and every node, probe in probes { @has_probe(words[node], probe.further) }
}

// Whether the tests follow each of the code's probes with its checks.
spec fn run_checks(
  tests: [Word],
  identifiers: Identifiers,
  extra_states: Int,
  probes: [Probe],
  words: [Word],
) -> Bool {
  probes.size <= words.size and every node, probe in probes {
    run_after(tests, words[node], checks(identifiers, extra_states, probe.state, probe.further))
  }
}

spec fn run_after(tests: [Word], word: [Size], suffixes: [Word]) -> Bool {
  every suffix in suffixes { covers(tests, word + suffix) }
}

proof fn starts_of_checks_are_run(word: [Size], suffixes: [Word], starts: [Word]) {
  require covers_all(suffixes, starts), suffixes.size > 0

  claim every tests: List<Word> {
    if run_after(tests, word, suffixes) { run_after(tests, word, starts) }
  }
}

proof fn starts_are_run(method: Method) {
  claim every tests: List<Word> {
    if method.is_probed_by(tests) { covers_all(tests, method.starts) }
  } by {
    prove every start in method.starts { covers(tests, start) } by {
      probe_is_run(method, tests, start, 0)
    }
  }
}

proof fn longer_probe_is_run(method: Method, word: [Size], further: Int, input: Size) {
  require method.has_probe(word, further),
    further <= method.extra_states,
    input < method.model.input_count

  claim method.has_probe(word + [input], further + 1)
  claim every tests: List<Word> {
    if method.is_probed_by(tests) { covers(tests, word + [input]) }
  }
}

proof fn checks_are_run(method: Method, identifiers: Identifiers, probes: [Probe], words: [Word]) {
  require identifiers.are_chosen_for(method.model),
    method.has_probes(probes, words),
    lead_to_their_states(method.model, probes, words)

  claim every tests: List<Word> {
    every chosen: Identifiers {
      if chosen.are_chosen_for(method.model) and method.is_checked_by(tests, chosen) {
        run_checks(tests, identifiers, method.extra_states, probes, words)
      }
    }
  } by {
    only_one_choice(method.model, chosen, identifiers)
  }
}

// Why the refusal by trial is right: tests that run the checks of all of W also run those of the
// words that were chosen first.
proof fn early_checks_are_run(method: Method, probes: [Probe], words: [Word]) {
  require method.has_probes(probes, words), lead_to_their_states(method.model, probes, words)

  claim every tests: List<Word> {
    every chosen: Identifiers {
      every so_far: Identifiers {
        if method.is_probed_by(tests)
            and method.is_checked_by(tests, chosen)
            and so_far.are_start_of(chosen) {
          run_checks(tests, so_far, method.extra_states, probes, words)
        }
      }
    }
  }
}

// The steps that the refusal by count adds up: the outer probes, at `extra_states + 1` steps each.
spec fn least_steps(model: Machine, extra_states: Size) -> Int {
  first_steps = model.size() * model.input_count - (model.size() - 1)
  first_steps * model.input_count.power(extra_states) * (extra_states + 1)
}

proof fn no_suite_is_smaller(model: Machine, extra_states: Size) {
  claim every tests: List<Word> {
    if is_wp_suite(tests, model, extra_states) {
      step_count(tests) >= least_steps(model, extra_states)
    }
  } by {
    if Routes.of(model) returns routes {
      outer_probes_take_steps(Method { model, extra_states, starts: routes.words }, tests)
    }
  }
}

// No outer probe is a prefix of another, so each needs a test of its own.
proof fn outer_probes_take_steps(method: Method, tests: [Word]) {
  spec inputs = method.model.input_count
  spec starts = method.starts

  require method.is_probed_by(tests), method.extra_states >= 0, is_tree(starts), starts.has([])

  claim step_count(tests)
    >= (starts.size * inputs - (starts.size - 1)) * inputs.power(method.extra_states)
      * (method.extra_states + 1)

  spec least = inputs.power(method.extra_states) * (method.extra_states + 1)
  spec exits = ways_out(starts, inputs)
  enough_ways_out(starts, inputs)
  prove every word in exits { steps_through(tests, word) >= least } by {
    probe_takes_steps(method, tests, word, 1)
  }

  each_takes_its_share(tests, [], exits, least)
}

proof fn probe_takes_steps(method: Method, tests: [Word], word: [Size], further: Int) {
  spec inputs = method.model.input_count
  spec left = method.extra_states + 1 - further

  require method.is_probed_by(tests), method.has_probe(word, further), 0 < further <= word.size
  decreases left

  claim steps_through(tests, word) >= inputs.power(left) * (method.extra_states + 1)

  if left == 0 {
    // An outer probe is run, and has at least `extra_states + 1` inputs.
    probe_is_run(method, tests, word, further)

    // The test that runs it has at least that many steps.
    covered_word_takes_its_steps(tests, word)
  } else {
    spec least = inputs.power(left - 1) * (method.extra_states + 1)
    prove every longer in extensions(word, inputs) { steps_through(tests, longer) >= least } by {
      probe_takes_steps(method, tests, longer, further + 1)
    }

    each_takes_its_share(tests, word, extensions(word, inputs), least)
  }
}

proof fn probe_is_run(method: Method, tests: [Word], word: [Size], further: Int) {
  require method.is_probed_by(tests), method.has_probe(word, further)

  claim covers(tests, word)
}

proof fn probe_is_checked(
  method: Method,
  identifiers: Identifiers,
  tests: [Word],
  word: [Size],
  further: Int,
) {
  require method.is_checked_by(tests, identifiers), method.has_probe(word, further)

  claim every suffix in method.checks(identifiers, word, further) { covers(tests, word + suffix) }
}

// Why the refusal by share is right.
proof fn w_fits_in_each_share(method: Method, branches: [Word], max_steps: Int) {
  require method.extra_states >= 0,
    are_apart(branches),
    every branch in branches { method.starts.has(branch) }

  claim every tests: List<Word> {
    every chosen: Identifiers {
      if method.is_checked_by(tests, chosen)
          and step_count(tests) <= max_steps
          and branches.size > 0 {
        any rests: List<Word> {
          covers_all(rests, chosen.words) and step_count(rests) <= max_steps / branches.size
        }
      }
    }
  } by {
    w_fits_in_a_share(method, chosen, tests, branches, max_steps)
  }
}

// All of W is run after each branch of the shortest words, so also after the one with the fewest
// steps.
proof fn w_fits_in_a_share(
  method: Method,
  identifiers: Identifiers,
  tests: List<Word>,
  branches: [Word],
  max_steps: Int,
) {
  require method.is_checked_by(tests, identifiers),
    method.extra_states >= 0,
    step_count(tests) <= max_steps
  require branches.size > 0,
    are_apart(branches),
    every branch in branches { method.starts.has(branch) }

  claim any rests: List<Word> {
    covers_all(rests, identifiers.words) and step_count(rests) <= max_steps / branches.size
  }

  spec share = max_steps / branches.size
  if branches.find_where(branch => steps_through(tests, branch) <= share) is some(at) {
    spec branch = branches[at]
    probe_is_checked(method, identifiers, tests, branch, 0)
    spec rests = rests_after(tests, branch)
    prove every word in identifiers.words { covers(rests, word) } by {
      rests_cover(tests, branch, word)
    }
  } else {
    each_takes_its_share(tests, [], branches, share + 1)
  }
}
