// Which words a suite has to run, whatever its limit. Nothing here is compiled.

part of wp

// Whether the tests run all that the Wp method asks for, given the shortest words and the W that
// this package chooses for the model. They may run more.
pub spec fn is_wp_suite(tests: [Word], model: Machine, extra_states: Int) -> Bool {
  if Routes.of(model) returns routes {
    return any identifiers: Identifiers {
      method = Method { model, extra_states, starts: routes.words }
      identifiers.are_chosen_for(model)
        and method.is_probed_by(tests)
        and method.is_checked_by(tests, identifiers)
    }
  }

  false
}

// `starts` has a shortest word for each state.
spec data Method { model: Machine, extra_states: Int, starts: List<Word> }

// Whether a word is one of the starts, followed by `further` of the model's inputs.
spec fn Method.has_probe(self, word: [Size], further: Int) -> Bool {
  decreases further

  if further <= 0 { return further == 0 and @starts.has(word) }
  last = word.last() else return false
  further <= @extra_states + 1
    and last < @model.input_count
    and @has_probe(word[..word.size - 1], further - 1)
}

// The words that have to follow a probe: all of W, or just its own state's parts of W.
spec fn checks(identifiers: Identifiers, extra_states: Int, state: Int, further: Int) -> [Word] {
  if further <= extra_states { identifiers.words } else { identifiers.spelled(state) }
}

spec fn Method.checks(self, identifiers: Identifiers, word: [Size], further: Int) -> [Word] {
  checks(identifiers, @extra_states, @model.state_after(start_state, word), further)
}

// Any word with any count, to range over.
spec data Reading { word: List<Size>, further: Int }

spec fn Method.is_probed_by(self, tests: [Word]) -> Bool {
  every probe: Reading {
    if @has_probe(probe.word, probe.further) { covers(tests, probe.word) }
  }
}

spec fn Method.is_checked_by(self, tests: [Word], identifiers: Identifiers) -> Bool {
  every probe: Reading {
    if @has_probe(probe.word, probe.further) {
      every suffix in @checks(identifiers, probe.word, probe.further) {
        covers(tests, probe.word + suffix)
      }
    }
  }
}

proof fn plan_has_every_word(plan: Plan, starts: [Word], tests: [Word]) {
  spec method = Method { model: plan.model, extra_states: plan.extra_states, starts }

  require plan.is_complete(), plan.extra_states >= 0, covers_all(tests, plan.words)
  require starts.size == plan.model.size(), every node, word in starts { plan.words[node] == word }

  claim method.is_probed_by(tests) and method.is_checked_by(tests, plan.identifiers)

  prove every probe: Reading {
    if method.has_probe(probe.word, probe.further) {
      covers(tests, probe.word)
        and every suffix in method.checks(plan.identifiers, probe.word, probe.further) {
          covers(tests, probe.word + suffix)
        }
    }
  } by {
    plan_has_probe(plan, starts, probe.word, probe.further)
    prove every node in 0..plan.probes.size {
      if plan.words[node] == probe.word and plan.probes[node].further <= probe.further {
        every suffix in method.checks(plan.identifiers, probe.word, probe.further) {
          covers(tests, probe.word + suffix)
        }
      }
    } by {
      own_checks_are_run(plan, tests, node)
    }
  }
}

proof fn plan_has_probe(plan: Plan, starts: [Word], word: [Size], further: Int) {
  spec method = Method { model: plan.model, extra_states: plan.extra_states, starts }

  require plan.is_complete(), method.has_probe(word, further)
  require starts.size == plan.model.size(),
    every node, start in starts { plan.words[node] == start }
  decreases further

  claim any node, probe in plan.probes { plan.words[node] == word and probe.further <= further }

  if further > 0 {
    spec before = word[..word.size - 1]
    plan_has_probe(plan, starts, before, further - 1)
  }
}

// Even an inner probe is followed by its own state's prefixes, since they're parts of W.
proof fn own_checks_are_run(plan: Plan, tests: [Word], node: Int) {
  spec identifiers = plan.identifiers
  spec word = plan.words[node]

  require plan.is_complete(), covers_all(tests, plan.words), 0 <= node < plan.probes.size

  claim every suffix in identifiers.spelled(plan.probes[node].state) {
    covers(tests, word + suffix)
  }
}
