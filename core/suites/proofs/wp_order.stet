// Why every limit that's large enough gives the same tests in the same order: they're those of a
// description that has no limit in it. Nothing here is compiled.

part of wp

// The probes so far, and their words.
spec data Growth { probes: List<Probe>, words: List<Word> }

spec fn first_growth(routes: Routes) -> Growth {
  Growth {
    probes: routes.last_steps.map(step => Probe { state: step.state, further: 0 }),
    words: routes.words,
  }
}

// Follows one probe with each of the first `count` inputs.
spec fn Growth.after_inputs(
  self,
  machine: Machine,
  probe: Probe,
  stem: [Size],
  count: Size,
) -> Growth {
  decreases count

  if count == 0 { return self }
  input: Size = count - 1
  before = @after_inputs(machine, probe, stem, input)
  if before.words.has(stem + [input]) { return before }

  state = machine.transition(probe.state, input).target
  Growth {
    probes: before.probes + [Probe { state, further: probe.further.plus_capped(1) }],
    words: before.words + [stem + [input]],
  }
}

// Follows each inner probe among the first `count` with every input.
spec fn Growth.after_probes(self, machine: Machine, extra_states: Int, count: Int) -> Growth {
  decreases count

  if count <= 0 { return self }
  before = @after_probes(machine, extra_states, count - 1)
  probe = before.probes.get(count - 1) else return before
  stem = before.words.get(count - 1) else return before
  if probe.further > extra_states { return before }
  before.after_inputs(machine, probe, stem, machine.input_count)
}

// Whether it ends as the other, with no probe left to follow.
spec fn Growth.ends_as(self, end: Growth, machine: Machine, extra_states: Int) -> Bool {
  end == @after_probes(machine, extra_states, end.probes.size)
}

// The words once each of the first `count` probes has been followed by its checks.
spec fn Growth.checked(self, identifiers: Identifiers, extra_states: Int, count: Int) -> [Word] {
  decreases count

  if not (0 < count <= min(@probes.size, @words.size)) { return @words }
  before = @checked(identifiers, extra_states, count - 1)
  (probe, stem) = (@probes[count - 1], @words[count - 1])
  if probe.further <= extra_states {
    all_of_w = with_suffixes([[]], [], identifiers.words, identifiers.words.size)
    return with_graft(before, stem, all_of_w, all_of_w.size)
  }

  own = identifiers.spelled(probe.state)
  with_suffixes(before, stem, own, own.size)
}

spec fn Growth.tests(self, identifiers: Identifiers, extra_states: Int) -> [Word] {
  words = @checked(identifiers, extra_states, @probes.size)
  longest_among(words, words.size)
}

// Whether these are the very tests that `generate` writes, if nothing cuts it short.
pub spec fn are_usual(tests: [Word], model: Machine, extra_states: Int) -> Bool {
  opaque

  if Routes.of(model) returns routes {
    return any growth: Growth {
      any identifiers: Identifiers {
        first_growth(routes).ends_as(growth, model, extra_states)
          and identifiers.are_chosen_for(model)
          and tests == growth.tests(identifiers, extra_states)
      }
    }
  }

  false
}

pub proof fn only_one_usual(one: [Word], other: [Word], model: Machine, extra_states: Int) {
  require are_usual(one, model, extra_states), are_usual(other, model, extra_states)

  claim one == other

  if Routes.of(model) returns routes {
    spec first = first_growth(routes)
    prove every a: Growth {
      every b: Growth {
        if first.ends_as(a, model, extra_states) and first.ends_as(b, model, extra_states) {
          a == b
        }
      }
    } by {
      // Whichever ended first stays as it is until the other does.
      stays_ended(first, a, model, extra_states, b.probes.size)
      stays_ended(first, b, model, extra_states, a.probes.size)
    }

    prove every a: Identifiers {
      every b: Identifiers {
        if a.are_chosen_for(model) and b.are_chosen_for(model) { a == b }
      }
    } by {
      only_one_choice(model, a, b)
    }
  }
}

proof fn stays_ended(first: Growth, end: Growth, model: Machine, extra_states: Int, count: Int) {
  require first.ends_as(end, model, extra_states)
  decreases count

  claim if count >= end.probes.size { first.after_probes(model, extra_states, count) == end }

  if count > end.probes.size { stays_ended(first, end, model, extra_states, count - 1) }
}
