// Why the Wp method works. Nothing here is compiled.
//
// Say that an implementation gives the model's outputs for every word of a plan, and call the state
// that a probe leaves it in that probe's place.
// 1. An inner probe only shares a place with probes for its own state, since it's followed by all
//    that they are.
// 2. So the shortest words lead to as many places as the model has states.
// 3. If each further input led to some new place, there would be more places than the
//    implementation has states. So at some level of inner probes, one more input leads nowhere new.
// 4. Every word then takes both machines to where some probe of that level takes them, and what
//    they do from there on each input has been compared.

part of wp

// What `generate` works out. `words` is all that gets run, and begins with a word for each probe.
spec data Plan {
  model: Machine,
  extra_states: Int,
  probes: List<Probe>,
  identifiers: Identifiers,
  words: List<Word>,
}

spec fn Plan.is_complete(self) -> Bool {
  lead_to_their_states(@model, @probes, @words)
    and begin_with_each_state(@model, @probes)
    and are_extended(@model, @extra_states, @probes, @words, @probes.size)
    and are_checked(@identifiers, @extra_states, @probes, @words, @probes.size)
    and @identifiers.separate_all(@model)
}

spec fn lead_to_their_states(model: Machine, probes: [Probe], words: [Word]) -> Bool {
  0 < probes.size <= words.size
    and words[root].size == 0
    and every node, probe in probes { probe.state == model.state_after(start_state, words[node]) }
}

spec fn begin_with_each_state(model: Machine, probes: [Probe]) -> Bool {
  model.size() <= probes.size and every node in 0..model.size() {
    probes[node].further == 0
      and every other in 0..node { probes[other].state != probes[node].state }
  }
}

// Whether the inner probes among the first `count` are each followed by every input.
spec fn are_extended(
  model: Machine,
  extra_states: Int,
  probes: [Probe],
  words: [Word],
  count: Int,
) -> Bool {
  count <= probes.size and every node in 0..count {
    probes[node].further > extra_states
      or every input in 0..model.input_count { has_child(probes, words, node, input) }
  }
}

spec fn has_child(probes: [Probe], words: [Word], node: Int, input: Size) -> Bool {
  0 <= node < probes.size <= words.size and any child in 0..probes.size {
    words[child] == words[node] + [input] and probes[child].further <= probes[node].further + 1
  }
}

// Whether the first `count` probes are each followed by the words that check its state.
spec fn are_checked(
  identifiers: Identifiers,
  extra_states: Int,
  probes: [Probe],
  words: [Word],
  count: Int,
) -> Bool {
  count <= probes.size <= words.size and every node in 0..count {
    if probes[node].further <= extra_states {
      every suffix in identifiers.words { words.has(words[node] + suffix) }
    } else {
      every suffix in identifiers.spelled(probes[node].state) { words.has(words[node] + suffix) }
    }
  }
}

// An implementation that gives the model's outputs for all of a complete plan.
spec data Trial { plan: Plan, implementation: Machine }

spec fn Trial.is_passed(self) -> Bool {
  @plan.is_complete()
    and @plan.extra_states >= 0
    and @implementation.input_count == @plan.model.input_count
    and @implementation.size() <= @plan.model.size() + @plan.extra_states
    and every word in @plan.words { @implementation.agrees_on(@plan.model, word) }
}

spec fn Trial.place(self, node: Int) -> Int {
  claim 0 <= result < @implementation.size()

  @implementation.state_after(start_state, @plan.words.get(node) else [])
}

// Whether a probe with at most `level` further inputs has this place.
spec fn Trial.reaches(self, level: Int, place: Int) -> Bool {
  any node, probe in @plan.probes { probe.further <= level and @place(node) == place }
}

spec fn Trial.places(self, level: Int) -> [Int] {
  range_list(0, @implementation.size()).filter(place => @reaches(level, place))
}

// Whether one more input leads nowhere new.
spec fn Trial.is_settled(self, level: Int) -> Bool {
  every place in 0..@implementation.size() {
    if @reaches(level + 1, place) { @reaches(level, place) }
  }
}

// Tests that have all of a complete plan's words as prefixes can stand in for it.
proof fn longest_words_suffice(plan: Plan, tests: [Word]) {
  require plan.is_complete(), plan.extra_states >= 0
  require every word in plan.words {
    word.size == 0 or any longest in tests { word.is_prefix_of(longest) }
  }

  claim expose_all_faults(tests, plan.model, plan.extra_states)

  prove every implementation: Machine {
    if implementation.input_count == plan.model.input_count
        and implementation.size() <= plan.model.size() + plan.extra_states
        and (every word in tests { implementation.agrees_on(plan.model, word) }) {
      implementation.behaves_like(plan.model)
    }
  } by {
    prove every planned in plan.words { implementation.agrees_on(plan.model, planned) } by {
      if tests.first_where(longest => planned.is_prefix_of(longest)) is some(longest) {
        same_outputs_in_parts(
          implementation,
          start_state,
          plan.model,
          start_state,
          planned,
          longest[planned.size..],
        )
      }
    }

    passing_means_alike(Trial { plan, implementation })
  }
}

proof fn more_words_keep_probes(
  model: Machine,
  extra_states: Int,
  probes: [Probe],
  before: [Word],
  after: [Word],
) {
  require before.size <= after.size, every node, word in before { after[node] == word }
  require lead_to_their_states(model, probes, before),
    are_extended(model, extra_states, probes, before, probes.size)

  claim lead_to_their_states(model, probes, after)
    and are_extended(model, extra_states, probes, after, probes.size)
}

// The theorem.
proof fn passing_means_alike(trial: Trial) {
  require trial.is_passed()

  claim trial.implementation.behaves_like(trial.plan.model)

  places_grow_or_settle(trial, trial.plan.extra_states + 1)
  prove every level in 0..trial.plan.extra_states + 1 {
    if trial.is_settled(level) { trial.implementation.behaves_like(trial.plan.model) }
  } by {
    prove every word: AnyWord {
      trial.implementation.agrees_on(trial.plan.model, word.inputs)
    } by {
      stays_in_step(trial, level, word.inputs)
    }
  }
}

// Step 1.
proof fn same_place_same_state(trial: Trial, inner: Int, node: Int) {
  spec plan = trial.plan

  require trial.is_passed(), 0 <= inner < plan.probes.size, 0 <= node < plan.probes.size
  require plan.probes[inner].further <= plan.extra_states

  claim if trial.place(inner) == trial.place(node) {
    plan.probes[inner].state == plan.probes[node].state
  }

  spec state = plan.probes[node].state
  spec other = plan.probes[inner].state
  if state != other and trial.place(inner) == trial.place(node) {
    prove plan.identifiers.separate(plan.model, state, other)
    prove every prefix in plan.identifiers.by_state[state] {
      if prefix.word < plan.identifiers.words.size
          and prefix.size <= plan.identifiers.words[prefix.word].size {
        not plan.model.differ_within(state, other, plan.identifiers.words[prefix.word], prefix.size)
      }
    } by {
      spec word = plan.identifiers.words[prefix.word]

      // The inner probe was followed by the whole word, and the other by at least this prefix of
      // it.
      answers_as_its_state(trial, inner, word, prefix.size)
      if plan.probes[node].further <= plan.extra_states {
        // It's an inner probe too.
        answers_as_its_state(trial, node, word, prefix.size)
      } else {
        prove plan.identifiers.spelled(state).has(word[..prefix.size])
        answers_as_its_state(trial, node, word[..prefix.size], prefix.size)
      }

      same_start_no_difference(plan.model, state, other, word, prefix.size)
    }
  }
}

// From a probe's place, the implementation gives the outputs of the probe's state for the start of
// any suffix that was run there.
proof fn answers_as_its_state(trial: Trial, node: Int, suffix: [Size], size: Int) {
  spec plan = trial.plan

  require trial.is_passed(), 0 <= node < plan.probes.size, 0 <= size <= suffix.size
  require plan.words.has(plan.words[node] + suffix)

  claim trial.implementation.outputs(trial.place(node), suffix[..size])
    == plan.model.outputs(plan.probes[node].state, suffix[..size])

  same_outputs_in_parts(
    trial.implementation,
    start_state,
    plan.model,
    start_state,
    plan.words[node],
    suffix,
  )
  same_outputs_in_parts(
    trial.implementation,
    trial.place(node),
    plan.model,
    plan.probes[node].state,
    suffix[..size],
    suffix[size..],
  )
}

proof fn same_start_no_difference(model: Machine, a: Int, b: Int, word: [Size], size: Int) {
  require 0 <= size <= word.size, model.outputs(a, word[..size]) == model.outputs(b, word[..size])

  claim not model.differ_within(a, b, word, size)
}

// Step 2.
proof fn a_place_for_each_state(trial: Trial) {
  require trial.is_passed()

  claim trial.places(0).size >= trial.plan.model.size()

  spec size = trial.plan.model.size()
  prove every node in 0..size {
    every other in 0..node { trial.place(other) != trial.place(node) }
  } by {
    same_place_same_state(trial, other, node)
  }

  spec firsts = range_list(0, size).map(node => trial.place(node))
  prove every place in firsts { trial.places(0).has(place) } by { is_among_places(trial, 0, place) }
  no_more_than(firsts, trial.places(0))
}

proof fn is_among_places(trial: Trial, level: Int, place: Int) {
  require trial.reaches(level, place)

  claim trial.places(level).has(place)

  prove range_list(0, trial.implementation.size())[place] == place
}

proof fn no_more_than(different: [Int], among: [Int]) {
  require every at in 0..different.size {
    every other in 0..at { different[other] != different[at] }
  }

  require every item in different { among.has(item) }

  claim different.size <= among.size

  pigeonhole(different, item => item, among)
}

// Step 3.
proof fn places_grow_or_settle(trial: Trial, level: Int) {
  require trial.is_passed(), level >= 0
  decreases level

  claim trial.places(level).size >= trial.plan.model.size() + level
    or any lower in 0..level { trial.is_settled(lower) }

  if level == 0 {
    a_place_for_each_state(trial)
  } else {
    places_grow_or_settle(trial, level - 1)
    more_places_unless_settled(trial, level - 1)
  }
}

proof fn more_places_unless_settled(trial: Trial, level: Int) {
  claim trial.is_settled(level) or trial.places(level + 1).size > trial.places(level).size

  prove every place in 0..trial.implementation.size() {
    if trial.reaches(level, place) { trial.reaches(level + 1, place) }
  }
}

// Whether some probe of this level leaves the two machines in these states.
spec fn Trial.pairs(self, level: Int, state: Int, place: Int) -> Bool {
  any node, probe in @plan.probes {
    probe.further <= level and probe.state == state and @place(node) == place
  }
}

// Step 4.
proof fn stays_in_step(trial: Trial, level: Int, word: [Size]) {
  spec model = trial.plan.model

  require trial.is_passed(), 0 <= level <= trial.plan.extra_states, trial.is_settled(level)
  decreases word.size

  claim trial.implementation.agrees_on(model, word)
  claim trial.pairs(
    level,
    model.state_after(start_state, word),
    trial.implementation.state_after(start_state, word),
  )

  if word.last() is some(input) {
    spec before = word[..word.size - 1]
    stays_in_step(trial, level, before)
    takes_one_step(
      trial,
      level,
      model.state_after(start_state, before),
      trial.implementation.state_after(start_state, before),
      input,
    )
  }
}

proof fn takes_one_step(trial: Trial, level: Int, state: Int, place: Int, input: Size) {
  spec plan = trial.plan
  spec wanted = plan.model.transition(state, input)
  spec given = trial.implementation.transition(place, input)

  require trial.is_passed(), 0 <= level <= plan.extra_states, trial.is_settled(level)
  require trial.pairs(level, state, place)

  claim given.output == wanted.output and trial.pairs(level, wanted.target, given.target)

  if input < plan.model.input_count {
    nodes = range_list(0, plan.probes.size)
    node = nodes.first_where(
      n => plan.probes[n].further <= level
        and plan.probes[n].state == state
        and trial.place(n) == place
    ) else return
    prove has_child(plan.probes, plan.words, node, input)
    child = nodes.first_where(
      n => plan.words[n] == plan.words[node] + [input] and plan.probes[n].further <= level + 1
    ) else return
    prove trial.implementation.agrees_on(plan.model, plan.words[child])
    prove given.output == wanted.output
    prove trial.place(child) == given.target and plan.probes[child].state == wanted.target
    prove trial.reaches(level + 1, given.target)
    twin = nodes.first_where(
      n => plan.probes[n].further <= level and trial.place(n) == given.target
    ) else return
    same_place_same_state(trial, twin, child)
  }
}
