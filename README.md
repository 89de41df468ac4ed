# conformance

Give this package a model of how something should behave, and it writes the tests, by the Wp method. The model is a deterministic state machine, such as a network handshake or a lift controller. You run the tests on the real thing, and the package checks the results. It can also explain a failed run, and skip the tests that you've already passed.

An implementation that behaves like the model passes every test. One that doesn't fails at least one, provided that it's deterministic, is reset before each test, and has no more states than the minimised model plus the `extra_states` that you allow.

That guarantee is proved for models of Ints, and other types share the same code. Speed, the words of messages and that no call panics are only tested. Each of [the calls](#the-calls) says what's proved of it and what's only tested, and [the last section](#how-far-the-proofs-go) says where the proofs stop. If your types hold floats, Maps or Sets, read [the warnings about them](#nans-zeros-maps-and-sets).

## Using it
In your own project, run `stet add DIR local/conformance`, where DIR is this folder. Then put this program in src/main.stet, and run it with `stet run`.

```stet
import local/conformance

type Action = coin | push

// Returns the next state, which is whether it's been paid, and whether someone got through.
fn turnstile(is_paid: Bool, action: Action) -> (Bool, Bool) {
  match action {
    :coin => (true, false)
    :push => (false, is_paid)
  }
}

// Resets the real thing and runs one test on it. This one wrongly keeps count of the coins.
fn run_real_turnstile(actions: [Action]) -> List<Bool> {
  var coins = 0, outputs = List<Bool>()
  for action in actions {
    outputs.push(action == :push and coins > 0)
    coins = if action == :coin { min(coins + 1, 2) } else { max(coins - 1, 0) }
  }

  outputs
}

fn main() {
  model = conformance.explore(false, Action.all, turnstile, max_states: 1000)
  suite = model.suite(extra_states: 1, max_steps: 10_000)
  results = suite.tests.map(case => run_real_turnstile(case.inputs))
  match suite.first_mismatch(results) {
    none => Console.print("all {suite.tests.size} tests pass")
    some(mismatch) => Console.print("{mismatch}")
  }
}
```

It prints `test 3, after [coin, coin, push, push]: expected false, but got true`. demo/main.stet checks a handshake in the same way.

### Skipping the tests that you've passed
After you correct a model or add an input, most of the new suite has usually been run before. Hand over the tests that your implementation has passed, and you get just the rest. In this program the turnstile passed its three tests, and then gained a kick, which does nothing.

```stet
import local/conformance

type Action = coin | push | kick

fn turnstile(is_paid: Bool, action: Action) -> (Bool, Bool) {
  match action {
    :coin => (true, false)
    :push => (false, is_paid)
    :kick => (is_paid, false)
  }
}

fn main() {
  earlier = conformance.explore(false, [Action.coin, :push], turnstile)
  passed = earlier.suite(extra_states: 0, max_steps: 10_000).tests

  model = conformance.explore(false, Action.all, turnstile)
  suite = model.remaining_suite(extra_states: 0, max_steps: 10_000, passed)
  Console.print("{suite.tests.map(case => case.inputs)}")
}
```

It prints `[[kick, push], [coin, kick, push]]`. Once those tests pass, hand over `passed + suite.tests` the next time.

### Explaining a failed run
A mismatch shows where a fault came out, and seldom where it is. An explanation lists the suspects, and its follow-up has tests that narrow them down. In this program the real turnstile lets someone through as soon as a first coin goes in, and its run stopped at that output.

```stet
import local/conformance

type Action = coin | push

fn turnstile(is_paid: Bool, action: Action) -> (Bool, Bool) {
  match action {
    :coin => (true, false)
    :push => (false, is_paid)
  }
}

fn run_real_turnstile(actions: [Action]) -> List<Bool> {
  var is_paid = false, outputs = List<Bool>()
  for action in actions {
    outputs.push(if action == :coin { not is_paid } else { is_paid })
    is_paid = action == :coin
  }

  outputs
}

fn main() {
  model = conformance.explore(false, Action.all, turnstile)
  suite = model.suite(extra_states: 0, max_steps: 10_000)

  // The second test stopped at its first output, and the third wasn't run.
  results: List<List<Bool>> = [[false, false], [true], []]
  explanation = model.explain(suite, results)
  Console.print("{explanation}\n")

  more = explanation.follow_up(max_steps: 10_000)
  joined = conformance.Suite { tests: suite.tests + more.tests }
  more_results = more.tests.map(case => run_real_turnstile(case.inputs))
  Console.print("{model.explain(joined, results + more_results)}")
}
```

It prints two explanations, and the follow-up has ruled out one of the suspects.

```text
faulty: 1 test with a wrong output, and 1 unfinished
1 symptom:
  coin in state []: expected false, but got true, in 1 test (test 1, after [coin])
2 suspects, if a single transition is wrong:
  coin in state [] goes to [] and gives true
  coin in state [] goes to [coin] and gives true

faulty: 2 tests with a wrong output, and 1 unfinished
1 symptom:
  coin in state []: expected false, but got true, in 2 tests (test 1, after [coin])
1 suspect, if a single transition is wrong:
  coin in state [] goes to [coin] and gives true
```

A state is named by its route: the shortest inputs that reach it, and among those the first in the order that you listed the inputs.

## The calls
| To | Call |
|-|-|
| Make a model | [`explore`](#explore) |
| Write its tests | [`suite`](#suite) |
| Check the results | [`first_mismatch`](#first_mismatch) |
| Skip the tests that you've passed | [`remaining_suite`](#remaining_suite) |
| Find where a fault is | [`explain`](#explain) |
| Narrow down the suspects | [`follow_up`](#follow_up) |

In every message, an input or an output that's text is quoted and escaped, as in `expected "OK", but got "OK "`.

### explore
`explore(start, inputs, step, max_states)` finds the reachable states, merges those that behave alike, and returns a model. An input that's listed twice counts once. `max_states` is optional, and past it the call fails with `TooManyStates`. Without it, a model whose states never run out will use up memory.

`explore_by_equality(…)` does the same for types that have `==` but can't be hashed, such as those that hold a Map, a Set or a float. It has [warnings of its own](#nans-zeros-maps-and-sets).

`model.state_count()` counts the states of the minimised model, and `model.explored_state_count` has the number before merging. `model.run(inputs)` returns the model's outputs for these inputs, or none if it doesn't have one of them.

**Size and speed.** A counter with a million states is explored and minimised in under a second. `explore_by_equality` suits some thousands of states.

**Proved:**
- `run` gives your step function's outputs, or none just when an input isn't one of yours.
- Every state of the minimised model can be reached, and no two behave alike. Nothing that behaves like your model has fewer states than `state_count()`.
- Exploring a model that has no NaN is never refused, unless you gave a limit on states.

**Checked on every call:** The states that were merged behave alike.

**Only tested:** Exploring ends and doesn't panic, on generated machines of up to 80 states and 8 inputs, and a few with thousands of states or more. Smaller machines, or examples, test that `max_states` is exact, and that an input that's listed twice counts once.

### suite
`model.suite(extra_states, max_steps)` returns a complete suite, whose `tests` each have `inputs` and `expected`. No test is a prefix of another. If they'd have more than `max_steps` inputs between them, it fails with `SuiteTooLarge`. `suite.step_count()` says how many they have.

Count the allowance from `state_count()`, and not from the states that you wrote, since there may be fewer.

**Size and speed.** Each extra state multiplies the suite by about the number of inputs. With four inputs, 20 states and 6 extra take 7 million steps, and 50,000 states with none extra take 14 million. Each is written in about a second or less, in a few hundred MB.

A refusal usually costs no more than filling the limit: about two seconds and 500 MB for each 10 million steps. So choose a `max_steps` that your memory could hold.

Time grows with the square of the states if it takes a long run of inputs to tell them apart, as in a counter or a timer. The suite then usually does too, so your limit cuts the time short. It doesn't if few tests need that long run, as in a model with one input, or a timer that shows when it's idle, and that any input but a tick cancels. Such a model takes a few seconds at 10,000 states, and up to half a minute at 30,000, even if it's then refused for its other tests. A 24-hour timer of that kind is refused in about a second at 50 million steps, but takes over two minutes and 1.2 GB at 60 million.

**Proved:**
- Each test uses only your inputs, and expects what your step function gives. So an implementation that behaves like your model passes.
- One that passes behaves like your model on every sequence of your inputs, if it's deterministic, is reset before each test and has at most `state_count() + extra_states` states. core/suites/proofs/wp_theorem.stet has the argument.
- A suite has at most `max_steps` steps. Every limit that it fits gives you that same suite.
- A suite is refused only if the Wp method's tests can't fit your limit, given the inputs that this package chooses to reach each state and to tell states apart. Another choice might need fewer steps. core/suites/proofs/wp_definition.stet defines those tests.

**Only tested:**
- Generating ends and doesn't panic, on the same machines as exploring.
- A suite or a refusal takes time in proportion to the limit, for locks, buttons and grids. Refusing a timer keeps to the time and memory that are given above for each 10 million steps.
- Smaller machines, or examples, test that no test is a prefix of another, that the inputs which reach a state, or tell two apart, are as few as they can be, `step_count`, and the messages.

The guarantee is also tested from end to end, with every two-input, two-output machine of two states, every one of three states against a sample of models, and faults hidden behind extra states.

### first_mismatch
`suite.first_mismatch(results)` takes a list of outputs for each test, in order, and returns none if all are as expected. Otherwise it gives `test_index` and `step_index`, counted from 0, the `inputs` up to there, and the `difference`. A missing or extra output or result is a mismatch too.

**Proved:** It returns none just when the results are the expected ones. Otherwise it gives the first test and step that differ, how they differ, and that test's inputs as far as that step.

**Only tested:** Examples test its messages, and drawn text tests that they quote it.

### remaining_suite
`model.remaining_suite(extra_states, max_steps, passed)` returns the usual suite, in its order, less each test that's in `passed` or is the start of one there. That's an ordinary suite, which may be empty. If the tests that remain have more than `max_steps` inputs between them, it fails with `SuiteTooLarge`. `model.remaining_suite_by_equality(…)` does the same for inputs that can't be hashed.

The passed tests may be in any order, with repeats, and from any allowance, a follow-up, an earlier model or your own hand. Each counts up to its first input that the model lacks, or its first expected output that the model doesn't give. So a test comes back if a correction changed what it expects. One that you've passed only the start of comes back whole.

**Hand over only tests that this same implementation passed.** If it has changed since, run the whole suite.

**Size and speed.** Skipping three million passed steps takes about a second. The usual suite is still worked out, so for time and memory, count the passed steps as part of your limit. `remaining_suite_by_equality` suits some thousands of different inputs. It takes longer if there are thousands of them and the tests jump about among them, since each is then compared with the model's in turn.

**Proved:**
- You get the usual suite's tests, in the same order. One is left out just when a passed test begins with its inputs and its expected outputs. You're refused just when the rest don't fit your limit.
- The order of the passed tests, and any repeats among them, make no difference.
- Skipping hides no fault. An implementation within the allowance that passes both the tests that you handed over and those that remain behaves like your model.

**Checked on every call:** The model lists each input once.

**Only tested:** Examples test Sets, that passed floats are left out, what a refusal says, and the speed.

### explain
`model.explain(suite, results)` returns an `Explanation`, to print or to `match` on. The suite may have been filtered or joined. If the model wouldn't pass one of its tests, the call fails with `InvalidTest`, which gives the first. `model.explain_by_equality(…)` does the same for inputs or outputs that can't be hashed.

The explanation is the first of these that applies:

| Verdict | What it means |
|-|-|
| `:surplus(test_index)` | This is the first result that has no test, or more outputs than its test has inputs. |
| `:unrepeatable(disagreement)` | Two tests gave different outputs while their inputs were still the same, so the rig or the implementation is flaky. It has the first test that disagrees with an earlier one, the earliest such test, their inputs through that step, and both outputs. |
| `:faulty(diagnosis)` | Some output is wrong. It has the `symptoms`, the `suspects` and the `unfinished_count`. |
| `:unfinished(count, first_test_index)` | These tests have no wrong output, but lack their results or some outputs. |
| `:passed` | There's no mismatch. |

A **symptom** groups the tests whose first wrong outputs have the same `state`, `input` and `actual` output. It also has the `expected` output, its `test_count`, and the test that shows it soonest, as `example_test_index` and `example_inputs`. The shortest example comes first, and then the earliest.

A **suspect** is a change to one transition with which the model gives every output that you brought back, even after a wrong one. It has the `state` and `input`, and the new `next_state` and `output`. They're ordered by state, input and next state. A report shortens a long list, but the diagnosis has them all. Each `state` and `next_state` is a route, and `route.inputs()` returns its inputs.

**Suspects assume a single wrong transition in the minimised model.** An implementation with two faults, or with extra states, may have no suspects, or only innocent ones. So may one that's wrong in just one of several states that were merged.

**Size and speed.** Explaining three million steps takes about a second, or several for a lock, a button or a counter. It tries every next state for each transition that all the wrong tests took. So it's slower if there are thousands of both, however few the steps: a clock of 10,000 ticks takes 15 seconds. It's slower still if the tests take long, varied runs of inputs to rule each one out. That can happen with only a hundred states, where one test of a million varied inputs can take many minutes. A timer that never fires has a suspect for each pair of its states, at about 100 bytes each. `explain_by_equality` suits some hundreds of different inputs or outputs.

**Proved:**
- The suspects are exactly the one-transition changes to the minimised model that give all your outputs, and their routes lead to their states.
- You're told `passed` just when `first_mismatch` finds nothing, and never `unrepeatable` for a deterministic implementation that's reset. Unless a result is surplus, a wrong output makes the run `faulty` or `unrepeatable`.
- Explaining is refused just when the model wouldn't pass one of the tests, so never for tests that it wrote.

**Checked on every call:** Any suspects that are treated as alike do behave alike. The model lists each input and output once, and numbers its states in the order of their routes.

**Only tested:** Slow, plain versions check the rest, on generated runs of up to 12 states. That covers the symptoms, the order of the suspects and that none is listed twice, that routes are the shortest and first, which surplus, disagreement or unfinished tests are given, and that no disagreement is missed. Examples test which invalid test is given, the report and the speed, and drawn text tests that the report quotes it.

### follow_up
`explanation.follow_up(max_steps)` returns a suite that tells the suspects apart, and expects the model's outputs. It has fewer tests than there are suspects, and none unless two behave differently. If they'd have more than `max_steps` inputs between them, it fails with `FollowUpTooLarge`.

Run its tests, join them to the suite, and explain again, as [the example](#explaining-a-failed-run) does. Results go by position, so if some are missing, add an empty one for each before you join more on.

**Size and speed.** A follow-up runs each of its tests on each suspect, so a long one for very many suspects is slow. Telling 1,000 suspects apart with 1.4 million steps takes about ten seconds, and 30,000 with 300 steps takes under one. Finding that millions of suspects behave alike takes no longer than explaining them did.

**Proved:** If you get a follow-up, it has at most `max_steps` steps, and any two suspects that behave differently give different outputs on one of its tests.

**Checked on every call:** Any suspects that are treated as alike do behave alike.

**Only tested:** The generated runs of up to 12 states check that a follow-up expects the model's outputs, has fewer tests than suspects, and is refused only if it doesn't fit. Drawn queues, stacks, counters and clocks test its speed.

## NaNs, zeros, Maps and Sets
The package compares your values with `==`. Some of the rules above are false for a value that doesn't equal itself, such as one that holds a NaN, and for values that are `==` but act differently, such as 0.0 and -0.0.

- **`explore_by_equality` counts states or inputs that are `==` as one.** So `step` mustn't depend on the order of a Map or a Set, or on the sign of a zero. If it does, the tests may be wrong or miss a fault, with no warning. Keep an order that matters in a List.
- **If `step` returns a NaN,** `explore_by_equality` fails with `NotEqualToItself`.
- **Skipping counts a passed test only as far as the step before its first input that doesn't equal itself.** So tests with such an input always come back, even if the model hasn't changed.
- **Skipping takes -0.0 for 0.0,** so it can miss a fault that only one of them shows.
- **Explaining can call a flaky rig faulty if its outputs hold NaNs.** All outputs that don't equal themselves count as one there, even `(7, NaN)` and `(8, NaN)`. So two tests that give those aren't taken to disagree.
- **Explaining refuses a model's own tests if it has several NaN inputs.**

**Proved:** For Sets and floats, each test expects what your step function gives, provided that the function treats equal states alike. For floats, NaNs included, a test is left out only if a passed test begins with inputs and expected outputs that equal its own. The other rules aren't stated for those types.

**Only tested:** Examples test the rest of what happens to a NaN.

## How far the proofs go
proved.stet states the main rules on the calls that you make, from your step function to the verdict. The others are claims beside the code.

- The proofs are about calls that return or are refused, and not about one that panics or runs out of memory.
- Stet proves generic code for particular types. These rules are proved for every finite step function whose states, inputs and outputs are Ints, with or without `_by_equality`. Other types share that code, but not its proofs, apart from the two rules for Sets and floats above.
- The proofs rest on what's listed as checked on every call. The package panics if one of those checks ever fails.
