# conformance

Give it a model of how something should behave, and it writes the tests, by the Wp method. The model is a deterministic state machine, such as a network handshake or a lift controller.

An implementation that behaves like the model passes every test. One that doesn't fails at least one, provided that it's deterministic, is reset before each test, and has no more states than the minimised model plus the `extra_states` that you allow.

## Using it
Add this folder to your project with `stet add DIR local/conformance`.

```stet
import local/conformance

type Action = coin | push

// Returns the next state, which is whether it's been paid, and whether someone got through.
fn turnstile(is_paid: Bool, action: Action) -> (Bool, Bool) {
  match action {
    :coin => (true, false)
    :push => (false, is_paid)
  }
}

// Resets the real thing and runs one test on it. This one wrongly keeps count of the coins.
fn run_real_turnstile(actions: [Action]) -> List<Bool> {
  var coins = 0, outputs = List<Bool>()
  for action in actions {
    outputs.push(action == :push and coins > 0)
    coins = if action == :coin { min(coins + 1, 2) } else { max(coins - 1, 0) }
  }

  outputs
}

fn main() {
  model = conformance.explore(false, Action.all, turnstile, max_states: 1000)
  suite = model.suite(extra_states: 1, max_steps: 10_000)
  results = suite.tests.map(case => run_real_turnstile(case.inputs))
  match suite.first_mismatch(results) {
    none => Console.print("all {suite.tests.size} tests pass")
    some(mismatch) => Console.print("{mismatch}")
  }
}
```

It prints `test 3, after [coin, coin, push, push]: expected false, but got true`. In this and every other message, an input or an output that's text is quoted and escaped, as in `expected "OK", but got "OK "`. demo/main.stet checks a handshake in the same way.

| Call | What it does |
|-|-|
| `explore(start, inputs, step, max_states)` | Finds the reachable states, and merges those that behave alike. `max_states` is optional. Past it, this fails with `TooManyStates`. Without it, a model whose states never run out will use up memory. |
| `explore_by_equality(…)` | The same, for types that have `==` but can't be hashed, such as those that hold a Map, a Set or a float. It suits some thousands of states. If `step` returns a NaN, it fails with `NotEqualToItself`. States or inputs that are `==` count as one. So `step` mustn't depend on the order of a Map or a Set, or on the sign of a zero, or else the tests may be wrong, with no warning. Keep an order that matters in a List. |
| `model.state_count()` | The states of the minimised model. `explored_state_count` has the number before merging. |
| `model.run(inputs)` | The model's outputs for these inputs, or none if it doesn't have one of them. |
| `model.suite(extra_states, max_steps)` | A complete suite, whose `tests` each have `inputs` and `expected`. No test is a prefix of another. If they'd have more than `max_steps` inputs between them, it fails with `SuiteTooLarge`. |
| `suite.step_count()` | How many inputs the tests have between them. |
| `suite.first_mismatch(results)` | Takes a list of outputs for each test, in order, and returns none if all are as expected. Otherwise it gives `test_index` and `step_index`, counted from 0, the `inputs` up to there, and the `difference`. A missing or extra output or result is a mismatch too. |

Count the allowance from `state_count()`, and not from the states that you wrote, since there may be fewer.

## Skipping the tests that you've passed
After you correct a model or add an input, most of the new suite has usually been run before. Hand over the tests that your implementation has passed, and you get just the rest. Here the turnstile passed its three tests, and then gained a kick, which does nothing:

```stet
type Action = coin | push | kick

fn turnstile(is_paid: Bool, action: Action) -> (Bool, Bool) {
  match action {
    :coin => (true, false)
    :push => (false, is_paid)
    :kick => (is_paid, false)
  }
}

fn main() {
  earlier = conformance.explore(false, [Action.coin, :push], turnstile)
  passed = earlier.suite(extra_states: 0, max_steps: 10_000).tests

  model = conformance.explore(false, Action.all, turnstile)
  suite = model.remaining_suite(extra_states: 0, max_steps: 10_000, passed)
  Console.print("{suite.tests.map(case => case.inputs)}")
}
```

It prints `[[kick, push], [coin, kick, push]]`. That's an ordinary suite, which may be empty. Once its tests pass, hand over `passed + suite.tests` the next time.

| Call | What it does |
|-|-|
| `model.remaining_suite(extra_states, max_steps, passed)` | The usual suite, in its order, less each test that's in `passed` or is the start of one there. If those that remain have more than `max_steps` inputs between them, it fails with `SuiteTooLarge`. |
| `model.remaining_suite_by_equality(…)` | The same, for inputs that can't be hashed. It suits some thousands of different ones. |

The passed tests may be in any order, with repeats, and from any allowance, a follow-up, an earlier model or your own hand. Each counts up to its first input that the model lacks, or its first expected output that the model doesn't give. So a test comes back if a correction changed what it expects. One that you've passed only the start of comes back whole.

**Hand over only tests that this same implementation passed.** If it has changed since, run the whole suite.

A passed test counts only as far as the step before its first input that doesn't equal itself, such as one that holds a NaN. So tests with such an input always come back, even if the model hasn't changed. 0.0 and -0.0 count as one input, here too.

## Explaining a failed run
A mismatch shows where a fault came out, and seldom where it is. These are the results of a turnstile that stays open after a push:

```stet
model = conformance.explore(false, Action.all, turnstile)
suite = model.suite(extra_states: 0, max_steps: 10_000)
results: List<List<Bool>> = [[false, false], [false, false, true], [false, true, true]]
Console.print("{model.explain(suite, results)}")
```

```text
faulty: 1 test with a wrong output, and 0 unfinished
1 symptom:
  push in state []: expected false, but got true, in 1 test (test 2, after [coin, push, push])
1 suspect, if a single transition is wrong:
  push in state [coin] goes to [coin] and gives true
```

A state is named by its route: the shortest inputs that reach it, and among those the first in the order that you listed the inputs.

**Suspects assume a single wrong transition in the minimised model.** An implementation with two faults, or with extra states, may have no suspects, or only innocent ones. So may one that's wrong in just one of several states that were merged.

| Call | What it does |
|-|-|
| `model.explain(suite, results)` | Returns an `Explanation`, to print or to `match` on. The suite may have been filtered or joined. If the model wouldn't pass one of its tests, this fails with `InvalidTest`, which gives the first. |
| `model.explain_by_equality(…)` | The same, for inputs or outputs that can't be hashed. It suits some hundreds of different ones. |
| `explanation.follow_up(max_steps)` | A suite that tells the suspects apart, and expects the model's outputs. It has fewer tests than there are suspects, and none unless two behave differently. If they'd have more than `max_steps` inputs between them, it fails with `FollowUpTooLarge`. |
| `route.inputs()` | The inputs of a symptom's or a suspect's `state`, or of a `next_state`. |

The explanation is the first of these that applies:

| Verdict | What it means |
|-|-|
| `:surplus(test_index)` | This is the first result that has no test, or more outputs than its test has inputs. |
| `:unrepeatable(disagreement)` | Two tests gave different outputs while their inputs were still the same, so the rig or the implementation is flaky. It has the first test that disagrees with an earlier one, the earliest such test, their inputs through that step, and both outputs. |
| `:faulty(diagnosis)` | Some output is wrong. It has the `symptoms`, the `suspects` and the `unfinished_count`. |
| `:unfinished(count, first_test_index)` | These tests have no wrong output, but lack their results or some outputs. |
| `:passed` | There's no mismatch. |

**A flaky rig can be called faulty if its outputs hold NaNs.** All outputs that don't equal themselves count as one here, even `(7, NaN)` and `(8, NaN)`. So two tests that give those aren't taken to disagree.

A **symptom** groups the tests whose first wrong outputs have the same `state`, `input` and `actual` output. It also has the `expected` output, its `test_count`, and the test that shows it soonest, as `example_test_index` and `example_inputs`. The shortest example comes first, and then the earliest.

A **suspect** is a change to one transition with which the model gives every output that you brought back, even after a wrong one. It has the `state` and `input`, and the new `next_state` and `output`. They're ordered by state, input and next state. A report shortens a long list, but the diagnosis has them all.

To narrow them down, run the follow-up and explain again. Results go by position, so if some are missing, add an empty one for each before you join more on.

```stet
more = model.explain(suite, results).follow_up(max_steps: 10_000)
joined = conformance.Suite { tests: suite.tests + more.tests }
explanation = model.explain(joined, results + more.tests.map(case => run_real_turnstile(case.inputs)))
```

## Size and speed
Each extra state multiplies the suite by about the number of inputs. With four inputs, 20 states and 6 extra take 7 million steps, and 50,000 states with none extra take 14 million. Each is written in about a second or less, in a few hundred MB. A counter with a million states is explored and minimised in under a second.

Time grows with the square of the states if it takes a long run of inputs to tell them apart, as in a counter or a timer. The suite then usually does too, so your limit cuts the time short. It doesn't if few tests need that long run, as in a model with one input, or a timer that shows when it's idle, and that any input but a tick cancels. Such a model takes a few seconds at 10,000 states, and up to half a minute at 30,000, even if it's then refused for its other tests.

Otherwise a refusal costs no more than filling the limit: about two seconds and 500 MB for each 10 million steps. So choose a `max_steps` that your memory could hold.

Skipping three million passed steps takes about a second. The usual suite is still worked out, so for time and memory, count the passed steps as part of your limit. Inputs that can't be hashed take longer if there are thousands of them and the tests jump about among them, since each is then compared with the model's in turn.

Explaining three million steps takes about a second, or several for a lock, a button or a counter. It tries every next state for each transition that all the wrong tests took. So it's slower if there are thousands of both, however few the steps: a clock of 10,000 ticks takes 15 seconds. It's slower still if the tests take long, varied runs of inputs to rule each one out. That can happen with only a hundred states, where one test of a million varied inputs can take many minutes. A timer that never fires has a suspect for each pair of its states, at about 100 bytes each.

A follow-up runs each of its tests on each suspect, so a long one for very many suspects is slow. Telling 1,000 suspects apart with 1.4 million steps takes about ten seconds, and 30,000 with 300 steps takes under one. Finding that millions of suspects behave alike takes no longer than explaining them did.

## What's proved
proved.stet states these on the calls that you make, from your step function to the verdict of `first_mismatch`:
- Each test uses only your inputs, and expects what your step function gives. So an implementation that behaves like your model passes.
- One that passes behaves like your model on every sequence of your inputs, if it's deterministic, is reset before each test and has at most `state_count() + extra_states` states. core/wp_theorem.stet has the argument.
- `run` gives your step function's outputs, or none just when an input isn't one of yours.
- Nothing that behaves like your model has fewer states than `state_count()`.
- Exploring a model that has no NaN is never refused, unless you gave a limit on states.
- A suite has at most `max_steps` steps. Every limit that it fits gives you that same suite.

It states these of the tests that remain:
- You get the usual suite's tests, in the same order. One is left out just when a passed test begins with its inputs and its expected outputs. You're refused just when the rest don't fit your limit.
- The order of the passed tests, and any repeats among them, make no difference.
- Skipping hides no fault. An implementation within the allowance that passes both the tests that you handed over and those that remain behaves like your model.

It states these of explanations:
- The suspects are exactly the one-transition changes to the minimised model that give all your outputs, and their routes lead to their states.
- You're told `passed` just when `first_mismatch` finds nothing, and never `unrepeatable` for a deterministic implementation that's reset. Unless a result is surplus, a wrong output makes the run `faulty` or `unrepeatable`.
- Explaining is refused just when the model wouldn't pass one of the tests, so never for tests that it wrote.
- If you get a follow-up, it has at most `max_steps` steps, and any two suspects that behave differently give different outputs on one of its tests.

These are proved too:
- Every state of the minimised model can be reached, and no two behave alike.
- A suite is refused only if the Wp method's tests can't fit your limit, given the inputs that this package chooses to reach each state and to tell states apart. Another choice might need fewer steps. core/wp_definition.stet defines those tests.
- `first_mismatch` returns none just when the results are the expected ones. Otherwise it gives the first test and step that differ, how they differ, and that test's inputs as far as that step.

**Where the proofs stop:**
- They're about calls that return or are refused, and not about one that panics or runs out of memory.
- Stet proves generic code for particular types. These rules are proved for every finite step function whose states, inputs and outputs are Ints, with or without `_by_equality`. Other types share that code, but not its proofs.
- For Sets and floats, each test is proved to expect what your step function gives, provided that the function treats equal states alike. For floats, NaNs included, it's also proved that a test is left out only if a passed test begins with inputs and expected outputs that equal its own. The other rules aren't stated for those types.
- Some of the rules are false for NaNs, and for values that are `==` but act differently, such as 0.0 and -0.0. A suite can then miss a fault, and so can skipping, which takes -0.0 for 0.0. Explaining refuses a model's own tests if it has several NaN inputs.

**Checked on every call:** the states that were merged behave alike, and so do any suspects that are treated as alike. An explanation also checks that the model lists each input and output once, and numbers its states in the order of their routes. Skipping checks that it lists each input once. The proofs above rest on those checks, and the package panics if one ever fails.

**Only tested,** on generated machines of up to 80 states and 8 inputs, and a few with thousands of states or more:
- Exploring and generating end, and don't panic.
- A suite or a refusal takes time in proportion to the limit, for locks, buttons and grids. Refusing a timer keeps to the time and memory that are given above.

Smaller generated machines, or examples, test the rest: that no test is a prefix of another, that the inputs which reach a state, or tell two apart, are as few as they can be, that `max_states` is exact, that an input that's listed twice counts once, what happens to a NaN, `step_count`, and the messages.

For skipping, examples test Sets, that passed floats are left out, what a refusal says, and the speed.

The rest of an explanation is only tested, against slow, plain versions on generated runs of up to 12 states: the symptoms, the order of the suspects and that none is listed twice, that routes are the shortest and first, which surplus, disagreement or unfinished tests are given, and that no disagreement is missed. The same tests check that a follow-up expects the model's outputs, has fewer tests than suspects, and is refused only if it doesn't fit. Examples test which invalid test is given, NaNs, the report and the speed of explaining. Drawn queues, stacks, counters and clocks test the speed of a follow-up, and drawn text tests that every message quotes it.

The guarantee is also tested from end to end, with every two-input, two-output machine of two states, every one of three states against a sample of models, and faults hidden behind extra states.
