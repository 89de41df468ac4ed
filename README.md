# conformance

Give it a model of how something should behave, and it writes the tests, by the Wp method. The model is a deterministic state machine, such as a network handshake or a lift controller.

An implementation that behaves like the model passes every test. One that doesn't fails at least one, provided that it's deterministic, is reset before each test, and has no more states than the minimised model plus the `extra_states` that you allow.

## Using it
Add this folder to your project with `stet add DIR local/conformance`.

```stet
import local/conformance

type Action = coin | push

// Returns the next state, which is whether it's been paid, and whether someone got through.
fn turnstile(is_paid: Bool, action: Action) -> (Bool, Bool) {
  match action {
    :coin => (true, false)
    :push => (false, is_paid)
  }
}

// Resets the real thing and runs one test on it. This one wrongly keeps count of the coins.
fn run_real_turnstile(actions: [Action]) -> List<Bool> {
  var coins = 0, outputs = List<Bool>()
  for action in actions {
    outputs.push(action == :push and coins > 0)
    coins = if action == :coin { min(coins + 1, 2) } else { max(coins - 1, 0) }
  }

  outputs
}

fn main() {
  model = conformance.explore(false, Action.all, turnstile, max_states: 1000)
  suite = model.suite(extra_states: 1, max_steps: 10_000)
  results = suite.tests.map(case => run_real_turnstile(case.inputs))
  match suite.first_mismatch(results) {
    none => Console.print("all {suite.tests.size} tests pass")
    some(mismatch) => Console.print("{mismatch}")
  }
}
```

It prints `test 3, after [coin, coin, push, push]: expected false, but got true`. demo/main.stet checks a handshake in the same way.

| Call | What it does |
|-|-|
| `explore(start, inputs, step, max_states)` | Finds the reachable states, and merges those that behave alike. `max_states` is optional. Past it, this fails with `TooManyStates`. Without it, a model whose states never run out will use up memory. |
| `explore_by_equality(…)` | The same, for types that have `==` but can't be hashed, such as those that hold a Set or a float. It suits some thousands of states. A NaN fails with `NotEqualToItself`. |
| `model.state_count()` | The states of the minimised model. `explored_state_count` has the number before merging. |
| `model.run(inputs)` | The model's outputs for these inputs, or none if it doesn't have one of them. |
| `model.suite(extra_states, max_steps)` | A complete suite, whose `tests` each have `inputs` and `expected`. No test is a prefix of another. If they'd have more than `max_steps` inputs between them, it fails with `SuiteTooLarge`. |
| `suite.step_count()` | How many inputs the tests have between them. |
| `suite.first_mismatch(results)` | Takes a list of outputs for each test, in order, and returns none if all are as expected. Otherwise it gives `test_index` and `step_index`, counted from 0, the `inputs` up to there, and the `difference`. A missing or extra output or result is a mismatch too. |

Count the allowance from `state_count()`, and not from the states that you wrote, since there may be fewer.

## Size and speed
Each extra state multiplies the suite by about the number of inputs. With four inputs, 20 states and 6 extra take 7 million steps, and 50,000 states with none extra take 14 million. Each is written in about a second or less, in a few hundred MB. A counter with a million states is explored and minimised in under a second.

Time grows with the square of the states if it takes a long run of inputs to tell them apart, as in a counter. The suite then does too, unless the model has only one input. Such a model takes two seconds at 10,000 states.

## What's proved
The package turns your model into a table of numbers. These are proved of that table, for calls that return:
- Any implementation within the allowance that gives the minimised table's outputs on a suite's tests gives them on every sequence of inputs. core/wp_theorem.stet has the argument.
- A suite has at most `max_steps` steps.
- The expected outputs are worked out by a function that's proved to give the table's outputs.

`first_mismatch` is proved to return none just when the results are the expected ones, and otherwise to give the first test and step that differ, and how. That proof is checked for the types that the demo uses.

**Checked on every call:** the minimised table behaves like the explored one. The check is proved to be enough, and the package panics if it ever fails.

**Only tested,** against slow, plain versions on generated machines:
- The table matches your step function, and a suite's numbers are turned back into the right inputs and outputs.
- Minimising leaves no two states that behave alike.
- A suite that fits is never refused, and no test is a prefix of another.
- Generation ends, and doesn't panic.

The guarantee is also tested from end to end, with every two-input, two-output machine of two states, every one of three states against a sample of models, and faults hidden behind extra states. A mismatch's `inputs` and its message are tested by examples.
