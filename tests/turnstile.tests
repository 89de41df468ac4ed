// README.md's turnstile, which the examples share.

import conformance { Explanation, Model, Suite, explore }

pub type Action = coin | push

// Its state is whether it has been paid, and its output is whether someone got through.
pub fn turnstile(actions: [Action] = Action.all) -> Model<Action, Bool> {
  explore(false, actions, (is_paid, action) => match action {
    :coin => (true, false)
    :push => (false, is_paid)
  })
}

// Its tests are [push, push], [coin, coin, push] and [coin, push, push].
pub fn turnstile_suite() -> Suite<Action, Bool> { turnstile().suite(0, 100) }

// Each result is written with F for false and T for true.
pub fn results_of(written: [Str]) -> List<List<Bool>> {
  written.map(result => result.bytes.map(letter => letter == 'T'))
}

pub fn explained(written: [Str]) -> Explanation<Action, Bool> {
  turnstile().explain(turnstile_suite(), results_of(written))
}
