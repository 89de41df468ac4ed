// Hands over a few million steps of passed tests, for the models that are hardest to look them up
// in.

import conformance { Model, Suite, Test, explore, explore_by_equality }
import random
import ./support/harness { WrongAnswer, TooSlow, timed }
import ./support/models { hold, shift }

// Passes all of the usual suite but each thousandth test, in no order, and expects just those back.
fn expect_thousandths<Input: Equal + Copy + Owned, Output: Equal + Copy + Owned, E>(
  name: Str,
  usual: Suite<Input, Output>,
  remaining: fn(Size, [Test<Input, Output>]) -> Suite<Input, Output> fails E,
) fails E | WrongAnswer | TooSlow {
  var left = Suite<Input, Output> { tests: [] }, passed = List<Test<Input, Output>>()
  for at, case in usual.tests {
    if at % 1000 == 0 { left.tests.push(case) } else { passed.push(case) }
  }

  var rng = random.new(1)
  rng.shuffle(edit passed)

  timed(
    "{name}, {usual.step_count().with_commas()} steps",
    () => remaining(left.step_count(), passed) == left,
  )

  _ = remaining(left.step_count() - 1, passed) catch _ { return }
  fail WrongAnswer { about: "{name}, with a step too few" }
}

fn check_hashed<Output: Equal + Copy + Owned>(name: Str, model: Model<Int, Output>) {
  usual = model.suite(0, 10_000_000)
  expect_thousandths(name, usual, (limit, passed) => model.remaining_suite(0, limit, passed))
}

fn check_compared<Input: Equal + Copy + Owned>(name: Str, model: Model<Input, Int>) {
  usual = model.suite(0, 10_000_000)
  expect_thousandths(name, usual, (limit, passed) => {
    model.remaining_suite_by_equality(0, limit, passed)
  })
}

// Only its last input moves it, and it shows where it is.
fn climb(state: Int, is_last: Bool, size: Int) -> (Int, Int) {
  ((state + Int(is_last)) % size, state)
}

fn main() {
  shifter = explore(0, [0, 1, 2, 3], shift)
  usual = shifter.suite(0, 10_000_000)
  if usual.tests.size != 249_195
      or usual.tests.chunks(1000).map(chunk => chunk[0].inputs.size).sum() != 3170 {
    fail WrongAnswer { about: "the usual suite of 5,003 states" }
  }

  check_hashed("5,003 states", shifter)
  check_hashed(
    "a button held for 1,000 ticks",
    explore(0, [0, 1], (at, input) => hold(at, input, 1000)),
  )

  numbers = List.filled_by(65_536, input => input)
  check_hashed("65,536 inputs", explore(0, numbers, (at, input) => climb(at, input == 65_535, 8)))

  floats = [0.0, 1.0, 2.0, 3.0]
  check_compared(
    "5,003 states, with floats for inputs",
    explore_by_equality(0, floats, (at, input) => shift(at, input.to_int_clamped(0, 3))),
  )

  levels = List.filled_by(2000, level => F64(level))
  check_compared(
    "2,000 floats",
    explore_by_equality(0, levels, (at, level) => climb(at, level == 1999.0, 55)),
  )

  sets = List.filled_by(1000, key => Set.of([key]))
  check_compared(
    "1,000 Sets",
    explore_by_equality(0, sets, (at, keys) => climb(at, keys.has(999), 75)),
  )
}
