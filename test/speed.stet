// Draws deep models, whose states take long words to reach and to tell apart, and checks that the
// time that `suite` takes is in proportion to its limit.

import conformance
import random

const max_steps = 3_000_000

// How many times as long as the yardstick a call may take.
const leeway = 8

data TooSlow { seed: Int, took: Duration, allowed: Duration }

// Its code leads along it, one input at a time, and any other input goes back to the start. It only
// shows that it's at the end when it's given such an input.
data Chain { code: List<Int>, input_count: Size }

fn Chain.draw(edit rng: random.Rng) -> Chain {
  input_count = 2 + rng.below(2)
  pattern = List.filled_by(1 + rng.below(3), _ => rng.below(input_count - 1))
  code = List.filled_by(700 + rng.below(300), at => pattern[at % pattern.size])
  Chain { code, input_count }
}

fn Chain.step(self, at: Int, input: Int) -> (Int, Bool) {
  end = @code.size - 1
  if input == @code[at] { (min(at + 1, end), false) } else { (0, at == end) }
}

// How long this machine takes to keep a note of each of `max_steps` things.
fn yardstick() -> Duration {
  began = Clock.monotonic()
  var notes = Map<(Int, Int), Int>()
  for step in 0..max_steps { notes[(step, step % 2)] = notes.size }
  Clock.monotonic() - began
}

fn expect_prompt_answer(seed: Int, inputs: [Int], step: pure fn(Int, Int) -> (Int, Bool)) {
  allowed = yardstick() * leeway
  model = conformance.explore(0, inputs, step)
  began = Clock.monotonic()
  answer = "{model.suite(extra_states: 0, max_steps).step_count()} steps" catch _ { "refused" }
  took = Clock.monotonic() - began
  Console.print("{seed}: {model.state_count()} states, {answer}, in {took} of {allowed}")
  if took > allowed { fail TooSlow { seed, took, allowed } }
}

fn main() {
  for seed in 0..12 {
    var rng = random.new(seed)
    chain = Chain.draw(edit rng)
    inputs = List.filled_by(chain.input_count, input => input)
    expect_prompt_answer(seed, inputs, (at, input) => chain.step(at, input))
  }
}
