// Refuses timers, whose states are soon reached but take very long words to tell apart. That should
// take no more time and memory than README.md gives for the limit.

import conformance { Model, explore }
import random
import ./support/harness { WrongAnswer, expect_within, usage }

data TooMuchMemory { about: Text, peak_bytes: Int }

// For each 10 million steps. The time is twice README.md's, to leave room for a slow machine.
const allowed_time = 4s
const allowed_bytes = 500_000_000

// Its state is the seconds left. Input 0 is a tick, and input 1 adds five minutes.
fn timer(longest: Int) -> Model<Int, Bool> {
  explore(0, [0, 1], (left, input) => {
    if input == 0 { (max(left - 1, 0), left == 1) } else { (min(left + 300, longest), false) }
  })
}

// What the button does once the timer is running.
type Press = adds | cancels | is_ignored

// How it shows that it has run out.
type Signal = rings_once | keeps_ringing | when_pressed

// While it runs, the inputs take turns to be the tick, as `ticks` says. The other is the button.
data Timer { longest: Int, jump: Int, ticks: List<Int>, press: Press, signal: Signal }

// Its probes fit in 30 million steps, and its suite doesn't.
fn Timer.draw(edit rng: random.Rng, press: Press, signal: Signal) -> Timer {
  ticks = [0] + List.filled_by(rng.below(3), _ => rng.below(2))
  jump = 6 * (21 + rng.below(4))
  Timer { longest: 55_000 + rng.below(5000), jump, ticks, press, signal }
}

fn Timer.step(self, left: Int, is_running: Bool, input: Int) -> ((Int, Bool), Bool) {
  if input == if is_running { @ticks[left % @ticks.size] } else { 0 } {
    is_ringing = (@signal is :rings_once and left == 1) or (@signal is :keeps_ringing and left == 0)
    return ((max(left - 1, 0), left > 1), is_ringing)
  }

  next = match if is_running { @press } else { Press.adds } {
    :adds => (min(left + @jump, @longest), is_running)
    :cancels => (0, false)
    :is_ignored => (left, true)
  }

  (next, @signal is :when_pressed and left == 0)
}

fn fits(model: Model<Int, Bool>, extra_states: Size, max_steps: Size) -> Bool {
  _ = model.suite(extra_states, max_steps) catch _ { return false }
  true
}

// The peak never falls, so the limits have to come in rising order.
fn expect_cheap_refusal(name: Str, model: Model<Int, Bool>, extra_states: Size, millions: Size) {
  max_steps = millions * 1_000_000
  about = "{name}, {millions} million steps"
  before = usage()
  if fits(model, extra_states, max_steps) { fail WrongAnswer { about } }
  after = usage()
  took = after.processor_time - before.processor_time
  expect_within("{about}, {after.peak_bytes / 1_000_000} MB", took, allowed_time * millions / 10)
  if after.peak_bytes > allowed_bytes * millions / 10 {
    fail TooMuchMemory { about, peak_bytes: after.peak_bytes }
  }
}

fn main() {
  if not fits(timer(600), 0, 589_055) {
    fail WrongAnswer { about: "ten minutes, with just enough steps" }
  }

  if fits(timer(600), 0, 589_054) {
    fail WrongAnswer { about: "ten minutes, with a step too few" }
  }

  var rng = random.new(1)
  for press in Press.all {
    for signal in Signal.all {
      drawn = Timer.draw(edit rng, press, signal)
      model = explore((0, false), [0, 1], (state, input) => drawn.step(state.0, state.1, input))
      expect_cheap_refusal("{drawn}", model, 0, 30)
    }
  }

  day = timer(86_400)
  for (extra_states, millions) in [(0, 30), (0, 60), (1, 60)] {
    expect_cheap_refusal("24 hours with {extra_states} extra", day, extra_states, millions)
  }
}
