// Follows up runs that leave very many suspects, most of which behave like some other.

import conformance { Explanation, Suite, Test, explore }
import random
import ./support/harness { WrongAnswer, expect_within, usage }

fn suspect_count(explanation: Explanation<Int, Int>) -> Size {
  if explanation is :faulty(diagnosis) { diagnosis.suspects.size } else { 0 }
}

// README.md says that a follow-up runs each of its tests on each suspect. This allows several times
// as long as that, and `besides` for all else.
fn prompt_follow_up(
  name: Str,
  explanation: Explanation<Int, Int>,
  besides: Duration,
) -> Suite<Int, Int> {
  began = usage().processor_time
  more = explanation.follow_up(max_steps: 10_000_000)
  took = usage().processor_time - began
  (suspects, steps) = (suspect_count(explanation), more.step_count())
  allowed = besides + 1us * suspects * steps / 5
  expect_within("{name}, {suspects} suspects, {steps} steps", took, allowed)
  more
}

// Which bit a store gives up.
type Order = oldest | newest

// What it does with a bit that it has no room for.
type Overflow = refuses | drops_oldest

data Store { capacity: Size, order: Order, overflow: Overflow }

// Inputs 0 and 1 add that bit and give 3, and input 2 removes one and gives it. Each gives 2 if the
// store is too full or too empty.
fn Store.step(self, bits: List<Int>, input: Int) -> (List<Int>, Int) {
  if input < 2 {
    if bits.size < @capacity { return (bits + [input], 3) }
    return (if @overflow is :refuses { bits } else { bits[1..] + [input] }, 2)
  }

  if bits.is_empty() { return (bits, 2) }
  match @order {
    :oldest => (copy bits[1..], bits[0])
    :newest => (copy bits[..bits.size - 1], bits[bits.size - 1])
  }
}

// Explains one test, whose last output is the wrong bit.
fn Store.explain(self, inputs: [Int]) -> Explanation<Int, Int> {
  model = explore(List<Int>(), [0, 1, 2], (bits, input) => @step(bits, input))
  expected = model.run(inputs) else panic("these are the store's inputs")
  var outputs = copy expected
  outputs[outputs.size - 1] ^= 1
  model.explain(Suite { tests: [Test { inputs: copy inputs, expected }] }, [outputs])
}

fn check_queue(capacity: Size, expected_count: Size) {
  name = "a queue of {capacity} bits"
  queue = Store { capacity, order: :oldest, overflow: :refuses }
  explanation = queue.explain(List.filled_by(capacity, at => at % 2) + [2])
  more = prompt_follow_up(name, explanation, besides: 3s)
  if suspect_count(explanation) != expected_count or not (0 < more.step_count() < 500) {
    fail WrongAnswer { about: name }
  }
}

// The test nearly fills the store, or overfills it, and then removes a few bits.
fn check_drawn_store(seed: Int) {
  var rng = random.new(seed)
  store = Store {
    capacity: 12 + rng.below(3),
    order: Order.all[rng.below(2)],
    overflow: Overflow.all[rng.below(2)],
  }

  added = List.filled_by(store.capacity - 1 + rng.below(3), _ => rng.below(2))
  inputs = added + List.filled(1 + rng.below(3), 2)
  _ = prompt_follow_up("{store}, {inputs}", store.explain(inputs), besides: 3s)
}

// It counts up or down, and says when it's at one end. Its one test gets a wrong output at once.
fn check_drawn_counter(seed: Int) {
  var rng = random.new(seed)
  (is_far, up) = (rng.below(2) == 1, rng.below(2))

  // If it's the far end, the follow-up grows with the square of the size.
  size = (1500 + rng.below(1000)) / if is_far { 5 } else { 1 }
  end = if is_far { size } else { 0 }
  model = explore(0, [0, 1], (count, input) => {
    ((count + if input == up { 1 } else { -1 }).clamp(0, size), Int(count == end))
  })

  suite = Suite<Int, Int> { tests: [Test { inputs: [up], expected: [Int(end == 0)] }] }
  _ = prompt_follow_up("{size} counts that end at {end}", model.explain(suite, [[2]]), besides: 5s)
}

// Input 0 ticks. It shows its count of ticks modulo `dial`, and fires as it wraps round. Any input
// 1 waits, and any input 2 starts again.
data Ticker { size: Int, dial: Int = 1, input_count: Size = 1 }

fn Ticker.step(self, state: Int, input: Int) -> (Int, Int) {
  if input > 0 {
    return (if input == 1 { state } else { 0 }, 0)
  }

  ((state + 1) % @size, if state == @size - 1 { @dial } else { state % @dial })
}

// In the implementation, a tick takes the state `from` to `to`. The suspects all behave alike, and
// finding that out should take no longer than explaining. Returns how many there are.
fn Ticker.check(self, from: Int, to: Int) -> Size {
  name = "{self}, where {from} goes to {to}"
  inputs = List.filled_by(@input_count, input => input)
  model = explore(0, inputs, (state, input) => @step(state, input))
  faulty = explore(0, inputs, (state, input) => {
    (next, output) = @step(state, input)
    (if state == from and input == 0 { to } else { next }, output)
  })

  suite = model.suite(extra_states: 0, max_steps: 10_000_000)
  results = suite.tests.map(case => faulty.run(case.inputs) else panic("they have the same inputs"))
  began = usage().processor_time
  explanation = model.explain(suite, results)
  more = prompt_follow_up(name, explanation, besides: usage().processor_time - began + 200ms)
  if not more.tests.is_empty() { fail WrongAnswer { about: name } }
  suspect_count(explanation)
}

// It jumps back and so never fires, or jumps on and fires early, and its dial gives nothing away.
fn check_drawn_clock(seed: Int) {
  var rng = random.new(seed)
  (input_count, dial) = (1 + seed % 3, 1 + seed / 3)

  // More inputs, or a dial, make explaining slower.
  clock = Ticker { size: (1500 + rng.below(1000)) / max(input_count, dial), dial, input_count }
  from = 200 + rng.below(100)
  jump = clock.dial * (1 + rng.below(50))
  _ = clock.check(from, to: from + 1 + if seed % 4 == 3 { jump } else { -jump })
}

fn main() {
  for seed in 0..9 { check_drawn_clock(seed) }
  for (size, count) in [(1800, 1_620_900), (3600, 6_481_800)] {
    if Ticker { size }.check(from: 600, to: 200) != count {
      fail WrongAnswer { about: "a clock of {size} ticks" }
    }
  }

  for seed in 0..16 { check_drawn_store(seed) }
  for seed in 0..8 { check_drawn_counter(seed) }
  check_queue(12, 16_375)
  check_queue(13, 32_758)
}
