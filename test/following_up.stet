// Follows up runs that leave very many suspects, most of which behave like some other.

import conformance { Explanation, Suite, Test, explore }
import unix { Process }

data WrongAnswer { about: Text }
data TooSlow { about: Text, took: Duration, allowed: Duration }

// The processor's time, which a busy machine adds little to.
fn time_used() -> Duration {
  :ok(user, system, _) = Process.resource_usage() else panic("its own usage can be read")
  Duration.from_ms((user + system) / 1000)
}

fn timed_follow_up(
  name: Str,
  explanation: Explanation<Int, Int>,
  allowed: Duration,
) -> Suite<Int, Int> {
  began = time_used()
  more = explanation.follow_up(max_steps: 1_000_000)
  took = time_used() - began
  Console.print(
    "{name}: {more.tests.size} tests, {more.step_count()} steps, in {took} of {allowed}"
  )
  if took > allowed { fail TooSlow { about: name, took, allowed } }
  more
}

fn suspect_count(explanation: Explanation<Int, Int>) -> Size {
  if explanation is :faulty(diagnosis) { diagnosis.suspects.size } else { 0 }
}

// Inputs 0 and 1 add that bit and give 3, and input 2 removes the oldest and gives it. Each gives 2
// if it can't.
fn queue(bits: List<Int>, input: Int, capacity: Size) -> (List<Int>, Int) {
  if input < 2 {
    return if bits.size == capacity { (bits, 2) } else { (bits + [input], 3) }
  }

  oldest = bits.first() else return (bits, 2)
  (copy bits[1..], oldest)
}

// One test fills the queue and removes a bit, which comes back wrong.
fn check_queue(capacity: Size, expected_count: Size) {
  name = "a queue of {capacity} bits"
  model = explore(List<Int>(), [0, 1, 2], (bits, input) => queue(bits, input, capacity))
  inputs = List.filled_by(capacity, at => at % 2) + [2]
  suite = Suite<Int, Int> { tests: [Test { inputs, expected: List.filled(capacity, 3) + [0] }] }
  explanation = model.explain(suite, [List.filled(capacity, 3) + [1]])
  more = timed_follow_up(name, explanation, 4s)
  if suspect_count(explanation) != expected_count or not (0 < more.tests.size < 100) {
    fail WrongAnswer { about: name }
  }
}

fn main() {
  check_queue(12, 16_375)
  check_queue(13, 32_758)
}
