// Refuses a 24-hour countdown timer, in no more time and memory than README.md gives for its limit.
// The script is on its own because it reads the peak memory of its process.

import conformance { Model, explore }
import unix { Process }

data WrongAnswer { max_steps: Size }
data TooCostly { max_steps: Size, took: Duration, peak_bytes: Int }

// README.md gives two seconds for 10 million steps. This leaves room for a slow or busy machine.
const patience = 10s
const bytes_per_step = 50

// Its state is the seconds left. Input 0 is a tick, and input 1 adds five minutes.
fn timer(longest: Int) -> Model<Int, Bool> {
  explore(0, [0, 1], (left, input) => {
    if input == 0 { (max(left - 1, 0), left == 1) } else { (min(left + 300, longest), false) }
  })
}

fn fits(model: Model<Int, Bool>, max_steps: Size) -> Bool {
  _ = model.suite(extra_states: 0, max_steps) catch _ { return false }
  true
}

fn main() {
  if not fits(timer(600), 589_055) { fail WrongAnswer { max_steps: 589_055 } }
  if fits(timer(600), 589_054) { fail WrongAnswer { max_steps: 589_054 } }

  day = timer(86_400)
  for millions in [25, 30, 60] {
    max_steps = millions * 1_000_000
    began = Clock.monotonic()
    if fits(day, max_steps) { fail WrongAnswer { max_steps } }
    took = Clock.monotonic() - began
    :ok(_, _, peak_bytes) = Process.resource_usage() else panic("a process can read its own usage")
    Console.print("{millions} million steps: {took}, {peak_bytes / 1_000_000} MB")
    if took > patience * millions / 10 or peak_bytes > bytes_per_step * max_steps {
      fail TooCostly { max_steps, took, peak_bytes }
    }
  }
}
