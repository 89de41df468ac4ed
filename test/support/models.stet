// The step functions that several scripts use. Each starts in state 0.

// It has 5,003 states and the inputs 0 to 3, and shows a little of where it is at each step.
pub fn shift(state: Int, input: Int) -> (Int, Int) {
  next = (4 * state + input) % 5003
  (next, next % 3)
}

// Only shows where it is when it wraps round.
pub fn count(state: Int, amount: Int, size: Int) -> (Int, Int) {
  ((state + amount) % size, Int(state + amount == size))
}

// A button, which says as it's released whether it was held for long enough. Each state needs a
// word of W to itself, and all of those begin with a long run of ticks.
pub fn hold(ticks: Int, input: Int, size: Int) -> (Int, Int) {
  if input == 0 { (min(ticks + 1, size - 1), 0) } else { (0, Int(ticks == size - 1)) }
}

pub fn run<Output: Owned>(inputs: [Int], step: fn(Int, Int) -> (Int, Output)) -> List<Output> {
  var state = 0
  inputs.map(input => {
    (next, output) = step(state, input)
    state = next
    output
  })
}
