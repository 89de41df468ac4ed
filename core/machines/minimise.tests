// It swaps between two states, and gives these outputs as it leaves them.
fn blinker(first: Size, second: Size) -> Machine {
  rows: List<List<Transition>> = [
    [Transition { target: 1, output: first }],
    [Transition { target: 0, output: second }],
  ]
  Machine { input_count: 1, rows }
}

test "the check refuses a merger of states that differ" {
  steady = Machine { input_count: 1, rows: [[Transition { target: 0, output: 7 }]] }
  expect is_merger(blinker(7, 7), steady, [0, 0])
  expect not is_merger(blinker(7, 8), steady, [0, 0])
}
