// Draws deep models, whose states take long words to reach and to tell apart, and checks that the
// time that `suite` takes is in proportion to its limit.

import conformance
import random
import ./support/harness { expect_within }

const max_steps = 3_000_000

// How many times as long as the yardstick a call may take.
const leeway = 8

// What a chain does with an input that isn't the next of its code.
type Slip = restart | stay | step_back

// Its code leads along it, one input at a time. It only shows that it's at the end when it's given
// some other input.
data Chain { code: List<Int>, input_count: Size, slip: Slip }

// Its suite is about the size of the limit, though W's words are many and long.
fn Chain.draw_repeating(edit rng: random.Rng) -> Chain {
  input_count = 2 + rng.below(2)
  pattern = List.filled_by(1 + rng.below(3), _ => rng.below(input_count - 1))
  code = List.filled_by(700 + rng.below(300), at => pattern[at % pattern.size])
  Chain { code, input_count, slip: :restart }
}

// Its suite is far too large, though its probes fit.
fn Chain.draw_long(edit rng: random.Rng) -> Chain {
  code = List.filled_by(1400 + rng.below(500), _ => rng.below(2))
  Chain { code, input_count: 2, slip: Slip.all[rng.below(Slip.all.size)] }
}

fn Chain.step(self, at: Int, input: Int) -> (Int, Bool) {
  end = @code.size - 1
  if input == @code[at] { return (min(at + 1, end), false) }

  next = match @slip {
    :restart => 0
    :stay => at
    :step_back => max(at - 1, 0)
  }

  (next, at == end)
}

// Its inputs move one cell at a time, and it only shows when it's in the far corner.
data Grid { width: Int, height: Int }

const moves: List<(Int, Int)> = [(1, 0), (-1, 0), (0, 1), (0, -1)]

fn Grid.draw(edit rng: random.Rng) -> Grid {
  Grid { width: 50 + rng.below(40), height: 50 + rng.below(40) }
}

fn Grid.step(self, cell: Int, input: Int) -> (Int, Bool) {
  x = (cell % @width + moves[input].0).clamp(0, @width - 1)
  y = (cell / @width + moves[input].1).clamp(0, @height - 1)
  (y * @width + x, cell == @width * @height - 1)
}

// How long this machine takes to keep a note of each of `max_steps` things.
fn yardstick() -> Duration {
  began = Clock.monotonic()
  var notes = Map<(Int, Int), Int>()
  for step in 0..max_steps { notes[(step, step % 2)] = notes.size }
  Clock.monotonic() - began
}

fn expect_prompt_answer(seed: Int, input_count: Size, step: pure fn(Int, Int) -> (Int, Bool)) {
  allowed = yardstick() * leeway
  model = conformance.explore(0, List.filled_by(input_count, input => input), step)
  began = Clock.monotonic()
  answer = "{model.suite(extra_states: 0, max_steps).step_count()} steps" catch _ { "refused" }
  took = Clock.monotonic() - began
  expect_within("seed {seed}, {model.state_count()} states, {answer}", took, allowed)
}

fn main() {
  for seed in 0..24 {
    var rng = random.new(seed)
    if seed < 20 {
      chain = if seed < 12 { Chain.draw_repeating(edit rng) } else { Chain.draw_long(edit rng) }
      expect_prompt_answer(seed, chain.input_count, (at, input) => chain.step(at, input))
    } else {
      grid = Grid.draw(edit rng)
      expect_prompt_answer(seed, moves.size, (cell, input) => grid.step(cell, input))
    }
  }
}
