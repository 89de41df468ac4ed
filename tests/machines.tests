// Machines for the tests, and slow, plain ways to reason about them. Nothing here calls the
// package.

import random

// For each state and input, the next state and the output. It starts in state 0.
pub data Table { rows: List<List<(Int, Int)>> }

pub fn Table.inputs(self) -> List<Int> { List.filled_by(@rows[0].size, input => input) }

pub fn Table.step(self, state: Int, input: Int) -> (Int, Int) { @rows[state][input] }

pub fn Table.run(self, inputs: [Int]) -> List<Int> {
  var state = 0, outputs = List<Int>()
  for input in inputs {
    (next, output) = @step(state, input)
    outputs.push(output)
    state = next
  }

  outputs
}

pub fn Table.state_after(self, inputs: [Int]) -> Int {
  var state = 0
  for input in inputs { state = @step(state, input).0 }
  state
}

// Each state's route, in order. It improves on the best way to each state until that can't be done.
pub fn Table.routes(self) -> List<List<Int>> {
  var best = Map.of_pairs([(0, List<Int>())])
  for _ in @rows {
    for route in best.values() {
      for input in @inputs() {
        longer = route + [input]
        edit known = best.get_or_insert(@state_after(longer), longer)
        if (longer.size, longer) < (known.size, known) { known = longer }
      }
    }
  }

  best.values().sorted_by(route => (route.size, route[..]))
}

// The same machine but for one transition, whose states are given by their routes.
pub fn Table.changed(self, state: [Int], input: Int, next_state: [Int], output: Int) -> Table {
  var changed = copy self
  changed.rows[@state_after(state)][input] = (@state_after(next_state), output)
  changed
}

pub fn Table.reachable_states(self) -> Set<Int> {
  var reached = Set.of([0])
  for _ in @rows {
    for state in reached.keys() {
      for (next, _) in @rows[state] { reached.add(next) }
    }
  }

  reached
}

// Whether the two give the same outputs for all inputs, from these states. It visits every pair of
// states that they can be in together.
pub fn behave_alike(a: Table, a_start: Int, b: Table, b_start: Int) -> Bool {
  var seen = Set.of([(a_start, b_start)]), waiting: List<(Int, Int)> = [(a_start, b_start)]
  while waiting.pop() is some((a_state, b_state)) {
    for input in a.inputs() {
      (a_next, a_output) = a.step(a_state, input)
      (b_next, b_output) = b.step(b_state, input)
      if a_output != b_output { return false }
      if seen.add((a_next, b_next)) { waiting.push((a_next, b_next)) }
    }
  }

  true
}

// Keeps one state for each behaviour that the reachable states have.
pub fn Table.minimal(self) -> Table {
  var kept = List<Int>(), merged_into = Map<Int, Int>()
  for state in @reachable_states() {
    merged_into[state] = kept.find_where(other => behave_alike(self, state, self, other)) else {
      kept.push(state)
      kept.size - 1
    }
  }

  Table {
    rows: kept.map(state => @rows[state].map(((next, output)) => (merged_into[next], output))),
  }
}

// What a test generates in order to get a Table.
pub data Recipe { state_count: StateCount, input_count: InputCount, rarity: Rarity, seed: u32 }
pub type StateCount = Int where 1 <= it <= 12
pub type InputCount = Int where 0 <= it <= 3

// One output in this many may be other than 0. Rare outputs make states hard to tell apart.
pub type Rarity = Int where 1 <= it <= 6

pub fn Recipe.table(self) -> Table {
  var rng = random.new(@seed), rows = List<List<(Int, Int)>>()
  for _ in 0..@state_count {
    var row = List<(Int, Int)>()
    for _ in 0..@input_count {
      output = if rng.below(@rarity) == 0 { rng.below(3) } else { 0 }
      row.push((rng.below(@state_count), output))
    }

    rows.push(row)
  }

  Table { rows }
}

// The allowances that a test generates. Each extra state multiplies its work.
pub type UpToOneExtra = Int where 0 <= it <= 1
pub type UpToTwoExtra = Int where 0 <= it <= 2
