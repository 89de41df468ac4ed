// Compares two changes by following the pairs of states that their machines can be in at once.
//
// The two changed machines are in the same state until one takes its change. They often meet again
// soon after, so this can take a few steps where minimising goes through both whole machines.

part of comparing

// There can be as many pairs as the square of the states. Past this many for each state, minimising
// is quicker.
const max_pairs_per_state = 4

// How a search first came to a state, or to a pair of them.
data Way { from: Size, input: Size }

// The states that can be reached without taking the transition of either site. Any two changes at
// those sites reach them together, whatever their targets.
data CommonGround { one: Site, other: Site, is_reached: List<Bool>, ways: List<Way> }

// The states that two changed machines can be in at once, off their common ground. It begins with
// the sites, which have no way.
type Pairs = Map<(Size, Size), Way?>

fn CommonGround.of(machine: Machine, one: Site, other: Site) -> CommonGround {
  claim result.is_in(machine) and result.one == one and result.other == other

  var is_reached = List.filled_by(machine.size(), state => state == start_state)
  var ways = List.filled(machine.size(), Way { from: start_state, input: 0 })
  var found: List<Size> = [start_state], done: Size = 0
  while done < found.size {
    from = found[done]
    for input, transition in machine.rows[from] {
      invariant every state in 0..machine.size() { is_reached[state] == found.has(state) }
      invariant every state in found[..done] {
        has_next(machine, one, other, is_reached, state, machine.input_count)
      }

      invariant done < found.size
        and found[done] == from
        and has_next(machine, one, other, is_reached, from, input)

      if one.is_at(from, input) or other.is_at(from, input) or is_reached[transition.target] {
        continue
      }

      is_reached[transition.target] = true
      ways[transition.target] = Way { from, input }
      found.push(transition.target)
    }

    done += 1
  }

  CommonGround { one, other, is_reached, ways }
}

// Adds the steps that it tries to `pair_steps`.
fn CommonGround.word_by_pairs(
  self,
  machine: Machine,
  one: Change,
  other: Change,
  edit pair_steps: Int,
) -> Word? {
  proved require @is_in(machine) and @one == one.site and @other == other.site
  proved require one.is_for(machine) and other.is_for(machine)

  claim if result is none { one.on(machine).behaves_like(other.on(machine)) }

  var pairs = Pairs(), done: Size = 0
  if @is_reached[@one.state] { pairs[(@one.state, @one.state)] = none }
  if @is_reached[@other.state] { pairs[(@other.state, @other.state)] = none }
  while done < pairs.size {
    invariant done <= pairs.size and @has_sites(pairs)
    invariant every at in 0..done {
      @keeps_in_step(
        pairs,
        one.on(machine),
        other.on(machine),
        pairs.key_at(at),
        machine.input_count,
      )
    }

    if done > max_pairs_per_state * machine.size() {
      return word_by_minimising(machine, one, other)
    }

    pair_steps += machine.input_count
    pair = pairs.key_at(done)
    for input in 0..machine.input_count {
      invariant done < pairs.size and pairs.key_at(done) == pair and @has_sites(pairs)
      invariant every at in 0..done {
        @keeps_in_step(
          pairs,
          one.on(machine),
          other.on(machine),
          pairs.key_at(at),
          machine.input_count,
        )
      }

      invariant @keeps_in_step(pairs, one.on(machine), other.on(machine), pair, input)

      (first, second) = (one.step(machine, pair.0, input), other.step(machine, pair.1, input))
      way = Way { from: done, input }
      if first.output != second.output { return @word_through(pairs, way) }
      if first.target != second.target or not @is_reached[first.target] {
        _ = pairs.get_or_insert((first.target, second.target), way)
      }
    }

    done += 1
  }

  prove every word: AnyWord { one.on(machine).agrees_on(other.on(machine), word.inputs) } by {
    no_word_parts_them(self, pairs, machine, one, other, word.inputs)
  }

  none
}

// Goes back through the pairs to a site, and then across the common ground to the start.
fn CommonGround.word_through(self, pairs: Pairs, last: Way) -> Word {
  var word: Word = [last.input], at = last.from
  while pairs.value_at(at) is some(way) {
    word.push(way.input)
    at = way.from
  }

  var state = pairs.key_at(at).0
  while state != start_state {
    word.push(@ways[state].input)
    state = @ways[state].from
  }

  word.reversed()
}

// Whether it has the start, and only the sites lead out of it.
spec fn CommonGround.is_in(self, machine: Machine) -> Bool {
  @is_reached.size == machine.size()
    and @is_reached[start_state]
    and every state in 0..machine.size() {
      if @is_reached[state] {
        has_next(machine, @one, @other, @is_reached, state, machine.input_count)
      }
    }
}

// Whether each of the first `count` inputs leads to a state that's reached, other than at the
// sites.
spec fn has_next(
  machine: Machine,
  one: Site,
  other: Site,
  is_reached: [Bool],
  state: Size,
  count: Size,
) -> Bool {
  every input in 0..count {
    one.is_at(state, input)
      or other.is_at(state, input)
      or is_reached.get(machine.transition(state, input).target) == true
  }
}

spec fn CommonGround.has_sites(self, pairs: Pairs) -> Bool {
  (@is_reached.get(@one.state) != true or pairs.has((@one.state, @one.state)))
    and (@is_reached.get(@other.state) != true or pairs.has((@other.state, @other.state)))
}

spec fn CommonGround.accounts_for(self, pairs: Pairs, a: Size, b: Size) -> Bool {
  pairs.has((a, b)) or (a == b and @is_reached.get(a) == true)
}

// Whether each of the first `count` inputs gets the same output from a pair, and leads nowhere new.
spec fn CommonGround.keeps_in_step(
  self,
  pairs: Pairs,
  one: Machine,
  other: Machine,
  pair: (Size, Size),
  count: Size,
) -> Bool {
  every input in 0..count {
    (first, second) = (one.transition(pair.0, input), other.transition(pair.1, input))
    first.output == second.output and @accounts_for(pairs, first.target, second.target)
  }
}

proof fn no_word_parts_them(
  ground: CommonGround,
  pairs: Pairs,
  machine: Machine,
  one: Change,
  other: Change,
  word: [Size],
) {
  spec first = one.on(machine)
  spec second = other.on(machine)

  require one.is_for(machine),
    other.is_for(machine),
    ground.one == one.site,
    ground.other == other.site
  require ground.is_in(machine), ground.has_sites(pairs)
  require every pair, _ in pairs {
    ground.keeps_in_step(pairs, first, second, pair, machine.input_count)
  }

  claim first.agrees_on(second, word)
  claim ground.accounts_for(
    pairs,
    first.state_after(start_state, word),
    second.state_after(start_state, word),
  )

  if word.size > 0 {
    no_word_parts_them(ground, pairs, machine, one, other, word[..word.size - 1])
  }
}
