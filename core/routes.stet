// Finds a shortest word for each state of a machine.

import ./covering { is_tree }
import ./machine { Machine, Word, one_more_input, start_state }

// The way to a state is an earlier route, and then one more input. The first is the empty word.
pub data Route { state: Size, parent: Size, input: Size }

pub type Routes {
  pub readonly list: List<Route>,
  // Each route's word, for the claims.
  pub readonly words: ProofOnly<List<Word>>,
}
  claim spell_out(@list, @words) and is_tree(@words)

spec fn spell_out(routes: [Route], words: [Word]) -> Bool {
  0 < routes.size == words.size and words[0].size == 0 and every at in 1..routes.size {
    routes[at].parent < at and words[at] == words[routes[at].parent] + [routes[at].input]
  }
}

// Whether each word leads to its route's state, and no two lead to the same one.
pub spec fn lead_apart(machine: Machine, routes: [Route], words: [Word]) -> Bool {
  routes.size == words.size and every at, route in routes {
    route.state == machine.state_after(start_state, words[at])
      and every other in 0..at { routes[other].state != route.state }
  }
}

pub fn Routes.of(machine: Machine) -> Routes {
  claim result.list.size == machine.size() and lead_apart(machine, result.list, result.words)

  var routes: List<Route> = [Route { state: start_state, parent: 0, input: 0 }]
  var reached = Set<Size>.of([start_state]), parent: Size = 0
  spec var words: List<Word> = [[]]
  while parent < routes.size {
    invariant spell_out(routes, words) and is_tree(words) and lead_apart(machine, routes, words)
    invariant every route in routes { reached.has(route.state) }

    for input in 0..machine.input_count {
      invariant spell_out(routes, words) and is_tree(words) and lead_apart(machine, routes, words)
      invariant parent < routes.size and every route in routes { reached.has(route.state) }

      target = machine.rows[routes[parent].state][input].target
      if reached.add(target) {
        proof one_more_input(machine, words[parent], input)
        routes.push(Route { state: target, parent, input })
        spec words = words + [words[parent] + [input]]
      }
    }

    parent += 1
  }

  if routes.size != machine.size() { panic("every state of an explored machine can be reached") }
  Routes { list: routes, words: proof_only(words) }
}

// Spells out the route at this position.
pub fn Routes.word(self, position: Size) -> Word {
  require position < @list.size

  claim result == @words[position]

  var word = Word(), at = position
  while at > 0 {
    invariant at < @list.size and @words[position] == @words[at] + word.reversed()

    word.push(@list[at].input)
    at = @list[at].parent
  }

  word.reversed()
}
