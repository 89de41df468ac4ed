// Names a model's states by their routes.

import ../machines/machine { Machine, Word, start_state }
import ../machines/proofs/stepping { are_below, picked }
import ../machines/routes { Routes }

// The shortest inputs that reach a state from the start, and among those the first in the order
// that the inputs were listed.
//
// They're only written out on request. A deep model can have millions of suspects, and a list for
// each would use up memory.
pub type Route<Input: Owned> { names: Frozen<StateNames<Input>>, state: Size }

internal type StateNames<Input: Owned> { routes: Routes, inputs: List<Input> }

// Whether each of a machine's states has a word that leads to it, with these inputs.
internal spec fn StateNames.are_for(self, machine: Machine, inputs: [Input]) -> Bool {
  identical(@inputs[..], inputs)
    and @routes.words.size == machine.size()
    and every state, word in @routes.words { machine.state_after(start_state, word) == state }
}

internal spec fn Route.is_in(self, machine: Machine, inputs: [Input]) -> Bool {
  @names.are_for(machine, inputs)
}

internal spec fn Route.state_number(self) -> Size { @state }

internal spec fn Route.spelling(self) -> Word { @names.routes.words.get(@state) else [] }

internal fn StateNames.of(machine: Machine, take inputs: List<Input>) -> Frozen<StateNames<Input>> {
  claim result.are_for(machine, old inputs)

  // Exploring and minimising both keep this order, so what's sorted by state is sorted by route.
  routes = Routes.of(machine)
  if any at, step in routes.last_steps { step.state != at } {
    panic("states are numbered in the order of their routes")
  }

  Frozen.of(StateNames { routes, inputs })
}

internal fn Route.to(state: Size, take names: Frozen<StateNames<Input>>) -> Route<Input> {
  Route { names, state }
}

pub fn Route.inputs<Input: Owned + Copy>(self) -> List<Input> {
  claim are_below(@spelling(), @names.inputs.size)
    and identical(result[..], picked(@names.inputs, @spelling()))

  @word().map(input => @names.inputs[input])
}

fn Route.word(self) -> Word { @names.routes.word(@state) }

pub Route<Input: Owned + Equal> is Equal {
  fn equals(self, other: Route<Input>) -> Bool {
    (one, another) = (@word(), other.word())
    one.size == another.size
      and every at, input in one { @names.inputs[input] == other.names.inputs[another[at]] }
  }
}

pub Route<Input: Owned + Copy + Shown> is Shown {
  fn text(self) -> Text { "{@inputs()}" }
}
