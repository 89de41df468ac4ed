import ./identifiers { Prefix }
import ../machines/sample_machines { button, counter, minimal_machine }
import ../../tests/machines { Recipe }

// A trial refuses just the identifiers that `are_too_many`.
fn identify_within(
  machine: Machine,
  share: Size,
  first_trial: Size,
  are_too_many: pure fn(Identifiers) -> Bool,
) -> Identifiers fails Full {
  identify_or_refuse(
    machine,
    Share { tree: WordTree.new(share) },
    TrialSchedule { due_after: first_trial },
    so_far => if are_too_many(so_far) { fail Full {} },
  )
}

fn fits_share(machine: Machine, share: Size) -> Bool {
  found = identify_within(machine, share, 0, _ => false) catch _ { return false }
  found == identify(machine, (_, _) => {})
}

test "W is refused just when it takes more than its share" {
  expect fits_share(counter(4), 3) and fits_share(counter(1), 0) and fits_share(button(70), 2415)
  expect identify_within(counter(4), 2, 0, _ => false) fails Full {}
  expect identify_within(button(70), 2414, 0, _ => false) fails Full {}
}

test "a small machine's W is short" (recipe: Recipe) {
  expect fits_share(minimal_machine(recipe), 1000)
}

test "there's no trial until W's tree passes the size for the first" {
  // The first word makes a tree of 70 nodes, and each of the other 68 adds one.
  expect identify_within(button(70), 10_000, 136, so_far => so_far.words.size == 68) fails Full {}
  expect identify_within(button(70), 10_000, 137, _ => true) == identify(button(70), (_, _) => {})
}

test "a trial can come partway through the first word" {
  needs_ten = Prefix { word: 0, size: 10 }
  expect identify_within(
    counter(70),
    10_000,
    10,
    so_far => so_far.by_state[0] == [needs_ten],
  ) fails Full {}
}
