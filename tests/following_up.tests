import conformance { FollowUpTooLarge, Suite }
import ./machines { behave_alike }
import ./trials { Plan, Trial }

// Few tests, and one fault, so that there are often many suspects.
fn Plan.vague_trial(self) -> Trial {
  Plan { ..self, implementation: :one_fault, selection: :filtered, rig: :stops_early }.trial()
}

test "suspects give the same outputs on the follow-up just when they behave alike" (plan: Plan) {
  trial = each(plan.trial(), plan.vague_trial())
  :faulty(diagnosis) = trial.explain() else return
  tests = trial.explain().follow_up(max_steps: 1_000_000).tests
  machines = diagnosis.suspects.map(suspect => trial.machine_of(suspect))
  answers = machines.map(machine => tests.map(case => machine.run(case.inputs)))
  for one in 0..machines.size {
    for other in 0..one {
      expect (answers[one] == answers[other]) == behave_alike(machines[one], 0, machines[other], 0)
    }
  }

  // So there are fewer tests than suspects, and none if they all behave alike.
  expect tests.size < max(Set.of(answers).size, 1)
  expect tests.all(case => case.expected == trial.written.run(case.inputs))
}

test "the follow-up is the same if it just fits, and refused otherwise" (plan: Plan) {
  trial = plan.vague_trial()
  more = trial.explain().follow_up(max_steps: 1_000_000)
  expect trial.explain().follow_up(more.step_count()) == more
  for max_steps in 0..more.step_count() {
    expect trial.explain().follow_up(max_steps) fails refusal
      and refusal == FollowUpTooLarge { max_steps }
  }
}

test "once the follow-up is joined on, the suspects all behave like the implementation" (
  plan: Plan,
) {
  trial = Plan { ..plan, implementation: :one_fault, rig: :reliable }.trial()
  more = trial.explain().follow_up(max_steps: 1_000_000)
  joined = Trial {
    ..trial,
    suite: Suite { tests: trial.suite.tests + more.tests },
    results: trial.results + more.tests.map(case => trial.implementation.run(case.inputs)),
  }

  :faulty(diagnosis) = joined.explain() else return
  expect not diagnosis.suspects.is_empty()
  for suspect in diagnosis.suspects {
    expect behave_alike(trial.machine_of(suspect), 0, trial.implementation, 0)
  }
}
