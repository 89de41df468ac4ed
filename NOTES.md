# Notes

## Open questions
- Should a refusal keep to README.md's time even if the limit has room for the tests that need a very long run of inputs? For now, working those out takes time that grows with the square of the states, as the owner accepted for a model with one input. A 24-hour timer that shows when it's idle, and that a press cancels once it's running, is refused in about a second at 50 million steps, but takes over two minutes, and 1.2 GB, at 60 million.

## Rules that must always hold
1. An implementation that behaves like my model passes every test.
2. One that behaves differently fails at least one test, if it has no more states than the minimised model plus my allowance. If I handed over tests that it had passed, it fails one of those that remain.
3. The minimised model behaves just like the one that I wrote, and no two of its states behave alike.
4. I get a complete suite within my size limit, or a refusal. I never get part of a suite, and a suite that fits is never refused. If I hand over passed tests, only those are left out, and the limit counts just the rest.
5. My results pass only if they are exactly the expected ones. Otherwise I'm told the first place where they differ.
6. An explanation's suspects are exactly the one-transition changes that give all my outputs.
7. I'm told "passed" just when there's no mismatch, and never "unrepeatable" for a deterministic implementation that's reset.
8. Any two suspects that behave differently give different outputs on some follow-up test.
9. When I hand over passed tests, every test that I get is one of the usual suite's, in the same order.
10. The order of my passed tests, and any repeats among them, make no difference.
11. A test is left out only if a passed test begins with inputs and expected outputs that equal its own.

## Other rules
- The same model, inputs and allowance always give the same suite, in the same order. So results can be brought back to a suite that's generated again.
- An input that's listed twice counts once, and so do 0.0 and -0.0, in passed tests too.
- A NaN can be the start or an input, and the suite is right for it. But it equals nothing, so `run` doesn't find that input, and it counts each time that it's listed.
- A model with no inputs has an empty suite.
- `max_states` counts the reachable states before any are merged.
- If the results stop early, a wrong output among them is reported ahead of the tests that have no result.
- The model wouldn't pass a test that has an input which it lacks, or too few or too many expected outputs. So explaining refuses those too.
- A test with no inputs is unfinished until it has its empty result, just as `first_mismatch` reports it.
- In an explanation, all outputs that don't equal themselves, such as NaNs, count as one output, even (7, NaN) and (8, NaN). Otherwise an implementation that always gave a NaN would be unrepeatable.
- In a suite that's explained, an input that doesn't equal itself stands for the model's one such input. If the model has several, there's no telling which is meant, so that test is refused.
- A message prints a lone input or output just as it would in a list. So a Char is quoted too, and a type that has its own `Shown` text prints as that.
- A report lists the first 20 symptoms and the first 20 suspects, and says how many more there are.
- An explanation that isn't faulty has no follow-up tests.
- A passed test only counts as far as it expects what the model now gives. So a test whose outputs were changed by a correction comes back, though its inputs have been run before.
- A passed test with too few or too many expected outputs counts as far as it has both an input and an output. No passed test is refused, even if two contradict each other.
- A passed test counts only as far as the step before its first input that doesn't equal itself. So tests with such an input always come back.
