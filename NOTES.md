# Notes

## Rules that must always hold
1. An implementation that behaves like my model passes every test.
2. One that behaves differently fails at least one test, if it has no more states than the minimised model plus my allowance. If I handed over tests that it had passed, it fails one of those that remain.
3. The minimised model behaves just like the one that I wrote, and no two of its states behave alike.
4. I get a complete suite within my size limit, or a refusal. I never get part of a suite, and a suite that fits is never refused.
5. If I hand over passed tests, I get the usual suite's tests in the same order, and my limit counts just those that remain. A test is left out only if a passed test begins with inputs and expected outputs that equal its own. The order of my passed tests, and any repeats among them, make no difference.
6. My results pass only if they are exactly the expected ones. Otherwise I'm told the first place where they differ. An explanation says "passed" just when there's no such mismatch.
7. I'm never told "unrepeatable" for a deterministic implementation that's reset.
8. An explanation's suspects are exactly the one-transition changes that give all my outputs.
9. Any two suspects that behave differently give different outputs on some follow-up test.

## Other rules
- The same model, inputs and allowance always give the same suite, in the same order. So results can be brought back to a suite that's generated again.
- `max_states` counts the reachable states before any are merged.
- A model with no inputs has an empty suite.
- A NaN can be the start or an input, and the suite is right for it. But it equals nothing, so `run` doesn't find that input, and it counts each time that it's listed. In a suite that's explained, it stands for the model's NaN input, if there's just one.
- If the results stop early, a wrong output among them is reported ahead of the tests that have no result.
- A passed test with too few or too many expected outputs counts as far as it has both an input and an output. No passed test is refused, even if two contradict each other.
- The model wouldn't pass a test that has an input which it lacks, or too few or too many expected outputs. So explaining refuses those too.
- A test with no inputs is unfinished until it has its empty result, just as `first_mismatch` reports it.
- An explanation that isn't faulty has no follow-up tests.
- A message prints a lone input or output just as it would in a list. So a Char is quoted too, and a type that has its own `Shown` text prints as that.
- A report lists the first 20 symptoms and the first 20 suspects, and says how many more there are.
