# Notes

## Open questions
- The spec doesn't say what the size limit counts. Here it counts steps: the inputs of all the tests added up. A limit on the number of tests wouldn't bound the work, since a model with one input has one test, of any length.
- The spec doesn't say what happens when a model's states never run out. Exploring takes an optional limit on states, and has none unless the caller gives one.
- The spec doesn't say what happens when a step function tells apart two states or inputs that are `==`, as a cache does that drops a Map's oldest entry. Only the first is explored, so a correct implementation may then fail its suite, with no warning, and the rules below take it that equal values act alike. Should the package look for this? It could check each suite against `step`, and refuse one that differs. But `suite` would then need the step function, and would call it for every step of every test.
- The spec doesn't say how long generating may take. A model with one input takes time that grows with the square of its states, though its suite is one short test, so a clock of 86,400 ticks takes many minutes. Is that worth a second way to tell states apart, just for such models?
- The spec gives no limit on memory. `max_steps` bounds it only loosely, so a limit of a billion can use up memory before it refuses. Should there be a separate limit?
- The spec doesn't say whose suite has to fit. Here it's the one for the distinguishing sequences that this package chooses, and not the smallest that any choice would give.

## Rules that must always hold
1. An implementation that behaves like my model passes every test.
2. One that behaves differently fails at least one test, if it has no more states than the minimised model plus my allowance.
3. The minimised model behaves just like the one that I wrote, and no two of its states behave alike.
4. I get a complete suite within my size limit, or a refusal. I never get part of a suite, and a suite that fits is never refused.
5. My results pass only if they are exactly the expected ones. Otherwise I'm told the first place where they differ.

## Other rules
- The same model, inputs and allowance always give the same suite, in the same order. So results can be brought back to a suite that's generated again.
- An input that's listed twice counts once, and so do 0.0 and -0.0.
- A NaN can be the start or an input, and the suite is right for it. But it equals nothing, so `run` doesn't find that input, and it counts each time that it's listed.
- A model with no inputs has an empty suite.
- `max_states` counts the reachable states before any are merged.
- If the results stop early, a wrong output among them is reported ahead of the tests that have no result.
