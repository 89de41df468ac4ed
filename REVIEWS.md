# Reviews

## 2027-01-06
I added the package to an empty program, and ran the README's example. I tried optional, Text, List, Deque, Map and float types, a type with its own `equals`, and NaNs and both zeros in each position. I timed locks, timers, clocks, grids, shift registers and scrambled machines at several sizes, with up to 65,536 inputs. I read the claims and the guards, and ran `stet test --for 5m`. I found no panic, and no wrong suite but for the first gap below.

### Bugs, now fixed
1. **A refusal takes minutes.** The limit is there so that a model which is too large is turned away, and that should cost no more than filling the limit. A combination lock with a code of 250 bits is refused in 4 s at `max_steps: 10_000_000`, but one of 4,096 bits took 165 s. A table that moves on a 300 by 300 grid, with a sensor in one corner, had no answer after 400 s at 100 million steps.
2. **A suite that fits takes time that grows with the cube of the states.** README.md says the square. The model is a button with the inputs `tick` and `release`, where `release` says whether it was held for n ticks, and starts again. Its suite has 3n² steps. That took 1.2 s for n = 500 and 12 s for n = 1,000, and n = 3,000 was still at work after 290 s, when it reached a limit of 20 million steps. Other suites of that size take a second or two.
3. **README.md says that a NaN fails with `NotEqualToItself`, and some don't.** `explore_by_equality` accepts one as the start, or among the inputs. The suites were right, but `run([nan])` is none, and a NaN that's listed twice counts twice.

### Gaps in the claims, now closed
- No claim said when `explore_by_equality` fails with `NotEqualToItself`, so refusing every model would have passed. It's now proved that a model of Ints is never refused for that.
- The claim that no suite is wrongly refused takes each state's word from the code. That those are the shortest is now tested, but not proved.

### Named gaps, for the owner to decide
The owner has since settled these as the package behaves, and README.md gives the limits.
- **States that are `==` but act differently get a wrong suite, with no warning.** A Map is the likeliest case, and README.md now names it. Model a cache of two keys as a Map that drops its oldest entry, with the inputs 1, 2 and 3 and one extra state. The model's own step function then fails: `test 16, after [2, 1, 3, 2]: expected true, but got false`.
- **Inputs that are `==` count as one.** Given `[0.0, -0.0]`, no test sends -0.0, so a fault that only it shows is missed.
- **A model with one input takes time that grows with the square of its states,** though its suite is one short test. A clock of 32,768 ticks took 32 s, and one of 86,400 had no answer after 400 s.
- **The limit bounds memory only loosely.** Refusing a lock at 10 million steps takes up to 450 MB, so a limit of a billion can use up memory before it's reached.

## 2027-01-06, after explaining and skipping were added
I called the package from a program of my own. On 20,000 drawn corrections to a model, with inputs added, dropped and reordered, and passed tests shuffled, repeated, cut short or lengthened, I compared what remains with a plain filter, at the exact limit and one less. Then I explained each run, followed it up and explained it again. I tried optional, Text, List and float types, NaNs, both zeros and the largest limits, and proved that caller. I timed timers, clocks, shift registers, 4,096 Sets and 65,536 floats. I found no panic, and no wrong answer but for the gaps below.

### Bugs, now fixed
1. **A refusal takes a minute and a half, and 6 GB.** The model is a 24-hour countdown timer, whose state is the seconds left, from 0. Input 0 is a tick, which returns `(max(left - 1, 0), left == 1)`. Input 1 adds five minutes, and returns `(min(left + 300, 86_400), false)`. `suite(extra_states: 0, max_steps: 30_000_000)` should be refused within about 6 s and 1.5 GB, by README.md's figures, which a user relies on to choose a limit that their memory can hold. It was refused after 85 s, with a peak of 6.0 GB. At a limit of 25 million, it's refused in 0.07 s and 31 MB.
2. **A follow-up with no tests takes minutes.** The model is a clock of n ticks with one input, which starts at 0 and returns `((state + 1) % n, Int(state == n - 1))`. The implementation differs only in that state 600 goes to 200, so it never fires. Explain its results for the suite with no extra states, and call `follow_up(max_steps: 10_000_000)`. The suspects all behave alike, so the answer is rightly empty. It should take seconds, as explaining does, since the one cost that README.md gives for a follow-up is running its tests on each suspect. It took 7 s for n = 1,800, 93 s for 3,600 and 259 s for 5,000. Explaining those took 1, 5 and 9 s.

### Named gaps, for the owner to decide
The owner has since ruled that a passed test counts only up to its first NaN input, and settled the rest as the package behaves.
- **Skipping can leave out tests that never ran, with no warning.** Take the inputs `[speed(NaN), stop]`, the start `false` and the step `(command is not :stop, state)`, and pass its suite. Replace `speed(NaN)` by `heat(NaN)`. All three of the new tests use `heat`, yet none remains, so any fault in it is missed. Replacing `speed(0.0)` by `speed(-0.0)` leaves none either.
- **Skipping is slow for very many unhashable inputs, if the passed tests are out of order.** The ticket asks for seconds, in any order, for any model that can be explored. README.md promises that only up to some thousands of inputs. Take the floats 0 to 65,535 as inputs, and 8 states in a ring, where only the last input moves on and the output is the state. It's explored in 2 s. Skipping its whole suite of 2.9 million steps took 2 s in order, 14 s backwards and 43 s shuffled.

## 2027-01-06, a second look at explaining and skipping
The last review timed whole suites, so I tried runs that stop at the first failure, suites cut down to one failing test, and single tests of a million drawn inputs. I explained and followed up drawn faults in 16 kinds of model, among them queues, stacks, grids, lifts, timers and a vending machine. I saved passed tests as JSON, and skipped them after reading them back. I tried u8, i128, Decimal, Duration, Frozen, array, recursive and nested optional types, empty records, odd text and a model with no inputs. `stet release` passed on a copy. I found no panic, and no wrong answer but for the gaps below. Up to four timings ran at once, on four cores. The code hasn't changed since the last review, so its two bugs stand.

### Bugs, now fixed
1. **A follow-up of 20 short tests takes nine minutes.** The model is a queue of up to n bits, whose state is a List that starts empty. Inputs 0 and 1 add that bit and give 3, or give 2 if it's full. Input 2 removes the oldest bit and gives it, or gives 2 if it's empty. The suite is one test, which fills the queue with 0, 1, 0, 1 and so on, and then removes a bit. Its last output comes back as 1, and not 0. Explain that, and call `follow_up(max_steps: 1_000_000)`. It should take seconds at most. The one cost that README.md gives is running each test on each suspect, and by its figures that's under a second for each of these. Explaining took under 0.03 s.

   | n | Suspects | Follow-up | Time |
   |-|-|-|-|
   | 12 | 16,375 | 18 tests, 249 steps | 25 s |
   | 13 | 32,758 | 19 tests, 282 steps | 124 s |
   | 14 | 65,526 | 20 tests, 319 steps | 564 s |

### Named gaps, for the owner to decide
The owner has since settled these as the package behaves, and README.md gives the limits.
- **A flaky rig can be reported as one wrong transition.** NOTES.md counts all outputs that don't equal themselves as one, and that includes those which plainly differ in another part. Take a model of one state, whose input 0 gives `(0, 1.0)`. Run its test twice, and get `(7, NaN)` and then `(8, NaN)`. The verdict is faulty, and the report says that both tests gave `(7, NaN)`, and names a suspect that gives it. With 0.0 for each NaN, it's unrepeatable. The ticket accepts the rules for NaNs, but this may be more than was meant.
- **Stopping at the first failure can make a follow-up very slow.** The model is a timer of n ticks, whose state is twice its count, plus 1 if it's paused, from 0. Input 0 gives `((state + 2) % (2 * n), Int(state + 2 == 2 * n))`, or `(state, 0)` if it's paused. Input 1 gives `(state ^ 1, 0)`, and input 2 gives `(0, 0)`. For n = 300, let input 0 take state 420 to 423. The first test for no extra states fails, and explaining just that result leaves 135,751 suspects. Their follow-up of 90,907 steps took 82 s. For n = 600, with 840 going to 843, there was no answer after 400 s, and a refusal at `max_steps: 10_000` took 40 s. README.md names this cost, but its example has only 1,000 suspects.
- **One long test can take minutes to explain, on a small model.** The states are 0 to 99, from 0. Each input i below 100 gives `(i, 0)`, and each from 100 to 199 gives `(state, Int(state == i - 100))`. The implementation differs only in that input 159 takes state 56 to 0. Explaining one test of a million drawn inputs had no answer after 400 s. Such tests took 34 to 116 s for a vending machine of 301 states. The ticket accepts README.md's limit on long, varied runs, but a reader could take it to need thousands of states.

### Noticed, and now fixed
- A Text output is printed without quotes or escapes, though Texts in a list are quoted. So a rig that leaves a space on its answer gets a message that reads `expected OK, but got OK`, and a carriage return goes into the report as it is.
