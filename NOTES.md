# Notes

## Rules that must always hold
A `force` counts here as a scenario that forces one variable. Comments in the code cite these rules by number.

1. A day and all of its reruns get the same value for each random input, even when they take different branches.
2. A scenario changes nothing but what it forces and what's downstream of that.
3. In a rerun each forced variable has the value that its new formula had on the day as it happened, and every other equation still holds.
4. Every scenario's estimate uses all the sampled days that fit the observations, and no others. If none fits, there's no estimate. Each observation's own count takes in every sampled day that fits it, even one that another observation rules out.
5. A path is listed only if the change really traveled all of it on one day. No change travels into a forced variable.
6. The same model, question and seed always give the same answer.
7. Each day is a fresh draw, however many are sampled.
8. A scenario's own numbers never depend on which other scenarios are run, or on their order. Without `report` the scenarios share their outcomes, so another one can still add rows and paragraphs to its report.
9. `--percent` only adds its two columns. Every other number and word of the report is the same with it as without, and so is the exit code.
10. Two numbers are always exactly one of less, equal and greater, and all six comparisons agree on which.

## Other rules
These are the ones that neither SPEC.md nor README.md gives.

### Writing a model
- A line ends with LF, CR LF or a lone CR, in a model and in an option.
- A formula can nest 1,000 levels deep, where each `else if` is a level.
- A random input can't be forced, because of rule 1. To ask "what if it hadn't rained?", write `rain = rain_luck < 0.3` and force `rain`.
- A condition can only be forced to a condition, so write `false` and not `0`.
- A model can't have a second `force`, both `force` and scenarios, two scenarios with one name, or one that forces a variable twice. These, and a scenario named `actual`, are mistakes even if an option replaces those lines.

### Numbers and chance
- Numbers are 64-bit floats. Those from 2^52 up are all whole, so two of them are compared exactly.
- `round` takes a half away from zero, so `round(-2.5)` is -3.
- A random input's value depends only on the seed, the day's number, and its own name and distribution. Adding or moving other lines doesn't change it, but renaming it does. Two names with the same 64-bit hash have the same luck, which in practice takes a pair that was crafted for it.
- Poisson and binomial counts with a variance above 10,000 come from a series, which on rare draws is off by one.

### When a study stops
- A formula's result that isn't a finite number, such as `1 / 0`, is undefined. That's harmless in a branch that isn't taken, on the side of an `and` or `or` that isn't needed, on a day for which some observation is false, or in a rerun that replaces that equation. Anywhere else it stops the whole command with exit code 2, since skipping the day would bias the estimate. The message is about the earliest such day. If a forced value or a rerun is to blame, it names the first scenario that fails on that day.
- If working out a mean or its error overflows a float, as it can for values above 1e300, the command stops with exit code 2. That includes the gap between two scenarios. A percentage or its error that overflows is only shown as `n/a`.

### The tables
- With fewer than 30 survivors the report has a warning, and with one it has no standard error.
- A day's percentage is worked out by dividing first and then multiplying by 100, so a value that doubles is exactly +100, and one that drops to 0 is exactly -100.

### Paths
- A change never passes through a branch that the rerun didn't take. It passes through any other operand if taking it back would alter that operator's result in the rerun. If none of those matters alone, as when both sides of an `or` became true, it passes through all of them that changed, except a third that isn't enough by itself when each of the other two is.
- A rerun can use a part of a formula that was undefined on the actual day, such as a guarded `requests / drivers` with no drivers. The change passes through whatever made it defined, here `drivers`, even if the part is then multiplied by 0. That's each operand whose old value would leave it undefined, or all of its operands if those aren't enough. For everything else, the part is compared with a stand-in, here the old `requests` over the new `drivers`.
- Whether "the model has a path" goes by the equations as written, so that path may run through another forced variable.
- If there are more paths than `--paths`, the commonest are listed, and the report says that there are more. The search tries at most 200 paths beyond those that it lists. If that leaves it unsure, the report says that some of the others may be commoner.

### What a study costs
- A dropped day costs what its observations mention, directly or through other variables. That includes both sides of an `and`, and the observations after a false one, since each has its count.
- On each kept day a scenario costs what's downstream of its forces, which includes the rest of a long sum from the term that it changes.
