# Notes

## Open questions about the spec
- **May a random input be forced?** The spec says that paired runs share every random input, so forcing one is refused. To ask "what if it hadn't rained?", write `rain = rain_luck < 0.3` and force `rain`.
- **May a distribution depend on a variable?** No, for the same reason: its value could then differ within a pair. An equation can scale an input, or turn it into a count with `poisson_at` or `binomial_at`.
- **What does "fit" mean for a measured number?** An observation is a condition, and a day fits if all of them are true. No tolerance is added, so a continuous quantity needs a range.
- **Is making a formula defined a way for a change to spread?** For now it is. If a rerun takes `drivers` from 0 to 4 and so enters a branch with `rain * (requests / drivers)`, a path through `drivers` is listed even on a dry day. Crediting only changes of value would instead lose the true path through `100 / drivers`.

## Rules that must always hold
1. Both runs of a day get the same value for each random input, even when they take different branches.
2. Forcing a variable never changes anything that isn't downstream of it.
3. In a rerun the forced variable has its new value, and every other equation still holds.
4. An estimate uses all the sampled days that fit the observations, and no others. If none fits, there's no estimate.
5. A path is listed only if the change really traveled all of it on one day.
6. The same model, question and seed always give the same answer.
7. Each day is a fresh draw, however many are sampled.

## Other rules
- A random input's value depends only on the seed, the day's number, and its own name and distribution. Adding or moving other lines doesn't change it, but renaming it does. Two names with the same 64-bit hash have the same luck, which in practice takes a pair that was crafted for it.
- A result that isn't a finite number, such as `1 / 0`, is undefined. That's harmless in a branch that isn't taken, on the side of an `and` or `or` that isn't needed, or on a day for which some observation is false. Anywhere else it stops the command with exit code 2, since skipping the day would bias the estimate.
- A condition can only be forced to a condition, so write `false` and not `0`.
- Numbers are 64-bit floats and are compared exactly, so a difference that comes only from rounding counts as a change.
- `round` takes a half away from zero, so `round(-2.5)` is -3.
- If working out a mean or its error overflows a float, as it can for values above 1e300, the command stops with exit code 2.
- A change never passes through a branch that the rerun didn't take. It passes through any other operand if taking it back would alter that operator's result in the rerun. If none of those matters alone, as when both sides of an `or` became true, it passes through all of them that changed, except a third that isn't enough by itself when each of the other two is.
- A rerun can use a part of a formula that was undefined on the actual day, such as a guarded `requests / drivers` with no drivers. The change passes through whatever made it defined, here `drivers`. For everything else, the part is compared with a stand-in, here the old `requests` over the new `drivers`.
- If there are more paths than `--paths`, the commonest are listed, and the report says that there are more. The search tries at most 200 paths beyond those that it lists. If that leaves it unsure, the report says that some of the others may be commoner.
- With fewer than 30 survivors the report has a warning, and with one it has no standard error.
- Poisson and binomial counts with a variance above 10,000 come from a series, which on rare draws is off by one.
- An `if` in the middle of a formula takes all that follows as its `else`, so `2 * if c then 1 else 2 + 3` is 2 or 10.
- A line ends with LF, CR LF or a lone CR.
- A formula can nest 1,000 levels deep, where each `else if` is a level.
