# Notes

## Open questions about the spec
- **May a random input be forced?** The spec says that paired runs share every random input, so forcing one is refused. To ask "what if it hadn't rained?", write `rain = rain_luck < 0.3` and force `rain`.
- **May a distribution depend on a variable?** No, for the same reason: its value could then differ within a pair. An equation can scale an input, or turn it into a count with `poisson_at` or `binomial_at`.
- **What does "fit" mean for a measured number?** An observation is a condition, and a day fits if all of them are true. No tolerance is added, so a continuous quantity needs a range.

## Rules that must always hold
1. Both runs of a day get the same value for each random input, even when they take different branches.
2. Forcing a variable never changes anything that isn't downstream of it.
3. In a rerun the forced variable has its new value, and every other equation still holds.
4. An estimate uses all the sampled days that fit the observations, and no others. If none fits, there's no estimate.
5. A path is listed only if the change really traveled all of it on one day.
6. The same model, question and seed always give the same answer.
