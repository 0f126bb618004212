# Reviews

## 2027-01-08, of commit 63705cb
No model made it panic, and no estimate was wrong beyond rounding. There's one bug of speed, and four small ones.

### What I tried
- 3,000 made-up models with scenarios and `--percent`, against a separate evaluator. All 33,275 rows had the right means, errors, percentages and counts. With the two columns cut out, each report was the same as without the option.
- 10,000 damaged or cut-off models, some with damaged options. Each ended with 0, 1 or 2.
- By hand: the limits of each option, zeros and overflow, precedence, deep nesting, odd line ends and names, paths through branches and guarded divisions, a full disk, a closed output, and a report piped back in as a model.
- Models of a day in 24 to 1,440 steps and up to 10 zones, for time and memory.

### Bugs, worst first
**1. A rare observation takes minutes where seconds would do.** This asks about the bonus on stormy days, in a model of 24 hours:

```sh
{
  printf 'random storm ~ bernoulli(0.01)\nbonus = 4\nqueue0 = 0\n'
  printf 'observe storm\nforce bonus = 0\nreport wait24\n'
  for h in $(seq 24); do
    echo "random u$h ~ uniform(0, 1)"
    echo "random v$h ~ uniform(0, 1)"
    echo "requests$h = poisson_at(u$h, 800 + 200 * storm)"
    echo "drivers$h = binomial_at(v$h, 400, 0.55 + 0.02 * bonus)"
    echo "queue$h = max(0, queue$((h - 1)) + requests$h - 4 * drivers$h)"
    echo "wait$h = 1 + queue$h / drivers$h"
  done
} > storm.model
tmp/main storm.model -n 2000000
```

- Right: about 4 s. Of a dropped day, the report needs only which observations it fit. The same program finds these 19,951 survivors in 0.08 s without the hourly lines. It studies 20,000 stormy days in 3.4 s, with `bernoulli(1)` and `-n 20000`.
- Seen: 229 s, with nothing printed meanwhile. Conditioning is what the command is for, and it tells users with no survivors to raise `--samples`.

**2. An effect of exactly 0 is shown with a sign.** Run this with `-n 10 --seed 3 --percent`:

```
random u ~ bernoulli(0.5)
x = 0
y = 5 + x * (2 * u - 1)
force x = 1
```

- Right: `0` for `y`'s difference and its `% change`. Five days go from 5 to 6 and five from 5 to 4, and no formula rounds anything.
- Seen: a difference of `+1.388e-17`, and a `% change` of `-4.441e-16`. The standard errors beside them show that they mean nothing.

**3. A lone CR doesn't end a comment in an option.** Give the model `x = 1`, `y = x`, `z = x` the option `--scenario $'a: y = 0 # note\r, z = 5'`.
- Right: both are forced, since NOTES.md says that a lone CR ends a line.
- Seen: only `y` is forced, with no warning. Few users will have such text.

**4. `tmp/main --help > /dev/full` exits with 101.** README.md promises 3 when the output can't be written, and a report does give 3.

**5. `--percent --percent` is accepted.** README.md says that only `--observe` and `--scenario` can be given more than once, so it should exit with 2. The report is right, so changing that sentence would do as well.

### For the owner to decide
These follow NOTES.md or README.md, but could hurt a user.
- **Rounding can look like a real effect.** With `random u ~ uniform(50, 100)`, `bonus = 4`, `rides = u + 10 * bonus`, `revenue = 12.3 * rides`, `fare = revenue / rides`, `surge = fare > 12.3` and `force bonus = 0`, the fare is 12.3 on paper in every run. The report has it change on 22,414 days, gives `surge` an effect of +0.007 with an error of 0.0011, and lists two paths. Should such tiny changes get a warning?
- **A path can be listed for a variable that cancels out.** With `x = 1`, `a = x`, `b = 2 * x`, `y = a + b - a` and `force x = 2`, the report lists `x -> a -> y`, though `y` doesn't depend on `a`. Written as `y = a - a + b`, it doesn't.
- **One day at 0 removes a percentage, and the report doesn't say why.** With `random u ~ uniform(0, 1)`, `x = 1`, `y = poisson_at(u, 12 * x)` and `force x = 2`, `y` changes by +106% at the default size. With `-n 1000000` it's `n/a`, because of 5 days. So more samples can take an answer away. This bears on the first open question in NOTES.md.
- **A percentage that never settles can look precise.** With `random u ~ normal(1, 1)`, `x = 0`, `y = u + x` and `force x = 1`, seed 1 gives +510.8% with an error of 25, and seed 2 gives +822.3% with an error of 149. The true mean is infinite, since `y` can start arbitrarily near 0. README.md warns of the mean, but the error misleads too, and the report is silent.
- **A steep logistic curve stops the study.** `1 / (1 + exp(-100 * (x - 10)))` at `x = 0` is called undefined, where a user expects 0.
- **Counts are slow even when every day survives.** A model of 24 hours in 10 zones, with a `poisson_at` and a `binomial_at` in each, took 25 s for 10,000 days. It hadn't finished the default 100,000 after 4 minutes.
