# Reviews

## 2027-01-08, of commit 63705cb
No model made it panic, and no estimate was wrong beyond rounding. There's one bug of speed, and four small ones.

### What I tried
- 3,000 made-up models with scenarios and `--percent`, against a separate evaluator. All 33,275 rows had the right means, errors, percentages and counts. With the two columns cut out, each report was the same as without the option.
- 10,000 damaged or cut-off models, some with damaged options. Each ended with 0, 1 or 2.
- By hand: the limits of each option, zeros and overflow, precedence, deep nesting, odd line ends and names, paths through branches and guarded divisions, a full disk, a closed output, and a report piped back in as a model.
- Models of a day in 24 to 1,440 steps and up to 10 zones, for time and memory.

### Bugs, worst first
**1. A rare observation takes minutes where seconds would do.** This asks about the bonus on stormy days, in a model of 24 hours:

```sh
{
  printf 'random storm ~ bernoulli(0.01)\nbonus = 4\nqueue0 = 0\n'
  printf 'observe storm\nforce bonus = 0\nreport wait24\n'
  for h in $(seq 24); do
    echo "random u$h ~ uniform(0, 1)"
    echo "random v$h ~ uniform(0, 1)"
    echo "requests$h = poisson_at(u$h, 800 + 200 * storm)"
    echo "drivers$h = binomial_at(v$h, 400, 0.55 + 0.02 * bonus)"
    echo "queue$h = max(0, queue$((h - 1)) + requests$h - 4 * drivers$h)"
    echo "wait$h = 1 + queue$h / drivers$h"
  done
} > storm.model
tmp/main storm.model -n 2000000
```

- Right: about 4 s. Of a dropped day, the report needs only which observations it fit. The same program finds these 19,951 survivors in 0.08 s without the hourly lines. It studies 20,000 stormy days in 3.4 s, with `bernoulli(1)` and `-n 20000`.
- Seen: 229 s, with nothing printed meanwhile. Conditioning is what the command is for, and it tells users with no survivors to raise `--samples`.

**2. An effect of exactly 0 is shown with a sign.** Run this with `-n 10 --seed 3 --percent`:

```
random u ~ bernoulli(0.5)
x = 0
y = 5 + x * (2 * u - 1)
force x = 1
```

- Right: `0` for `y`'s difference and its `% change`. Five days go from 5 to 6 and five from 5 to 4, and no formula rounds anything.
- Seen: a difference of `+1.388e-17`, and a `% change` of `-4.441e-16`. The standard errors beside them show that they mean nothing.

**3. A lone CR doesn't end a comment in an option.** Give the model `x = 1`, `y = x`, `z = x` the option `--scenario $'a: y = 0 # note\r, z = 5'`.
- Right: both are forced, since NOTES.md says that a lone CR ends a line.
- Seen: only `y` is forced, with no warning. Few users will have such text.

**4. `tmp/main --help > /dev/full` exits with 101.** README.md promises 3 when the output can't be written, and a report does give 3.

**5. `--percent --percent` is accepted.** README.md says that only `--observe` and `--scenario` can be given more than once, so it should exit with 2. The report is right, so changing that sentence would do as well.

### For the owner to decide
These follow NOTES.md or README.md, but could hurt a user.
- **Rounding can look like a real effect.** With `random u ~ uniform(50, 100)`, `bonus = 4`, `rides = u + 10 * bonus`, `revenue = 12.3 * rides`, `fare = revenue / rides`, `surge = fare > 12.3` and `force bonus = 0`, the fare is 12.3 on paper in every run. The report has it change on 22,414 days, gives `surge` an effect of +0.007 with an error of 0.0011, and lists two paths. Should such tiny changes get a warning?
- **A path can be listed for a variable that cancels out.** With `x = 1`, `a = x`, `b = 2 * x`, `y = a + b - a` and `force x = 2`, the report lists `x -> a -> y`, though `y` doesn't depend on `a`. Written as `y = a - a + b`, it doesn't.
- **One day at 0 removes a percentage, and the report doesn't say why.** With `random u ~ uniform(0, 1)`, `x = 1`, `y = poisson_at(u, 12 * x)` and `force x = 2`, `y` changes by +106% at the default size. With `-n 1000000` it's `n/a`, because of 5 days. So more samples can take an answer away. This bears on the first open question in NOTES.md.
- **A percentage that never settles can look precise.** With `random u ~ normal(1, 1)`, `x = 0`, `y = u + x` and `force x = 1`, seed 1 gives +510.8% with an error of 25, and seed 2 gives +822.3% with an error of 149. The true mean is infinite, since `y` can start arbitrarily near 0. README.md warns of the mean, but the error misleads too, and the report is silent.
- **A steep logistic curve stops the study.** `1 / (1 + exp(-100 * (x - 10)))` at `x = 0` is called undefined, where a user expects 0.
- **Counts are slow even when every day survives.** A model of 24 hours in 10 zones, with a `poisson_at` and a `binomial_at` in each, took 25 s for 10,000 days. It hadn't finished the default 100,000 after 4 minutes.

## 2027-01-08, a second look, at commit 628403e
The code is the same as above, so I tried what that review left out. I found no panic and no estimate that breaks the rules. There's one more bug of speed, and five more things for the owner.

### What I tried
- 36,000 values of `poisson_at` and `binomial_at`, far into the tails, against 50-digit sums. They were exact, but for misses of one or two with over 10^14 trials, and two misses of one with luck within 1e-11 of 1.
- 162 chances, each on 2 million days with four seeds. They cover every distribution, and pairs of inputs with names as alike as `ab` and `ba`. All were within sampling noise.
- 1,500 made-up networks whose links are switched by known coins, each with six values of `--paths`. The paths, their counts and order, and "There are more" all matched a full listing. None of these made the search give up.
- 20,000 made-up formulas with guards and undefined parts, of which 13,824 gave a report. An outcome had a path just when it changed, and only through variables that changed.
- By hand: a model read through a link or a pipe, a folder, closed input and output, a full disk for errors, control characters, names in other scripts, trailing commas, cycles, and the largest `--seed`, `--pairs` and `--paths`.
- Time and memory, with up to 576 outcomes in a day with feedback, 2.4 million pairs, and one scenario for each zone of a city.

### Bugs
**6. One scenario for each zone takes minutes where seconds would do.** This asks which of 100 zones should get the bonus:

```sh
{
  for z in $(seq 100); do
    echo "random shock$z ~ normal(0, 1)"
    echo "bonus$z = 0"
    echo "demand$z = 900 * exp(0.15 * shock$z)"
    echo "drivers$z = 220 + 8 * bonus$z"
    echo "price$z = 12 * max(1, demand$z / (3.6 * drivers$z))"
    echo "requests$z = demand$z * (12 / price$z) ^ 0.4"
    echo "wait$z = 1 + 0.3 * (requests$z / drivers$z) ^ 2"
    echo "scenario zone$z: bonus$z = 4"
  done
  echo "wait = ($(seq -s ' + ' -f 'wait%g' 100)) / 100"
  echo 'report wait'
} > zones.model
tmp/main zones.model
```

- Right: well under a minute. Each scenario changes only 6 of the 701 variables. One scenario that forces all 100 bonuses reruns every zone too, and takes 14 s. The 100 scenarios add only the city's mean for each, and leaving that mean out saves just a sixth of their time.
- Seen: about 200 s, in a release build too, with nothing printed meanwhile. It's 13 s for 25 zones and 44 s for 50, so twice the zones take about four times as long. Every day survives and there are no counts, so this isn't either of the slow cases above.

### For the owner to decide
These follow NOTES.md or README.md, or neither speaks of them. Each gives a misleading answer with exit code 0 and no warning.
- **Rounding can drop most of the days that fit.** Take `rain` and `game` from `bernoulli(0.5)`, `holiday` from `bernoulli(0.1)`, `surge = 1 + 0.1 * rain + 0.1 * game + 0.2 * holiday`, `bonus = 4`, `wait = 8 - bonus * rain` and `force bonus = 0`. With `observe surge == 1.2`, 2,434 days survive, and the effect on `wait` is 0 with an error of 0. On paper 25,106 days fit, and it's +3.612, as `1.19 < surge < 1.21` shows. Every rainy game day is lost, since its surge is a hair above 1.2, and `1.1 < surge <= 1.2` loses them too. NOTES.md asks for a range only for a continuous quantity. Should near misses get a warning?
- **A price cap that's never reached changes the answer.** Run examples/bonus.model with `--scenario 'none: bonus = 0' --scenario 'cap: bonus = 0, price = min(price, 1000)'`. Prices are about 13, yet the cap adds 0.2732 minutes. It reads the price as it happened, so it also stops the price from responding to the lost bonus. Should a scenario warn when a forced formula reads something that its other forces would change?
- **A sum of `if`s loses terms.** `bonus = if rain then 2 else 0`, continued on the next line by `+ if weekend then 1 else 0`, is 2 on a rainy weekend and not 3. With `observe rain`, forcing `weekend` has an effect of 0. Only NOTES.md says that an `else` takes all that follows. Should this need parentheses?
- **Luck in the wrong place is accepted.** With `random u ~ uniform(0, 1)`, `bonus = 4` and `force bonus = 0`, `drivers = binomial_at(u, 400, 0.55 + 0.02 * bonus)` falls by 32. With the first and last arguments swapped, it falls by 1.619, with an error of 0.0018. README.md says that the luck is a `uniform(0, 1)` input, but a first argument that isn't one, and that the force changes, is allowed.
- **A difference can be rounded by far more than its error.** With `random u ~ uniform(0, 10)`, `x = 0`, `y = x * (995.49 + u)` and `force x = 1`, the true effect is 1000.49. It's shown as `+1000` with an error of `0.0091`, so an interval made from those two misses by over 50 errors. Neither README.md nor NOTES.md says that means are rounded to four digits.
