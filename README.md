# Rerunning the Day Differently

`rerun` is a command that answers "what would have happened?". It's for people, such as economists at a ride-hailing company, who want to know whether something had an effect or merely coincided with one.

You describe a day in equations, say what you observed, and force one variable to a new value. The command samples possible days, keeps those that fit your observations, and reruns each of them with the same chance events and the forced value. It then reports what changed, and the paths through which the change spread.

## A first example
Did a bonus for drivers shorten the riders' waits? This is the model in [examples/bonus.model](examples/bonus.model):

```
# Did the driver bonus shorten waits, or did it only coincide with light demand?

random rain           ~ bernoulli(0.3)
random demand_shock   ~ normal(0, 1)
random promotion_luck ~ uniform(0, 1)
random request_luck   ~ uniform(0, 1)
random driver_luck    ~ uniform(0, 1)
random traffic        ~ exponential(0.5)

# The company mostly offers its bonus on days that look quiet.
demand = 900 * exp(0.15 * demand_shock) + 300 * rain
bonus  = if promotion_luck < (if demand < 900 then 0.7 else 0.1) then 4 else 0

# Each of 400 drivers decides whether to work. Prices surge when they're scarce.
drivers  = binomial_at(driver_luck, 400, 0.55 + 0.02 * bonus - 0.05 * rain)
price    = 12 * max(1, demand / (3.6 * drivers))
requests = poisson_at(request_luck, demand * (12 / price) ^ 0.4)
wait     = 1 + 0.3 * (requests / drivers) ^ 2 + traffic

# It was dry, the bonus ran, and the average wait was about five minutes.
observe not rain
observe bonus > 0
observe 4.5 <= wait <= 5.5

force bonus = 0
report wait
```

Each `random` line names a chance event, and the equations say what follows from those. The `observe` lines describe the day that we saw, `force` takes its bonus away, and `report` names the outcome that we care about.

Build the command with `stet release -o out/rerun`, and then give it the model:

```
$ out/rerun examples/bonus.model
Sampled 100,000 days with seed 1, and 11,236 survived the observations.
  observation         days that fit
  not rain                   69,996
  bonus > 0                  31,192
  4.5 <= wait <= 5.5         17,083

Reran 11,236 days with bonus = 0.

Means, paired differences (rerun - actual), and days by how the rerun compares:
  variable  actual  rerun  difference  std error   lower   same  higher
  bonus          4      0          -4          0  11,236      0       0
  drivers    250.8  218.8      -32.03     0.0045  11,236      0       0
  price      12.07  13.01     +0.9379     0.0061       0  1,649   9,587
  requests   847.8  822.8      -24.94       0.16   9,536  1,700       0
  wait       4.949  5.764     +0.8144    0.00094       0      0  11,236

The first pairs:
  variable  day  actual  rerun  difference
  wait        1   4.892  5.654     +0.7623
  wait        5    5.23  6.074     +0.8447
  wait        8   5.042  5.805     +0.7626
  wait        9   4.509  5.292     +0.7829
  wait       53    5.36  6.217     +0.8575

Paths from bonus to wait, and the days on which the change traveled each:
  11,236  bonus -> drivers -> wait
   9,536  bonus -> drivers -> price -> requests -> wait

Not downstream of bonus, so the same in both runs:
  rain, demand_shock, promotion_luck, request_luck, driver_luck, traffic, demand
```

Of the 100,000 sampled days, 11,236 were like the one that we saw. On those days the wait averaged 4.949 minutes, and without the bonus it would have averaged 5.764. So the bonus saved about 0.8 minutes.

On every one of those days the change reached the wait through the number of drivers, and on 9,536 it also went on through prices and requests. A change can travel several paths on one day, so their counts overlap. The standard error measures only the noise of sampling, and not whether the model is right.

## How far to trust it
Stet's compiler proves these rules for every parsed model whose study ends without an error:
- A day and its reruns share the value of each random input, even when they take different branches.
- Forcing a variable changes nothing but that variable and what's downstream of it.
- The estimate uses exactly the sampled days that fit the observations. If no day fits, there's no estimate.

Much else is only tested. That includes reading the model, most of what each operator computes, the random draws, the accuracy of the means and their errors, and the printed report. The listed paths are partly proved and partly tested. [What's proved, and what's tested](#whats-proved-and-whats-tested) draws the line exactly.

## Asking other questions
Options ask other questions of the same model. `--observe` adds an observation, `--report` replaces the model's outcomes, and `--force` or `--scenario` replaces its force or scenarios. `--help` lists the rest.

```
out/rerun examples/bonus.model --force 'price = 1.2 * price' --report requests,wait
out/rerun examples/bonus.model --observe 'drivers < 250' --samples 200000 --seed 7
```

### Comparing scenarios
How much of the bonus's effect went through prices? Take the bonus away twice, and the second time hold each day's price where it was. Each scenario gets a report like the one above, and a table for each outcome then compares them with the first, day by day:

```
$ out/rerun examples/bonus.model --scenario 'none: bonus = 0' --scenario 'held: bonus = 0, price = price'
...
Scenarios compared on wait (each - none):
  scenario   mean  difference  std error   lower    same  higher
  actual    4.949     -0.8144    0.00094  11,236       0       0
  none      5.764           0          0       0  11,236       0
  held      6.037     +0.2732     0.0018       0   1,700   9,536
```

With the price held, losing the bonus adds 1.09 minutes (6.037 - 4.949). Left free, the price rises and puts some riders off, which takes back 0.27 of that. So the whole effect of 0.81 is +1.09 apart from prices, and -0.27 through them.

A model can have any number of scenarios in place of its `force`:

```
scenario none: bonus = 0
scenario held: bonus = 0, price = price
```

A scenario's equations are replaced together, and each forced value is worked out on the day as it happened, so `a = b, b = a` swaps two variables. For the same reason, `price = min(price, 1000)` isn't a cap on the rerun's price. It reads the price as it happened, so even below 1000 it holds the price there, as `price = price` does.

Scenarios are named like variables and may share a variable's name, but none can be called `actual`.

### Effects as percentages
With `--percent`, each table that has a `std error` gets two more columns, and the rest of the report stays the same. Without the bonus, waits would have been 16.5% longer, and prices 7.7% higher:

```
$ out/rerun examples/bonus.model --percent
...
  variable  actual  rerun  difference  std error  % change  % std error   lower   same  higher
  bonus          4      0          -4          0      -100            0  11,236      0       0
  drivers    250.8  218.8      -32.03     0.0045    -12.79       0.0057  11,236      0       0
  price      12.07  13.01     +0.9379     0.0061     +7.73         0.05       0  1,649   9,587
  requests   847.8  822.8      -24.94       0.16    -2.873        0.018   9,536  1,700       0
  wait       4.949  5.764     +0.8144    0.00094    +16.52        0.022       0      0  11,236
```

A day's percent change is `100 * (rerun - actual) / abs(actual)`, so a loss that shrinks from -20 to -15 is +25. `% change` is the mean of those, and not the ratio of the two means, so days that start near 0 can dominate it. `% std error` is its standard error. Where scenarios are compared, the first one takes the place of `actual`.

There's no percentage of 0. If a variable starts from 0 (or `false`) on any surviving day, both of its cells are `n/a`, even if it stays at 0 on that day. Leaving those days out would bias the mean.

## The language
```
random rain ~ bernoulli(0.3)     # a named random input
random luck ~ uniform(0, 1)
bonus = if rain then 0 else 4    # an equation
drivers = poisson_at(luck, 200 + 10 * bonus)
observe 230 <= drivers <= 250    # keep only the days on which this is true
force bonus = 0                  # the one equation that the rerun replaces
report drivers                   # the outcomes, whose pairs and paths are shown
```

Statements can come in any order. Each starts on a new line, and may run over several.

| | |
|-|-|
| Distributions | `uniform(low, high)`, `normal(mean, deviation)`, `exponential(mean)`, `bernoulli(chance)`, `poisson(mean)`, `binomial(trials, chance)`. Their parameters can't mention variables, but an equation can scale an input. |
| Operators, loosest first | `if c then a else b`, `or`, `and`, `not`, `== != < <= > >=` (which chain), `+ -`, `* /`, `-x`, `^` |
| Functions | `abs`, `sqrt`, `exp`, `ln`, `floor`, `ceil`, `round`, `min(a, b)`, `max(a, b)` |
| Counts that depend on variables | `poisson_at(luck, mean)` and `binomial_at(luck, trials, chance)`, where `luck` is a `uniform(0, 1)` input. A day that was lucky is just as lucky in its rerun. |

- `true`, `false`, comparisons and `bernoulli` inputs are conditions. In arithmetic, a condition counts as 1 or 0.
- An `else` takes all that follows it, even on the next line. So `if rain then 2 else 0 + if weekend then 1 else 0` is 2 on a rainy weekend, and `2 * if c then 1 else 2 + 3` is 2 or 10. A sum of `if`s needs parentheses around each, as in `(if rain then 2 else 0) + (if weekend then 1 else 0)`.
- An observation is a condition, and a day fits if all of them are true. A continuous quantity hardly ever equals a given number, so observe a range for it.
- A forced value may be a formula, which is worked out on the day as it happened. So `force price = 1.2 * price` raises each day's own price by a fifth.
- Without `report`, the outcomes are the variables that no equation reads, and that are forced or downstream of one that is, in any scenario.

## The fine print
[NOTES.md](NOTES.md) has the rules that aren't given here, such as those for undefined values and for which paths are listed.

### Options and exit codes
You may repeat `--observe`, `--scenario` and `--percent`, though a second `--percent` adds nothing. Repeating any other option is a mistake.

The command exits with 0 for an estimate, 1 if no sample fits, and 2 for a mistake in the model or the command. It exits with 3 only if a report can't be written, and `--help` to a full disk exits with 101. A pipe that closes early, as with `| head`, ends it with 141.

### How numbers are shown
Means and differences are rounded to four significant digits, but keep all of those before the point, so 123456.7 is shown as `123457`. From 1e15 up they have four digits and an exponent. Standard errors are rounded in the same way to two digits.

That rounding can be coarser than the standard error. An effect of 1000.49 is shown as `+1000` even if its error is `0.0091`, so an interval that's made from those two figures can miss.

### Means that cancel
A mean is shown as `0` if its days add up to at most 1e-15 times the sum of their absolute values, since that much can be left by rounding alone. This goes for every mean, difference and `% change`, in every table. So whole numbers that cancel have a mean of `0`, and so do their percentages if those cancel on paper. An effect that's merely tiny, such as 1e-20 on each day, is still shown.

The rule has limits. A real remainder below that share is hidden, which for whole numbers takes absolute values that add up to 1e15. And days that cancel on paper can still get a tiny sign if their formulas round by more, as when 1000 moves by 0.3 on one day and by -0.1 on three, or if their absolute values add up to over 1e308.

### Comparing numbers
Arithmetic rounds, so `0.1 + 0.2` comes out a hair above 0.3. In all six comparisons, wherever they're written, two numbers are therefore equal if they differ by at most 1e-12 times the larger absolute value. Equal numbers are neither `<` nor `>`. Two whole numbers are compared exactly.

No rule can always know what's equal on paper, and this one has limits:
- Only 0 equals 0. So `0.1 + 0.2 == 0.3` is true, but `0.1 + 0.2 - 0.3 == 0` is false. Compare two amounts, and not their difference with 0.
- Subtracting large numbers can leave more rounding than the slack covers, so `1000000.1 - 1000000 == 0.1` is false. Use a range there.
- A real difference within the slack is missed, so `1 + 1e-13 == 1` is true. And `a == b` and `b == c` needn't mean that `a == c`.
- Nothing else gets this slack. `floor` and the other functions, the lower, same and higher counts, and whether a value changed along a path are all exact. So a difference that comes only from rounding counts as a change there.

## What's proved, and what's tested
### Proved
The proofs start from the parsed model, and end before the report is printed. Apart from the comparisons, what each operator computes is only tested, and they take it as given. No proof says that a study finishes, that it doesn't panic, or that a good model isn't refused.

Any two numbers are exactly one of less, equal and greater, by the rule above, and all six comparisons agree on which.

These hold for every study that ends without an error. A `force` counts as a scenario. [src/meaning.stet](src/meaning.stet) states the first four, and `run` in [src/study.stet](src/study.stet) states the rest.
- A day and all of its reruns have the same value for each random input, whichever branches they take.
- A scenario changes nothing but what it forces and what's downstream of that.
- Every equation holds on the day as it happened. In a rerun, each forced variable has the value that its new formula had on that day, and every other equation still holds.
- Given a day's random inputs, a scenario's rerun doesn't depend on which other scenarios there are, or on their order.
- The survivors are exactly the sampled days on which every observation is true, and every scenario uses just those. There's an estimate if any day survives, and none otherwise.
- A day is only dropped for an observation that's false, and never for one that's undefined. The number of days that fit each observation is exact.
- Each row's means, the deviation behind its standard error, and its lower, same and higher counts take in every survivor once, and nothing else.
- Two or more scenarios are compared on every outcome. Each row of a comparison takes in every survivor once, paired with the first scenario's rerun of the same day.

These rules are only partly proved:
- **Each day is a fresh draw.** It's proved that an input never draws from the same 64 random bits on two days of a study, though its values can still coincide. It's only tested that inputs with different names get different luck, and that draws are independent and have the right distribution.
- **A path is listed only if the change traveled it.** A path is made of links, each from a variable to one whose equation mentions it. It's proved that all the links of a listed path were marked as carrying the change on the same day, and that a link into a forced variable is never marked. It's also proved that tracing a change back through a formula follows the rule in NOTES.md, even where a part of it was undefined. But it's only tested that the tracing starts from the right variables and marks the right links, and so that no listed path runs through a branch that the rerun didn't take.
- **Percentages use the same days as differences.** It's proved that they take in each of those days once, that there's no percentage or error if any day starts from 0, and that otherwise there's a percentage unless it overflows. It's only tested that `--percent` turns them on for every row.
- **`--percent` changes nothing else.** It's proved that the same days give a row the same means, standard error and counts with percentages or without, and that a percentage can't make the row too large to summarize. The rest of the report is only tested.
- **An undefined value is never hidden where it's needed.** It's proved that only a branch that isn't taken, or the unneeded side of an `and` or `or`, can be undefined without making the result undefined. Which operations are undefined in the first place is only tested.

Means and deviations are updated a day at a time. For differences and percentages alike, it's only tested that they match the textbook formulas, up to rounding, that days that cancel give 0, and that a deviation becomes the right standard error.

### Checked
The compiler checks that working out an answer reads no clock, file or other outside state, so the same model, question and seed give the same answer. As a model is translated, it's checked at run time that no name gets two variables, that no scenario forces a random input or forces a variable twice, and that each step reads only earlier ones.

### Only tested
Besides what's named above, these are only tested:
- Parsing, the options, which models are refused, and that each random input gets the distribution that was written.
- Which variables are outcomes, that all that's downstream has a row, and the first pairs.
- That no path is missed, that those listed are the commonest, their counts, and whether "the model has a path".
- That a dropped day costs only what its observations mention, and a scenario only what's downstream of its forces.
- When a study stops with an error, and the exit codes.
- The printed report, including that other scenarios change none of a scenario's numbers or paths.

The tests compare whole studies of over 10,000 made-up models with a separate slow interpreter, down to each path's count. Half have a `force`, and half have up to four scenarios. They use every operator and distribution, near ties, forced formulas, up to three observations and undefined values, and each is run with percentages and without. The interpreter shares the random draws and the quantiles of counts with the code, and those are tested against published values and formulas. The exit codes, observation counts and paths of 600 printed reports are compared too, and made-up scenarios are run alone, together and in reverse. Another 600 reports are compared byte for byte with and without `--percent`, once its columns are cut out. Scripts run the built command on models of up to 400,000 equations or 100,000 scenarios, and on 5 million days, and time a rare observation and a scenario for each of 100 zones.

## Finding your way in the code
The modules in src/ do these jobs, in the order that a question passes through them.

| Job | Modules |
|-|-|
| Read the options and the model | `main`, `source`, `statements`, `formulas` |
| Translate them into steps | `model`, `question`, `circuit` |
| Work out a step | `operators`, `chance`, `quantiles` |
| Sample days and rerun them | `study`, `sampler`, `tally`, and `stops` for the errors |
| Summarize the pairs of runs | `estimate`, `gaps`, `rows`, `effect`, `mean`, `total` |
| Trace the change | `spread`, `operation`, `stand_ins`, `routes` |
| Write the report | `report` |

Nothing in `meaning`, `layout`, `credit` or src/proofs/ runs, since they're only there for the proofs. Each .tests file is named for its module or its subject, but for three that the others share: `tool` runs the command, `cases` makes up models, and `slow` is the slow interpreter. The scripts in test/ run the built command.

Check a change with `stet prove --thorough`, and then `stet test --thorough --scripts`.
