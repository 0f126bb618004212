#!/bin/sh
# Runs the built program on studies that are only quick if it skips the work that isn't needed.
set -eu

# A day of 24 hours, and a storm that comes one day in a thousand.
{
  echo 'random storm ~ bernoulli(0.001)'
  for h in $(seq 24); do
    echo "random u$h ~ uniform(0, 1)"
    echo "random v$h ~ uniform(0, 1)"
  done
  printf 'bonus = 4\nqueue0 = 0\n'
  for h in $(seq 24); do
    echo "requests$h = poisson_at(u$h, 800 + 200 * storm)"
    echo "drivers$h = binomial_at(v$h, 400, 0.55 + 0.02 * bonus)"
    echo "queue$h = max(0, queue$((h - 1)) + requests$h - 4 * drivers$h)"
    echo "wait$h = 1 + queue$h / drivers$h"
  done
  printf 'observe storm\nforce bonus = 0\nreport queue1\n'
} > storm
timeout 20 "$PROGRAM" storm -n 1000000 --pairs 1 > out
grep -q '^  storm  *1,038$' out
grep -q '^  wait24  *1.361  *14.19  *+12.83  *0.034  *0  *0  *1,038$' out
grep -q '^  1,033  bonus -> drivers1 -> queue1$' out
test "$(cksum < out)" = '2531057682 6287'  # The rest of the report.
