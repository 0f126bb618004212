#!/bin/sh
# Runs the built program on studies that are only quick if it skips the work that isn't needed.
set -eu

# A day of 24 hours, and a storm that comes one day in a thousand.
{
  echo 'random storm ~ bernoulli(0.001)'
  for h in $(seq 24); do
    echo "random u$h ~ uniform(0, 1)"
    echo "random v$h ~ uniform(0, 1)"
  done
  printf 'bonus = 4\nqueue0 = 0\n'
  for h in $(seq 24); do
    echo "requests$h = poisson_at(u$h, 800 + 200 * storm)"
    echo "drivers$h = binomial_at(v$h, 400, 0.55 + 0.02 * bonus)"
    echo "queue$h = max(0, queue$((h - 1)) + requests$h - 4 * drivers$h)"
    echo "wait$h = 1 + queue$h / drivers$h"
  done
  printf 'observe storm\nforce bonus = 0\nreport queue1\n'
} > storm
timeout 20 "$PROGRAM" storm -n 1000000 --pairs 1 > out
diff -u "$(dirname "$0")/storm.expected" out

# Prints a model of 100 zones, with a scenario for each.
zones() {
  for z in $(seq 100); do
    echo "random shock$z ~ normal(0, 1)"
    echo "bonus$z = 0"
    echo "demand$z = 900 * exp(0.15 * shock$z)"
    echo "drivers$z = 220 + 8 * bonus$z"
    echo "price$z = 12 * max(1, demand$z / (3.6 * drivers$z))"
    echo "requests$z = demand$z * (12 / price$z) ^ 0.4"
    echo "wait$z = 1 + 0.3 * (requests$z / drivers$z) ^ 2"
    echo "scenario zone$z: bonus$z = 4"
  done
}

{ zones; echo "wait = ($(seq -s ' + ' -f 'wait%g' 100)) / 100"; } > city

# One scenario that forces every zone sets the pace for this machine. A scenario for each zone takes
# two or three times as long, and 15 to 25 times if each pays for the whole model.
start=$(date +%s)
"$PROGRAM" city -n 30000 --scenario "all: $(seq -s , -f 'bonus%g = 4' 100)" > out
limit=$((8 * ($(date +%s) - start + 1)))
timeout "$limit" "$PROGRAM" city -n 30000 > out
test "$(grep -c '^  30,000  bonus[0-9]* -> drivers[0-9]* -> wait[0-9]* -> wait$' out)" = 100

# Without the city's mean, each zone's wait is an outcome, which 99 scenarios leave alone.
zones > apart
timeout "$limit" "$PROGRAM" apart -n 30000 > out
test "$(grep -c '^  wait[0-9]*  .* 0  *30,000  *0$' out)" = 9900

# 400 scenarios beside a formula of 200,000 steps, which none of them has time even to copy.
awk 'BEGIN {
  printf "long = 0"; for (i = 1; i <= 100000; i++) printf " + 1"
  print "\nx = 0\ny = if x > 0 then long / x else 0"
  for (i = 1; i <= 400; i++) print "scenario s" i ": x = " i
}' > beside
timeout 30 "$PROGRAM" beside -n 1500 > out
test "$(grep -c '^  1,500  x -> y$' out)" = 400
