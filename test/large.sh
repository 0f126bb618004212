#!/bin/sh
# Runs the built program on models that are long, wide, deep or full of paths, and on many samples.
set -eu

# A chain of 50,000 equations, written with each effect before its cause.
awk 'BEGIN { for (i = 50000; i > 0; i--) print "v" i " = v" i - 1 " + 1"; print "v0 = 0" }' > chain
"$PROGRAM" chain --force 'v0 = 1' -n 100 > out
grep -q '^  v50000  *50000  *50001  *+1 ' out
grep -q '^  100  v0 -> v1 -> .* -> v50000$' out

# 5,000 outcomes of one cause.
awk 'BEGIN { print "x = 0"; for (i = 1; i <= 5000; i++) print "y" i " = x * " i }' > fan
"$PROGRAM" fan --force 'x = 1' -n 100 > out
test "$(grep -c '^  100  x -> y' out)" = 5000

# 200,000 copies of any kind of statement take a second or two, unless each looks at all the others.
repeated() {
  seq 200000 | sed "s/.*/$1/" | tr ';' '\n' > wide
  echo 'x = 0' >> wide
  timeout 20 "$PROGRAM" wide --force 'x = 1' -n 1 > out
  test "$(grep -c "$2" out)" = 200000
}
repeated 'y& = x * &' '^  1  x -> y'
repeated 'y& = x * &;z& = y&;report z&' '^  1  x -> y[0-9]* -> z'
repeated 'y& = 0 * x' 'no change traveled it'
repeated 'random u& ~ normal(0, 1);report u&' 'no path from x to u'
repeated 'observe x < &' '^  x < [0-9]*  *1$'

# 2^100 paths, of which each day takes different ones.
awk 'BEGIN {
  print "v0 = 0"
  for (i = 1; i <= 100; i++) {
    print "random u" i " ~ bernoulli(0.5)"
    print "a" i " = v" i - 1 "\nb" i " = u" i " * v" i - 1 "\nv" i " = a" i " + b" i
  }
}' > diamonds
"$PROGRAM" diamonds --force 'v0 = 1' -n 10000 > out
test "$(grep -c ' -> v100$' out)" = 20
grep -q 'There are more' out

# 200,000 paths that all leave one variable, and are all listed.
awk 'BEGIN {
  for (i = 1; i <= 200000; i++) print "y" i " = x"
  printf "x = 0\ntotal = 0"; for (i = 1; i <= 200000; i++) printf " + y" i
}' > hub
timeout 20 "$PROGRAM" hub --force 'x = 1' -n 1 --paths 200000 > out
test "$(grep -c ' -> total$' out)" = 200000

# 100,000 scenarios, none of which may pay for the formulas of the others.
awk 'BEGIN {
  print "random u ~ normal(0, 1)\nx = 0\ny = 2 * x + u"
  for (i = 1; i <= 100000; i++) print "scenario s" i ": x = x + " i
}' > sweep
timeout 20 "$PROGRAM" sweep -n 3 --pairs 0 > out
test "$(grep -c '^  3  x -> y$' out)" = 100000
grep -q '^  s100000  .* +199998 .* 0  *0  *3$' out
timeout 20 "$PROGRAM" sweep -n 3 --pairs 0 --percent > out
test "$(grep -c '^  x  .* n/a  *n/a  *0  *0  *3$' out)" = 100000
grep -q '^  s100000  .* +199998  *[^ ]*  *+[0-9]*  *[0-9]*  *0  *0  *3$' out

# One scenario that forces 100,000 variables, which all lead to one outcome.
awk 'BEGIN {
  for (i = 1; i <= 100000; i++) print "x" i " = " i
  printf "total = 0"; for (i = 1; i <= 100000; i++) printf " + x" i
  printf "\nscenario all: x1 = 0"; for (i = 2; i <= 100000; i++) printf ", x" i " = 0"
}' > many
timeout 20 "$PROGRAM" many -n 1 > out
test "$(grep -c '^  1  x[0-9]* -> total$' out)" = 100000

# Two scenarios that are compared on 100,000 outcomes.
seq 100000 | sed 's/.*/y& = x * &/' > outcomes
echo 'x = 0' >> outcomes
timeout 20 "$PROGRAM" outcomes --scenario 'a: x = 1' --scenario 'b: x = 2' -n 1 > out
test "$(grep -c '^Scenarios compared on y' out)" = 100000

# The deepest formula that's allowed, and one that's far deeper.
nested() {
  awk -v n="$1" 'BEGIN {
    printf "x = "; for (i = 0; i < n; i++) printf "abs("
    printf "1"; for (i = 0; i < n; i++) printf ")"
  }'
}
nested 999 | "$PROGRAM" - --force 'x = 2' -n 1 > out
nested 100000 | "$PROGRAM" - --force 'x = 2' 2>&1 | grep -q 'nested too deeply'

printf 'random u ~ normal(0, 1)\nx = 1\ny = 2 * x + u\nforce x = 3\n' | "$PROGRAM" - -n 5000000 > out
grep -q '^  5,000,000  x -> y$' out
grep -q '^  y  .* +4 .* 0  *0  *5,000,000$' out

# For u between 1 and 2, the mean of 100 / u is 100 * ln(2), and its deviation is 13.98.
printf 'random u ~ uniform(1, 2)\nx = 0\ny = x + u\nforce x = 1\n' > shares
"$PROGRAM" shares -n 5000000 --percent > out
grep -q '^  y  .* +69\.3[0-9]*  *0\.0063  *0  *0  *5,000,000$' out
