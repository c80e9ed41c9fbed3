#!/bin/sh
# A wear limit doesn't keep the built program, $PROGRAM, busy for minutes. It's processor time that's
# limited, since other scripts share the cores.
set -e

# Takes a number of seconds, and then options.
tune_within() {
  seconds=$1
  shift
  (ulimit -t "$seconds" && "$PROGRAM" "$@" --min 0 --max 100 > out) || {
    echo "$*: recommended nothing in $seconds s of processor time"
    exit 1
  }
}

# That's a minute on four cores. The fastest gains that are known take 26500 s.
tune_within 240 --gain 1 --lag 3600 --delay 5 --step 10 --overshoot 5 --sample 1 --max-wear 100
settling=$(sed -n 's/.* settles in \([0-9]*\) s\.$/\1/p' out)
[ "$settling" -le 29150 ]

# Time goes with the samples in a response time, so 180 of them get a twentieth of what 3600 do. That
# holds however far the limit makes the search back off, and whatever it is that wears the actuator.
for wear in 15 30 100; do
  for machine in \
    "--gain 1 --lag 3600 --delay 5 --sample 20" \
    "--gain 2 --lag 600 --lag 120 --sample 4" \
    "--gain 1 --lag 900 --sample 5 --noise 0.1 --form standard"; do
    tune_within 12 $machine --step 10 --overshoot 5 --max-wear $wear
  done
done

# README.md gives a tank with a few hundred samples in a response time half a minute on four cores.
tune_within 120 --gain 1 --integrator 1000 --lag 5 --delay 2 --step 20 --overshoot 5 --sample 2 --max-wear 100
