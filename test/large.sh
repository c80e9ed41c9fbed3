#!/bin/sh
# Runs the built program, $PROGRAM, on a long chain and on a fast controller.
set -e

limits="--min 0 --max 100 --step 10 --overshoot 5"
lags=$(for _ in $(seq 50); do printf -- '--lag 3 '; done)

"$PROGRAM" --gain 2 $lags --delay 15 $limits > out
grep -q '^Recommended: .*, refined$' out

"$PROGRAM" --gain 2 --lag 60 --lag 10 --delay 15 --sample 0.1 $limits > out
grep -q '^Recommended: .*, refined$' out

"$PROGRAM" --gain 2 $lags --delay 15 --slew 0.5 $limits > out
grep -q '^Recommended: .*, refined$' out

"$PROGRAM" --gain 2 --integrator 100 $lags --delay 15 --slew 0.5 --weight 0 $limits > out
grep -q '^Recommended: .*, refined$' out

"$PROGRAM" --gain 2 --integrator 100 $lags --delay 15 --slew 0.5 --weight 0 --form standard $limits > out
grep -q '^  Kp .*, Ti .* s, Td .* s$' out

"$PROGRAM" --gain 2 --integrator 100 --lag 5 --delay 10 --sample 0.1 --weight 0 $limits > out
grep -q '^Recommended: .*, refined$' out
