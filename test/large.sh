#!/bin/sh
# Runs the built program, $PROGRAM, on a long chain and on a fast controller.
set -e
. "$(dirname "$0")/helpers.sh"

goal="--step 10 --overshoot 5"
lags=$(for _ in $(seq 50); do printf -- '--lag 3 '; done)

# These have 50 lags.
chain="--gain 2 $lags --delay 15 $goal"
expect_refined_recommendation $chain
expect_refined_recommendation $chain --slew 0.5
expect_refined_recommendation $chain --integrator 100 --slew 0.5 --weight 0
expect_line '^  Kp .*, Ti .* s, Td .* s$' $chain --integrator 100 --slew 0.5 --weight 0 --form standard

# These sample ten times a second.
expect_refined_recommendation --gain 2 --lag 60 --lag 10 --delay 15 --sample 0.1 $goal
expect_refined_recommendation --gain 2 --integrator 100 --lag 5 --delay 10 --sample 0.1 --weight 0 $goal
