#!/bin/sh
# The built program, $PROGRAM, finds a setting for each of these machines.
set -e
. "$(dirname "$0")/helpers.sh"

# These are chains of lags, whose actuator jumps.
expect_recommendation --gain 1 --lag 200 --lag 10 --lag 2 --delay 1 --step 10 --overshoot 10 --sample 5
expect_recommendation --gain 1 --lag 200 --lag 10 --lag 2 --step 10 --overshoot 5
expect_recommendation --gain -0.397 --lag 1.05 --lag 183 --lag 77.9 --lag 199 --lag 4.04 --delay 0.568 \
  --step 5.34 --overshoot 10 --uncertainty 35 --disturbance -12.71 --sample 58
expect_recommendation --gain 1 --lag 100 --lag 20 --lag 5 --step 10 --overshoot 10
expect_recommendation --gain 1 --lag 10 --lag 10 --lag 10 --delay 60 --step 10 --overshoot 10
expect_recommendation --gain 2 --lag 60 --lag 10 --delay 15 --step 10 --overshoot 5

# These have a valve that travels.
oven="--gain 2 --lag 60 --lag 10 --delay 15 --step 10 --overshoot 5"
expect_recommendation --gain 1 --lag 200 --delay 2 --step 10 --overshoot 5 --slew 1 --sample 10
expect_recommendation $oven --slew 1 --sample 10
expect_recommendation $oven --slew 0.05
expect_recommendation $oven --slew 1000000
expect_recommendation --gain 1 --lag 10 --lag 10 --lag 10 --delay 5 --step 20 --overshoot 0 --slew 0.5 --sample 5

# These are tanks.
tank="--gain 1 --integrator 100 --step 5 --overshoot 5"
expect_recommendation $tank
expect_recommendation $tank --lag 5 --delay 10 --sample 2
expect_recommendation $tank --lag 5 --delay 10 --slew 0.01 --weight 0
expect_recommendation $tank --lag 5 --delay 10 --rest 95 --uncertainty 50 --weight 0.3
