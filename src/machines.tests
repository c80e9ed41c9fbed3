// Some machines, and figures for their runs that were found by solving the lags exactly.
import cli
import ./bench { Bench, Scenario }
import ./controller { Gains }
import ./numbers { rounded }
import ./options { Options }
import ./textbook { Rule }
import ./trials { Misestimate, Trial, all_trials }

pub table Machine | options: Str {
  slow_sampled    | "--gain 1 --lag 200 --lag 10 --lag 2 --delay 1 --step 10 --overshoot 10 --sample 5"
  undelayed       | "--gain 1 --lag 200 --lag 10 --lag 2 --step 10 --overshoot 5"
  five_lags       | "--gain -0.397 --lag 1.05 --lag 183 --lag 77.9 --lag 199 --lag 4.04 --delay 0.568 --step 5.34 --overshoot 10 --uncertainty 35 --disturbance -12.71 --sample 58"
  close_lags      | "--gain 1 --lag 100 --lag 20 --lag 5 --step 10 --overshoot 10"
  equal_lags      | "--gain 1 --lag 10 --lag 10 --lag 10 --delay 60 --step 10 --overshoot 10"
  oven            | "--gain 2 --lag 60 --lag 10 --delay 15 --step 10 --overshoot 5"
  lag_valve       | "--gain 1 --lag 200 --delay 2 --step 10 --overshoot 5 --slew 1 --sample 10"
  oven_valve      | "--gain 2 --lag 60 --lag 10 --delay 15 --step 10 --overshoot 5 --slew 1 --sample 10"
  slow_valve      | "--gain 2 --lag 60 --lag 10 --delay 15 --step 10 --overshoot 5 --slew 0.05"
  strict_valve    | "--gain 1 --lag 10 --lag 10 --lag 10 --delay 5 --step 20 --overshoot 0 --slew 0.5 --sample 5"
  fast_valve      | "--gain 2 --lag 60 --lag 10 --delay 15 --step 10 --overshoot 5 --slew 1000000"
}

pub fn parsed(options: Str) -> Options {
  line = "--min 0 --max 100 {options}"
  cli.parse<Options>("tuner", line.words().list())
}

pub fn Machine.parsed(self) -> Options { parsed(@options) }

pub fn Machine.trial(self, errors: [F64; 3], scenario: Scenario) -> Trial {
  Trial(
    @parsed().bench(),
    Misestimate { gain: errors[0], lags: errors[1], delay: errors[2] },
    scenario,
  )
}

test "overshoot on a chain of lags is the true one" {
  (machine, gains, errors, overshoot) = each(
    (Machine.slow_sampled, Gains(18.1, 0.0782, 165.0), [20.0, -20.0, 20.0], 10.036),
    (Machine.undelayed, Gains(88.0, 0.0766, 592.0), [20.0, -20.0, 0.0], 5.036),
    (Machine.five_lags, Gains(-3.92, -0.00795, -759.0), [35.0, -35.0, 35.0], 10.266),
    (Machine.close_lags, Gains(32.0, 0.0824, 431.0), [20.0, -20.0, 0.0], 6.804),
    (Machine.oven, Gains(0.774, 0.0119, 0.0), [0.0, 0.0, 0.0], 11.589),
    (Machine.oven, Gains(0.774, 0.0119, 0.0), [20.0, -20.0, 20.0], 30.969),
  )
  outcome = machine.trial(errors, :hundredth_step).run(machine.parsed().bench(), gains)
  expect outcome.overshoot.is_near(overshoot, 0.001)
}

test "settling time on a chain of lags is the true one" {
  (machine, gains, errors, scenario, settling) = each(
    (
      Machine.close_lags,
      Gains(32.0, 0.0824, 431.0),
      [20.0, -20.0, 0.0],
      Scenario.hundredth_step,
      170.0,
    ),
    (
      Machine.equal_lags,
      Gains(0.332, 0.0077, 11.6),
      [20.0, -20.0, 20.0],
      Scenario.disturbance,
      546.0,
    ),
  )
  outcome = machine.trial(errors, scenario).run(machine.parsed().bench(), gains)
  expect outcome.settling.map(time => rounded(time)) == settling
}

test "SIMC PI's overshoot on a valve that travels is the true one" {
  (machine, gains, described, worst) = each(
    (Machine.oven_valve, Gains(0.65, 0.01, 0.0), 13.893, 35.058),
    (Machine.slow_valve, Gains(0.774, 0.0119, 0.0), 12.277, 32.016),
    (Machine.fast_valve, Gains(0.774, 0.0119, 0.0), 11.589, 30.969),
  )
  bench = machine.parsed().bench()
  expect Rule.simc_pi.gains(bench.process, bench.period) == gains

  (uncertainty, overshoot) = each((0.0, described), (20.0, worst))
  highest = all_trials(bench, uncertainty).map(trial => trial.run(bench, gains).overshoot).max()
  expect highest is some(found) and found.is_near(overshoot, 0.001)
}

test "an overshoot that comes after the loop seems to be at rest counts" {
  machine = Machine.slow_sampled
  outcome = machine.trial([20.0, 20.0, -20.0], :step)
    .run(machine.parsed().bench(), Gains(0.0199, 0.00095, 0.0))
  expect outcome.overshoot.is_near(0.00142, 0.0002)
}

test "wear that comes after the loop seems to be at rest counts" {
  (disturbance, gains, errors, wear) = each(
    (2.5, Gains(0.898, 0.0103, 12.0), [20.0, -20.0, 20.0], 5.28),
    (0.001, Gains(0.897, 0.0104, 12.1), [0.0, 0.0, 0.0], 0.001),
  )
  bench = Bench { ..Machine.oven.parsed().bench(), disturbance }
  expect rounded(Machine.oven.trial(errors, :disturbance).run(bench, gains).actuator.travel) == wear
}
