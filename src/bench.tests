import math { pi }
import ./model
import ./samples { bench_for, oven }

fn Bench.nominal(self, scenario: Scenario, gains: Gains) -> Outcome {
  @run(@process, scenario, gains)
}

test "cancelling a lag gives a first-order response" {
  bench = bench_for(Process(2.0, [10.0], 0.0), 0.01)
  outcome = bench.nominal(each(:step, :small_step, :step_back), Gains(1.0, 0.1, 0.0))
  expect outcome.overshoot == 0.0
  expect outcome.settling is some(time) and time.is_near(5.0 * (50.0).ln(), 0.05)
}

test "integral control of a lag gives a second-order overshoot, whatever the signs" {
  sign = each(1.0, -1.0)
  bench = Bench { ..bench_for(Process(sign, [1.0], 0.0), 0.001), step: each(10.0, -10.0) }
  outcome = bench.nominal(each(:step, :small_step, :step_back), Gains(0.0, sign, 0.0))

  // The damping ratio is a half.
  expect outcome.overshoot.is_near(100.0 * (-pi / (3.0).sqrt()).exp(), 0.05)
}

test "an unstable loop doesn't settle, and its actuator stops at the limits" {
  outcome = oven().nominal(each(Scenario.all), Gains(50.0, 1.0, 0.0))
  expect outcome.settling is none
  expect (outcome.actuator.lowest, outcome.actuator.highest) == (0.0, 100.0)
}

test "a loop doesn't settle if a long lag hides its swinging actuator" {
  bench = bench_for(Process(1.0, [1000.0], 1.0), 0.5)
  outcome = bench.nominal(:disturbance, Gains(5000.0, 5.0, 0.0))
  expect outcome.largest_error < 1.0
  expect outcome.settling is none
}

test "a target or a disturbance that's out of reach doesn't settle" {
  gains = Gains(0.5, 0.008, 0.0)
  expect Bench { ..oven(), step: 101.0 }.nominal(:step, gains).settling is none
  expect Bench { ..oven(), disturbance: 56.0 }.nominal(:disturbance, gains).settling is none
  expect Bench { ..oven(), disturbance: 54.0 }.nominal(:disturbance, gains).settling is not none
}

test "a small step shows the overshoot that saturation hides" {
  bench = Bench { ..oven(), step: 90.0 }
  gains = Gains(1.5, 0.02, 0.0)
  expect bench.nominal(:step, gains).overshoot < 1.0
  expect bench.nominal(:small_step, gains).overshoot > 20.0
}

test "noise wears the actuator more with a derivative, and loud noise unsettles the loop" {
  calm = oven().nominal(:noise, Gains(0.5, 0.008, 0.0))
  busy = oven().nominal(:noise, Gains(0.5, 0.008, 5.0))
  expect calm.settling == 0.0 and busy.settling == 0.0
  expect busy.actuator.travel > 3.0 * calm.actuator.travel
  expect Bench { ..oven(), noise: 5.0 }.nominal(:noise, Gains(0.5, 0.008, 0.0)).settling is none
  expect Bench { ..oven(), noise: 0.0 }.nominal(:noise, Gains(0.5, 0.008, 5.0)).actuator.travel
    == 0.0
}

// Compares each scenario but the noise with the plain model.
fn expect_as_modeled(plain: model.Loop, step: F64) {
  bench = Bench {
    ..bench_for(Process(plain.gain, plain.lags, plain.delay), plain.period),
    limits: Limits { low: plain.low, high: plain.high, slew: plain.slew },
    rest: plain.rest,
    step,
  }

  seconds = 20.0 * bench.time_scale()
  scenario: Scenario = each(:step, :small_step, :step_back, :disturbance)
  expected = match scenario {
    :step => plain.respond(0.0, step, step, 0.0, seconds)
    :small_step => plain.respond(0.0, step / 100.0, step / 100.0, 0.0, seconds)
    :step_back => plain.respond(step, 0.0, -step, 0.0, seconds)
    else => model.Response { ..plain.respond(step, step, step, 2.5, seconds), overshoot: 0.0 }
  }

  outcome = bench.nominal(scenario, Gains(plain.kp, plain.ki, plain.kd))
  expect outcome.overshoot.is_near(expected.overshoot, 0.1)
  expect outcome.settling is some(time) and time.is_near(expected.settling, plain.period)
  expect outcome.actuator.travel.is_near(expected.travel, 0.01 * expected.travel)
}

test "a saturating PID loop matches the model" {
  expect_as_modeled(
    model.Loop {
      gain: 2.0,
      lags: [10.0, 60.0],
      delay: 15.0,
      period: 2.0,
      kp: 1.3,
      ki: 0.02,
      kd: 12.0,
    },
    each(10.0, 80.0, -80.0),
  )
}

test "a slow, reverse-acting actuator that rests at its limit matches the model" {
  expect_as_modeled(
    model.Loop {
      gain: -0.5,
      lags: [2.0, 3.0, 2.0, 1.0],
      delay: 1.3,
      period: 0.5,
      kp: -1.5,
      ki: -0.3,
      kd: -2.0,
      slew: 3.0,
      rest: 0.0,
    },
    -20.0,
  )
}

test "a pure delay matches the model" {
  expect_as_modeled(
    model.Loop {
      gain: 1.0,
      lags: [],
      delay: each(10.0, 10.25),
      period: 1.0,
      kp: 0.2,
      ki: 0.06,
      kd: 0.0,
    },
    10.0,
  )
}

test "a peak between two slow samples is found" {
  expect_as_modeled(
    model.Loop { gain: 1.0, lags: [3.0, 2.0], delay: 0.7, period: 5.0, kp: 0.6, ki: 0.2, kd: 0.0 },
    10.0,
  )
}

// With one stride for each period, this overshoot came out too low.
test "several lags that are short beside the period match the model" {
  expect_as_modeled(
    model.Loop {
      gain: 1.0,
      lags: [4.7, 1.0, 1.1, 3.0, 1.4],
      delay: 53.0,
      period: 5.0,
      kp: 0.45,
      ki: 0.012,
      kd: 3.0,
    },
    10.0,
  )
}
