// Rounding doesn't show in the figures, and nothing between two samples is missed.
import ../model
import ../samples { Notch, bench_for, between }

test "rounding isn't reported as wear, or as an error of over 100%" {
  gains = Gains(0.897, 0.0104, 12.1)
  quiet = Bench { ..bench_for(Process(2.4, [48.0, 8.0], 12.0), 2.0), disturbance: 0.0 }
  expect quiet.nominal(:disturbance, gains).actuator.travel == 0.0
  expect Bench { ..quiet, step: -1.2 }.nominal(:step, gains).largest_error <= 100.0
}

test "a tiny disturbance causes wear in proportion" {
  bench = bench_for(Process(1.0, [200.0, 10.0, 2.0], 1.0), 5.0)
  gains = Gains(17.5, 0.0747, 170.0)
  usual = Bench { ..bench, disturbance: 1.0 }.nominal(:disturbance, gains)
  tiny = Bench { ..bench, disturbance: 1e-9 }.nominal(:disturbance, gains)
  expect (1e9 * tiny.actuator.travel).is_near(usual.actuator.travel, 1e-4)
}

test "a loop that goes straight to its target has no error beyond that" (step: Notch, gain: Notch) {
  process = Process(between(0.9, 1.0, gain), [], 0.5)
  bench = Bench { ..bench_for(process, 1.0), step: between(0.01, 40.0, step) }
  outcome = bench.nominal(each(:step, :hundredth_step, :step_back), Gains(0.0, 1.0, 0.0))
  expect outcome.overshoot == 0.0
  expect 100.0 - model.allowance <= outcome.largest_error <= 100.0
}

test "a peak between two slow samples is found" {
  expect_as_modeled(
    model.Loop { gain: 1.0, lags: [3.0, 2.0], delay: 0.7, period: 5.0, kp: 0.6, ki: 0.2, kd: 0.0 },
    10.0,
  )
}
