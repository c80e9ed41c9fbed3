// How the loop responds to its gains, its weight and noise.
import math { pi }
import ../samples { Notch, bench_for, between, oven }

// ---- Responses that have a formula ----

test "cancelling a lag gives a first-order response" {
  bench = bench_for(Process(2.0, [10.0], 0.0), 0.01)
  outcome = bench.nominal(each(:step, :hundredth_step, :step_back), Gains(1.0, 0.1, 0.0))
  expect outcome.overshoot == 0.0
  expect outcome.settling is some(time) and time.is_near(5.0 * (50.0).ln(), 0.05)
}

test "integral control of a lag gives a second-order overshoot, whatever the signs" {
  sign = each(1.0, -1.0)
  bench = Bench { ..bench_for(Process(sign, [1.0], 0.0), 0.001), step: each(10.0, -10.0) }
  outcome = bench.nominal(each(:step, :hundredth_step, :step_back), Gains(0.0, sign, 0.0))

  // The damping ratio is a half.
  expect outcome.overshoot.is_near(100.0 * (-pi / (3.0).sqrt()).exp(), 0.05)
}

test "a tank under a PI controller overshoots by its formula, unless the weight is low enough" {
  (weight, overshoot) = each((1.0, 100.0 * (-2.0).exp()), (0.5, 0.0), (0.0, 0.0))
  bench = Bench { ..bench_for(Process(1.0, [], 0.0, integrator: 1.0), 0.001), weight }

  // These gains damp it critically.
  outcome = bench.nominal(each(:step, :hundredth_step, :step_back), Gains(2.0, 1.0, 0.0))
  expect outcome.settling is not none and outcome.overshoot.is_near(overshoot, 0.01)
}

// ---- Saturation and noise ----

test "a small step shows the overshoot that saturation hides" {
  bench = Bench { ..oven(), step: 90.0 }
  gains = Gains(1.5, 0.02, 0.0)
  expect bench.nominal(:step, gains).overshoot < 1.0
  expect bench.nominal(:hundredth_step, gains).overshoot > 20.0
}

test "noise wears the actuator more with a derivative, and loud noise unsettles the loop" {
  calm = oven().nominal(:noise, Gains(0.5, 0.008, 0.0))
  busy = oven().nominal(:noise, Gains(0.5, 0.008, 5.0))
  expect calm.settling == 0.0 and busy.settling == 0.0
  expect busy.actuator.travel > 3.0 * calm.actuator.travel
  expect Bench { ..oven(), noise: 5.0 }.nominal(:noise, Gains(0.5, 0.008, 0.0)).settling is none
  expect Bench { ..oven(), noise: 0.0 }.nominal(:noise, Gains(0.5, 0.008, 5.0)).actuator.travel
    == 0.0
}

test "a loop that nothing disturbs doesn't move" (draw: Draw) {
  plain = draw.plain_loop()
  bench = Bench { ..bench_like(plain, between(2.0, 80.0, draw.step)), disturbance: 0.0, noise: 0.0 }
  outcome = bench.nominal(each(:disturbance, :noise), gains_of(plain))
  expect outcome.settling == 0.0
  expect (outcome.largest_error, outcome.actuator.travel) == (0.0, 0.0)
}

// ---- The weight ----

fn Outcome.figures(self) -> List<F64?> {
  [@settling, @largest_error, @unrest, @wear, @actuator.travel, @actuator.lowest, @actuator.highest]
}

// The largest steps are out of reach, so that these runs start off target.
test "a weight changes nothing about a disturbance or noise" (draw: Draw, twelfths: Notch) {
  plain = draw.plain_loop()
  bench = bench_like(plain, between(2.0, 300.0, draw.step))
  scenario = each(Scenario.disturbance, Scenario.noise)
  gains = gains_of(plain)
  expect Bench { ..bench, weight: F64(twelfths) / 12.0 }.nominal(scenario, gains).figures()
    == bench.nominal(scenario, gains).figures()
}

test "a weight changes nothing about a tank's disturbance or noise" (draw: Draw, twelfths: Notch) {
  plain = draw.plain_tank(6, twelfths)
  bench = bench_like(plain, between(2.0, 80.0, draw.step))
  scenario = each(Scenario.disturbance, Scenario.noise)
  gains = gains_of(plain)
  expect bench.nominal(scenario, gains).figures()
    == Bench { ..bench, weight: 1.0 }.nominal(scenario, gains).figures()
}
