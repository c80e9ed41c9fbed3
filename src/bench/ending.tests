// Which runs settle, and that a run goes on for as long as its figures can change.
import ../model
import ../samples { Notch, bench_for, between, oven, tank }

// With a Ki of 1 and no other gain, each sample multiplies this loop's error by `ratio`. Its 200
// response times are 300 samples.
fn geometric_bench(ratio: F64) -> Bench {
  Bench { ..bench_for(Process(1.0 - ratio, [], 0.5), 1.0), step: 1.0 - ratio }
}

// ---- Loops that swing ----

test "an unstable loop doesn't settle, and its actuator stops at the limits" {
  outcome = oven().nominal(each(Scenario.all), Gains(50.0, 1.0, 0.0))
  expect outcome.settling is none
  expect (outcome.actuator.lowest, outcome.actuator.highest) == (0.0, 100.0)
}

test "a loop doesn't settle if a long lag hides its swinging actuator" {
  bench = bench_for(Process(1.0, [1000.0], 1.0), 0.5)
  outcome = bench.nominal(:disturbance, Gains(5000.0, 5.0, 0.0))
  expect outcome.largest_error < 1.0
  expect outcome.settling is none
}

test "an unstable loop doesn't settle, even if its swings are still tiny at the deadline" {
  bench = Bench { ..bench_for(Process(1.2, [8.0, 8.0, 8.0], 72.0), 5.0), disturbance: 1e-9 }
  expect bench.nominal(:disturbance, Gains(0.709, 0.00776, 16.2)).settling is none
}

test "an unstable loop doesn't settle, even if its tiny swings grow slowly" {
  bench = Bench { ..bench_for(Process(1.46, [5.4], 14.6), 10.0), disturbance: 1e-7 }
  expect bench.nominal(:disturbance, Gains(0.793, 0.0219, 0.0)).settling is none
}

test "swings that keep growing never settle" (speed: Notch, size: Notch) {
  growth = 1.0 + between(0.02, 50.0, speed)  // In 200 response times.
  bench = Bench {
    ..geometric_bench(-growth.pow(1.0 / 300.0)),
    disturbance: between(1e-9, 1.0, size),
  }

  expect bench.nominal(:disturbance, Gains(0.0, 1.0, 0.0)).settling is none
}

test "a stable loop settles if it enters the band in time, whether it creeps or swings" (
  speed: Notch,
  width: Notch,
) {
  band = between(0.02, 50.0, width)
  samples = between(20.0, 380.0, speed).round()
  ratio = each(1.0, -1.0) * (band / 100.0).pow(1.0 / (samples - 0.5))
  outcome = Bench { ..geometric_bench(ratio), band }.nominal(:step, Gains(0.0, 1.0, 0.0))
  expect outcome.settling == if samples <= 300.0 { some(samples - 0.5) } else { none }
}

test "a slow valve that swings forever on a quick process has its true peak, and wears to the end" {
  plain = model.Loop {
    gain: 1.0,
    lags: [1.0],
    delay: each(0.0, 0.3),
    period: 4.0,
    kp: each(1.5, 3.0),
    ki: 0.3,
    kd: 0.0,
    slew: 0.05,
  }

  bench = bench_like(plain, 1.0)
  outcome = bench.nominal(:step, gains_of(plain))
  truth = bench.modeled(plain, :step, 200.0 * bench.response_time())
  expect outcome.settling is none and truth.earliest > 199.0 * bench.response_time()
  expect outcome.overshoot.is_near(truth.overshoot, model.allowance)

  // This one never repeats itself. Its wear, and the model's, changes with the gain's 14th digit.
  is_chaotic = plain.delay == 0.3 and plain.kp == 1.5
  expect is_chaotic or outcome.actuator.travel >= truth.travel * (1.0 - 1e-6)
}

// ---- Targets and loads that the actuator can't reach ----

test "a target or a disturbance that's out of reach doesn't settle" {
  gains = Gains(0.5, 0.008, 0.0)
  expect Bench { ..oven(), step: 101.0 }.nominal(:step, gains).settling is none
  expect Bench { ..oven(), disturbance: 56.0 }.nominal(:disturbance, gains).settling is none
  expect Bench { ..oven(), disturbance: 54.0 }.nominal(:disturbance, gains).settling is not none
}

test "a tank settles only if its actuator can more than cancel the load, however small that is" (
  tenths: u8,
  size: Notch,
) {
  load = F64(Int(tenths) + 1) / (10.0).powi(size + 1)
  (sign, excess) = (each(1.0, -1.0), each(0.5, 1.0, 1.001))

  // As decimals, the limit is exactly `load` from rest. As floats, it may be to either side.
  (rest, limit) =
    (sign * 0.5, sign * F64(5 * (10).pow(size) - Int(tenths) - 1) / (10.0).powi(size + 1))
  bench = Bench {
    ..tank(),
    limits: Limits { low: min(limit, sign), high: max(limit, sign), slew: F64.infinity() },
    rest,
    step: 0.1 * min(load, 0.5),
    disturbance: sign * load * excess,
  }

  expect bench.is_out_of_reach(bench.process, :disturbance) == (excess >= 1.0)
  expect (bench.nominal(:disturbance, Gains(3.7, 0.0343, 0.0)).settling is none) == (excess >= 1.0)
}

test "a load that's only just cancelled doesn't settle, even if the level hardly moved" {
  bench = Bench {
    ..bench_for(Process(1.0, [], 0.0, integrator: 1.0), 1.0),
    step: 1e6,
    disturbance: each(50.0, -50.0),
    noise: 0.0,
  }

  outcome = bench.nominal(:disturbance, Gains(1.0, 0.1, 0.0))
  expect outcome.largest_error < 0.01 and outcome.settling is none
}

// ---- Tanks that drift or creep ----

test "a tank that drifts away never settles, however slowly it goes" (size: Notch) {
  bench = Bench { ..tank(), disturbance: each(1.0, -1.0) * between(1e-24, 1.0, size) }

  // These gains do nothing, or far too little, or push the wrong way.
  gains = each(Gains(0.0, 0.0, 0.0), Gains(1e-6, 1e-15, 0.0), Gains(-1e-3, 0.0, 0.0))
  expect bench.nominal(:disturbance, gains).settling is none
}

test "a tank that drifts a little and then comes back has settled" (size: Notch, speed: Notch) {
  bench = Bench { ..tank(), disturbance: between(1e-24, 1e-6, size) }
  kp = between(0.01, 3.0, speed)
  outcome = bench.nominal(:disturbance, Gains(kp, kp * kp * each(1e-3, 1e-6, 1e-12), 0.0))
  expect outcome.settling == 0.0
}

test "a rough run that's left creeping to rest has a whole run's figures" (
  draw: Draw,
  scenario: Scenario,
  integrator: Notch,
  slowness: Notch,
) {
  set_time_limit(120s)
  plain = Draw { ..draw, band: 8 }.plain_tank(integrator, 12)
  bench = Bench { ..bench_like(plain, between(2.0, 80.0, draw.step)), disturbance: 0.1 }
  gains = Gains(plain.kp, plain.ki * between(0.005, 0.1, slowness), plain.kd)
  sampled = SampledProcess(bench.process, bench.period, bench.limits.slew)
  rough = bench.run(sampled, scenario, gains, Cutoff { depth: :rough })
  if rough.creeps_from is some(time) {
    whole = bench.run(sampled, scenario, gains)
    expect rough.settling is none
      and whole.settling is some(settling)
      and settling.is_near(time, 0.01 * time)
    expect whole.overshoot.is_near(rough.overshoot, model.allowance)
    expect whole.wear.is_near(rough.wear, 0.01 * whole.wear)
  }
}

// ---- Noise ----

// The noise is loud enough for many of these loops to stay in the band at first, and leave it
// later.
test "a noisy run settles only if the plain model stays in the band for 50 response times" (
  draw: Draw,
  loudness: Notch,
) {
  set_time_limit(120s)
  plain = Draw { ..draw, lags: [draw.lags[0], none, none, none, none, none] }.plain_loop()
  bench = Bench { ..bench_like(plain, 10.0), noise: plain.band * between(0.01, 0.1, loudness) }
  if bench.nominal(:noise, gains_of(plain)).settling is not none {
    truth = bench.modeled_noise(plain, 50.0)
    expect truth.largest_error <= plain.band + model.allowance
      or bench.is_chaotic(plain, :noise, truth)
  }
}

// ---- Figures that change after a loop seems to be at rest ----

test "wear counts swings that are too small to unsettle the loop, and outlast the deadline" {
  bench = Bench { ..bench_for(Process(1.508, [7.865], 0.80325), 1.69), disturbance: 0.000102 }
  outcome = bench.nominal(:disturbance, Gains(4.94, 1.46, 2.53))
  expect outcome.settling == 0.0 and outcome.actuator.travel.is_near(0.118021, 1e-6)
}

test "a tank's overshoot counts, even if it creeps up long after the loop is at rest" {
  plain = model.Loop {
    gain: 1.0,
    lags: [],
    delay: 0.0,
    integrator: 1.0,
    period: 1.0,
    kp: 0.015,
    ki: 9e-9,
    kd: 0.0,
    band: 10.0,
  }

  // It's still short of the target at the second deadline, and then goes 0.004% past it.
  bench = bench_like(plain, 10.0)
  truth = bench.modeled(plain, :step, 3000.0)
  outcome = bench.nominal(:step, gains_of(plain))
  expect bench.modeled(plain, :step, 400.0 * bench.response_time()).overshoot == 0.0
  expect truth.overshoot > 0.003 and outcome.overshoot.is_near(truth.overshoot, 0.0002)
  expect outcome.settling is not none
}

test "a tank's wear counts an actuator that creeps back for hundreds of response times" {
  drawn = Draw {
    lags: [0, 2, none, none, none, none],
    delay: none,
    period: 0,
    slew: none,
    step: 0,
    disturbance: 0,
    band: 6,
    rule: :tyreus_luyben_pi,
    boldness: 2,
    is_reversed: false,
  }.plain_tank(0, 12)

  plain = model.Loop { ..drawn, ki: Gains(0.0, 0.02 * drawn.ki, 0.0).ki }
  bench_like(plain, 2.0).expect_true_figures(plain, :step)
}
