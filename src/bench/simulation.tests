// A run that settles has the figures of the plain model.
import ../model
import ../samples { Notch, between }
import ../textbook { Rule }

// ---- Drawn loops ----

test "the figures of any run that settles are the true ones" (draw: Draw, scenario: Scenario) {
  set_time_limit(120s)
  plain = draw.plain_loop()
  bench = Bench {
    ..bench_like(plain, between(2.0, 80.0, draw.step)),
    disturbance: between(30.0, 0.001, draw.disturbance),
  }

  bench.expect_true_figures_if_settled(plain, scenario)
}

// Few of the draws above have a slew, and fewer still have no lags, or a delay of whole periods.
test "the figures are true however fast the actuator travels" (
  draw: Draw,
  scenario: Scenario,
  lags: [Notch?; 2],
  is_delay_whole: Bool,
) {
  set_time_limit(120s)
  drawn = Draw { ..draw, lags: [lags[0], lags[1], none, none, none, none] }.plain_loop()
  step = between(2.0, 80.0, draw.step)
  plain = model.Loop {
    ..drawn,
    delay: if is_delay_whole {
      (drawn.delay / drawn.period).ceil() * drawn.period
    } else {
      drawn.delay
    },
    slew: step / drawn.period * between(0.01, 1e4, draw.slew else 0),
  }

  disturbance = step * between(0.4, 1e-4, draw.disturbance)
  bench = Bench { ..bench_like(plain, step), disturbance }
  bench.expect_true_figures_if_settled(plain, scenario)
}

test "the figures are true with any weight" (draw: Draw, scenario: Scenario, twelfths: Notch) {
  set_time_limit(120s)
  drawn = Draw { ..draw, lags: [draw.lags[0], draw.lags[1], none, none, none, none] }.plain_loop()
  plain = model.Loop { ..drawn, weight: F64(twelfths) / 12.0 }
  bench = bench_like(plain, between(2.0, 80.0, draw.step))
  bench.expect_true_figures_if_settled(plain, scenario)
}

test "the figures of any run that settles on a tank are the true ones" (
  draw: Draw,
  scenario: Scenario,
  integrator: Notch,
  twelfths: Notch,
  slowness: Notch?,
) {
  set_time_limit(120s)

  // The search often ends with a far slower integral than any textbook's.
  drawn = draw.plain_tank(integrator, twelfths)
  share = slowness.map(notch => between(0.5, 0.02, notch)) else 1.0
  plain = model.Loop { ..drawn, ki: Gains(0.0, drawn.ki * share, 0.0).ki }
  bench = Bench {
    ..bench_like(plain, between(2.0, 80.0, draw.step)),
    disturbance: between(30.0, 0.001, draw.disturbance),
  }

  bench.expect_true_figures_if_settled(plain, scenario)
}

// ---- Lags and delays ----

test "a saturating PID loop matches the model" {
  expect_as_modeled(
    model.Loop {
      gain: 2.0,
      lags: [10.0, 60.0],
      delay: 15.0,
      period: 2.0,
      kp: 1.3,
      ki: 0.02,
      kd: 12.0,
      weight: each(1.0, 0.4, 0.0),
    },
    each(10.0, 80.0, -80.0),
  )
}

test "a pure delay matches the model" {
  expect_as_modeled(
    model.Loop {
      gain: 1.0,
      lags: [],
      delay: each(10.0, 10.25),
      period: 1.0,
      kp: 0.2,
      ki: 0.06,
      kd: 0.0,
    },
    10.0,
  )
}

test "a pure delay that's whole but for rounding matches the model" {
  slew = each(F64.infinity(), 20.0)
  expect_as_modeled(
    model.Loop { gain: 1.0, lags: [], delay: 0.3, period: 0.1, kp: 0.2, ki: 1.5, kd: 0.0, slew },
    10.0,
  )
}

test "several lags that are short beside the period match the model" {
  expect_as_modeled(
    model.Loop {
      gain: 1.0,
      lags: [4.7, 1.0, 1.1, 3.0, 1.4],
      delay: 53.0,
      period: 5.0,
      kp: 0.45,
      ki: 0.012,
      kd: 3.0,
    },
    10.0,
  )
}

test "a long chain of long and short lags matches the model" {
  lags = List.filled_by(19, at => if at % 7 == 0 { 3.0 + F64(at) } else { 0.2 + 0.01 * F64(at) })
  plain = model.Loop {
    gain: 1.0,
    lags,
    delay: 1.7,
    period: each(1.0, 30.0),
    kp: 0.6,
    ki: 0.025,
    kd: 2.0,
  }

  bench_like(plain, 10.0).expect_true_figures(plain, each(:step, :noise))
}

test "a fast swing that's slow to fade matches the model" {
  plain = Draw {
    lags: [none; 6],
    delay: 10,
    period: 7,
    slew: none,
    step: 0,
    disturbance: 0,
    band: 0,
    rule: :ziegler_nichols_pid,
    boldness: 1,
    is_reversed: false,
  }.plain_loop()

  bench_like(plain, 2.0).expect_true_figures(plain, :step)
}

test "a faint swing from sample to sample matches the model" {
  plain = model.Loop {
    gain: 2.0,
    lags: [],
    delay: each(0.0, 1e-4),
    period: 0.01,
    kp: 0.146,
    ki: 29.2,
    kd: 0.000183,
  }

  bench_like(plain, 2.0).expect_true_figures(plain, :hundredth_step)
}

// ---- Actuators that travel ----

test "a slow, reverse-acting actuator that rests at its limit matches the model" {
  expect_as_modeled(
    model.Loop {
      gain: -0.5,
      lags: [2.0, 3.0, 2.0, 1.0],
      delay: 1.3,
      period: 0.5,
      kp: -1.5,
      ki: -0.3,
      kd: -2.0,
      slew: 3.0,
      rest: 0.0,
    },
    -20.0,
  )
}

test "a loop that keeps meeting its slew limit matches the model" {
  plain = model.Loop {
    gain: 2.0,
    lags: [30.0, 1.0],
    delay: 0.0,
    period: 0.7738467760390263,
    kp: 18.0,
    ki: 7.0,
    kd: 11.4,
    slew: 0.625,
  }

  bench = bench_like(plain, 2.0)
  bench.expect_true_figures(plain, :step)

  // These gains would settle if the actuator jumped, but they swing forever.
  wilder = model.Loop { ..plain, kp: 22.4, ki: 11.0 }
  deadline = 200.0 * bench.response_time()
  expect bench.nominal(:step, gains_of(wilder)).settling is none
  expect bench.modeled(wilder, :step, deadline).earliest > deadline - bench.response_time()
}

// ---- Tanks ----

test "a tank matches the model, whether its actuator saturates or travels" {
  expect_as_modeled(
    model.Loop {
      gain: -2.0,
      lags: each([], [5.0, 2.0]),
      delay: each(0.0, 7.5),
      integrator: 300.0,
      period: 2.0,
      kp: -6.0,
      ki: -0.06,
      kd: -10.0,
      weight: each(1.0, 0.5),
      slew: each(F64.infinity(), 2.0),
      rest: 30.0,
    },
    10.0,
  )
}

test "a tank whose integral is very slow matches the model" {
  plain = model.Loop {
    gain: 1.0,
    lags: [5.0],
    delay: 10.0,
    integrator: 100.0,
    period: 2.0,
    kp: 2.5,
    ki: each(0.002, 0.0005),
    kd: 0.0,
  }

  bench = Bench { ..bench_like(plain, 5.0), disturbance: 0.2 }
  bench.expect_true_figures(plain, each(:step, :disturbance))
}

test "a tank with high gains and a tiny load matches the model" {
  plain = model.Loop {
    gain: -2.0,
    lags: [],
    delay: 0.0,
    integrator: 21.327599848684322,
    period: 0.01,
    kp: -510.0,
    ki: -3390.0,
    kd: 0.0,
    slew: 44.721359549995796,
  }

  bench = Bench {
    ..bench_like(plain, between(2.0, 80.0, 11)),
    disturbance: between(30.0, 0.001, 11),
  }

  bench.expect_true_figures(plain, :disturbance)
}

// ---- Chaotic runs, of which only the overshoot can be compared ----

test "a chaotic run that settles has its true overshoot" {
  plain = model.Loop {
    gain: 2.0,
    lags: [12.818610191887021],
    delay: 0.0,
    period: 0.3341714670728688,
    kp: 19.7,
    ki: 35.5,
    kd: 0.0,
    slew: 1.8926078206903396,
    band: 0.01,
  }

  bench = bench_like(plain, 2.0)
  expect bench.is_chaotic(plain, :step_back, bench.modeled_to_the_end(plain, :step_back))
  bench.expect_true_figures(plain, :step_back, allows_chaos: true)
}

test "a run that noise makes chaotic in the model can settle" {
  step = between(2.0, 80.0, 2)
  gains = Rule.ziegler_nichols_pid.gains(Process(5.0, [1.0], 0.0), 0.02)
  plain = model.Loop {
    gain: 2.0,
    lags: [1.0],
    delay: 0.0,
    period: 0.02,
    kp: gains.kp,
    ki: gains.ki,
    kd: gains.kd,
    slew: step / 2.0,
    band: 20.0,
  }

  bench = Bench { ..bench_like(plain, step), disturbance: 0.4 * step }
  expect bench.is_chaotic(plain, :noise, bench.modeled_to_the_end(plain, :noise))
  bench.expect_true_figures(plain, :noise, allows_chaos: true)
}

test "even with no slew, a tank's run that noise makes chaotic in the model can settle" {
  plain = model.Loop {
    gain: 2.0,
    lags: [],
    delay: 0.0,
    integrator: 10.779123358892527,
    period: 0.01,
    kp: 1040.0,
    ki: 69100.0,
    kd: 2.16,
  }

  bench = bench_like(plain, between(2.0, 80.0, 8))
  expect bench.is_chaotic(plain, :noise, bench.modeled_to_the_end(plain, :noise))
  bench.expect_true_figures(plain, :noise, allows_chaos: true)
}
