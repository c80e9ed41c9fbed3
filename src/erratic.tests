// Which gains the ranking calls erratic. The plain model is asked the same question.
import ./bench { Bench, Scenario, bench_like, gains_of, modeled_sensitivity }
import ./goals { Goals, Verdict }
import ./model
import ./process { Process }
import ./samples { Notch, between, entry_for }
import ./textbook { Rule }

const loose_limit = Goals { max_overshoot: 1000.0 }

// The valve is too slow to follow the noise, and the band is too wide for that to matter.
test "gains are ranked, or called erratic, only if that's true of their runs in the plain model" (
  rule: Rule,
  slew: Notch,
  loudness: Notch,
  boldness: Notch,
) {
  set_time_limit(120s)
  gains = rule.gains(Process(2.0 / between(0.5, 1.3, boldness), [30.0], 1.0), 2.0)
  plain = model.Loop {
    gain: 2.0,
    lags: [30.0],
    delay: 1.0,
    period: 2.0,
    kp: gains.kp,
    ki: gains.ki,
    kd: gains.kd,
    weight: 0.0,
    slew: between(0.1, 1.0, slew),
    band: 20.0,
  }

  bench = Bench { ..bench_like(plain, 10.0), noise: between(0.4, 0.02, loudness) }
  entry = entry_for(gains, bench, 0.0, loose_limit)
  if entry.score.verdict is :acceptable {
    for scenario in Scenario.all {
      expect modeled_sensitivity(bench, plain, scenario, 10.0 * bench.response_time()) <= 0.001
    }
  }

  if entry.score.verdict is :erratic {
    seconds = F64(entry.worst.outcome.periods) * bench.period
    expect modeled_sensitivity(bench, plain, entry.worst.trial.scenario, seconds) > 0.001
  }
}

// A huge load makes even a calm loop's output move by that much, in proportion to the load.
test "a run is erratic if a billionth more gain moves it by just over 0.001 of a point" {
  plain = model.Loop {
    gain: 2.0,
    lags: [10.0],
    delay: 1.3,
    integrator: each(none, 20.0),
    period: 1.0,
    kp: 0.5,
    ki: 0.012,
    kd: 0.5,
    slew: each(F64.infinity(), 0.5),
  }

  unit = Bench { ..bench_like(plain, 1e-3), disturbance: 10.0, noise: 0.0 }
  sensitivity = modeled_sensitivity(unit, plain, :disturbance, 20.0 * unit.response_time())
  (excess, verdict) = each((0.98, Verdict.acceptable), (1.02, Verdict.erratic))
  entry = entry_for(gains_of(plain), Bench { ..unit, step: sensitivity / excess }, 0.0, loose_limit)
  expect entry.score.verdict == verdict
  expect verdict is :acceptable or entry.worst.trial.scenario is :disturbance
}
