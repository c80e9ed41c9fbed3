import ./samples { oven }

test "every scenario is tried once on the described process, and once on each of eight corners" {
  trials = all_trials(oven(), 20.0)
  expect trials.size == 90

  corner = Misestimate {
    gain: each(-20.0, 20.0),
    lags: each(-20.0, 20.0),
    delay: each(-20.0, 20.0),
  }

  scenario = each(Scenario.all)
  expect trials.count(trial => trial.misestimate == corner and trial.scenario == scenario) == 1
  expect trials.count(trial => trial.is_as_described() and trial.scenario == scenario) == 1
}

test "no process is tested twice" {
  expect misestimates(oven().process, 0.0) == [Misestimate {}]
  expect misestimates(Process(1.0, [], 5.0), 10.0).size == 5
  expect misestimates(Process(1.0, [5.0], 0.0), 10.0).size == 5
}

test "a misestimate scales each part of the process" {
  process =
    Misestimate { gain: 50.0, lags: -50.0, delay: 25.0 }.apply(Process(-2.0, [8.0, 4.0], 4.0))
  expect process == Process(-3.0, [4.0, 2.0], 5.0)
}

test "an integrator is never misestimated, and doesn't count as a lag" {
  tank = Process(-2.0, [8.0], 4.0, integrator: 100.0)
  expect Misestimate { gain: 50.0, lags: -50.0, delay: 25.0 }.apply(tank)
    == Process(-3.0, [4.0], 5.0, integrator: 100.0)
  expect misestimates(Process(1.0, [], 0.0, integrator: 100.0), 10.0).size == 3
}

test "gains that suit the described process can overshoot on a misestimated one" {
  gains = Gains(0.5, 0.008, 0.0)
  worse = Misestimate { gain: 20.0, lags: 20.0, delay: 20.0 }
  expect Trial(oven(), Misestimate {}, :step).run(oven(), gains).overshoot < 1.0
  expect Trial(oven(), worse, :step).run(oven(), gains).overshoot > 10.0
}

test "near a limit, a bench is out of reach only if gentle gains can't settle on it" (
  gain: u8,
  rest: u8,
  is_upward: Bool,
) {
  process = Process(0.1 * (1.0 + F64(gain)), [], 1.0)
  start = 1.0 + 0.3 * F64(rest)
  room = if is_upward { 100.0 - start } else { -start }
  asked = room * (1.0 + each(-0.01, 0.0, 1e-15, 1e-9, 2e-5, 2e-4, 0.01))

  // The step asks for all of that, or else the disturbance asks for half.
  move = each(asked, asked / 2.0)
  bench = Bench {
    ..oven(),
    process,
    rest: start,
    step: move * process.gain,
    disturbance: move - asked,
    noise: 0.0,
  }

  gentle = Gains(0.0, 0.2 / process.gain, 0.0)
  trials = all_trials(bench, 0.0)
  expect trials.any(trial => trial.is_out_of_reach(bench))
    == trials.any(trial => trial.run(bench, gentle).settling is none)
}
