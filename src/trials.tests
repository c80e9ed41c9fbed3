import ./samples { oven }

test "every scenario is tried once on the described process, and once on each of eight corners" {
  trials = all_trials(oven(), 20.0)
  expect trials.size == 45

  corner = Misestimate {
    gain: each(-20.0, 20.0),
    lags: each(-20.0, 20.0),
    delay: each(-20.0, 20.0),
  }

  scenario = each(Scenario.all)
  expect trials.count(trial => trial.misestimate == corner and trial.scenario == scenario) == 1
  expect trials.count(trial => trial.is_as_described() and trial.scenario == scenario) == 1
}

test "no process is tested twice" {
  expect misestimates(oven().process, 0.0) == [Misestimate {}]
  expect misestimates(Process(1.0, [], 5.0), 10.0).size == 5
  expect misestimates(Process(1.0, [5.0], 0.0), 10.0).size == 5
}

test "a misestimate scales each part of the process" {
  process =
    Misestimate { gain: 50.0, lags: -50.0, delay: 25.0 }.apply(Process(-2.0, [8.0, 4.0], 4.0))
  expect process == Process(-3.0, [4.0, 2.0], 5.0)
}

test "gains that suit the described process can overshoot on a misestimated one" {
  gains = Gains(0.5, 0.008, 0.0)
  worse = Misestimate { gain: 20.0, lags: 20.0, delay: 20.0 }
  expect Trial(oven(), Misestimate {}, :step).run(oven(), gains).overshoot < 1.0
  expect Trial(oven(), worse, :step).run(oven(), gains).overshoot > 10.0
}
