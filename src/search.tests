import ./actuator { Limits }
import ./bench { Scenario }
import ./controller { Form }
import ./process { Process }
import ./samples { bench_for, oven, tank }
import ./trials { Misestimate, all_trials }

const limits = Goals { max_overshoot: 5.0 }

// Runs every trial, with none of the search's shortcuts. It's none if any breaks a limit.
fn settling(gains: Gains, bench: Bench, uncertainty: F64) -> F64? {
  var longest = 0.0
  for trial in all_trials(bench, uncertainty) {
    outcome = trial.run(bench, gains)
    if outcome.overshoot > 5.0 { return none }
    longest = max(longest, try outcome.settling)
  }

  longest
}

fn refined(start: Gains, bench: Bench, uncertainty: F64) -> Gains {
  refine(start, 0, bench, all_trials(bench, uncertainty), limits)
}

test "from timid or wild gains, the search does as well as a fine grid of PI settings" {
  set_time_limit(120s)
  var best_on_grid = F64.infinity()
  for p in 1..=30 {
    for i in 1..=30 {
      if settling(Gains(0.04 * F64(p), 0.0005 * F64(i), 0.0), oven(), 20.0) is some(time) {
        best_on_grid = min(best_on_grid, time)
      }
    }
  }

  for (kp, ki) in [(0.05, 0.001), (20.0, 1.0)] {
    for form in Form.all {
      found = refined(form.gains(kp, ki, 0.0, oven().period), oven(), 20.0)
      expect found.form() == form and found.kd == 0.0 and best_on_grid.is_finite()
      expect settling(found, oven(), 20.0) is some(time) and time <= best_on_grid
    }
  }
}

test "the search gets away from an actuator that swings from limit to limit" {
  bench = bench_for(Process(1.0, [100.0], 1.0), 2.0)
  start = Gains(400.0, 100.0, 200.0)
  expect settling(start, bench, 0.0) is none
  expect settling(refined(start, bench, 0.0), bench, 0.0) is not none
}

test "refining again never makes gains slower" {
  once = refined(Gains(1.2, 0.016, 11.0), oven(), 20.0)
  before = settling(once, oven(), 20.0) else panic("the oven can be tuned")
  expect settling(refined(once, oven(), 20.0), oven(), 20.0) is some(after) and after <= before
}

test "the search keeps to a limit on wear" {
  trials = all_trials(oven(), 20.0)
  found = refine(Gains(1.2, 0.016, 11.0), 0, oven(), trials, Goals { ..limits, max_wear: 10.0 })
  expect settling(found, oven(), 20.0) is not none
  expect trials.all(trial => trial.run(oven(), found).wear <= 10.0)
}

test "the search finds fast gains that stay in the band for the whole of a loud noise" {
  bench = Bench { ..oven(), noise: 0.4 }
  quiet = refined(Gains(1.2, 0.016, 11.0), oven(), 20.0)
  expect settling(quiet, bench, 20.0) is none
  expect settling(refined(quiet, bench, 20.0), bench, 20.0) is some(time) and time < 400.0
}

test "the search finds fast gains that aren't erratic, where the fastest are" {
  set_time_limit(120s)
  bench = Bench {
    ..bench_for(Process(2.0, [30.0], 1.0), 1.0),
    limits: Limits { ..oven().limits, slew: 0.05 },
    step: 20.0,
    noise: 0.2,
    weight: 0.0,
  }

  trials = all_trials(bench, 0.0)
  is_erratic = each(true, false)
  start = Gains(5.0, 0.417, 0.0)
  gains = if is_erratic { start } else { refined(start, bench, 0.0) }
  expect trials.any(trial => trial.is_erratic(bench, gains, trial.run(bench, gains))) == is_erratic
  expect is_erratic or (settling(gains, bench, 0.0) is some(time) and time < 240.0)
}

test "the search keeps to a limit that's finer than a rough run shows" {
  bench = bench_for(Process(1.15, [102.0, 10.0], 0.0), 20.0)
  trials = all_trials(bench, 0.0)
  found = refine(Gains(0.0, 0.001, 0.0), 0, bench, trials, Goals { max_overshoot: 0.0 })
  for trial in trials {
    outcome = trial.run(bench, found)
    expect outcome.settling is not none and outcome.overshoot == 0.0
  }
}

test "the search finds a tank's gains that are in the band soon, though they're slow to rest" {
  set_time_limit(120s)
  bench = Bench { ..tank(), disturbance: 0.01, period: 5.0 }
  start = Gains(2.0, 0.003, 0.0)
  expect settling(start, bench, 0.0) is none
  found = refined(start, bench, 0.0)
  expect settling(found, bench, 0.0) is some(time) and time < 150.0
  expect Trial(bench, Misestimate {}, :step).run(bench, found, Cutoff { depth: :rough }).settling
    is none
}

test "on a pure delay, the search moves to other gains that are just as fast" {
  bench = bench_for(Process(1.0, [], 0.5), 1.0)
  var search = Search {
    bench,
    goals: limits,
    trials: all_trials(bench, 0.0),
    best: Gains(0.0, 1.0, 0.0),
    score: Score { verdict: :acceptable, amount: 1.5 },
  }

  expect search.offer(Gains(0.0, 0.99, 0.0)).is_kept and search.score.amount == 1.5
  expect not search.offer(Gains(0.0, 0.99, 0.0)).is_kept
}

test "a scout's gains are kept only once they've passed every trial" {
  trials = all_trials(oven(), 20.0)
  (safe, bold) = (Gains(0.3, 0.004, 0.0), Gains(0.5, 0.008, 0.0))
  time = settling(safe, oven(), 20.0) else panic("they're gentle")
  expect settling(bold, oven(), 0.0) is not none and settling(bold, oven(), 20.0) is none

  // Its only suspect is on the process as described.
  score = Score { verdict: :acceptable, amount: time }
  var search = Search { bench: oven(), goals: limits, trials, suspects: 1, best: safe, score }
  var answers = List<Bool>()
  search.explore((edit scout) => answers.push(scout.offer(bold).is_kept))
  expect answers == [true, false] and search.suspects == 2
  expect search.best == safe and search.trials.size == trials.size
}

test "cutting a run off doesn't change whether it beats a score" (p: u8, i: u8, amount: u8) {
  gains = Gains(F64(p) / 100.0, (1.0 + F64(i)) / 5000.0, 0.0)
  goals = Goals { ..limits, max_wear: 12.0 }
  trial = Trial(oven(), Misestimate {}, each(Scenario.all))
  best = Score { verdict: each(Verdict.all), amount: 2.0 * F64(amount) + goals.max_overshoot }
  whole = goals.score(trial.run(oven(), gains))
  cut = goals.score(trial.run(oven(), gains, cutoff_to_beat(best, goals)))
  expect if whole.is_better_than(best) { cut == whole } else { not cut.is_better_than(best) }
}

test "there's no search for a target that's out of reach" {
  start = Gains(1.2, 0.016, 11.0)
  expect refined(start, Bench { ..oven(), step: 81.0 }, 20.0) == start
  expect settling(
    refined(start, Bench { ..oven(), step: 79.0 }, 20.0),
    Bench { ..oven(), step: 79.0 },
    20.0,
  ) is not none
}
