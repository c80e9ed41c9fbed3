// Unsafe gains aren't ranked, and refined gains are, on machines that a command line describes.
import ./controller { Gains }
import ./goals { Verdict }
import ./machines { Machine, parsed }
import ./model
import ./options { Options }
import ./samples { Notch, between, entry_for }
import ./trials { Misestimate }

fn Options.verdict_on(self, gains: Gains) -> Verdict {
  entry_for(gains, @bench(), @uncertainty, @goals()).score.verdict
}

fn plain_loop(bench: Bench, gains: Gains) -> model.Loop {
  model.Loop {
    gain: bench.process.gain,
    lags: bench.process.lags,
    delay: bench.process.delay,
    period: bench.period,
    kp: gains.kp,
    ki: gains.ki,
    kd: gains.kd,
    weight: bench.weight,
    slew: bench.limits.slew,
  }
}

// A lag and a delay behind a valve that travels. The gains are a textbook's, times a factor.
data Valve { delay: Notch, slew: Notch, rule: Rule, boldness: Notch, has_weight: Bool }

fn Valve.options(self, others: Str) -> Options {
  parsed(
    "--gain 1 --lag 30 --delay {between(0.5, 10.0, @delay)} --slew {between(0.1, 5.0, @slew)}"
      + " --weight {if @has_weight { 1 } else { 0 }} --step 20 --sample 2 --uncertainty 0 {others}"
  )
}

fn Valve.gains(self, bench: Bench) -> Gains {
  textbook = @rule.gains(bench.process, bench.period)
  factor = between(0.4, 1.3, @boldness)
  Gains(factor * textbook.kp, factor * textbook.ki, factor * textbook.kd)
}

// ---- Gains that overshoot ----

test "gains that truly pass the limit by a little aren't ranked" {
  (machine, gains) = each(
    (Machine.slow_sampled, Gains(18.1, 0.0782, 165.0)),
    (Machine.undelayed, Gains(88.0, 0.0766, 592.0)),
    (Machine.five_lags, Gains(-3.92, -0.00795, -759.0)),
  )
  expect machine.parsed().verdict_on(gains) == :overshot
}

test "gains that break the limit on a valve that travels aren't ranked" {
  (machine, gains, errors, scenario, overshoot) = each(
    (Machine.lag_valve, Gains(13.6, 0.0771, 82.3), [20.0, -20.0, 20.0], Scenario.step, 43.53),
    (Machine.oven_valve, Gains(0.661, 0.00856, 9.32), [20.0, -20.0, 20.0], Scenario.step, 9.814),
    (Machine.slow_valve, Gains(0.865, 0.0101, 11.5), [20.0; 3], Scenario.hundredth_step, 5.315),
    (Machine.strict_valve, Gains(0.622, 0.0202, 4.99), [20.0; 3], Scenario.hundredth_step, 0.099),
  )
  options = machine.parsed()
  bench = options.bench()

  // The first loop swings forever, and its overshoot is known to one place fewer.
  settles = machine is not :lag_valve
  outcome = machine.trial(errors, scenario).run(bench, gains)
  expect outcome.overshoot.is_near(overshoot, if settles { 0.001 } else { 0.005 })
  expect (outcome.settling is not none) == settles

  expect options.verdict_on(gains) == if settles { :overshot } else { :unsettled }
}

test "gains that break the limit only on a step of middling size aren't ranked" {
  options = parsed("--gain 1 --lag 200 --delay 2 --step 30 --overshoot 5 --slew 2 --sample 1")
  expect options.verdict_on(Gains(21.2, 0.196, 50.4)) == :overshot
  expect options.verdict_on(Gains(10.0, 0.07, 0.0)) == :acceptable
}

test "gains aren't ranked if any size of step overshoots the limit in the plain model" (
  valve: Valve,
) {
  bench = valve.options("--overshoot 0").bench()
  gains = valve.gains(bench)
  for share in model.step_shares {
    truth = plain_loop(bench, gains).step_by(share * bench.step, 5.0 * bench.response_time())
    limit = truth.overshoot - model.allowance
    if limit > 0.001 {
      expect valve.options("--overshoot {limit}").verdict_on(gains) is not :acceptable
    }
  }
}

// ---- Gains that noise upsets ----

test "gains that lasting noise sets swinging aren't ranked" {
  options =
    parsed("--gain 2 --lag 30 --lag 10 --step 10 --overshoot 10 --sample 2 --slew 1 --weight 0")
  bench = options.bench()
  trial = Trial(bench, Misestimate { gain: 20.0, lags: -20.0 }, :noise)
  outcome = trial.run(bench, Gains(6.67, 0.411, 33.8))
  expect outcome.settling is none and outcome.largest_error > 25.0
  expect options.verdict_on(Gains(6.67, 0.411, 33.8)) is not :acceptable
}

test "gains whose noisy run is chaotic aren't ranked, however wide the band is" {
  options = parsed(
    "--gain 1 --lag 30 --lag 10 --step 10 --overshoot 5 --sample 2 --slew 0.02 --noise 0.1 --weight 0"
      + " --band {each(2, 10)}"
  )
  expect options.verdict_on(Gains(10.0, 0.596, 47.9)) is not :acceptable
}

// ---- Refined gains ----

test "refined gains are ranked, and keep to the limit in the plain model on every process" {
  set_time_limit(120s)
  options = each(Machine.all).parsed()
  (bench, goals) = (options.bench(), options.goals())
  trials = all_trials(bench, options.uncertainty)
  candidate = propose(Origin { rule: :cohen_coon_pid, is_refined: true }, bench, trials, goals)
  expect rank([candidate], bench, trials, goals).recommended() is not none

  for misestimate in misestimates(bench.process, options.uncertainty) {
    plain =
      plain_loop(Bench { ..bench, process: misestimate.apply(bench.process) }, candidate.gains)
    steps = model.step_shares.map(share => (0.0, share * bench.step))
    for (start, target) in steps + [(bench.step, 0.0)] {
      truth = plain.respond(start, target, target - start, 0.0, 10.0 * bench.response_time())
      expect truth.overshoot < goals.max_overshoot + model.allowance
    }
  }
}

// The limits are just above what some textbook gains reach once they're calmed, and their integral
// is slowed. So acceptable gains are known to exist.
test "a tank gets a recommendation if it has a slow integral that keeps to the limits" (
  integrator: Notch,
  load: Notch,
  calmness: Notch,
  slowness: Notch,
  limits_wear: Bool,
) {
  set_time_limit(120s)
  tank = "--gain 1 --integrator {between(20.0, 300.0, integrator)} --lag 5 --delay 10 --step 5"
    + " --disturbance {between(0.05, 5.0, load)} --sample 10 --uncertainty 0"
  loose = parsed("{tank} --overshoot 100")
  bench = loose.bench()
  textbook = Rule.simc_pi.gains(bench.process, bench.period)
  share = between(0.8, 0.3, calmness)
  ki = textbook.ki * share * share * between(0.02, 0.1, slowness)
  known = entry_for(Gains(textbook.kp * share, ki, 0.0), bench, 0.0, loose.goals())
  if known.score.verdict is not :acceptable { return }

  overshoot = known.runs.map(run => run.outcome.overshoot).max() else panic("it has runs")
  goals = Goals {
    max_overshoot: 1.05 * overshoot,
    max_wear: if limits_wear { 1.1 * known.wear() } else { F64.infinity() },
  }

  // This is what `tune` does, but for stopping at the first candidate that's ranked.
  trials = all_trials(bench, 0.0)
  expect Rule.all.any(rule => {
    candidate = propose(Origin { rule, is_refined: true }, bench, trials, goals)
    rank([candidate], bench, trials, goals).recommended() is not none
  })
}
