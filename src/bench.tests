import math { pi }
import ./goals { Goals, Verdict }
import ./model
import ./samples { Notch, bench_for, between, entry_for, oven, tank }
import ./textbook { Rule }

fn Bench.nominal(self, scenario: Scenario, gains: Gains) -> Outcome {
  @run(SampledProcess(@process, @period, @limits.slew), scenario, gains)
}

test "cancelling a lag gives a first-order response" {
  bench = bench_for(Process(2.0, [10.0], 0.0), 0.01)
  outcome = bench.nominal(each(:step, :hundredth_step, :step_back), Gains(1.0, 0.1, 0.0))
  expect outcome.overshoot == 0.0
  expect outcome.settling is some(time) and time.is_near(5.0 * (50.0).ln(), 0.05)
}

test "integral control of a lag gives a second-order overshoot, whatever the signs" {
  sign = each(1.0, -1.0)
  bench = Bench { ..bench_for(Process(sign, [1.0], 0.0), 0.001), step: each(10.0, -10.0) }
  outcome = bench.nominal(each(:step, :hundredth_step, :step_back), Gains(0.0, sign, 0.0))

  // The damping ratio is a half.
  expect outcome.overshoot.is_near(100.0 * (-pi / (3.0).sqrt()).exp(), 0.05)
}

test "an unstable loop doesn't settle, and its actuator stops at the limits" {
  outcome = oven().nominal(each(Scenario.all), Gains(50.0, 1.0, 0.0))
  expect outcome.settling is none
  expect (outcome.actuator.lowest, outcome.actuator.highest) == (0.0, 100.0)
}

test "a loop doesn't settle if a long lag hides its swinging actuator" {
  bench = bench_for(Process(1.0, [1000.0], 1.0), 0.5)
  outcome = bench.nominal(:disturbance, Gains(5000.0, 5.0, 0.0))
  expect outcome.largest_error < 1.0
  expect outcome.settling is none
}

test "a target or a disturbance that's out of reach doesn't settle" {
  gains = Gains(0.5, 0.008, 0.0)
  expect Bench { ..oven(), step: 101.0 }.nominal(:step, gains).settling is none
  expect Bench { ..oven(), disturbance: 56.0 }.nominal(:disturbance, gains).settling is none
  expect Bench { ..oven(), disturbance: 54.0 }.nominal(:disturbance, gains).settling is not none
}

test "a small step shows the overshoot that saturation hides" {
  bench = Bench { ..oven(), step: 90.0 }
  gains = Gains(1.5, 0.02, 0.0)
  expect bench.nominal(:step, gains).overshoot < 1.0
  expect bench.nominal(:hundredth_step, gains).overshoot > 20.0
}

test "noise wears the actuator more with a derivative, and loud noise unsettles the loop" {
  calm = oven().nominal(:noise, Gains(0.5, 0.008, 0.0))
  busy = oven().nominal(:noise, Gains(0.5, 0.008, 5.0))
  expect calm.settling == 0.0 and busy.settling == 0.0
  expect busy.actuator.travel > 3.0 * calm.actuator.travel
  expect Bench { ..oven(), noise: 5.0 }.nominal(:noise, Gains(0.5, 0.008, 0.0)).settling is none
  expect Bench { ..oven(), noise: 0.0 }.nominal(:noise, Gains(0.5, 0.008, 5.0)).actuator.travel
    == 0.0
}

test "wear counts swings that are too small to unsettle the loop, and outlast the deadline" {
  bench = Bench { ..bench_for(Process(1.508, [7.865], 0.80325), 1.69), disturbance: 0.000102 }
  outcome = bench.nominal(:disturbance, Gains(4.94, 1.46, 2.53))
  expect outcome.settling == 0.0 and outcome.actuator.travel.is_near(0.118021, 1e-6)
}

test "an unstable loop doesn't settle, even if its swings are still tiny at the deadline" {
  bench = Bench { ..bench_for(Process(1.2, [8.0, 8.0, 8.0], 72.0), 5.0), disturbance: 1e-9 }
  expect bench.nominal(:disturbance, Gains(0.709, 0.00776, 16.2)).settling is none
}

test "an unstable loop doesn't settle, even if its tiny swings grow slowly" {
  bench = Bench { ..bench_for(Process(1.46, [5.4], 14.6), 10.0), disturbance: 1e-7 }
  expect bench.nominal(:disturbance, Gains(0.793, 0.0219, 0.0)).settling is none
}

test "rounding isn't reported as wear, or as an error of over 100%" {
  gains = Gains(0.897, 0.0104, 12.1)
  quiet = Bench { ..bench_for(Process(2.4, [48.0, 8.0], 12.0), 2.0), disturbance: 0.0 }
  expect quiet.nominal(:disturbance, gains).actuator.travel == 0.0
  expect Bench { ..quiet, step: -1.2 }.nominal(:step, gains).largest_error <= 100.0
}

test "a tiny disturbance causes wear in proportion" {
  bench = bench_for(Process(1.0, [200.0, 10.0, 2.0], 1.0), 5.0)
  gains = Gains(17.5, 0.0747, 170.0)
  usual = Bench { ..bench, disturbance: 1.0 }.nominal(:disturbance, gains)
  tiny = Bench { ..bench, disturbance: 1e-9 }.nominal(:disturbance, gains)
  expect (1e9 * tiny.actuator.travel).is_near(usual.actuator.travel, 1e-4)
}

fn gains_of(plain: model.Loop) -> Gains { Gains(plain.kp, plain.ki, plain.kd) }

fn bench_like(plain: model.Loop, step: F64) -> Bench {
  Bench {
    ..bench_for(Process(plain.gain, plain.lags, plain.delay, plain.integrator), plain.period),
    limits: Limits { low: plain.low, high: plain.high, slew: plain.slew },
    rest: plain.rest,
    step,
    band: plain.band,
    weight: plain.weight,
  }
}

fn Bench.modeled(self, plain: model.Loop, scenario: Scenario, seconds: F64) -> model.Response {
  match scenario {
    :step => plain.step_by(@step, seconds)
    :half_step => plain.step_by(0.5 * @step, seconds)
    :fifth_step => plain.step_by(0.2 * @step, seconds)
    :tenth_step => plain.step_by(0.1 * @step, seconds)
    :twentieth_step => plain.step_by(0.05 * @step, seconds)
    :fiftieth_step => plain.step_by(0.02 * @step, seconds)
    :hundredth_step => plain.step_by(0.01 * @step, seconds)
    :step_back => plain.respond(@step, 0.0, -@step, 0.0, seconds)
    :disturbance => plain.respond(@step, @step, @step, @disturbance, seconds)
    :noise => @modeled_noise(plain, 50.0)
  }
}

fn Bench.modeled_noise(self, plain: model.Loop, response_times: F64) -> model.Response {
  var noisy = plain, rng = random.new(noise_seed)
  duration = response_times * @response_time()
  while F64(noisy.noise.size) * @period < duration { noisy.noise.push(@noise * rng.normal()) }

  // The run ends with the noise, even if the duration is a whole number of periods but for
  // rounding.
  noisy.respond(@step, @step, @step, 0.0, (F64(noisy.noise.size) - 0.5) * @period)
}

// Runs the model for so long that running it twice as long adds no wear. A tank's actuator can
// creep too slowly for that to show, so it also has to have arrived.
fn Bench.modeled_to_the_end(self, plain: model.Loop, scenario: Scenario) -> model.Response {
  var seconds = 20.0 * @response_time(), travel = 0.0
  loop {
    response = @modeled(plain, scenario, seconds)
    if scenario is :noise { return response }

    has_arrived = response.inflow.abs() <= 5e-7 * response.travel
    if has_arrived and response.travel <= travel * (1.0 + 1e-6) { return response }
    (seconds, travel) = (2.0 * seconds, response.travel)
  }
}

// The plain model's own wear changes by a millionth if the gain does in its 11th digit. That's as
// close as the model gets, so it can't say how such a run goes on after its first swings.
fn Bench.is_chaotic(self, plain: model.Loop, scenario: Scenario, truth: model.Response) -> Bool {
  nudged = model.Loop { ..plain, gain: plain.gain * (1.0 + 1e-11) }
  (plain.slew.is_finite() or plain.integrator is not none)
    and not @modeled_to_the_end(nudged, scenario).travel.is_near(truth.travel, 1e-6 * truth.travel)
}

// The run settles, and its figures are those of the plain model.
fn Bench.expect_true_figures(
  self,
  plain: model.Loop,
  scenario: Scenario,
  allows_chaos: Bool = false,
) {
  outcome = @nominal(scenario, gains_of(plain))
  settling = outcome.settling else panic("the run didn't settle")
  truth = @modeled_to_the_end(plain, scenario)

  overshoot = if scenario.is_target_change { truth.overshoot } else { 0.0 }
  expect outcome.overshoot.is_near(overshoot, model.allowance)

  has_true_travel = outcome.actuator.travel.is_near(truth.travel, 1e-6 * truth.travel)
  if allows_chaos and not has_true_travel and @is_chaotic(plain, scenario, truth) { return }
  expect outcome.largest_error.is_near(truth.largest_error, model.allowance)
  expect truth.earliest - 1e-6 <= settling <= truth.latest + 1e-6
  expect outcome.actuator.travel.is_near(truth.travel, 1e-6 * truth.travel)

  wear = if scenario is :noise { @modeled_noise(plain, 5.0).travel } else { truth.travel }
  expect outcome.wear.is_near(wear, 1e-6 * wear)
}

// A drawn loop may be too wild to settle, or chaotic.
fn Bench.expect_true_figures_if_settled(self, plain: model.Loop, scenario: Scenario) {
  if @nominal(scenario, gains_of(plain)).settling is not none {
    @expect_true_figures(plain, scenario, allows_chaos: true)
  }
}

fn expect_as_modeled(plain: model.Loop, step: F64) {
  bench_like(plain, step).expect_true_figures(plain, each(Scenario.all))
}

data Draw {
  lags: [Notch?; 6],
  delay: Notch?,
  period: Notch,
  slew: Notch?,
  step: Notch,
  disturbance: Notch,
  band: Notch,
  rule: Rule,
  boldness: Notch,
  is_reversed: Bool,
}

// The gains are a textbook's, for a process whose gain was misjudged.
fn Draw.plain_loop(self) -> model.Loop {
  gain = if @is_reversed { -2.0 } else { 2.0 }
  lags = @lags.filter_map(lag => lag.map(notch => between(1.0, 30.0, notch)))
  delay = @delay.map(notch => between(0.3, 40.0, notch)) else 0.0
  response = 1.0 + delay + lags.sum()
  period = response * between(0.01, 2.0, @period)
  gains = @rule.gains(Process(gain / between(0.4, 1.3, @boldness), lags, delay), period)
  model.Loop {
    gain,
    lags,
    delay,
    period,
    kp: gains.kp,
    ki: gains.ki,
    kd: gains.kd,
    slew: @slew.map(notch => between(20.0, 500.0, notch) / response) else F64.infinity(),
    band: between(0.01, 20.0, @band),
  }
}

test "the figures of any run that settles are the true ones" (draw: Draw, scenario: Scenario) {
  set_time_limit(120s)
  plain = draw.plain_loop()
  bench = Bench {
    ..bench_like(plain, between(2.0, 80.0, draw.step)),
    disturbance: between(30.0, 0.001, draw.disturbance),
  }

  bench.expect_true_figures_if_settled(plain, scenario)
}

// Few of the draws above have a slew, and fewer still have no lags, or a delay of whole periods.
test "the figures are true however fast the actuator travels" (
  draw: Draw,
  scenario: Scenario,
  lags: [Notch?; 2],
  is_delay_whole: Bool,
) {
  set_time_limit(120s)
  drawn = Draw { ..draw, lags: [lags[0], lags[1], none, none, none, none] }.plain_loop()
  step = between(2.0, 80.0, draw.step)
  plain = model.Loop {
    ..drawn,
    delay: if is_delay_whole {
      (drawn.delay / drawn.period).ceil() * drawn.period
    } else {
      drawn.delay
    },
    slew: step / drawn.period * between(0.01, 1e4, draw.slew else 0),
  }

  disturbance = step * between(0.4, 1e-4, draw.disturbance)
  bench = Bench { ..bench_like(plain, step), disturbance }
  bench.expect_true_figures_if_settled(plain, scenario)
}

test "the figures are true with any weight" (draw: Draw, scenario: Scenario, twelfths: Notch) {
  set_time_limit(120s)
  drawn = Draw { ..draw, lags: [draw.lags[0], draw.lags[1], none, none, none, none] }.plain_loop()
  plain = model.Loop { ..drawn, weight: F64(twelfths) / 12.0 }
  bench = bench_like(plain, between(2.0, 80.0, draw.step))
  bench.expect_true_figures_if_settled(plain, scenario)
}

// The noise is loud enough for many of these loops to stay in the band at first, and leave it
// later.
test "a noisy run settles only if the plain model stays in the band for 50 response times" (
  draw: Draw,
  loudness: Notch,
) {
  set_time_limit(120s)
  plain = Draw { ..draw, lags: [draw.lags[0], none, none, none, none, none] }.plain_loop()
  bench = Bench { ..bench_like(plain, 10.0), noise: plain.band * between(0.01, 0.1, loudness) }
  if bench.nominal(:noise, gains_of(plain)).settling is not none {
    truth = bench.modeled_noise(plain, 50.0)
    expect truth.largest_error <= plain.band + model.allowance
      or bench.is_chaotic(plain, :noise, truth)
  }
}

fn Outcome.figures(self) -> List<F64?> {
  [@settling, @largest_error, @unrest, @wear, @actuator.travel, @actuator.lowest, @actuator.highest]
}

// The largest steps are out of reach, so that these runs start off target.
test "a weight changes nothing about a disturbance or noise" (draw: Draw, twelfths: Notch) {
  plain = draw.plain_loop()
  bench = bench_like(plain, between(2.0, 300.0, draw.step))
  scenario = each(Scenario.disturbance, Scenario.noise)
  gains = gains_of(plain)
  expect Bench { ..bench, weight: F64(twelfths) / 12.0 }.nominal(scenario, gains).figures()
    == bench.nominal(scenario, gains).figures()
}

test "a loop that nothing disturbs doesn't move" (draw: Draw) {
  plain = draw.plain_loop()
  bench = Bench { ..bench_like(plain, between(2.0, 80.0, draw.step)), disturbance: 0.0, noise: 0.0 }
  outcome = bench.nominal(each(:disturbance, :noise), gains_of(plain))
  expect outcome.settling == 0.0
  expect (outcome.largest_error, outcome.actuator.travel) == (0.0, 0.0)
}

test "a loop that goes straight to its target has no error beyond that" (step: Notch, gain: Notch) {
  process = Process(between(0.9, 1.0, gain), [], 0.5)
  bench = Bench { ..bench_for(process, 1.0), step: between(0.01, 40.0, step) }
  outcome = bench.nominal(each(:step, :hundredth_step, :step_back), Gains(0.0, 1.0, 0.0))
  expect outcome.overshoot == 0.0
  expect 100.0 - model.allowance <= outcome.largest_error <= 100.0
}

// With a Ki of 1 and no other gain, each sample multiplies this loop's error by `ratio`. Its 200
// response times are 300 samples.
fn geometric_bench(ratio: F64) -> Bench {
  Bench { ..bench_for(Process(1.0 - ratio, [], 0.5), 1.0), step: 1.0 - ratio }
}

test "swings that keep growing never settle" (speed: Notch, size: Notch) {
  growth = 1.0 + between(0.02, 50.0, speed)  // In 200 response times.
  bench = Bench {
    ..geometric_bench(-growth.pow(1.0 / 300.0)),
    disturbance: between(1e-9, 1.0, size),
  }

  expect bench.nominal(:disturbance, Gains(0.0, 1.0, 0.0)).settling is none
}

test "a stable loop settles if it enters the band in time, whether it creeps or swings" (
  speed: Notch,
  width: Notch,
) {
  band = between(0.02, 50.0, width)
  samples = between(20.0, 380.0, speed).round()
  ratio = each(1.0, -1.0) * (band / 100.0).pow(1.0 / (samples - 0.5))
  outcome = Bench { ..geometric_bench(ratio), band }.nominal(:step, Gains(0.0, 1.0, 0.0))
  expect outcome.settling == if samples <= 300.0 { some(samples - 0.5) } else { none }
}

test "a saturating PID loop matches the model" {
  expect_as_modeled(
    model.Loop {
      gain: 2.0,
      lags: [10.0, 60.0],
      delay: 15.0,
      period: 2.0,
      kp: 1.3,
      ki: 0.02,
      kd: 12.0,
      weight: each(1.0, 0.4, 0.0),
    },
    each(10.0, 80.0, -80.0),
  )
}

test "a slow, reverse-acting actuator that rests at its limit matches the model" {
  expect_as_modeled(
    model.Loop {
      gain: -0.5,
      lags: [2.0, 3.0, 2.0, 1.0],
      delay: 1.3,
      period: 0.5,
      kp: -1.5,
      ki: -0.3,
      kd: -2.0,
      slew: 3.0,
      rest: 0.0,
    },
    -20.0,
  )
}

test "a pure delay matches the model" {
  expect_as_modeled(
    model.Loop {
      gain: 1.0,
      lags: [],
      delay: each(10.0, 10.25),
      period: 1.0,
      kp: 0.2,
      ki: 0.06,
      kd: 0.0,
    },
    10.0,
  )
}

test "a pure delay that's whole but for rounding matches the model" {
  slew = each(F64.infinity(), 20.0)
  expect_as_modeled(
    model.Loop { gain: 1.0, lags: [], delay: 0.3, period: 0.1, kp: 0.2, ki: 1.5, kd: 0.0, slew },
    10.0,
  )
}

test "a fast swing that's slow to fade matches the model" {
  plain = Draw {
    lags: [none; 6],
    delay: 10,
    period: 7,
    slew: none,
    step: 0,
    disturbance: 0,
    band: 0,
    rule: :ziegler_nichols_pid,
    boldness: 1,
    is_reversed: false,
  }.plain_loop()

  bench_like(plain, 2.0).expect_true_figures(plain, :step)
}

test "a faint swing from sample to sample matches the model" {
  plain = model.Loop {
    gain: 2.0,
    lags: [],
    delay: each(0.0, 1e-4),
    period: 0.01,
    kp: 0.146,
    ki: 29.2,
    kd: 0.000183,
  }

  bench_like(plain, 2.0).expect_true_figures(plain, :hundredth_step)
}

test "a peak between two slow samples is found" {
  expect_as_modeled(
    model.Loop { gain: 1.0, lags: [3.0, 2.0], delay: 0.7, period: 5.0, kp: 0.6, ki: 0.2, kd: 0.0 },
    10.0,
  )
}

test "several lags that are short beside the period match the model" {
  expect_as_modeled(
    model.Loop {
      gain: 1.0,
      lags: [4.7, 1.0, 1.1, 3.0, 1.4],
      delay: 53.0,
      period: 5.0,
      kp: 0.45,
      ki: 0.012,
      kd: 3.0,
    },
    10.0,
  )
}

test "a long chain of long and short lags matches the model" {
  lags = List.filled_by(19, at => if at % 7 == 0 { 3.0 + F64(at) } else { 0.2 + 0.01 * F64(at) })
  plain = model.Loop {
    gain: 1.0,
    lags,
    delay: 1.7,
    period: each(1.0, 30.0),
    kp: 0.6,
    ki: 0.025,
    kd: 2.0,
  }

  bench_like(plain, 10.0).expect_true_figures(plain, each(:step, :noise))
}

test "a loop that keeps meeting its slew limit matches the model" {
  plain = model.Loop {
    gain: 2.0,
    lags: [30.0, 1.0],
    delay: 0.0,
    period: 0.7738467760390263,
    kp: 18.0,
    ki: 7.0,
    kd: 11.4,
    slew: 0.625,
  }

  bench = bench_like(plain, 2.0)
  bench.expect_true_figures(plain, :step)

  // These gains would settle if the actuator jumped, but they swing forever.
  wilder = model.Loop { ..plain, kp: 22.4, ki: 11.0 }
  deadline = 200.0 * bench.response_time()
  expect bench.nominal(:step, gains_of(wilder)).settling is none
  expect bench.modeled(wilder, :step, deadline).earliest > deadline - bench.response_time()
}

test "a chaotic run that settles has its true overshoot" {
  plain = model.Loop {
    gain: 2.0,
    lags: [12.818610191887021],
    delay: 0.0,
    period: 0.3341714670728688,
    kp: 19.7,
    ki: 35.5,
    kd: 0.0,
    slew: 1.8926078206903396,
    band: 0.01,
  }

  bench = bench_like(plain, 2.0)
  expect bench.is_chaotic(plain, :step_back, bench.modeled_to_the_end(plain, :step_back))
  bench.expect_true_figures(plain, :step_back, allows_chaos: true)
}

test "a run that noise makes chaotic is told apart" {
  step = between(2.0, 80.0, 2)
  gains = Rule.ziegler_nichols_pid.gains(Process(5.0, [1.0], 0.0), 0.02)
  plain = model.Loop {
    gain: 2.0,
    lags: [1.0],
    delay: 0.0,
    period: 0.02,
    kp: gains.kp,
    ki: gains.ki,
    kd: gains.kd,
    slew: step / 2.0,
    band: 20.0,
  }

  bench = Bench { ..bench_like(plain, step), disturbance: 0.4 * step }
  expect bench.is_chaotic(plain, :noise, bench.modeled_to_the_end(plain, :noise))
  bench.expect_true_figures(plain, :noise, allows_chaos: true)
}

// How many percentage points a billionth more gain moves the plain model's output, at any sample.
fn Bench.modeled_sensitivity(self, plain: model.Loop, scenario: Scenario, seconds: F64) -> F64 {
  errors = @modeled(plain, scenario, seconds).errors
  nudged =
    @modeled(model.Loop { ..plain, gain: plain.gain * 1.000000001 }, scenario, seconds).errors
  List.filled_by(errors.size, at => (errors[at] - nudged[at]).abs()).max() else 0.0
}

const loose_limit = Goals { max_overshoot: 1000.0 }

// The valve is too slow to follow the noise, and the band is too wide for that to matter.
test "gains are ranked, or called erratic, only if that's true of their runs in the plain model" (
  rule: Rule,
  slew: Notch,
  loudness: Notch,
  boldness: Notch,
) {
  set_time_limit(120s)
  gains = rule.gains(Process(2.0 / between(0.5, 1.3, boldness), [30.0], 1.0), 2.0)
  plain = model.Loop {
    gain: 2.0,
    lags: [30.0],
    delay: 1.0,
    period: 2.0,
    kp: gains.kp,
    ki: gains.ki,
    kd: gains.kd,
    weight: 0.0,
    slew: between(0.1, 1.0, slew),
    band: 20.0,
  }

  bench = Bench { ..bench_like(plain, 10.0), noise: between(0.4, 0.02, loudness) }
  entry = entry_for(gains, bench, 0.0, loose_limit)
  if entry.score.verdict is :acceptable {
    for scenario in Scenario.all {
      expect bench.modeled_sensitivity(plain, scenario, 10.0 * bench.response_time()) <= 0.001
    }
  }

  if entry.score.verdict is :erratic {
    seconds = F64(entry.worst.outcome.periods) * bench.period
    expect bench.modeled_sensitivity(plain, entry.worst.trial.scenario, seconds) > 0.001
  }
}

// A huge load makes even a calm loop's output move by that much, in proportion to the load.
test "a run is erratic if a billionth more gain moves it by just over 0.001 of a point" {
  plain = model.Loop {
    gain: 2.0,
    lags: [10.0],
    delay: 1.3,
    integrator: each(none, 20.0),
    period: 1.0,
    kp: 0.5,
    ki: 0.012,
    kd: 0.5,
    slew: each(F64.infinity(), 0.5),
  }

  unit = Bench { ..bench_like(plain, 1e-3), disturbance: 10.0, noise: 0.0 }
  sensitivity = unit.modeled_sensitivity(plain, :disturbance, 20.0 * unit.response_time())
  (excess, verdict) = each((0.98, Verdict.acceptable), (1.02, Verdict.erratic))
  entry = entry_for(gains_of(plain), Bench { ..unit, step: sensitivity / excess }, 0.0, loose_limit)
  expect entry.score.verdict == verdict
  expect verdict is :acceptable or entry.worst.trial.scenario is :disturbance
}

test "a slow valve that swings forever on a quick process has its true peak, and wears to the end" {
  plain = model.Loop {
    gain: 1.0,
    lags: [1.0],
    delay: each(0.0, 0.3),
    period: 4.0,
    kp: each(1.5, 3.0),
    ki: 0.3,
    kd: 0.0,
    slew: 0.05,
  }

  bench = bench_like(plain, 1.0)
  outcome = bench.nominal(:step, gains_of(plain))
  truth = bench.modeled(plain, :step, 200.0 * bench.response_time())
  expect outcome.settling is none and truth.earliest > 199.0 * bench.response_time()
  expect outcome.overshoot.is_near(truth.overshoot, model.allowance)

  // This one never repeats itself. Its wear, and the model's, changes with the gain's 14th digit.
  is_chaotic = plain.delay == 0.3 and plain.kp == 1.5
  expect is_chaotic or outcome.actuator.travel >= truth.travel * (1.0 - 1e-6)
}

test "a tank's response time counts its step at the nearer limit, and a slow actuator's move" {
  expect tank().response_time() == 27.0 and tank().rest_time(tank().process) == 27.0
  expect Bench { ..tank(), rest: each(20.0, 80.0), step: each(5.0, -5.0) }.response_time() == 42.0

  // The faster actuator gets to its limit, and the slower has to turn back after a move of 10.
  (slew, seconds) = each((10.0, 5.0), (0.2, 50.0))
  expect Bench { ..tank(), limits: Limits { ..tank().limits, slew } }.response_time()
    == 27.0 + seconds
}

test "a tank's actuator starts every run at rest, and ends there but for the load" {
  bench = Bench { ..tank(), rest: 30.0, step: each(5.0, 1e4), noise: 0.0 }
  scenario = each(Scenario.all)
  expect bench.setup(bench.process, scenario).position == 30.0
  expect bench.needed_position(bench.process, scenario)
    == if scenario is :disturbance { 25.0 } else { 30.0 }
}

test "a tank under a PI controller overshoots by its formula, unless the weight is low enough" {
  (weight, overshoot) = each((1.0, 100.0 * (-2.0).exp()), (0.5, 0.0), (0.0, 0.0))
  bench = Bench { ..bench_for(Process(1.0, [], 0.0, integrator: 1.0), 0.001), weight }

  // These gains damp it critically.
  outcome = bench.nominal(each(:step, :hundredth_step, :step_back), Gains(2.0, 1.0, 0.0))
  expect outcome.settling is not none and outcome.overshoot.is_near(overshoot, 0.01)
}

test "a tank matches the model, whether its actuator saturates or travels" {
  expect_as_modeled(
    model.Loop {
      gain: -2.0,
      lags: each([], [5.0, 2.0]),
      delay: each(0.0, 7.5),
      integrator: 300.0,
      period: 2.0,
      kp: -6.0,
      ki: -0.06,
      kd: -10.0,
      weight: each(1.0, 0.5),
      slew: each(F64.infinity(), 2.0),
      rest: 30.0,
    },
    10.0,
  )
}

test "a tank whose integral is very slow matches the model" {
  plain = model.Loop {
    gain: 1.0,
    lags: [5.0],
    delay: 10.0,
    integrator: 100.0,
    period: 2.0,
    kp: 2.5,
    ki: each(0.002, 0.0005),
    kd: 0.0,
  }

  bench = Bench { ..bench_like(plain, 5.0), disturbance: 0.2 }
  bench.expect_true_figures(plain, each(:step, :disturbance))
}

test "a rough run that's left creeping to rest has a whole run's figures" (
  draw: Draw,
  scenario: Scenario,
  integrator: Notch,
  slowness: Notch,
) {
  set_time_limit(120s)
  plain = Draw { ..draw, band: 8 }.plain_tank(integrator, 12)
  bench = Bench { ..bench_like(plain, between(2.0, 80.0, draw.step)), disturbance: 0.1 }
  gains = Gains(plain.kp, plain.ki * between(0.005, 0.1, slowness), plain.kd)
  sampled = SampledProcess(bench.process, bench.period, bench.limits.slew)
  rough = bench.run(sampled, scenario, gains, Cutoff { depth: :rough })
  if rough.creeps_from is some(time) {
    whole = bench.run(sampled, scenario, gains)
    expect rough.settling is none
      and whole.settling is some(settling)
      and settling.is_near(time, 0.01 * time)
    expect whole.overshoot.is_near(rough.overshoot, model.allowance)
    expect whole.wear.is_near(rough.wear, 0.01 * whole.wear)
  }
}

test "a tank that drifts away never settles, however slowly it goes" (size: Notch) {
  bench = Bench { ..tank(), disturbance: each(1.0, -1.0) * between(1e-24, 1.0, size) }

  // These gains do nothing, or far too little, or push the wrong way.
  gains = each(Gains(0.0, 0.0, 0.0), Gains(1e-6, 1e-15, 0.0), Gains(-1e-3, 0.0, 0.0))
  expect bench.nominal(:disturbance, gains).settling is none
}

test "a tank that drifts a little and then comes back has settled" (size: Notch, speed: Notch) {
  bench = Bench { ..tank(), disturbance: between(1e-24, 1e-6, size) }
  kp = between(0.01, 3.0, speed)
  outcome = bench.nominal(:disturbance, Gains(kp, kp * kp * each(1e-3, 1e-6, 1e-12), 0.0))
  expect outcome.settling == 0.0
}

test "a tank's overshoot counts, even if it creeps up long after the loop is at rest" {
  plain = model.Loop {
    gain: 1.0,
    lags: [],
    delay: 0.0,
    integrator: 1.0,
    period: 1.0,
    kp: 0.015,
    ki: 9e-9,
    kd: 0.0,
    band: 10.0,
  }

  // It's still short of the target at the second deadline, and then goes 0.004% past it.
  bench = bench_like(plain, 10.0)
  truth = bench.modeled(plain, :step, 3000.0)
  outcome = bench.nominal(:step, gains_of(plain))
  expect bench.modeled(plain, :step, 400.0 * bench.response_time()).overshoot == 0.0
  expect truth.overshoot > 0.003 and outcome.overshoot.is_near(truth.overshoot, 0.0002)
  expect outcome.settling is not none
}

test "a tank settles only if its actuator can more than cancel the load, however small that is" (
  tenths: u8,
  size: Notch,
) {
  load = F64(Int(tenths) + 1) / (10.0).powi(size + 1)
  (sign, excess) = (each(1.0, -1.0), each(0.5, 1.0, 1.001))

  // As decimals, the limit is exactly `load` from rest. As floats, it may be to either side.
  (rest, limit) =
    (sign * 0.5, sign * F64(5 * (10).pow(size) - Int(tenths) - 1) / (10.0).powi(size + 1))
  bench = Bench {
    ..tank(),
    limits: Limits { low: min(limit, sign), high: max(limit, sign), slew: F64.infinity() },
    rest,
    step: 0.1 * min(load, 0.5),
    disturbance: sign * load * excess,
  }

  expect bench.is_out_of_reach(bench.process, :disturbance) == (excess >= 1.0)
  expect (bench.nominal(:disturbance, Gains(3.7, 0.0343, 0.0)).settling is none) == (excess >= 1.0)
}

test "a load that's only just cancelled doesn't settle, even if the level hardly moved" {
  bench = Bench {
    ..bench_for(Process(1.0, [], 0.0, integrator: 1.0), 1.0),
    step: 1e6,
    disturbance: each(50.0, -50.0),
    noise: 0.0,
  }

  outcome = bench.nominal(:disturbance, Gains(1.0, 0.1, 0.0))
  expect outcome.largest_error < 0.01 and outcome.settling is none
}

// The integrator's time makes the step take from a fraction of the lags' time to several times it.
fn Draw.plain_tank(self, integrator: Notch, twelfths: Notch) -> model.Loop {
  drawn = Draw { ..self, lags: [@lags[0], @lags[1], @lags[2], none, none, none] }.plain_loop()
  seconds = (1.0 + drawn.delay + drawn.lags.sum()) * between(0.5, 30.0, integrator)
  misjudged = Process(drawn.gain / between(0.4, 1.3, @boldness), drawn.lags, drawn.delay, seconds)
  gains = @rule.gains(misjudged, drawn.period)
  model.Loop {
    ..drawn,
    integrator: seconds,
    kp: gains.kp,
    ki: gains.ki,
    kd: gains.kd,
    weight: F64(twelfths) / 12.0,
  }
}

test "the figures of any run that settles on a tank are the true ones" (
  draw: Draw,
  scenario: Scenario,
  integrator: Notch,
  twelfths: Notch,
  slowness: Notch?,
) {
  set_time_limit(120s)

  // The search often ends with a far slower integral than any textbook's.
  drawn = draw.plain_tank(integrator, twelfths)
  share = slowness.map(notch => between(0.5, 0.02, notch)) else 1.0
  plain = model.Loop { ..drawn, ki: Gains(0.0, drawn.ki * share, 0.0).ki }
  bench = Bench {
    ..bench_like(plain, between(2.0, 80.0, draw.step)),
    disturbance: between(30.0, 0.001, draw.disturbance),
  }

  bench.expect_true_figures_if_settled(plain, scenario)
}

test "a weight changes nothing about a tank's disturbance or noise" (draw: Draw, twelfths: Notch) {
  plain = draw.plain_tank(6, twelfths)
  bench = bench_like(plain, between(2.0, 80.0, draw.step))
  scenario = each(Scenario.disturbance, Scenario.noise)
  gains = gains_of(plain)
  expect bench.nominal(scenario, gains).figures()
    == Bench { ..bench, weight: 1.0 }.nominal(scenario, gains).figures()
}

test "a tank's wear counts an actuator that creeps back for hundreds of response times" {
  drawn = Draw {
    lags: [0, 2, none, none, none, none],
    delay: none,
    period: 0,
    slew: none,
    step: 0,
    disturbance: 0,
    band: 6,
    rule: :tyreus_luyben_pi,
    boldness: 2,
    is_reversed: false,
  }.plain_tank(0, 12)

  plain = model.Loop { ..drawn, ki: Gains(0.0, 0.02 * drawn.ki, 0.0).ki }
  bench_like(plain, 2.0).expect_true_figures(plain, :step)
}

test "a tank with high gains and a tiny load matches the model" {
  plain = model.Loop {
    gain: -2.0,
    lags: [],
    delay: 0.0,
    integrator: 21.327599848684322,
    period: 0.01,
    kp: -510.0,
    ki: -3390.0,
    kd: 0.0,
    slew: 44.721359549995796,
  }

  bench = Bench {
    ..bench_like(plain, between(2.0, 80.0, 11)),
    disturbance: between(30.0, 0.001, 11),
  }

  bench.expect_true_figures(plain, :disturbance)
}

test "a tank's run is told apart if noise makes it chaotic, with no slew" {
  plain = model.Loop {
    gain: 2.0,
    lags: [],
    delay: 0.0,
    integrator: 10.779123358892527,
    period: 0.01,
    kp: 1040.0,
    ki: 69100.0,
    kd: 2.16,
  }

  bench = bench_like(plain, between(2.0, 80.0, 8))
  expect bench.is_chaotic(plain, :noise, bench.modeled_to_the_end(plain, :noise))
  bench.expect_true_figures(plain, :noise, allows_chaos: true)
}
