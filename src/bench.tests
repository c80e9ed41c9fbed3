// The helpers that the tests in bench/ share, and then the tests of how a run is set up.
import ./model
import ./samples { Notch, bench_for, between, tank }
import ./textbook { Rule }

fn Bench.nominal(self, scenario: Scenario, gains: Gains) -> Outcome {
  @run(SampledProcess(@process, @period, @limits.slew), scenario, gains)
}

// ---- Comparing with the plain model ----

pub fn gains_of(plain: model.Loop) -> Gains { Gains(plain.kp, plain.ki, plain.kd) }

pub fn bench_like(plain: model.Loop, step: F64) -> Bench {
  Bench {
    ..bench_for(Process(plain.gain, plain.lags, plain.delay, plain.integrator), plain.period),
    limits: Limits { low: plain.low, high: plain.high, slew: plain.slew },
    rest: plain.rest,
    step,
    band: plain.band,
    weight: plain.weight,
  }
}

fn Bench.modeled(self, plain: model.Loop, scenario: Scenario, seconds: F64) -> model.Response {
  match scenario {
    :step => plain.step_by(@step, seconds)
    :half_step => plain.step_by(0.5 * @step, seconds)
    :fifth_step => plain.step_by(0.2 * @step, seconds)
    :tenth_step => plain.step_by(0.1 * @step, seconds)
    :twentieth_step => plain.step_by(0.05 * @step, seconds)
    :fiftieth_step => plain.step_by(0.02 * @step, seconds)
    :hundredth_step => plain.step_by(0.01 * @step, seconds)
    :step_back => plain.respond(@step, 0.0, -@step, 0.0, seconds)
    :disturbance => plain.respond(@step, @step, @step, @disturbance, seconds)
    :noise => @modeled_noise(plain, 50.0)
  }
}

fn Bench.modeled_noise(self, plain: model.Loop, response_times: F64) -> model.Response {
  var noisy = plain, rng = random.new(noise_seed)
  duration = response_times * @response_time()
  while F64(noisy.noise.size) * @period < duration { noisy.noise.push(@noise * rng.normal()) }

  // The run ends with the noise, even if the duration is a whole number of periods but for
  // rounding.
  noisy.respond(@step, @step, @step, 0.0, (F64(noisy.noise.size) - 0.5) * @period)
}

// Runs the model for so long that running it twice as long adds no wear. A tank's actuator can
// creep too slowly for that to show, so it also has to have arrived.
fn Bench.modeled_to_the_end(self, plain: model.Loop, scenario: Scenario) -> model.Response {
  var seconds = 20.0 * @response_time(), travel = 0.0
  loop {
    response = @modeled(plain, scenario, seconds)
    if scenario is :noise { return response }

    has_arrived = response.inflow.abs() <= 5e-7 * response.travel
    if has_arrived and response.travel <= travel * (1.0 + 1e-6) { return response }
    (seconds, travel) = (2.0 * seconds, response.travel)
  }
}

// How many percentage points a billionth more gain moves the plain model's output, at any sample.
pub fn modeled_sensitivity(
  bench: Bench,
  plain: model.Loop,
  scenario: Scenario,
  seconds: F64,
) -> F64 {
  errors = bench.modeled(plain, scenario, seconds).errors
  nudged =
    bench.modeled(model.Loop { ..plain, gain: plain.gain * 1.000000001 }, scenario, seconds).errors
  List.filled_by(errors.size, at => (errors[at] - nudged[at]).abs()).max() else 0.0
}

// The plain model's own wear changes by a millionth if the gain does in its 11th digit. That's as
// close as the model gets, so it can't say how such a run goes on after its first swings.
//
// The tests call such a run chaotic. That isn't the same as erratic, which is the program's own
// verdict, from how far a billionth more gain moves the output (erratic.tests). This asks only the
// model, and only about wear.
fn Bench.is_chaotic(self, plain: model.Loop, scenario: Scenario, truth: model.Response) -> Bool {
  nudged = model.Loop { ..plain, gain: plain.gain * (1.0 + 1e-11) }
  (plain.slew.is_finite() or plain.integrator is not none)
    and not @modeled_to_the_end(nudged, scenario).travel.is_near(truth.travel, 1e-6 * truth.travel)
}

// The run settles, and its figures are those of the plain model.
fn Bench.expect_true_figures(
  self,
  plain: model.Loop,
  scenario: Scenario,
  allows_chaos: Bool = false,
) {
  outcome = @nominal(scenario, gains_of(plain))
  settling = outcome.settling else panic("the run didn't settle")
  truth = @modeled_to_the_end(plain, scenario)

  overshoot = if scenario.is_target_change { truth.overshoot } else { 0.0 }
  expect outcome.overshoot.is_near(overshoot, model.allowance)

  has_true_travel = outcome.actuator.travel.is_near(truth.travel, 1e-6 * truth.travel)
  if allows_chaos and not has_true_travel and @is_chaotic(plain, scenario, truth) { return }
  expect outcome.largest_error.is_near(truth.largest_error, model.allowance)
  expect truth.earliest - 1e-6 <= settling <= truth.latest + 1e-6
  expect outcome.actuator.travel.is_near(truth.travel, 1e-6 * truth.travel)

  wear = if scenario is :noise { @modeled_noise(plain, 5.0).travel } else { truth.travel }
  expect outcome.wear.is_near(wear, 1e-6 * wear)
}

// A drawn loop may be too wild to settle, or chaotic.
fn Bench.expect_true_figures_if_settled(self, plain: model.Loop, scenario: Scenario) {
  if @nominal(scenario, gains_of(plain)).settling is not none {
    @expect_true_figures(plain, scenario, allows_chaos: true)
  }
}

fn expect_as_modeled(plain: model.Loop, step: F64) {
  bench_like(plain, step).expect_true_figures(plain, each(Scenario.all))
}

// ---- Drawing loops ----

data Draw {
  lags: [Notch?; 6],
  delay: Notch?,
  period: Notch,
  slew: Notch?,
  step: Notch,
  disturbance: Notch,
  band: Notch,
  rule: Rule,
  boldness: Notch,
  is_reversed: Bool,
}

// The gains are a textbook's, for a process whose gain was misjudged.
fn Draw.plain_loop(self) -> model.Loop {
  gain = if @is_reversed { -2.0 } else { 2.0 }
  lags = @lags.filter_map(lag => lag.map(notch => between(1.0, 30.0, notch)))
  delay = @delay.map(notch => between(0.3, 40.0, notch)) else 0.0
  response = 1.0 + delay + lags.sum()
  period = response * between(0.01, 2.0, @period)
  gains = @rule.gains(Process(gain / between(0.4, 1.3, @boldness), lags, delay), period)
  model.Loop {
    gain,
    lags,
    delay,
    period,
    kp: gains.kp,
    ki: gains.ki,
    kd: gains.kd,
    slew: @slew.map(notch => between(20.0, 500.0, notch) / response) else F64.infinity(),
    band: between(0.01, 20.0, @band),
  }
}

// The integrator's time makes the step take from a fraction of the lags' time to several times it.
fn Draw.plain_tank(self, integrator: Notch, twelfths: Notch) -> model.Loop {
  drawn = Draw { ..self, lags: [@lags[0], @lags[1], @lags[2], none, none, none] }.plain_loop()
  seconds = (1.0 + drawn.delay + drawn.lags.sum()) * between(0.5, 30.0, integrator)
  misjudged = Process(drawn.gain / between(0.4, 1.3, @boldness), drawn.lags, drawn.delay, seconds)
  gains = @rule.gains(misjudged, drawn.period)
  model.Loop {
    ..drawn,
    integrator: seconds,
    kp: gains.kp,
    ki: gains.ki,
    kd: gains.kd,
    weight: F64(twelfths) / 12.0,
  }
}

// ---- Setting up a run ----

test "a tank's response time counts its step at the nearer limit, and a slow actuator's move" {
  expect tank().response_time() == 27.0 and tank().rest_time(tank().process) == 27.0
  expect Bench { ..tank(), rest: each(20.0, 80.0), step: each(5.0, -5.0) }.response_time() == 42.0

  // The faster actuator gets to its limit, and the slower has to turn back after a move of 10.
  (slew, seconds) = each((10.0, 5.0), (0.2, 50.0))
  expect Bench { ..tank(), limits: Limits { ..tank().limits, slew } }.response_time()
    == 27.0 + seconds
}

test "a tank's actuator starts every run at rest, and ends there but for the load" {
  bench = Bench { ..tank(), rest: 30.0, step: each(5.0, 1e4), noise: 0.0 }
  scenario = each(Scenario.all)
  expect bench.setup(bench.process, scenario).position == 30.0
  expect bench.needed_position(bench.process, scenario)
    == if scenario is :disturbance { 25.0 } else { 30.0 }
}
