// Runs a controller against a process, and measures what happens.
import random
import ./actuator { Actuator, Limits, is_offset_by, keeps_to }
import ./controller { Controller, Form, Gains }
import ./plant { Look, Plant, SampledProcess }
import ./process { Process }
import ./stride { Course }

// What every candidate is put through. The output is measured from where it rests.
pub data Bench {
  process: Process,  // As the engineer described it.
  limits: Limits,
  rest: F64,               // The actuator's position before the target changes.
  step: F64,               // The change of target.
  disturbance: F64,        // A load that's added to the actuator's effect, in the actuator's units.
  noise: F64,              // The standard deviation of the sensor's noise.
  band: F64,               // How near the target counts as settled, as a percentage of the change.
  period: F64,             // The time between the controller's samples.
  weight: F64 = 1.0,       // The controller's setpoint weight.
  form: Form = :parallel,  // How the controller takes its gains.
} where limits.low <= rest <= limits.high

// An actuator's limits can hide an overshoot, and its slew rate can cause one at some sizes only.
// So smaller steps are tried too, each of which is one of that many `parts` of the full step.
// The last three scenarios start from the steady state that follows the step.
pub table Scenario | title: Str                | parts: F64 | is_target_change: Bool {
  step             | "the step"                | 1.0        | true
  half_step        | "the step of a half"      | 2.0        | true
  fifth_step       | "the step of a fifth"     | 5.0        | true
  tenth_step       | "the step of a tenth"     | 10.0       | true
  twentieth_step   | "the step of a twentieth" | 20.0       | true
  fiftieth_step    | "the step of a fiftieth"  | 50.0       | true
  hundredth_step   | "the step of a hundredth" | 100.0      | true
  step_back        | "the step back"           | 1.0        | true
  disturbance      | "the disturbance"         | 1.0        | false
  noise            | "sensor noise"            | 1.0        | false
}

// Errors and overshoot are percentages of the change of target.
pub data Outcome {
  is_noisy: Bool = false,
  overshoot: F64,
  settling: F64?,  // When the output entered the band for good. It's none if it didn't settle.
  // When it entered the band, if it was left there while it was still creeping to rest.
  creeps_from: F64? = none,
  largest_error: F64,
  // The mean error of the actuator's effect, which tells a bad failure from a near one.
  unrest: F64,
  actuator: Actuator,
  wear: F64,      // How far the actuator traveled. Of a noisy run, only the first part counts.
  periods: Size,  // How many samples it lasted.
  seen: ProofOnly<List<Reading>> = proof_only([]),
  end_time: ProofOnly<F64> = proof_only(0.0),
}

// An output that a run looked at, measured from where it was when the run began.
pub data Reading { time: F64, output: F64 }

// Ways to end a run early. One that passes `overshoot`, `settling` or `wear` is abandoned. A rough
// one ends as soon as it has settled, or is a tank's that's creeping to rest, and doesn't look for
// its largest error between samples. So that, its overshoot and its wear may be a little low. It
// also gives up at the first deadline. Once its wear has been counted, a rough noisy run ends if it
// has left the band, or if it's brief.
pub data Cutoff {
  overshoot: F64 = F64.infinity(),
  settling: F64 = F64.infinity(),
  wear: F64 = F64.infinity(),
  is_rough: Bool = false,
  is_brief: Bool = false,
}

// Being in the band isn't enough to settle, since the loop may be creeping toward an overshoot,
// or a long lag may be hiding an actuator that swings from limit to limit. Both the output and the
// actuator's effect have to stay within this percentage of the target.
const at_rest_error = 0.01

// A loop that's at rest can still add to its overshoot and its wear. So its run goes on until the
// actuator stays this near to where it's needed, and swings no further than this in all, as a share
// of the whole move that was needed.
const final_share = 1e-8

// That takes a rest time and this many more periods, since a few samples can miss a faint
// swing.
const final_periods = 20.0

// Peaks and the band's edge are found to within this many percentage points.
const resolution = 1e-4

// Percentages are printed rounded up, and a limit may be 0. So a rounding error mustn't leave one
// just above its true value.
fn without_dust(percentage: F64) -> F64 { max(percentage - 1e-5, 0.0) }

// How long runs last, in response times.
const deadline_response_times = 200.0
const noise_response_times = 50.0

// Noise adds wear for as long as it lasts, so only this much of it counts.
const noise_wear_response_times = 5.0

// Every candidate meets the same noise, on every run of the program.
const noise_seed = 1

// How far the actuator has to move for the output to change by `size`. In a tank, that depends on
// the time that it's given.
pub fn move_for(process: Process, size: F64, seconds: F64) -> F64 {
  move = (size / process.gain).abs()
  if process.integrator is some(integrator) { move * integrator / seconds } else { move }
}

// How long a tank's step takes with the actuator at the nearer limit. Other processes have none.
fn fill_time(process: Process, limits: Limits, rest: F64, step: F64) -> F64 {
  if process.is_tank() { move_for(process, step, 1.0) / limits.room_at(rest) } else { 0.0 }
}

// The machine's part of a response time: how long the process takes to respond, and the actuator
// to make the move that's asked of it. The default sample period is chosen from this.
pub fn machine_time(
  process: Process,
  limits: Limits,
  rest: F64,
  step: F64,
  disturbance: F64,
) -> F64 {
  var step_move = move_for(process, step, 1.0)

  // A tank's actuator goes to its limit, unless it's so slow that it has to turn back before that.
  if process.is_tank() {
    step_move = min(limits.room_at(rest), (step_move * limits.slew).sqrt())
  }

  move = min(max(step_move, disturbance.abs()), limits.high - limits.low)
  process.transit_time() + fill_time(process, limits, rest, step) + move / limits.slew
}

// What README.md calls a response time. Runs last for multiples of it. It's that of the process as
// described, so it's the same in every trial.
pub fn Bench.response_time(self) -> F64 {
  machine_time(@process, @limits, @rest, @step, @disturbance) + @period
}

// How long a loop has to stay still to be at rest. Unlike a response time, it's that of the tested
// process, and leaves out the actuator's travel.
fn Bench.rest_time(self, process: Process) -> F64 {
  process.transit_time() + fill_time(process, @limits, @rest, @step) + @period
}

fn Bench.noise_duration(self) -> F64 { noise_response_times * @response_time() }

// How a run starts. `size` is the change that its percentages are of, with its sign.
data Setup {
  position: F64,
  output: F64 = 0.0,
  target: F64,
  size: F64,
  load: F64 = 0.0,
  noise: F64 = 0.0,
}

// Where the actuator has to be to keep the output steady. A tank's is steady anywhere at `rest`.
fn Bench.position_for(self, process: Process, output: F64) -> F64 {
  if process.is_tank() { @rest } else { @rest + output / process.gain }
}

fn Bench.setup(self, process: Process, scenario: Scenario) -> Setup {
  size = @step / scenario.parts

  // If the new target is out of reach, the step ends with the actuator at its limit.
  wanted = @position_for(process, @step)
  held = wanted.clamp(@limits.low, @limits.high)
  output = if held == wanted { @step } else { process.gain * (held - @rest) }
  match scenario {
    :step_back => Setup { position: held, output, target: 0.0, size: -size }
    :disturbance => Setup { position: held, output, target: @step, size, load: @disturbance }
    :noise => Setup { position: held, output, target: @step, size, noise: @noise }
    else => Setup { position: @rest, target: size, size }
  }
}

// A loop that couldn't reach the step starts off target, but that isn't a change of target.
fn Bench.weight_in(self, scenario: Scenario) -> F64 {
  if scenario.is_target_change { @weight } else { 1.0 }
}

// Each of the seven sizes of step is a target change that starts from rest, and whose percentages
// are of its own size.
pub proof fn tries_every_step_size(bench: Bench, process: Process) {
  claim every parts in [1.0, 2.0, 5.0, 10.0, 20.0, 50.0, 100.0] {
    size = bench.step / parts
    any scenario in Scenario.all {
      scenario.is_target_change and identical(bench.setup(process, scenario), Setup {
        position: bench.rest,
        target: size,
        size,
      })
    }
  }
}

// Where the actuator has to end up for the run to settle, which may be beyond its limits.
pub fn Bench.needed_position(self, process: Process, scenario: Scenario) -> F64 {
  setup = @setup(process, scenario)
  needed = @position_for(process, setup.target) - setup.load
  if not process.is_tank() { return needed }

  // Rounding mustn't decide whether a tank's actuator has room to spare.
  rounding = 2.0 * F64.epsilon() * (@rest.abs() + setup.load.abs())
  if needed.is_near(@limits.low, rounding) { return @limits.low }
  if needed.is_near(@limits.high, rounding) { @limits.high } else { needed }
}

// No gains can settle if the actuator's limits keep it from where the loop would count as at rest.
// A tank's has to be able to go past that, or it could stop the output but not bring it back.
pub fn Bench.is_out_of_reach(self, process: Process, scenario: Scenario) -> Bool {
  needed = @needed_position(process, scenario)
  if process.is_tank() { return not (@limits.low < needed < @limits.high) }

  shortfall = needed - needed.clamp(@limits.low, @limits.high)
  (100.0 * process.gain * shortfall / @setup(process, scenario).size).abs() > at_rest_error
}

// How near to `needed` the actuator has to stay for a run to end.
fn Bench.final_distance(self, process: Process, setup: Setup, needed: F64) -> F64 {
  if process.is_tank() {
    move = move_for(process, setup.size, @response_time())
    return final_share * if setup.load == 0.0 { move } else { min(move, setup.load.abs()) }
  }

  rounding = F64.epsilon() * max(needed.abs(), @rest.abs())
  max(final_share * (needed - setup.position).abs(), rounding)
}

// How far a reading is beyond the run's target, as a percentage of the change.
pub spec fn Bench.error_of(self, reading: Reading, process: Process, scenario: Scenario) -> F64 {
  setup = @setup(process, scenario)
  (reading.output - (setup.target - setup.output)) * (100.0 / setup.size)
}

// Watches the error, which is a percentage that's positive beyond the target.
type Meter {
  band: F64,
  target: F64,
  percent: F64,  // The error for each unit of output.
  seeks_peaks: Bool,
  peak: F64 = 0.0,
  largest: F64,
  entered_band: F64 = 0.0,
  last_unrest: F64 = 0.0,
  seen: ProofOnly<List<Reading>> = proof_only([]),
}
  // Its figures cover every reading that it has been shown.
  claim @peak >= 0.0 and @entered_band >= 0.0 and @last_unrest >= 0.0
  claim every reading in @seen {
    error = (reading.output - @target) * @percent
    not (error > @peak)
      and (if reading.time > @entered_band { error.abs() <= @band })
      and (if reading.time > @last_unrest { error.abs() <= at_rest_error })
  }

// Notes where a stride ends, and asks for a closer look if a figure could depend on the way there.
inline fn Meter.observe(edit self, end_time: F64, output: Course) -> Look {
  claim identical(@seen, old @seen + [Reading { time: end_time, output: output.end }])

  @seen = proof_only(@seen + [Reading { time: end_time, output: output.end }])
  error = Course {
    start: (output.start - @target) * @percent,
    end: (output.end - @target) * @percent,
    distance: output.distance * @percent.abs(),
  }

  // A closer look goes back in time, which mustn't undo what's been seen.
  ends_in_band = error.end.abs() <= @band
  if not ends_in_band and end_time > @entered_band { @entered_band = end_time }
  if not (error.end.abs() <= at_rest_error) and end_time > @last_unrest { @last_unrest = end_time }
  if error.end > @peak { @peak = error.end }
  if error.end.abs() > @largest { @largest = error.end.abs() }

  // A huge error's rounding is coarser than the resolution, and no closer look would get past it.
  slack = resolution + 1e-12 * @largest
  may_hide_peak = error.ceiling() > @peak + slack or error.extent() > @largest + slack
  may_enter_band = ends_in_band and error.extent() > @band and error.distance > slack
  if (@seeks_peaks and may_hide_peak) or may_enter_band { :closer } else { :enough }
}

// Rounding can't make an earlier moment seem more recent than a later one.
proof fn is_longer_ago(now: F64, earlier: F64, later: F64) {
  claim if earlier <= later { not (now - earlier < now - later) }
}

proof fn dust_keeps_order(error: F64, peak: F64) {
  require peak >= 0.0, not (error > peak)
  claim not (error - 1e-5 > without_dust(peak))
}

// Follows a running total from one deadline to the next. `growth` is what it gained last time.
type Tally { total: F64 = 0.0, growth: F64 = F64.infinity() }

type Trend = dying_away | steady | building_up

fn Tally.update(edit self, total: F64) -> Trend {
  (growth, previous) = (total - @total, @growth)
  (@total, @growth) = (total, growth)
  if growth > 1.01 * previous { return :building_up }
  if final_share * total < growth < 0.99 * previous { :dying_away } else { :steady }
}

// Follows a tank's error from one deadline to the next. `change` is how far it moved last time.
type Drift { error: F64 = 0.0, change: F64 = F64.infinity() }

type Heading = harmless | undecided | away

// A change that shows in the figures has to be followed, and so does a drift that may yet turn
// back.
fn Drift.update(edit self, error: F64) -> Heading {
  (change, previous) = (error - @error, @change)
  (@error, @change) = (error, change)
  if change.abs() > resolution { return :undecided }
  if change == 0.0 or (change > 0.0) != (error > 0.0) { return :harmless }
  if change.abs() < 0.99 * previous.abs() { :undecided } else { :away }
}

// All that a loop's future depends on, if there's no noise. One that comes back to exactly this
// without having rested will go round forever.
type Snapshot { position: F64, controller: Controller, plant: Plant }

// Simulates one scenario on a process that may differ from the one that was described.
pub simd fn Bench.run(
  self,
  sampled: SampledProcess,
  scenario: Scenario,
  gains: Gains,
  cutoff: Cutoff = Cutoff {},
) -> Outcome {
  require sampled.period == @period and sampled.slew == @limits.slew

  // So all that's claimed of a simulation holds of a run.
  claim identical(
    result,
    @simulate(
      sampled,
      scenario,
      gains,
      cutoff,
      sampled.slew.is_finite(),
      sampled.process.is_tank(),
    ),
  )

  // Each call is compiled separately, with its constants all the way down. So an actuator that
  // jumps doesn't pay for one that travels, and no other process pays for a tank.
  has_slew = sampled.slew.is_finite()
  if sampled.process.is_tank() {
    @simulate(sampled, scenario, gains, cutoff, has_slew, is_tank: true)
  } else if has_slew {
    @simulate(sampled, scenario, gains, cutoff, has_slew: true, is_tank: false)
  } else {
    @simulate(sampled, scenario, gains, cutoff, has_slew: false, is_tank: false)
  }
}

inline fn Bench.simulate(
  self,
  sampled: SampledProcess,
  scenario: Scenario,
  gains: Gains,
  cutoff: Cutoff,
  has_slew: Bool,
  is_tank: Bool,
) -> Outcome {
  require sampled.period == @period and sampled.slew == @limits.slew
  proved require has_slew == sampled.slew.is_finite() and is_tank == sampled.process.is_tank()

  // No output that it saw went further past the target than the overshoot, but for dust.
  claim if scenario.is_target_change {
    every reading in result.seen {
      not (@error_of(reading, sampled.process, scenario) - 1e-5 > result.overshoot)
    }
  }

  // Every output that it saw after the settling time was in the band.
  claim if result.settling is some(settled) {
    every reading in result.seen {
      if reading.time > settled { @error_of(reading, sampled.process, scenario).abs() <= @band }
    }
  }

  // To settle, a noisy run can never leave the band. Any other has to end at rest for a rest time.
  claim if result.settling is some(settled) and scenario is :noise { settled == 0.0 }
  claim if result.settling is not none and scenario is not :noise {
    every reading in result.seen {
      if result.end_time - reading.time
          < sampled.process.transit_time()
            + fill_time(sampled.process, @limits, @rest, @step)
            + @period {
        @error_of(reading, sampled.process, scenario).abs() <= 0.01
      }
    }
  }

  // Unless it's cut off, a noisy run goes on for 50 response times.
  claim if scenario is :noise and identical(cutoff, Cutoff {}) {
    not (result.end_time < 50.0 * @response_time())
  }

  // A tank never settles after a load that its actuator can't more than cancel, however small.
  claim if sampled.process.is_tank() and scenario is :disturbance and result.settling is not none {
    not (@rest - @disturbance <= @limits.low) and not (@rest - @disturbance >= @limits.high)
  }

  // Only a run that had noise can have its failure blamed on that.
  claim result.is_noisy == (scenario is :noise)

  // It saw an output for each period, at least.
  claim result.seen.size >= result.actuator.path.size - 1

  // The actuator stayed within the bench's limits from the start of the run to its end.
  claim @limits.low <= result.actuator.lowest and result.actuator.highest <= @limits.high
  claim keeps_to(result.actuator.path, @limits, @period)

  // It made one move for each period that the process went through.
  claim result.actuator.path.size == 1 + Plant.advance.calls.size

  // The given process is driven by where the actuator has just got to, and by nothing else but the
  // disturbance. It's told the actuator's slew rate, and that only the disturbance comes all at
  // once.
  claim before Plant.advance(driven, drive) {
    load = if scenario is :disturbance { @disturbance } else { 0.0 }
    identical(driven.sampled, sampled)
      and driven.sampled.slew == @limits.slew
      and identical(driven.load, load)
      and last Controller.act(_, moved) returned offset
      and is_offset_by(moved, offset)
      and keeps_to(moved.path, @limits, @period)
      and identical(drive, offset + load)
  }

  // Every move is made by a controller that has the given gains. It has the bench's weight in a
  // target change, and meets a disturbance or noise with none.
  claim before Controller.act(acting) {
    identical(acting.gains, gains)
      and identical(acting.period, @period)
      and identical(acting.weight, if scenario is :disturbance | :noise { 1.0 } else { @weight })
  }

  process = sampled.process
  setup = @setup(process, scenario)
  percent = 100.0 / setup.size

  // The plant is measured from where it starts, so that rounding can't disturb a steady loop.
  target = setup.target - setup.output
  var actuator = Actuator(@limits, @period, setup.position)
  var plant = Plant(sampled, setup.load)
  weight = @weight_in(scenario)
  var controller = Controller(gains, weight, @period, setup.position)
  var meter = Meter {
    band: @band,
    target,
    percent,
    seeks_peaks: scenario.is_target_change or not cutoff.is_rough,
    largest: (target * percent).abs(),
  }

  var rng = random.new(noise_seed)

  needed = @needed_position(process, scenario)
  final_distance = @final_distance(process, setup, needed)

  is_noisy = scenario is :noise
  duration = if is_noisy { @noise_duration() } else { deadline_response_times * @response_time() }
  rest_time = @rest_time(process)
  final_time = rest_time + final_periods * @period

  // A position's effect is where it would take the output, which for a tank is in a rest time.
  effect_gain = process.gain * (process.integrator.map(seconds => rest_time / seconds) else 1.0)
  can_rest = not is_noisy and not (is_tank and @is_out_of_reach(process, scenario))
  var deadline = duration
  wear_time = if is_noisy { noise_wear_response_times * @response_time() } else { F64.infinity() }
  var counted_travel = 0.0
  var wear_tally = Tally {}, unrest_tally = Tally {}, drift = Drift {}
  var is_at_rest = false, last_astray = 0.0, wear_then = 0.0, total_unrest = 0.0

  // By this time, the process and a tank's proportional term have had their say ten times over.
  creep_time = min(10.0 * rest_time * (1.0 + 1.0 / (effect_gain * gains.kp).abs()), duration)
  var is_creeping = false, last_off_course = 0.0

  // An actuator that travels can swing forever with a peak between every two samples, and looking
  // closely at each would take most of the command's time. Most runs end before this is worth
  // asking.
  repeats_from = 4.0 * @response_time()
  var snapshot: Snapshot? = none, swings_forever = false
  while plant.time < deadline {
    // The loop's parts keep their settings, and each period adds one move and at least one reading.
    invariant identical(actuator.limits, @limits) and identical(actuator.period, @period)
    invariant actuator.path.size == 1 + Plant.advance.calls.size
    invariant identical(controller.bias, actuator.path[0])
    invariant identical(controller.gains, gains) and identical(controller.period, @period)
    invariant identical(controller.weight, weight)
    invariant identical(plant.sampled, sampled) and identical(plant.load, setup.load)
    invariant identical((meter.band, meter.target, meter.percent), (@band, target, percent))
    invariant if is_at_rest { can_rest and plant.time - meter.last_unrest >= rest_time }
    invariant if is_noisy { identical(deadline, duration) }
    invariant meter.seen.size >= actuator.path.size - 1

    measured = if is_noisy { plant.output + setup.noise * rng.normal() } else { plant.output }
    input = controller.act(edit actuator, target, measured) + setup.load
    if plant.time < wear_time { counted_travel = actuator.travel }
    plant.advance(input, has_slew, is_tank, (time, output) => {
      look = meter.observe(time, output)
      if has_slew and swings_forever { :enough } else { look }
    })

    effect = if is_tank { plant.output + effect_gain * input } else { effect_gain * input }
    input_error = (effect - target) * percent
    total_unrest += input_error.abs() * @period
    if not (input_error.abs() <= at_rest_error) and plant.time > meter.last_unrest {
      meter.last_unrest = plant.time
    }

    is_at_rest = can_rest and plant.time - meter.last_unrest >= rest_time
    if has_slew and not is_noisy and plant.time >= repeats_from {
      if swings_forever {
        is_at_rest = false
      } else if snapshot is some(then) and plant.time < 2.0 * then.plant.time {
        swings_forever = meter.last_unrest > then.plant.time
          and actuator.position == then.position
          and controller == then.controller
          and plant.is_like(then.plant)
      } else {
        snapshot = Snapshot { position: actuator.position, controller, plant }
      }
    }

    if meter.entered_band > cutoff.settling or counted_travel > cutoff.wear { break }
    if scenario.is_target_change and without_dust(meter.peak) > cutoff.overshoot { break }

    // The rest is for whole runs.
    if cutoff.is_rough {
      if is_at_rest { break }
      if plant.time >= wear_time and (cutoff.is_brief or meter.entered_band > 0.0) { break }

      // A slow integral can take far longer to come to rest than to enter the band. It's creeping
      // there if the actuator's effect has been between the output and the target for half the run.
      if is_tank and can_rest {
        error = (plant.output - target) * percent
        if not (0.0 < input_error / error < 1.0) { last_off_course = plant.time }
        is_creeping = error.abs() <= @band and plant.time >= max(creep_time, 2.0 * last_off_course)
        if is_creeping { break }
      }

      continue
    }

    // A tank adds up even an input that's lost in the position's rounding.
    to_go = if is_tank { input.abs() } else { (needed - actuator.position).abs() }
    wear = actuator.travel + to_go
    if to_go > final_distance or wear > wear_then + final_distance {
      (last_astray, wear_then) = (plant.time, wear)
    }

    if is_at_rest and plant.time - last_astray >= final_time { break }

    // A loop that entered the band in time is followed while it's coming to rest, and then while
    // its swings add to its wear. Steady ones would never end, and rounding alone can cause those.
    if plant.time >= deadline and not is_noisy {
      var needs_time = if is_at_rest {
        wear_tally.update(wear) is not :steady
      } else {
        meter.entered_band < duration and unrest_tally.update(total_unrest) is :dying_away
      }

      // A tank can drift while its actuator is still. To cross where it's needed would have added
      // twice `to_go` to the wear, so with less than that, the output has moved only one way.
      if is_tank {
        heading = drift.update((plant.output - target) * percent)
        if is_at_rest and not needs_time and wear_tally.growth < 2.0 * to_go {
          needs_time = heading is :undecided
          is_at_rest = heading is :harmless
        }
      }

      if needs_time { deadline += duration }
    }
  }

  // However slowly the integral creeps, it takes the actuator the rest of the way.
  if is_at_rest or is_creeping { actuator.count_creep(needed) }

  // The meter's claims still hold once the dust is taken off, and times are counted from the end.
  prove every reading in meter.seen {
    not ((reading.output - target) * percent - 1e-5 > without_dust(meter.peak))
  } by {
    dust_keeps_order((reading.output - target) * percent, meter.peak)
  }

  prove every reading in meter.seen {
    if is_at_rest and plant.time - reading.time < rest_time { reading.time > meter.last_unrest }
  } by {
    is_longer_ago(plant.time, reading.time, meter.last_unrest)
  }

  // A noisy loop is never at rest. It starts settled, and has to stay in the band.
  is_settled = if is_noisy { meter.entered_band == 0.0 } else { is_at_rest }
  Outcome {
    is_noisy,
    overshoot: if scenario.is_target_change { without_dust(meter.peak) } else { 0.0 },
    settling: if is_settled { meter.entered_band } else { none },
    creeps_from: if is_creeping { meter.entered_band } else { none },
    largest_error: without_dust(meter.largest),
    unrest: total_unrest / plant.time,
    wear: if is_noisy { counted_travel } else { actuator.travel },
    actuator,
    periods: plant.periods,
    seen: meter.seen,
    end_time: proof_only(plant.time),
  }
}

// A loop that's only looked at when it's sampled.
type Loop { setup: Setup, actuator: Actuator, controller: Controller, plant: Plant }

fn Bench.loop_for(self, sampled: SampledProcess, scenario: Scenario, gains: Gains) -> Loop {
  setup = @setup(sampled.process, scenario)
  Loop {
    setup,
    actuator: Actuator(@limits, @period, setup.position),
    controller: Controller(gains, @weight_in(scenario), @period, setup.position),
    plant: Plant(sampled, setup.load),
  }
}

// Goes through a period, and returns the error at its end as a percentage of the change.
inline fn Loop.advance(edit self, noise: F64) -> F64 {
  target = @setup.target - @setup.output
  input = @controller.act(edit @actuator, target, @plant.output + noise) + @setup.load
  sampled = @plant.sampled
  @plant.advance(input, sampled.slew.is_finite(), sampled.process.is_tank(), (_, _) => :enough)
  (@plant.output - target) * (100.0 / @setup.size)
}

// Runs a scenario on two processes side by side, and says whether their outputs are ever more than
// `tolerance` percentage points apart at a sample.
pub simd fn Bench.tells_apart(
  self,
  first: SampledProcess,
  second: SampledProcess,
  scenario: Scenario,
  gains: Gains,
  periods: Size,
  tolerance: F64,
) -> Bool {
  var one = @loop_for(first, scenario, gains), other = @loop_for(second, scenario, gains)
  var rng = random.new(noise_seed)
  for _ in 0..periods {
    noise = if scenario is :noise { @noise * rng.normal() } else { 0.0 }
    if not ((one.advance(noise) - other.advance(noise)).abs() <= tolerance) { return true }
  }

  false
}
