// Runs a controller against a process, and measures what happens. This file describes the bench and
// how each scenario starts. In a run, simulation.stet steps the loop of closed_loop.stet, while
// meter.stet takes its figures and ending.stet decides when it's over.
import random
import ./actuator { Actuator, Limits, is_offset_by, keeps_to }
import ./controller { Controller, Form, Gains }
import ./plant { Look, Plant, PlantState, SampledProcess }
import ./process { Process }
import ./stride { Course }

part bench/closed_loop, bench/ending, bench/meter, bench/simulation

// What every candidate is put through. The output is measured from where it rests.
pub data Bench {
  process: Process,  // As the engineer described it.
  limits: Limits,
  rest: F64,               // The actuator's position before the target changes.
  step: F64,               // The change of target.
  disturbance: F64,        // A load that's added to the actuator's effect, in the actuator's units.
  noise: F64,              // The standard deviation of the sensor's noise.
  band: F64,               // How near the target counts as settled, as a percentage of the change.
  period: F64,             // The time between the controller's samples.
  weight: F64 = 1.0,       // The controller's setpoint weight.
  form: Form = :parallel,  // How the controller takes its gains.
} where limits.low <= rest <= limits.high

// An actuator's limits can hide an overshoot, and its slew rate can cause one at some sizes only.
// So smaller steps are tried too, each of which is one of that many `parts` of the full step.
// The last three scenarios start from the steady state that follows the step.
pub table Scenario | title: Str                | parts: F64 | is_target_change: Bool {
  step             | "the step"                | 1.0        | true
  half_step        | "the step of a half"      | 2.0        | true
  fifth_step       | "the step of a fifth"     | 5.0        | true
  tenth_step       | "the step of a tenth"     | 10.0       | true
  twentieth_step   | "the step of a twentieth" | 20.0       | true
  fiftieth_step    | "the step of a fiftieth"  | 50.0       | true
  hundredth_step   | "the step of a hundredth" | 100.0      | true
  step_back        | "the step back"           | 1.0        | true
  disturbance      | "the disturbance"         | 1.0        | false
  noise            | "sensor noise"            | 1.0        | false
}

// Being in the band isn't enough to settle, since the loop may be creeping toward an overshoot,
// or a long lag may be hiding an actuator that swings from limit to limit. Both the output and the
// actuator's effect have to stay within this percentage of the target.
const at_rest_error = 0.01

// How far the actuator has to move for the output to change by `size`. In a tank, that depends on
// the time that it's given.
pub fn move_for(process: Process, size: F64, seconds: F64) -> F64 {
  move = (size / process.gain).abs()
  if process.integrator is some(integrator) { move * integrator / seconds } else { move }
}

// How long a tank's step takes with the actuator at the nearer limit. Other processes have none.
fn fill_time(process: Process, limits: Limits, rest: F64, step: F64) -> F64 {
  if process.is_tank() { move_for(process, step, 1.0) / limits.room_at(rest) } else { 0.0 }
}

// The machine's part of a response time: how long the process takes to respond, and the actuator
// to make the move that's asked of it. The default sample period is chosen from this.
pub fn machine_time(
  process: Process,
  limits: Limits,
  rest: F64,
  step: F64,
  disturbance: F64,
) -> F64 {
  var step_move = move_for(process, step, 1.0)

  // A tank's actuator goes to its limit, unless it's so slow that it has to turn back before that.
  if process.is_tank() {
    step_move = min(limits.room_at(rest), (step_move * limits.slew).sqrt())
  }

  move = min(max(step_move, disturbance.abs()), limits.high - limits.low)
  process.transit_time() + fill_time(process, limits, rest, step) + move / limits.slew
}

// What README.md calls a response time. Runs last for multiples of it. It's that of the process as
// described, so it's the same in every trial.
pub fn Bench.response_time(self) -> F64 {
  machine_time(@process, @limits, @rest, @step, @disturbance) + @period
}

// How long a loop has to stay still to be at rest. Unlike a response time, it's that of the tested
// process, and leaves out the actuator's travel.
fn Bench.rest_time(self, process: Process) -> F64 {
  process.transit_time() + fill_time(process, @limits, @rest, @step) + @period
}

// How a run starts. `size` is the change that its percentages are of, with its sign.
data Setup { position: F64, output: F64 = 0.0, target: F64, size: F64, load: F64 = 0.0 }

// Where the actuator has to be to keep the output steady. A tank's is steady anywhere at `rest`.
fn Bench.position_for(self, process: Process, output: F64) -> F64 {
  if process.is_tank() { @rest } else { @rest + output / process.gain }
}

fn Bench.setup(self, process: Process, scenario: Scenario) -> Setup {
  size = @step / scenario.parts

  // If the new target is out of reach, the step ends with the actuator at its limit.
  wanted = @position_for(process, @step)
  held = wanted.clamp(@limits.low, @limits.high)
  output = if held == wanted { @step } else { process.gain * (held - @rest) }
  match scenario {
    :step_back => Setup { position: held, output, target: 0.0, size: -size }
    :disturbance => Setup { position: held, output, target: @step, size, load: @disturbance }
    :noise => Setup { position: held, output, target: @step, size }
    else => Setup { position: @rest, target: size, size }
  }
}

// A loop that couldn't reach the step starts off target, but that isn't a change of target.
fn Bench.weight_in(self, scenario: Scenario) -> F64 {
  if scenario.is_target_change { @weight } else { 1.0 }
}

// Each of the seven sizes of step is a target change that starts from rest, and whose percentages
// are of its own size.
pub proof fn tries_every_step_size(bench: Bench, process: Process) {
  claim every parts in [1.0, 2.0, 5.0, 10.0, 20.0, 50.0, 100.0] {
    size = bench.step / parts
    any scenario in Scenario.all {
      scenario.is_target_change and identical(bench.setup(process, scenario), Setup {
        position: bench.rest,
        target: size,
        size,
      })
    }
  }
}

// Where the actuator has to end up for the run to settle, which may be beyond its limits.
pub fn Bench.needed_position(self, process: Process, scenario: Scenario) -> F64 {
  setup = @setup(process, scenario)
  needed = @position_for(process, setup.target) - setup.load
  if not process.is_tank() { return needed }

  // Rounding mustn't decide whether a tank's actuator has room to spare.
  rounding = 2.0 * F64.epsilon() * (@rest.abs() + setup.load.abs())
  if needed.is_near(@limits.low, rounding) { return @limits.low }
  if needed.is_near(@limits.high, rounding) { @limits.high } else { needed }
}

// No gains can settle if the actuator's limits keep it from where the loop would count as at rest.
// A tank's has to be able to go past that, or it could stop the output but not bring it back.
pub fn Bench.is_out_of_reach(self, process: Process, scenario: Scenario) -> Bool {
  needed = @needed_position(process, scenario)
  if process.is_tank() { return not (@limits.low < needed < @limits.high) }

  shortfall = needed - needed.clamp(@limits.low, @limits.high)
  (100.0 * process.gain * shortfall / @setup(process, scenario).size).abs() > at_rest_error
}
