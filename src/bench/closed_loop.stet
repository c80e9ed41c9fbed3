// The controller, the actuator and the process, joined in a loop.
//
// A run and the check of whether it's erratic have to follow the same loop through the same noise.
// So both get them from here, and nothing else steps a loop.
part of bench

// Every candidate meets the same noise, on every run of the program.
const noise_seed = 1

// What the sensor adds to each sample. It has no deviation in a scenario that isn't noisy.
type Noise { deviation: F64?, rng: random.Rng }

fn Bench.noise_in(self, scenario: Scenario) -> Noise {
  Noise { deviation: if scenario is :noise { @noise } else { none }, rng: random.new(noise_seed) }
}

inline fn Noise.next(edit self) -> F64? { (try @deviation) * @rng.normal() }

// The output and the target are measured from where the output starts, so that rounding can't
// disturb a steady loop.
type ClosedLoop {
  target: F64,
  percent: F64,  // The error for each unit of output.
  actuator: Actuator,
  controller: Controller,
  plant: Plant,
}
  // The controller took over where the actuator started.
  claim identical(@controller.bias, @actuator.path[0])

fn Bench.loop_for(self, sampled: SampledProcess, scenario: Scenario, gains: Gains) -> ClosedLoop {
  setup = @setup(sampled.process, scenario)
  ClosedLoop {
    target: setup.target - setup.output,
    percent: 100.0 / setup.size,
    actuator: Actuator(@limits, @period, setup.position),
    controller: Controller(gains, @weight_in(scenario), @period, setup.position),
    plant: Plant(sampled, setup.load),
  }
}

// How far the output is beyond the target, as a percentage of the change.
inline fn ClosedLoop.error(self) -> F64 { (@plant.output - @target) * @percent }

// Takes a sample and goes through its period, as `Plant.advance` does. Returns the process's input.
inline fn ClosedLoop.advance(
  edit self,
  noise: F64?,
  has_slew: Bool,
  is_tank: Bool,
  observe: fn(F64, Course) -> Look,
) -> F64 {
  proved require has_slew == @plant.sampled.slew.is_finite()
  proved require is_tank == @plant.sampled.process.is_tank()

  measured = if noise is some(added) { @plant.output + added } else { @plant.output }
  input = @controller.act(edit @actuator, @target, measured) + @plant.load
  @plant.advance(input, has_slew, is_tank, observe)
  input
}

// Goes through a period without looking between its samples.
inline fn ClosedLoop.advance_unobserved(edit self, noise: F64?) {
  sampled = @plant.sampled
  _ = @advance(noise, sampled.slew.is_finite(), sampled.process.is_tank(), (_, _) => :enough)
}

// Runs a scenario on two processes side by side, and says whether their outputs are ever more than
// `tolerance` percentage points apart at a sample.
pub simd fn Bench.tells_apart(
  self,
  first: SampledProcess,
  second: SampledProcess,
  scenario: Scenario,
  gains: Gains,
  periods: Size,
  tolerance: F64,
) -> Bool {
  var one = @loop_for(first, scenario, gains), other = @loop_for(second, scenario, gains)
  var noise = @noise_in(scenario)
  for _ in 0..periods {
    added = noise.next()
    one.advance_unobserved(added)
    other.advance_unobserved(added)
    if not ((one.error() - other.error()).abs() <= tolerance) { return true }
  }

  false
}
