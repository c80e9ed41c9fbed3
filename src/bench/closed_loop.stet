// The controller, the actuator and the process, joined in a loop.
part of bench

// Every candidate meets the same noise, on every run of the program.
const noise_seed = 1

// A loop that's only looked at when it's sampled.
type Loop { setup: Setup, actuator: Actuator, controller: Controller, plant: Plant }

fn Bench.loop_for(self, sampled: SampledProcess, scenario: Scenario, gains: Gains) -> Loop {
  setup = @setup(sampled.process, scenario)
  Loop {
    setup,
    actuator: Actuator(@limits, @period, setup.position),
    controller: Controller(gains, @weight_in(scenario), @period, setup.position),
    plant: Plant(sampled, setup.load),
  }
}

// Goes through a period, and returns the error at its end as a percentage of the change.
inline fn Loop.advance(edit self, noise: F64) -> F64 {
  target = @setup.target - @setup.output
  input = @controller.act(edit @actuator, target, @plant.output + noise) + @setup.load
  sampled = @plant.sampled
  @plant.advance(input, sampled.slew.is_finite(), sampled.process.is_tank(), (_, _) => :enough)
  (@plant.output - target) * (100.0 / @setup.size)
}

// Runs a scenario on two processes side by side, and says whether their outputs are ever more than
// `tolerance` percentage points apart at a sample.
pub simd fn Bench.tells_apart(
  self,
  first: SampledProcess,
  second: SampledProcess,
  scenario: Scenario,
  gains: Gains,
  periods: Size,
  tolerance: F64,
) -> Bool {
  var one = @loop_for(first, scenario, gains), other = @loop_for(second, scenario, gains)
  var rng = random.new(noise_seed)
  for _ in 0..periods {
    noise = if scenario is :noise { @noise * rng.normal() } else { 0.0 }
    if not ((one.advance(noise) - other.advance(noise)).abs() <= tolerance) { return true }
  }

  false
}
