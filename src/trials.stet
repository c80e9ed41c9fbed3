// The trials that each candidate faces: every scenario, on the described process and on
// deliberately misestimated ones.
import ./bench { Bench, Cutoff, Outcome, Scenario }
import ./controller { Gains }
import ./plant { SampledProcess }
import ./process { Process }

// How far the real process is from its description, in percent.
pub data Misestimate { gain: F64 = 0.0, lags: F64 = 0.0, delay: F64 = 0.0 }

// `sampled` is the misestimated process. It takes longer to prepare than to run, so it's kept.
pub type Trial {
  pub readonly misestimate: Misestimate,
  pub readonly scenario: Scenario,
  sampled: Frozen<SampledProcess>,
}

pub fn Trial.new(bench: Bench, misestimate: Misestimate, scenario: Scenario) -> Trial {
  sampled = Frozen.of(SampledProcess(misestimate.apply(bench.process), bench.period))
  Trial { misestimate, scenario, sampled }
}

pub fn Misestimate.apply(self, process: Process) -> Process {
  Process(
    process.gain * (1.0 + @gain / 100.0),
    process.lags.map(lag => lag * (1.0 + @lags / 100.0)),
    process.delay * (1.0 + @delay / 100.0),
  )
}

// The described process, and then every combination of too low and too high for the parts that it
// has.
pub fn misestimates(process: Process, percent: F64) -> List<Misestimate> {
  claim result.first() == Misestimate {}

  var found: List<Misestimate> = [Misestimate {}]
  if percent == 0.0 { return found }

  both_ways: List<F64> = [-percent, percent]
  exact: List<F64> = [0.0]
  lag_errors = if process.lags.is_empty() { exact } else { both_ways }
  delay_errors = if process.delay == 0.0 { exact } else { both_ways }
  for gain in both_ways {
    for lags in lag_errors {
      for delay in delay_errors { found.push(Misestimate { gain, lags, delay }) }
    }
  }

  found
}

pub fn all_trials(bench: Bench, percent: F64) -> List<Trial> {
  claim every misestimate in misestimates(bench.process, percent) {
    every scenario: Scenario {
      any trial in result { identical(trial, Trial(bench, misestimate, scenario)) }
    }
  }

  misestimates(bench.process, percent).flat_map(misestimate => {
    first = Trial(bench, misestimate, :step)
    Scenario.all.map(scenario => Trial { ..first, scenario })
  })
}

pub fn Trial.is_as_described(self) -> Bool { @misestimate == Misestimate {} }

pub fn Trial.run(self, bench: Bench, gains: Gains, cutoff: Cutoff = Cutoff {}) -> Outcome {
  bench.run(@sampled.value, @scenario, gains, cutoff)
}

pub fn Trial.needed_position(self, bench: Bench) -> F64 {
  bench.needed_position(@sampled.process, @scenario)
}

// No gains can pass a trial that needs the actuator to go beyond its limits.
pub fn Trial.is_out_of_reach(self, bench: Bench) -> Bool {
  not (bench.limits.low <= @needed_position(bench) <= bench.limits.high)
}
