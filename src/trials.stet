// The trials that each candidate faces: every scenario, on the described process and on
// deliberately misestimated ones.
import ./bench { Bench, Cutoff, Outcome, Scenario }
import ./controller { Gains }
import ./plant { SampledProcess }
import ./process { Process }

// How far the real process is from its description, in percent.
pub data Misestimate { gain: F64 = 0.0, lags: F64 = 0.0, delay: F64 = 0.0 }

// A run is erratic if raising its process's gain by this share moves its output by over this many
// percentage points.
const nudge = 1e-9
const erratic_change = 0.001

// `sampled` is the misestimated process. It takes longer to prepare than to run, so it's kept.
pub type Trial {
  pub readonly misestimate: Misestimate,
  pub readonly scenario: Scenario,
  sampled: Frozen<SampledProcess>,
  nudged: Frozen<SampledProcess>,
}

pub fn Trial.new(bench: Bench, misestimate: Misestimate, scenario: Scenario) -> Trial {
  claim identical(result.misestimate, misestimate) and result.scenario == scenario

  sampled =
    Frozen.of(SampledProcess(misestimate.apply(bench.process), bench.period, bench.limits.slew))
  nudged = Frozen.of(sampled.value.with_gain(sampled.process.gain * (1.0 + nudge)))
  Trial { misestimate, scenario, sampled, nudged }
}

spec fn off_by(percent: F64, value: F64) -> F64 { value * (1.0 + percent / 100.0) }

pub fn Misestimate.apply(self, process: Process) -> Process {
  claim identical(result.gain, off_by(@gain, process.gain))
  claim is_permutation(result.lags, process.lags.map(lag => off_by(@lags, lag)))
  claim identical(result.delay, off_by(@delay, process.delay))
  claim identical(result.integrator, process.integrator)

  Process(
    process.gain * (1.0 + @gain / 100.0),
    process.lags.map(lag => lag * (1.0 + @lags / 100.0)),
    process.delay * (1.0 + @delay / 100.0),
    process.integrator,
  )
}

// A part that the process doesn't have can't be misestimated.
spec fn is_extreme(error: F64, percent: F64, has_part: Bool) -> Bool {
  if has_part { error == percent or error == -percent } else { error == 0.0 }
}

spec fn is_corner(misestimate: Misestimate, process: Process, percent: F64) -> Bool {
  is_extreme(misestimate.gain, percent, true)
    and is_extreme(misestimate.lags, percent, process.lags.size > 0)
    and is_extreme(misestimate.delay, percent, process.delay != 0.0)
}

// The described process, and then every combination of too low and too high for the parts that it
// has.
pub fn misestimates(process: Process, percent: F64) -> List<Misestimate> {
  claim result.first() == Misestimate {}

  // No mix of too low and too high is left out, and nothing else is added.
  claim every corner: Misestimate {
    if is_corner(corner, process, percent) {
      any listed in result { listed == corner }
    }
  }

  claim if percent >= 0.0 {
    every at in 1..result.size { is_corner(result[at], process, percent) }
  }

  var found: List<Misestimate> = [Misestimate {}]
  if percent == 0.0 { return found }

  both_ways: List<F64> = [-percent, percent]
  exact: List<F64> = [0.0]
  lag_errors = if process.lags.is_empty() { exact } else { both_ways }
  delay_errors = if process.delay == 0.0 { exact } else { both_ways }
  for gain in both_ways {
    for lags in lag_errors {
      for delay in delay_errors { found.push(Misestimate { gain, lags, delay }) }
    }
  }

  found
}

pub fn all_trials(bench: Bench, percent: F64) -> List<Trial> {
  claim every misestimate in misestimates(bench.process, percent) {
    every scenario: Scenario {
      any trial in result { identical(trial, Trial(bench, misestimate, scenario)) }
    }
  }

  // Each trial is the one that its misestimate and scenario name.
  claim every trial in result {
    identical(trial, Trial(bench, trial.misestimate, trial.scenario))
  }

  misestimates(bench.process, percent).flat_map(misestimate => {
    first = Trial(bench, misestimate, :step)
    Scenario.all.map(scenario => Trial { ..first, scenario })
  })
}

pub fn Trial.is_as_described(self) -> Bool { @misestimate == Misestimate {} }

// Nothing about its process is misestimated in the way that makes a loop calmer.
pub fn Trial.is_lively(self) -> Bool {
  @misestimate.gain >= 0.0 and @misestimate.lags <= 0.0 and @misestimate.delay >= 0.0
}

pub fn Trial.run(self, bench: Bench, gains: Gains, cutoff: Cutoff = Cutoff {}) -> Outcome {
  bench.run(@sampled.value, @scenario, gains, cutoff)
}

// Whether the run of these gains that had this outcome is erratic. Finding out costs two more runs.
pub fn Trial.is_erratic(self, bench: Bench, gains: Gains, outcome: Outcome) -> Bool {
  bench.tells_apart(
    @sampled.value, @nudged.value, @scenario, gains, outcome.periods, erratic_change,
  )
}

// A trial runs the given gains in its own scenario, on the process that its misestimate names, and
// by default to the very end.
pub proof fn runs_as_named(
  bench: Bench,
  misestimate: Misestimate,
  scenario: Scenario,
  gains: Gains,
) {
  require bench.period > 0.0
  claim if Trial(bench, misestimate, scenario) returns trial
      and SampledProcess(
        misestimate.apply(bench.process),
        bench.period,
        bench.limits.slew,
      ) returns sampled {
    whole = Cutoff { overshoot: F64.infinity(), settling: F64.infinity(), depth: :whole }
    if trial.run(bench, gains) returns outcome {
      identical(outcome, bench.run(sampled, scenario, gains, whole))
    }
  }
}

pub fn Trial.needed_position(self, bench: Bench) -> F64 {
  bench.needed_position(@sampled.process, @scenario)
}

pub fn Trial.is_out_of_reach(self, bench: Bench) -> Bool {
  bench.is_out_of_reach(@sampled.process, @scenario)
}
