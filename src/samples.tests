// Benches and helpers that several modules' tests use.
import ./actuator { Actuator, Limits }
import ./bench { Bench, Outcome }
import ./controller { Gains }
import ./goals { Goals }
import ./process { Process }
import ./ranking { Candidate, Entry, Origin, rank }
import ./trials { all_trials }

// A step of 10, with an actuator that rests in the middle of 0 to 100.
pub fn bench_for(process: Process, period: F64) -> Bench {
  Bench {
    process,
    limits: Limits { low: 0.0, high: 100.0, slew: F64.infinity() },
    rest: 50.0,
    step: 10.0,
    disturbance: 2.5,
    noise: 0.05,
    band: 2.0,
    period,
  }
}

pub fn oven() -> Bench { bench_for(Process(2.0, [60.0, 10.0], 15.0), 2.0) }

// README.md's tank, whose response time is 27 s.
pub fn tank() -> Bench {
  Bench {
    ..bench_for(Process(1.0, [5.0], 10.0, integrator: 100.0), 2.0),
    step: 5.0,
    disturbance: 5.0,
  }
}

// What's decided about these gains, as the only candidate. It's on the list that its verdict names.
pub fn entry_for(gains: Gains, bench: Bench, uncertainty: F64, goals: Goals) -> Entry {
  candidate = Candidate { origin: Origin { rule: :imc_pid, is_refined: true }, gains }
  ranking = rank([candidate], bench, all_trials(bench, uncertainty), goals)
  [entry] = (ranking.ranked + ranking.rejected)[..] else panic("there's one candidate")
  expect ranking.rejected.is_empty() == (entry.score.verdict is :acceptable)
  entry
}

// A run that was never simulated, whose actuator makes one move.
pub fn made_up_outcome(
  limits: Limits,
  start: F64,
  end: F64,
  overshoot: F64,
  settling: F64?,
  largest_error: F64 = 0.0,
) -> Outcome {
  var actuator = Actuator(limits, 1.0, start)
  actuator.move_toward(end)
  Outcome {
    overshoot,
    settling,
    largest_error,
    unrest: 1.0,
    wear: actuator.travel,
    periods: 1,
    actuator,
  }
}

// A place in a range, whose notches are a constant ratio apart.
pub type Notch = Int where 0 <= it <= 12

pub fn between(low: F64, high: F64, notch: Notch) -> F64 {
  low * (high / low).pow(F64(notch) / 12.0)
}

// Splits a line of a table at its gaps.
pub fn cells(line: Str) -> List<Text> {
  line.split_text("  ").map(cell => Text(cell.trim())).filter(cell => not cell.is_empty())
}
