// Benches and helpers that several modules' tests use.
import ./actuator { Limits }
import ./bench { Bench }
import ./process { Process }

// A step of 10, with an actuator that rests in the middle of 0 to 100.
pub fn bench_for(process: Process, period: F64) -> Bench {
  Bench {
    process,
    limits: Limits { low: 0.0, high: 100.0, slew: F64.infinity() },
    rest: 50.0,
    step: 10.0,
    disturbance: 2.5,
    noise: 0.05,
    band: 2.0,
    period,
  }
}

pub fn oven() -> Bench { bench_for(Process(2.0, [60.0, 10.0], 15.0), 2.0) }

// The ticket's tank, whose response time is 27 s.
pub fn tank() -> Bench {
  Bench {
    ..bench_for(Process(1.0, [5.0], 10.0, integrator: 100.0), 2.0),
    step: 5.0,
    disturbance: 5.0,
  }
}

// A place in a range, whose notches are a constant ratio apart.
pub type Notch = Int where 0 <= it <= 12

pub fn between(low: F64, high: F64, notch: Notch) -> F64 {
  low * (high / low).pow(F64(notch) / 12.0)
}

// Splits a line of a table at its gaps.
pub fn cells(line: Str) -> List<Text> {
  line.split_text("  ").map(cell => Text(cell.trim())).filter(cell => not cell.is_empty())
}
