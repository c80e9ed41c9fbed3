// The textbook tuning rules.
import math { pi }
import ./controller { Form, Gains }
import ./process { Process }

pub table Rule        | title: Str {
  ziegler_nichols_pi  | "Ziegler-Nichols PI"
  ziegler_nichols_pid | "Ziegler-Nichols PID"
  tyreus_luyben_pi    | "Tyreus-Luyben PI"
  cohen_coon_pid      | "Cohen-Coon PID"
  amigo_pid           | "AMIGO PID"
  imc_pid             | "IMC PID"
  simc_pi             | "SIMC PI"
  lambda_pi           | "Lambda PI"
}

// The proportional gain at which a process of gain 1 oscillates steadily, and that oscillation's
// period.
data Ultimate { gain: F64, period: F64 }

// Bisects for the frequency at which the phase lag is half a turn. The delay alone lags that much
// at pi / delay. An integrator lags by a quarter of a turn at every frequency.
fn find_ultimate(lags: [F64], delay: F64, integrator: F64? = none) -> Ultimate {
  phase_left = if integrator is none { pi } else { pi / 2.0 }
  var low = 0.0, high = pi / delay
  for _ in 0..200 {
    middle = (low + high) / 2.0
    phase = middle * delay + lags.sum(lag => (middle * lag).atan())
    if phase < phase_left { low = middle } else { high = middle }
  }

  var gain = integrator.map(seconds => high * seconds) else 1.0
  for lag in lags { gain *= (high * lag).hypot(1.0) }
  Ultimate { gain, period: 2.0 * pi / high }
}

// Converts from the standard form, which has an integral time and a derivative time.
fn from_times(kp: F64, integral_time: F64, derivative_time: F64) -> (F64, F64, F64) {
  (kp, kp / integral_time, kp * derivative_time)
}

// The formulas are arranged so that none divides by the lag, which is 0 for a pure delay.
pub fn Rule.gains(self, process: Process, period: F64, form: Form = :parallel) -> Gains {
  require period > 0.0
  claim result.form() == form

  // Holding each command for a period delays it by half of one, on average.
  hold = period / 2.0
  lag = process.integrator else process.apparent_lag()
  delay = process.apparent_delay() + hold
  ultimate = find_ultimate(process.lags, process.delay + hold, process.integrator)

  (kp, ki, kd) = match self {
    :ziegler_nichols_pi => from_times(0.45 * ultimate.gain, ultimate.period / 1.2, 0.0)
    :ziegler_nichols_pid =>
      from_times(0.6 * ultimate.gain, ultimate.period / 2.0, ultimate.period / 8.0)
    :tyreus_luyben_pi => from_times(ultimate.gain / 3.2, 2.2 * ultimate.period, 0.0)

    // For a tank, `lag` is the integrator's time. IMC aims for a closed loop whose lag equals the
    // delay, and Lambda for three times that. The others are their limits as the lag grows.
    :cohen_coon_pid if process.is_tank() =>
      from_times(4.0 * lag / (3.0 * delay), 32.0 * delay / 13.0, 4.0 * delay / 11.0)
    :amigo_pid if process.is_tank() => from_times(0.45 * lag / delay, 8.0 * delay, 0.5 * delay)
    :imc_pid if process.is_tank() =>
      from_times(4.0 * lag / (3.0 * delay), 3.0 * delay, 5.0 * delay / 12.0)
    :simc_pi if process.is_tank() => from_times(lag / (2.0 * delay), 8.0 * delay, 0.0)
    :lambda_pi if process.is_tank() => from_times(7.0 * lag / (16.0 * delay), 7.0 * delay, 0.0)

    :cohen_coon_pid => from_times(
      4.0 * lag / (3.0 * delay) + 0.25,
      delay * (32.0 * lag + 6.0 * delay) / (13.0 * lag + 8.0 * delay),
      4.0 * delay * lag / (11.0 * lag + 2.0 * delay),
    )
    :amigo_pid => from_times(
      0.2 + 0.45 * lag / delay,
      delay * (0.4 * delay + 0.8 * lag) / (delay + 0.1 * lag),
      0.5 * delay * lag / (0.3 * delay + lag),
    )

    // IMC and SIMC aim for a closed loop whose lag equals the delay.
    :imc_pid => from_times(
      (2.0 * lag + delay) / (3.0 * delay),
      lag + delay / 2.0,
      lag * delay / (2.0 * lag + delay),
    )
    :simc_pi => (lag / (2.0 * delay), max(1.0, lag / (8.0 * delay)) / (2.0 * delay), 0.0)
    :lambda_pi => {
      lambda = max(lag, 3.0 * delay)
      (lag / (lambda + delay), 1.0 / (lambda + delay), 0.0)
    }
  }

  form.gains(kp / process.gain, ki / process.gain, kd / process.gain, period)
}
