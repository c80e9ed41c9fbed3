// The textbook tuning rules.
import math { pi }
import ./controller { Form, Gains }
import ./process { Process }

pub table Rule        | title: Str {
  ziegler_nichols_pi  | "Ziegler-Nichols PI"
  ziegler_nichols_pid | "Ziegler-Nichols PID"
  tyreus_luyben_pi    | "Tyreus-Luyben PI"
  cohen_coon_pid      | "Cohen-Coon PID"
  amigo_pid           | "AMIGO PID"
  imc_pid             | "IMC PID"
  simc_pi             | "SIMC PI"
  lambda_pi           | "Lambda PI"
}

// The proportional gain at which a process of gain 1 oscillates steadily, and that oscillation's
// period.
data Ultimate { gain: F64, period: F64 }

// Bisects for the frequency at which the phase lag is half a turn. The delay alone lags that much
// at pi / delay. An integrator lags by a quarter of a turn at every frequency.
fn find_ultimate(lags: [F64], delay: F64, integrator: F64? = none) -> Ultimate {
  phase_left = if integrator is none { pi } else { pi / 2.0 }
  var low = 0.0, high = pi / delay
  for _ in 0..200 {
    middle = (low + high) / 2.0
    phase = middle * delay + lags.sum(lag => (middle * lag).atan())
    if phase < phase_left { low = middle } else { high = middle }
  }

  var gain = integrator.map(seconds => high * seconds) else 1.0
  for lag in lags { gain *= (high * lag).hypot(1.0) }
  Ultimate { gain, period: 2.0 * pi / high }
}

// Kp, Ki and Kd for a process whose gain is 1, before they're rounded.
data Terms { kp: F64, ki: F64, kd: F64 = 0.0 }

// Converts from the standard form, which has an integral time and a derivative time.
fn from_times(kp: F64, integral_time: F64, derivative_time: F64) -> Terms {
  Terms { kp, ki: kp / integral_time, kd: kp * derivative_time }
}

// These three rules are the same for a tank as for any other process.
fn Ultimate.ziegler_nichols_pi(self) -> Terms { from_times(0.45 * @gain, @period / 1.2, 0.0) }

fn Ultimate.ziegler_nichols_pid(self) -> Terms {
  from_times(0.6 * @gain, @period / 2.0, @period / 8.0)
}

fn Ultimate.tyreus_luyben_pi(self) -> Terms { from_times(@gain / 3.2, 2.2 * @period, 0.0) }

// For a process that levels off. The formulas are arranged so that none divides by the lag, which
// is 0 for a pure delay.
fn Rule.for_lag(self, lag: F64, delay: F64, ultimate: Ultimate) -> Terms {
  match self {
    :ziegler_nichols_pi => ultimate.ziegler_nichols_pi()
    :ziegler_nichols_pid => ultimate.ziegler_nichols_pid()
    :tyreus_luyben_pi => ultimate.tyreus_luyben_pi()
    :cohen_coon_pid => from_times(
      4.0 * lag / (3.0 * delay) + 0.25,
      delay * (32.0 * lag + 6.0 * delay) / (13.0 * lag + 8.0 * delay),
      4.0 * delay * lag / (11.0 * lag + 2.0 * delay),
    )
    :amigo_pid => from_times(
      0.2 + 0.45 * lag / delay,
      delay * (0.4 * delay + 0.8 * lag) / (delay + 0.1 * lag),
      0.5 * delay * lag / (0.3 * delay + lag),
    )

    // IMC and SIMC aim for a closed loop whose lag equals the delay.
    :imc_pid => from_times(
      (2.0 * lag + delay) / (3.0 * delay),
      lag + delay / 2.0,
      lag * delay / (2.0 * lag + delay),
    )
    :simc_pi => Terms { kp: lag / (2.0 * delay), ki: max(1.0, lag / (8.0 * delay)) / (2.0 * delay) }
    :lambda_pi => {
      lambda = max(lag, 3.0 * delay)
      Terms { kp: lag / (lambda + delay), ki: 1.0 / (lambda + delay) }
    }
  }
}

// Cohen-Coon, AMIGO and SIMC are the formulas above, as the lag grows without end. IMC aims for a
// closed loop whose lag equals the delay, and Lambda for three times that.
fn Rule.for_tank(self, integrator: F64, delay: F64, ultimate: Ultimate) -> Terms {
  match self {
    :ziegler_nichols_pi => ultimate.ziegler_nichols_pi()
    :ziegler_nichols_pid => ultimate.ziegler_nichols_pid()
    :tyreus_luyben_pi => ultimate.tyreus_luyben_pi()
    :cohen_coon_pid =>
      from_times(4.0 * integrator / (3.0 * delay), 32.0 * delay / 13.0, 4.0 * delay / 11.0)
    :amigo_pid => from_times(0.45 * integrator / delay, 8.0 * delay, 0.5 * delay)
    :imc_pid => from_times(4.0 * integrator / (3.0 * delay), 3.0 * delay, 5.0 * delay / 12.0)
    :simc_pi => from_times(integrator / (2.0 * delay), 8.0 * delay, 0.0)
    :lambda_pi => from_times(7.0 * integrator / (16.0 * delay), 7.0 * delay, 0.0)
  }
}

pub fn Rule.gains(self, process: Process, period: F64, form: Form = :parallel) -> Gains {
  require period > 0.0
  claim result.form() == form

  // Holding each command for a period delays it by half of one, on average.
  hold = period / 2.0
  delay = process.apparent_delay() + hold
  ultimate = find_ultimate(process.lags, process.delay + hold, process.integrator)
  terms = match process.integrator {
    none => @for_lag(process.apparent_lag(), delay, ultimate)
    some(integrator) => @for_tank(integrator, delay, ultimate)
  }

  form.gains(terms.kp / process.gain, terms.ki / process.gain, terms.kd / process.gain, period)
}
