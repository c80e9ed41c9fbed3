// A sampled PID controller.
import ./actuator { Actuator, is_offset_by }
import ./numbers

// The gains in parallel form, which multiply the error, its integral and its derivative. They're
// rounded before anything is simulated, so that the gains in the report are the ones tested.
pub type Gains { pub readonly kp: F64, pub readonly ki: F64, pub readonly kd: F64 }

pub fn Gains.new(kp: F64, ki: F64, kd: F64) -> Gains {
  Gains { kp: numbers.rounded(kp), ki: numbers.rounded(ki), kd: numbers.rounded(kd) }
}

// The lag of the filter on the derivative, which is the customary tenth of the derivative time.
pub fn Gains.filter_time(self) -> F64 {
  if @kd == 0.0 { 0.0 } else { @kd / @kp / 10.0 }
}

pub type Controller {
  pub readonly gains: Gains,
  pub readonly weight: F64,  // The share of the target's change that the proportional term sees.
  pub readonly period: F64,
  smoothing: F64,          // A new sample's share in the derivative's filter.
  pub readonly bias: F64,  // The actuator's position when the controller took over.
  last_measured: F64 = 0.0,
  integral: F64 = 0.0,
  slope: F64 = 0.0,
}

// Takes over a loop that's at rest, without a bump. Targets and measurements count from there.
pub fn Controller.new(gains: Gains, weight: F64, period: F64, position: F64) -> Controller {
  smoothing = period / (gains.filter_time() + period)
  Controller { gains, weight, period, smoothing, bias: position }
}

// Takes one sample, moves the actuator, and returns its offset from where it started. That's free
// of the position's rounding, which would keep a loop hunting forever.
pub fn Controller.act(edit self, edit actuator: Actuator, target: F64, measured: F64) -> F64 {
  proved require identical(@bias, actuator.path[0])
  claim is_offset_by(actuator, result)
  claim identical(actuator.path, old actuator.path + [actuator.position])

  // The derivative is of the measurement, so that a change of target doesn't kick the actuator.
  @slope += @smoothing * ((measured - @last_measured) / @period - @slope)
  @last_measured = measured

  growth = @gains.ki * (target - measured) * @period
  offset = @gains.kp * (@weight * target - measured) + @integral + growth - @gains.kd * @slope
  wanted = @bias + offset
  actuator.move_toward(wanted)

  // To prevent windup, the integral grows only as far as the actuator followed it.
  shortfall = wanted - actuator.position
  @integral += (growth - shortfall).clamp(min(growth, 0.0), max(growth, 0.0))

  if actuator.position == wanted { offset } else { actuator.position - @bias }
}
