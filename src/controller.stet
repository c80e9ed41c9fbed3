// A sampled PID controller.
import ./actuator { Actuator, is_offset_by }
import ./numbers

// How a controller takes its gains: as Kp, Ki and Kd, or as Kp, Ti and Td.
pub type Form = parallel | standard

// The standard form's Ti and Td.
pub data Times { integral: F64, derivative: F64 } where integral > 0.0 and derivative >= 0.0

// The gains multiply the error, its integral and its derivative. The numbers that the engineer
// enters are rounded before anything is simulated, so that those in the report are the ones tested.
pub type Gains {
  pub readonly kp: F64,
  pub readonly ki: F64,
  pub readonly kd: F64,
  pub readonly times: Times? = none,  // Only the standard form has these.
}
  // The controller that's simulated is the one that the times describe.
  claim if @times is some(times) {
    identical(@ki, @kp / times.integral) and identical(@kd, @kp * times.derivative)
  }

// Gains in parallel form.
pub fn Gains.new(kp: F64, ki: F64, kd: F64) -> Gains {
  Gains { kp: numbers.rounded(kp), ki: numbers.rounded(ki), kd: numbers.rounded(kd) }
}

pub fn Gains.standard(gain: F64, integral_time: F64, derivative_time: F64) -> Gains {
  require gain != 0.0

  kp = numbers.rounded(gain)
  times = Times {
    integral: numbers.rounded(integral_time),
    derivative: numbers.rounded(derivative_time),
  }

  Gains { kp, ki: kp / times.integral, kd: kp * times.derivative, times }
}

// Rounds these gains to ones that can be entered in this form.
pub fn Form.gains(self, kp: F64, ki: F64, kd: F64, period: F64) -> Gains {
  claim result.form() == self

  if self is :parallel { return Gains(kp, ki, kd) }
  if kp != 0.0 { return Gains.standard(kp, kp / ki, kd / kp) }

  // A Kp of 0 would switch off the integral too. So an integral term that stands alone gets a Kp
  // with a thousandth of its own effect in a sample, which is about as much as rounding changes.
  integral_time = numbers.rounded(period / 1000.0)
  Gains.standard(ki * integral_time, integral_time, 0.0)
}

pub fn Gains.form(self) -> Form {
  if @times is none { :parallel } else { :standard }
}

// The lag of the filter on the derivative, which is the customary tenth of the derivative time.
pub fn Gains.filter_time(self) -> F64 {
  if @times is some(times) { return times.derivative / 10.0 }
  if @kd == 0.0 { 0.0 } else { @kd / @kp / 10.0 }
}

pub type Controller {
  pub readonly gains: Gains,
  pub readonly weight: F64,  // The share of the target's change that the proportional term sees.
  pub readonly period: F64,
  smoothing: F64,          // A new sample's share in the derivative's filter.
  pub readonly bias: F64,  // The actuator's position when the controller took over.
  last_measured: F64 = 0.0,
  integral: F64 = 0.0,
  slope: F64 = 0.0,
}

// Takes over a loop that's at rest, without a bump. Targets and measurements count from there.
pub fn Controller.new(gains: Gains, weight: F64, period: F64, position: F64) -> Controller {
  smoothing = period / (gains.filter_time() + period)
  Controller { gains, weight, period, smoothing, bias: position }
}

// Takes one sample, moves the actuator, and returns its offset from where it started. That's free
// of the position's rounding, which would keep a loop hunting forever.
pub fn Controller.act(edit self, edit actuator: Actuator, target: F64, measured: F64) -> F64 {
  proved require identical(@bias, actuator.path[0])
  claim is_offset_by(actuator, result)
  claim identical(actuator.path, old actuator.path + [actuator.position])

  // The derivative is of the measurement, so that a change of target doesn't kick the actuator.
  @slope += @smoothing * ((measured - @last_measured) / @period - @slope)
  @last_measured = measured

  growth = @gains.ki * (target - measured) * @period
  offset = @gains.kp * (@weight * target - measured) + @integral + growth - @gains.kd * @slope
  wanted = @bias + offset
  actuator.move_toward(wanted)

  // To prevent windup, the integral grows only as far as the actuator followed it.
  shortfall = wanted - actuator.position
  @integral += (growth - shortfall).clamp(min(growth, 0.0), max(growth, 0.0))

  if actuator.position == wanted { offset } else { actuator.position - @bias }
}
