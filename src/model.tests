// A slow, plain simulation to check the real one against. It integrates the differential equations
// in tiny steps for a fixed time, and shares no code with the program.

pub data Loop {
  gain: F64,
  lags: List<F64>,
  delay: F64,
  period: F64,
  kp: F64,
  ki: F64,
  kd: F64,
  low: F64 = 0.0,
  high: F64 = 100.0,
  slew: F64 = 1e9,
  rest: F64 = 50.0,
}

pub data Response { overshoot: F64, settling: F64, travel: F64 }

pub const ticks_per_period = 100

fn slopes(lags: [F64], levels: [F64], input: F64) -> List<F64> {
  List.filled_by(
    lags.size,
    i => ((if i == 0 { input } else { levels[i - 1] }) - levels[i]) / lags[i],
  )
}

// One step of the midpoint method.
fn integrate(lags: [F64], edit levels: [F64], input: F64, tick: F64) {
  first = slopes(lags, levels, input)
  halfway = List.filled_by(lags.size, i => levels[i] + first[i] * tick / 2.0)
  for i, slope in slopes(lags, halfway, input) { levels[i] += slope * tick }
}

// Starts steady at the output `start`. The overshoot and the band of 2% are shares of `size`.
pub fn Loop.respond(self, start: F64, target: F64, size: F64, load: F64, seconds: F64) -> Response {
  tick = @period / F64(ticks_per_period)
  delay_ticks = (@delay / tick).round().to_int() else panic("the delay is small")
  var position = @rest + start / @gain
  var inputs = List.filled(delay_ticks, start), levels = List.filled(@lags.size, start)
  var output = start, last_output = start, integral = position, derivative = 0.0
  var response = Response { overshoot: 0.0, settling: 0.0, travel: 0.0 }

  for now in 0..((seconds / tick).to_int() else panic("the run is short")) {
    if now % ticks_per_period == 0 {
      filter = if @kd == 0.0 { 0.0 } else { 0.1 * @kd / @kp }
      derivative = (filter * derivative + @kd * (output - last_output)) / (filter + @period)
      last_output = output

      direct = @kp * (target - output) - derivative
      grown = integral + @ki * (target - output) * @period
      reachable = (direct + grown).clamp(position - @slew * @period, position + @slew * @period)
      next = reachable.clamp(@low, @high)
      integral = (next - direct).clamp(min(integral, grown), max(integral, grown))
      response.travel += (next - position).abs()
      position = next
    }

    inputs.push(@gain * (position - @rest + load))
    integrate(@lags, edit levels, inputs[now], tick)
    output = levels.last() else inputs[now]

    error = 100.0 * (output - target) / size
    response.overshoot = max(response.overshoot, error)
    if error.abs() > 2.0 { response.settling = F64(now + 1) * tick }
  }

  response
}
