// A slow, plain simulation to check the real one against. It integrates the differential equations
// in tiny steps for a fixed time, and shares no code with the program.

pub data Loop {
  gain: F64,
  lags: List<F64>,
  delay: F64,
  integrator: F64? = none,  // It comes last in the chain.
  period: F64,
  kp: F64,
  ki: F64,
  kd: F64,
  weight: F64 = 1.0,
  filter: F64? = none,  // The derivative's lag, if it isn't the usual one.
  low: F64 = 0.0,
  high: F64 = 100.0,
  slew: F64 = F64.infinity(),
  rest: F64 = 50.0,
  band: F64 = 2.0,
  noise: List<F64> = [],  // What's added to each sample, for as long as it lasts.
}

// An error of under this many percentage points, at a peak or at the band's edge, doesn't count.
pub const allowance = 0.001

// The sizes of step that are tested, as shares of the engineer's.
pub const step_shares = [1.0, 0.5, 0.2, 0.1, 0.05, 0.02, 0.01]

// With the band's edge moved out by the allowance, the loop settles no sooner than `earliest`. With
// it moved in, it settles no later than `latest`.
pub data Response {
  overshoot: F64 = 0.0,
  largest_error: F64 = 0.0,
  earliest: F64 = 0.0,
  latest: F64 = 0.0,
  travel: F64 = 0.0,
  errors: List<F64> = [],  // At the end of each period.
  inflow: F64 = 0.0,       // How far the actuator ends from holding a tank steady.
}

// One step of the classic Runge-Kutta method. Each lag's four stages feed the next lag's. Returns
// the area under what comes out of the lags.
fn integrate(lags: [F64], edit levels: [F64], input: F64, rate: F64, tick: F64) -> F64 {
  var feed = [input, input + rate * tick / 2.0, input + rate * tick / 2.0, input + rate * tick]
  for i, lag in lags {
    level = levels[i]
    a = (feed[0] - level) * tick / lag
    b = (feed[1] - level - a / 2.0) * tick / lag
    c = (feed[2] - level - b / 2.0) * tick / lag
    d = (feed[3] - level - c) * tick / lag
    feed = [level, level + a / 2.0, level + b / 2.0, level + c]
    levels[i] += (a + 2.0 * b + 2.0 * c + d) / 6.0
  }

  (feed[0] + 2.0 * feed[1] + 2.0 * feed[2] + feed[3]) * tick / 6.0
}

// The lags' levels, and the output's `error`, are percentages beyond the target. Levels that feed
// an integrator are percentages beyond 0.
data State { levels: List<F64>, error: F64, time: F64 = 0.0, response: Response }

// The input sets off at a sample, goes steadily for `seconds`, and stays where it arrives.
data Trip { from: F64, to: F64, seconds: F64 }

// Drives the process with the part of a trip between two times.
fn Loop.follow(self, edit state: State, trip: Trip, since: F64, until: F64) {
  if trip.seconds > since {
    rate = (trip.to - trip.from) / trip.seconds
    @drive(edit state, trip.from + rate * since, rate, min(trip.seconds, until) - since)
  }

  @drive(edit state, trip.to, 0.0, until - max(trip.seconds, since))
}

fn Loop.drive(self, edit state: State, start: F64, rate: F64, seconds: F64) {
  var left = seconds, input = start
  while left > 0.0 {
    tick = min(left, @longest_tick(state.levels, input, rate))
    before = if @integrator is none { state.levels.last() else input } else { state.error }
    area = integrate(@lags, edit state.levels, input, rate, tick)
    input += rate * tick
    state.error = @integrator.map(time => before + area / time) else state.levels.last() else input
    state.time += tick
    left -= tick

    edit response = state.response
    furthest = max(before.abs(), state.error.abs())
    response.overshoot = max(response.overshoot, state.error)
    response.largest_error = max(response.largest_error, furthest)
    if state.error.abs() > @band + allowance { response.earliest = state.time }
    if furthest > @band - allowance { response.latest = state.time }
  }
}

// A tick is short beside every lag, and so short that the output hardly bends in it.
fn Loop.longest_tick(self, levels: [F64], input: F64, rate: F64) -> F64 {
  // With no lags it never bends, and a tick only has to show closely when it enters the band.
  if @lags.is_empty() and @integrator is none {
    return max((input.abs() - @band) / 2.0, 10.0 * allowance) / rate.abs()
  }

  // A loop that keeps meeting its slew limit can magnify an error many thousands of times.
  ticks_per_lag = if @slew.is_finite() { 250.0 } else { 50.0 }
  var tick = @period, feed = input, feed_slope = rate, bend = 0.0
  for i, lag in @lags {
    slope = (feed - levels[i]) / lag
    bend = (feed_slope - slope) / lag
    (tick, feed, feed_slope) = (min(tick, lag / ticks_per_lag), levels[i], slope)
  }

  if @integrator is some(time) {
    (tick, bend) = (min(tick, @period / 10.0), feed_slope / time)
  }

  min(tick, (allowance / bend.abs()).sqrt())
}

// Starts steady at the output `start`. The errors and the band are percentages of `size`.
pub fn Loop.respond(self, start: F64, target: F64, size: F64, load: F64, seconds: F64) -> Response {
  first_error = 100.0 * (start - target) / size
  (lags_start, lags_target) = if @integrator is none { (start, target) } else { (0.0, 0.0) }
  first_level = 100.0 * (lags_start - lags_target) / size

  // A delay of 0.3 is three whole periods of 0.1, though the floats' quotient is just under that.
  whole = (@delay / @period + 1e-12).floor().to_int() else panic("the delay is small")
  arrival = max(@delay - F64(whole) * @period, 0.0)
  var state = State {
    levels: List.filled(@lags.size, first_level),
    error: first_error,
    response: Response { largest_error: first_error.abs() },
  }

  var trips = List.filled(whole + 1, Trip { from: first_level, to: first_level, seconds: 0.0 })
  var position = @rest + lags_start / @gain
  var last_excess = start - target, integral = position, derivative = 0.0

  for sample in 0..((seconds / @period).ceil().to_int() else panic("the run is short")) {
    // Adding the target would round this, and high gains would turn that into endless wear.
    excess = state.error * size / 100.0 + (@noise.get(sample) else 0.0)
    filter = if @kd == 0.0 { 0.0 } else { @filter else (0.1 * @kd / @kp) }
    derivative = (filter * derivative + @kd * (excess - last_excess)) / (filter + @period)
    last_excess = excess

    direct = @kp * (@weight * (target - start) - (target - start) - excess) - derivative
    grown = integral - @ki * excess * @period
    reachable = (direct + grown).clamp(position - @slew * @period, position + @slew * @period)
    next = reachable.clamp(@low, @high)
    integral = (next - direct).clamp(min(integral, grown), max(integral, grown))
    state.response.travel += (next - position).abs()

    // The load is in both ends of even the first trip, so it arrives all at once.
    ends = [position, next].map(end => 100.0 * (@gain * (end - @rest + load) - lags_target) / size)
    trips.push(Trip { from: ends[0], to: ends[1], seconds: (next - position).abs() / @slew })
    position = next

    @follow(edit state, trips[sample], @period - arrival, @period)
    @follow(edit state, trips[sample + 1], 0.0, @period - arrival)
    state.response.errors.push(state.error)
  }

  if @integrator is not none { state.response.inflow = position - @rest + load }
  state.response
}

pub fn Loop.step_by(self, size: F64, seconds: F64) -> Response {
  @respond(0.0, size, size, 0.0, seconds)
}
