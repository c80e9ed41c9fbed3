// Simulates a process whose input is sent somewhere new once each sample period. It travels there
// at the actuator's slew rate, or jumps if that's infinite.
import ./process { Process }
import ./ramp { Ramp, RampResponse, add_ramp, ramp_responses }
import ./stride { Course, Stride, strides_up_to }

// A process that's driven once each period, with what all of its runs share worked out beforehand.
//
// A delay that isn't a whole number of periods makes each input arrive partway through one. So a
// period has a stretch before that moment and a stretch after it, and the delay is never rounded.
pub type SampledProcess {
  pub readonly process: Process,
  pub readonly period: F64,
  pub readonly slew: F64,
  delay_periods: Size,  // Rounded down.
  before_arrival: Stretch?,
  after_arrival: Stretch,

  // Most periods need no closer look, and are crossed in one stride. Ramps are then added to it,
  // and so is a jump at the arrival, by each level's share of that.
  whole_period: Stride,
  whole_period_ramps: List<RampResponse>,
  arrival_shares: List<F64>,
}

// The last stride crosses the whole stretch. Each has a response to ramps, unless the input only
// jumps.
type Stretch { seconds: F64, strides: List<Stride>, ramps: List<RampResponse> }

fn Stretch.new(seconds: F64, process: Process, slew: F64) -> Stretch {
  strides = strides_up_to(seconds, process.lags, process.integrator)
  ramps = if slew.is_finite() { ramp_responses(strides, process.level_count()) } else { [] }
  Stretch { seconds, strides, ramps }
}

fn Stretch.longest(self) -> Size { @strides.size - 1 }

// Whether an observer has seen enough of a stride, or needs to see each of its halves.
pub type Look = enough | closer

pub type Plant {
  pub readonly sampled: read SampledProcess,
  pub readonly load: F64,
  in_transit: Deque<F64>,
  unfinished: Ramp = Ramp { end: 0.0 },  // What's left of the latest ramp to arrive.
  levels: List<F64>,  // Any integrator's output, and then each lag's.
  moves: List<F64>,  // What ramps add to the levels, in the stride that's being looked at.
  pub readonly periods: Size = 0,
  pub readonly output: F64 = 0.0,
  pub readonly time: F64 = 0.0,
}

pub fn SampledProcess.new(process: Process, period: F64, slew: F64) -> SampledProcess {
  claim identical(result.process, process) and identical(result.period, period)
  claim identical(result.slew, slew)

  // Without this, 0.3 / 0.1 would come to just under three periods.
  ratio = process.delay / period
  periods = if ratio.is_near(ratio.round(), 1e-9) { ratio.round() } else { ratio }
  whole =
    periods.floor().to_int(0, 1 << 40) else panic("the delay is a countable number of periods")
  share = periods - periods.floor()

  whole_period = Stretch(period, process, slew)
  after_arrival = Stretch((1.0 - share) * period, process, slew)
  var arrival_shares = List.filled(process.level_count(), 0.0)
  after_arrival.strides[after_arrival.longest()].advance(edit arrival_shares, 1.0)

  SampledProcess {
    process,
    period,
    slew,
    delay_periods: whole,
    before_arrival: if share == 0.0 { none } else { Stretch(share * period, process, slew) },
    after_arrival,
    whole_period: whole_period.strides[whole_period.longest()],
    whole_period_ramps: whole_period.ramps,
    arrival_shares,
  }
}

// Nothing that's worked out beforehand depends on the gain.
pub fn SampledProcess.with_gain(self, gain: F64) -> SampledProcess {
  process = Process(gain, @process.lags, @process.delay, @process.integrator)
  SampledProcess { ..self, process }
}

// Starts in a steady state, from which the input and the output are measured. `load` is the part of
// every input that isn't the actuator's doing, and so arrives all at once.
pub fn Plant.new(sampled: SampledProcess, load: F64) -> Plant {
  var in_transit = Deque<F64>()
  for _ in 0..=sampled.delay_periods { in_transit.push_back(0.0) }

  zeros = List.filled(sampled.process.level_count(), 0.0)
  Plant { sampled, load, in_transit, levels: zeros, moves: zeros }
}

// All that a plant's outputs depend on from some moment on, apart from its inputs.
pub type PlantState { levels: List<F64>, unfinished: Ramp, in_transit: Deque<F64>, output: F64 }

pub fn Plant.state(self) -> PlantState {
  PlantState { levels: @levels, unfinished: @unfinished, in_transit: @in_transit, output: @output }
}

// Unlike comparing with `@state()`, this copies nothing.
pub fn Plant.is_in(self, state: PlantState) -> Bool {
  @levels == state.levels
    and @unfinished == state.unfinished
    and @in_transit == state.in_transit
    and @output == state.output
}

inline fn Plant.clear_moves(edit self) {
  for edit move in @moves { move = 0.0 }
}

inline fn Plant.make_moves(edit self) {
  for at, move in @moves { @levels[at] += move }
}

// Takes one of a stretch's strides, or two of the one before it if `observe` asks for a closer
// look.
simd fn Plant.cross(
  edit self,
  stretch: Stretch,
  at: Size,
  input: Ramp,
  observe: fn(F64, Course) -> Look,
) {
  stride = stretch.strides[at]
  is_ramping = input.seconds > 0.0
  var course = stride.course(@levels, input.start())
  if is_ramping {
    @clear_moves()
    course = course.with_move(add_ramp(stretch.ramps[..=at], input, edit @moves))
  }

  if observe(@time + stride.seconds, course) is :closer and at > 0 {
    @cross(stretch, at - 1, input, observe)
    @cross(stretch, at - 1, input.after(stride.seconds / 2.0), observe)
    return
  }

  stride.advance(edit @levels, input.start())
  if is_ramping { @make_moves() }
  @output = course.end
  @time += stride.seconds
}

// Goes through a period whose input is `leaving` until the arrival, and `arriving` from then on.
inline fn Plant.cross_period(
  edit self,
  leaving: Ramp,
  arriving: Ramp,
  is_tank: Bool,
  observe: fn(F64, Course) -> Look,
) {
  sampled = @sampled

  // The clock counts periods, so that its rounding doesn't depend on which strides were halved.
  @periods += 1
  end_time = F64(@periods) * sampled.period

  jump = arriving.start() - leaving.end
  output_share = sampled.arrival_shares.last() else 1.0
  is_ramping = leaving.seconds > 0.0 or arriving.seconds > 0.0
  stride = sampled.whole_period
  var course = if is_tank {
    stride.course(@levels, leaving.start())
  } else {
    stride.course_of_lags(@levels, leaving.start())
  }

  course = course.with_move(output_share * jump)
  if is_ramping {
    @clear_moves()
    course = course.with_move(add_ramp(sampled.whole_period_ramps, leaving, edit @moves))
    course = course.with_move(add_ramp(sampled.after_arrival.ramps, arriving, edit @moves))
  }

  if observe(end_time, course) is :closer {
    if sampled.before_arrival is some(before) { @cross(before, before.longest(), leaving, observe) }
    @cross(sampled.after_arrival, sampled.after_arrival.longest(), arriving, observe)
  } else {
    if is_tank {
      stride.advance(edit @levels, leaving.start())
    } else {
      stride.advance_lags(edit @levels, leaving.start())
    }

    for at, share in sampled.arrival_shares { @levels[at] += share * jump }
    if is_ramping { @make_moves() }
    @output = course.end
  }

  @time = end_time
}

// Sends the input to a value that it can reach in a period, and goes through that period. Before
// each stride, `observe` gets the time at which it will end, and the output's course until then.
pub inline fn Plant.advance(
  edit self,
  input: F64,
  has_slew: Bool,
  is_tank: Bool,
  observe: fn(F64, Course) -> Look,
) {
  proved require has_slew == @sampled.slew.is_finite() and is_tank == @sampled.process.is_tank()

  sampled = @sampled
  gain = sampled.process.gain
  @in_transit.push_back(gain * input)
  leaving = @in_transit.pop_front() else panic("an input was just added")
  arriving = @in_transit[0]

  if has_slew {
    start = if @periods == sampled.delay_periods { gain * @load } else { leaving }
    ramp = Ramp(start, arriving, gain.abs() * sampled.slew)
    earlier = replace(edit @unfinished, ramp.after(sampled.after_arrival.seconds))
    @cross_period(earlier, ramp, is_tank, observe)
  } else {
    @cross_period(Ramp { end: leaving }, Ramp { end: arriving }, is_tank, observe)
  }
}
