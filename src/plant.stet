// Simulates a process whose input is held for one sample period at a time.
import ./process { Process }
import ./stride { Course, Stride, stride_of, strides_up_to }

// A process that's driven once each period, with what all of its runs share worked out beforehand.
//
// A delay that isn't a whole number of periods makes each input arrive partway through one. So a
// period has a stretch before that moment and a stretch after it, and the delay is never rounded.
// Each has a list of strides, of which the last crosses the whole stretch.
pub type SampledProcess {
  pub readonly process: Process,
  pub readonly period: F64,
  delay_periods: Size,  // Rounded down.
  before_arrival: List<Stride>,
  after_arrival: List<Stride>,

  // Most periods need no closer look, and are crossed in one stride. The arrival is then a step
  // that's added to it, and this is each lag's share of that step.
  whole_period: Stride,
  arrival_shares: List<F64>,
}

// Whether an observer has seen enough of a stride, or needs to see each of its halves.
pub type Look = enough | closer

pub type Plant {
  pub readonly sampled: read SampledProcess,
  in_transit: Deque<F64>,
  levels: List<F64>,  // Each lag's output.
  periods: Size = 0,
  pub readonly output: F64 = 0.0,
  pub readonly time: F64 = 0.0,
}

pub fn SampledProcess.new(process: Process, period: F64) -> SampledProcess {
  claim identical(result.process, process) and identical(result.period, period)

  // Without this, 0.3 / 0.1 would come to just under three periods.
  ratio = process.delay / period
  periods = if ratio.is_near(ratio.round(), 1e-9) { ratio.round() } else { ratio }
  whole =
    periods.floor().to_int(0, 1 << 40) else panic("the delay is a countable number of periods")
  share = periods - periods.floor()

  after_arrival = strides_up_to((1.0 - share) * period, process.lags)
  var arrival_shares = List.filled(process.lags.size, 0.0)
  after_arrival[after_arrival.size - 1].advance(edit arrival_shares, 1.0)

  SampledProcess {
    process,
    period,
    delay_periods: whole,
    before_arrival: if share == 0.0 { [] } else { strides_up_to(share * period, process.lags) },
    after_arrival,
    whole_period: stride_of(period, process.lags),
    arrival_shares,
  }
}

// Starts in a steady state, from which the input and the output are measured.
pub fn Plant.new(sampled: SampledProcess) -> Plant {
  var in_transit = Deque<F64>()
  for _ in 0..=sampled.delay_periods { in_transit.push_back(0.0) }

  Plant { sampled, in_transit, levels: List.filled(sampled.process.lags.size, 0.0) }
}

// Takes the last of `strides`, or two of the one before it if `observe` asks for a closer look.
simd fn Plant.cross(edit self, strides: [Stride], input: F64, observe: fn(F64, Course) -> Look) {
  stride = strides.last() else return
  course = stride.course(@levels, input)
  if observe(@time + stride.seconds, course) is :closer and strides.size > 1 {
    for _ in 0..2 { @cross(strides[..strides.size - 1], input, observe) }
    return
  }

  stride.advance(edit @levels, input)
  @output = course.end
  @time += stride.seconds
}

// Holds `input` for one period. Before each stride, `observe` gets the time at which it will end,
// and the output's course until then.
pub inline fn Plant.advance(edit self, input: F64, observe: fn(F64, Course) -> Look) {
  sampled = @sampled
  @in_transit.push_back(sampled.process.gain * input)
  leaving = @in_transit.pop_front() else panic("an input was just added")
  arriving = @in_transit[0]

  // The clock counts periods, so that its rounding doesn't depend on which strides were halved.
  @periods += 1
  end_time = F64(@periods) * sampled.period

  step = arriving - leaving
  output_share = sampled.arrival_shares.last() else 1.0
  course = sampled.whole_period.course(@levels, leaving).with_move(output_share * step)
  if observe(end_time, course) is :closer {
    @cross(sampled.before_arrival, leaving, observe)
    @cross(sampled.after_arrival, arriving, observe)
  } else {
    sampled.whole_period.advance(edit @levels, leaving)
    for at, share in sampled.arrival_shares { @levels[at] += share * step }
    @output = course.end
  }

  @time = end_time
}
