// Simulates a process whose input is held for one sample period at a time.
import ./process { Process }

// A lag's exact response to an input that moves in a straight line for one stride. It closes the
// share `catch_up` of its gap to the input, and follows the share `follow` of the input's move.
type Weights { catch_up: F64, follow: F64 }

// A part of the sample period in which the delayed input is constant, cut into equal strides.
type Stretch { strides: Size, stride_time: F64, weights: List<Weights> }

// A process that's driven once each period, with what all of its runs share worked out beforehand.
//
// A delay that isn't a whole number of periods makes each input arrive partway through one. So a
// period has a stretch before that moment and a stretch after it, and the delay is never rounded.
pub type SampledProcess {
  pub readonly process: Process,
  pub readonly period: F64,
  delay_periods: Size,  // Rounded down.
  before_arrival: Stretch,
  after_arrival: Stretch,
}

pub type Plant {
  sampled: read SampledProcess,
  in_transit: Deque<F64>,
  levels: List<F64>,  // Each lag's output.
  pub readonly output: F64,
  pub readonly time: F64 = 0.0,
}

// A stride is short beside the apparent delay, so that a peak between two samples isn't missed. If
// one lag feeds another, it's also short beside the first, so that the input is nearly straight. A
// twentieth of the period is always short enough.
fn longest_stride(process: Process, period: F64) -> F64 {
  for_peaks = (process.apparent_delay() + period / 2.0) / 10.0
  if process.lags.size < 2 { return for_peaks }
  min(for_peaks, max(process.lags[0] / 10.0, period / 20.0))
}

fn Weights.new(lag: F64, stride_time: F64) -> Weights {
  ratio = stride_time / lag
  catch_up = -(-ratio).expm1()
  Weights { catch_up, follow: 1.0 - catch_up / ratio }
}

fn Stretch.new(process: Process, period: F64, share: F64) -> Stretch {
  if share == 0.0 { return Stretch { strides: 0, stride_time: 0.0, weights: [] } }

  strides = (share * period / longest_stride(process, period)).ceil().to_int(1, 1000)
    else panic("a stride is at least a twentieth of the period")
  stride_time = share * period / F64(strides)
  Stretch { strides, stride_time, weights: process.lags.map(lag => Weights(lag, stride_time)) }
}

pub fn SampledProcess.new(process: Process, period: F64) -> SampledProcess {
  // Without this, 0.3 / 0.1 would come to just under three periods.
  ratio = process.delay / period
  periods = if ratio.is_near(ratio.round(), 1e-9) { ratio.round() } else { ratio }
  whole =
    periods.floor().to_int(0, 1 << 40) else panic("the delay is a countable number of periods")
  share = periods - periods.floor()

  SampledProcess {
    process,
    period,
    delay_periods: whole,
    before_arrival: Stretch(process, period, share),
    after_arrival: Stretch(process, period, 1.0 - share),
  }
}

// Starts in the steady state that `input` leads to.
pub fn Plant.new(sampled: SampledProcess, input: F64) -> Plant {
  output = sampled.process.gain * input
  var in_transit = Deque<F64>()
  for _ in 0..=sampled.delay_periods { in_transit.push_back(output) }

  Plant { sampled, in_transit, levels: List.filled(sampled.process.lags.size, output), output }
}

// Moves the lags on by one stride, and returns the last one's output. The first lag's input is
// constant, so it's exact. It's also the longest, so the inputs of the others are nearly straight.
fn take_stride(edit levels: [F64], weights: [Weights], input: F64) -> F64 {
  var start = input, end = input
  for at, weight in weights {
    level = levels[at]
    end = level + weight.catch_up * (start - level) + weight.follow * (end - start)
    start = level
    levels[at] = end
  }

  end
}

// Holds `input` for one period, and passes the time and the output to `observe` after each stride.
pub fn Plant.advance(edit self, input: F64, observe: fn(F64, F64)) {
  @in_transit.push_back(@sampled.process.gain * input)
  leaving = @in_transit.pop_front() else panic("an input was just added")
  arriving = @in_transit[0]

  for _ in 0..@sampled.before_arrival.strides {
    @output = take_stride(edit @levels, @sampled.before_arrival.weights, leaving)
    @time += @sampled.before_arrival.stride_time
    observe(@time, @output)
  }

  for _ in 0..@sampled.after_arrival.strides {
    @output = take_stride(edit @levels, @sampled.after_arrival.weights, arriving)
    @time += @sampled.after_arrival.stride_time
    observe(@time, @output)
  }
}
