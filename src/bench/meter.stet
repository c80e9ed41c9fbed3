// Takes a run's figures.
part of bench

// Peaks and the band's edge are found to within this many percentage points.
const resolution = 1e-4

// Percentages are printed rounded up, and a limit may be 0. So a rounding error mustn't leave one
// just above its true value.
fn without_dust(percentage: F64) -> F64 { max(percentage - 1e-5, 0.0) }

// Noise adds wear for as long as it lasts, so only this much of it counts.
const noise_wear_response_times = 5.0

// An output that a run looked at, measured from where it was when the run began.
pub data Reading { time: F64, output: F64 }

// How far a reading is beyond the run's target, as a percentage of the change.
pub spec fn Bench.error_of(self, reading: Reading, process: Process, scenario: Scenario) -> F64 {
  setup = @setup(process, scenario)
  (reading.output - (setup.target - setup.output)) * (100.0 / setup.size)
}

// Watches the wear and the error, which is a percentage that's positive beyond the target.
type Meter {
  band: F64,
  target: F64,
  percent: F64,  // The error for each unit of output.
  effect_gain: F64,
  seeks_peaks: Bool,
  wear_until: F64,  // Moves that begin at this time or later aren't counted.
  wear: F64 = 0.0,
  effect_error: F64 = 0.0,  // That of the actuator's latest position.
  total_unrest: F64 = 0.0,  // The size of that error, added up over time.
  peak: F64 = 0.0,
  largest: F64,
  entered_band: F64 = 0.0,
  last_unrest: F64 = 0.0,  // When the output or the effect was last too far off to be at rest.
  seen: ProofOnly<List<Reading>> = proof_only([]),
}
  // Its figures cover every reading that it has been shown.
  claim @peak >= 0.0 and @entered_band >= 0.0 and @last_unrest >= 0.0
  claim every reading in @seen {
    error = (reading.output - @target) * @percent
    not (error > @peak)
      and (if reading.time > @entered_band { error.abs() <= @band })
      and (if reading.time > @last_unrest { error.abs() <= at_rest_error })
  }

// A position's effect is where it would take the output, which for a tank is in a rest time. This
// is the effect of each unit of input.
fn Bench.effect_gain(self, process: Process) -> F64 {
  process.gain * (process.integrator.map(seconds => @rest_time(process) / seconds) else 1.0)
}

fn Bench.meter_for(self, closed: ClosedLoop, scenario: Scenario, cutoff: Cutoff) -> Meter {
  Meter {
    band: @band,
    target: closed.target,
    percent: closed.percent,
    effect_gain: @effect_gain(closed.plant.sampled.process),
    seeks_peaks: scenario.is_target_change or cutoff.depth is :whole,
    wear_until: if scenario is :noise {
      noise_wear_response_times * @response_time()
    } else {
      F64.infinity()
    },
    largest: (closed.target * closed.percent).abs(),
  }
}

// Notes where a stride ends, and asks for a closer look if a figure could depend on the way there.
inline fn Meter.observe(edit self, end_time: F64, output: Course) -> Look {
  claim identical(@seen, old @seen + [Reading { time: end_time, output: output.end }])

  @seen = proof_only(@seen + [Reading { time: end_time, output: output.end }])
  error = Course {
    start: (output.start - @target) * @percent,
    end: (output.end - @target) * @percent,
    distance: output.distance * @percent.abs(),
  }

  // A closer look goes back in time, which mustn't undo what's been seen.
  ends_in_band = error.end.abs() <= @band
  if not ends_in_band and end_time > @entered_band { @entered_band = end_time }
  if not (error.end.abs() <= at_rest_error) and end_time > @last_unrest { @last_unrest = end_time }
  if error.end > @peak { @peak = error.end }
  if error.end.abs() > @largest { @largest = error.end.abs() }

  // A huge error's rounding is coarser than the resolution, and no closer look would get past it.
  slack = resolution + 1e-12 * @largest
  may_hide_peak = error.ceiling() > @peak + slack or error.extent() > @largest + slack
  may_enter_band = ends_in_band and error.extent() > @band and error.distance > slack
  if (@seeks_peaks and may_hide_peak) or may_enter_band { :closer } else { :enough }
}

// Notes what the actuator did in the period that began at `start_time`, and has just ended.
inline fn Meter.observe_move(
  edit self,
  start_time: F64,
  closed: ClosedLoop,
  input: F64,
  is_tank: Bool,
) {
  if start_time < @wear_until { @wear = closed.actuator.travel }

  effect = if is_tank { closed.plant.output + @effect_gain * input } else { @effect_gain * input }
  @effect_error = (effect - @target) * @percent
  @total_unrest += @effect_error.abs() * closed.actuator.period
  if not (@effect_error.abs() <= at_rest_error) and closed.plant.time > @last_unrest {
    @last_unrest = closed.plant.time
  }
}
