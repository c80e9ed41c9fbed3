// Simulates a run from its start to its outcome.
part of bench

// Errors and overshoot are percentages of the change of target.
pub data Outcome {
  is_noisy: Bool = false,
  overshoot: F64,
  settling: F64?,  // When the output entered the band for good. It's none if it didn't settle.
  // When it entered the band, if it was left there while it was still creeping to rest.
  creeps_from: F64? = none,
  largest_error: F64,
  // The mean error of the actuator's effect, which tells a bad failure from a near one.
  unrest: F64,
  actuator: Actuator,
  wear: F64,      // How far the actuator traveled. Of a noisy run, only the first part counts.
  periods: Size,  // How many samples it lasted.
  seen: ProofOnly<List<Reading>> = proof_only([]),
  end_time: ProofOnly<F64> = proof_only(0.0),
}

// Rounding can't make an earlier moment seem more recent than a later one.
proof fn is_longer_ago(now: F64, earlier: F64, later: F64) {
  claim if earlier <= later { not (now - earlier < now - later) }
}

proof fn dust_keeps_order(error: F64, peak: F64) {
  require peak >= 0.0, not (error > peak)
  claim not (error - 1e-5 > without_dust(peak))
}

// Simulates one scenario on a process that may differ from the one that was described.
pub simd fn Bench.run(
  self,
  sampled: SampledProcess,
  scenario: Scenario,
  gains: Gains,
  cutoff: Cutoff = Cutoff {},
) -> Outcome {
  require sampled.period == @period and sampled.slew == @limits.slew

  // So all that's claimed of a simulation holds of a run.
  claim identical(
    result,
    @simulate(
      sampled,
      scenario,
      gains,
      cutoff,
      sampled.slew.is_finite(),
      sampled.process.is_tank(),
    ),
  )

  // Each call is compiled separately, with its constants all the way down. So an actuator that
  // jumps doesn't pay for one that travels, and no other process pays for a tank.
  match (sampled.slew.is_finite(), sampled.process.is_tank()) {
    (false, false) => @simulate(sampled, scenario, gains, cutoff, has_slew: false, is_tank: false)
    (false, true) => @simulate(sampled, scenario, gains, cutoff, has_slew: false, is_tank: true)
    (true, false) => @simulate(sampled, scenario, gains, cutoff, has_slew: true, is_tank: false)
    (true, true) => @simulate(sampled, scenario, gains, cutoff, has_slew: true, is_tank: true)
  }
}

inline fn Bench.simulate(
  self,
  sampled: SampledProcess,
  scenario: Scenario,
  gains: Gains,
  cutoff: Cutoff,
  has_slew: Bool,
  is_tank: Bool,
) -> Outcome {
  require sampled.period == @period and sampled.slew == @limits.slew
  proved require has_slew == sampled.slew.is_finite() and is_tank == sampled.process.is_tank()

  // No output that it saw went further past the target than the overshoot, but for dust.
  claim if scenario.is_target_change {
    every reading in result.seen {
      not (@error_of(reading, sampled.process, scenario) - 1e-5 > result.overshoot)
    }
  }

  // Every output that it saw after the settling time was in the band.
  claim if result.settling is some(settled) {
    every reading in result.seen {
      if reading.time > settled { @error_of(reading, sampled.process, scenario).abs() <= @band }
    }
  }

  // To settle, a noisy run can never leave the band. Any other has to end at rest for a rest time.
  claim if result.settling is some(settled) and scenario is :noise { settled == 0.0 }
  claim if result.settling is not none and scenario is not :noise {
    every reading in result.seen {
      if result.end_time - reading.time
          < sampled.process.transit_time()
            + fill_time(sampled.process, @limits, @rest, @step)
            + @period {
        @error_of(reading, sampled.process, scenario).abs() <= 0.01
      }
    }
  }

  // Unless it's cut off, a noisy run goes on for 50 response times.
  claim if scenario is :noise and identical(cutoff, Cutoff {}) {
    not (result.end_time < 50.0 * @response_time())
  }

  // A tank never settles after a load that its actuator can't more than cancel, however small.
  claim if sampled.process.is_tank() and scenario is :disturbance and result.settling is not none {
    not (@rest - @disturbance <= @limits.low) and not (@rest - @disturbance >= @limits.high)
  }

  // Only a run that had noise can have its failure blamed on that.
  claim result.is_noisy == (scenario is :noise)

  // It saw an output for each period, at least.
  claim result.seen.size >= result.actuator.path.size - 1

  // The actuator stayed within the bench's limits from the start of the run to its end.
  claim @limits.low <= result.actuator.lowest and result.actuator.highest <= @limits.high
  claim keeps_to(result.actuator.path, @limits, @period)

  // It made one move for each period that the process went through.
  claim result.actuator.path.size == 1 + Plant.advance.calls.size

  // The given process is driven by where the actuator has just got to, and by nothing else but the
  // disturbance. It's told the actuator's slew rate, and that only the disturbance comes all at
  // once.
  claim before Plant.advance(driven, drive) {
    load = if scenario is :disturbance { @disturbance } else { 0.0 }
    identical(driven.sampled, sampled)
      and driven.sampled.slew == @limits.slew
      and identical(driven.load, load)
      and last Controller.act(_, moved) returned offset
      and is_offset_by(moved, offset)
      and keeps_to(moved.path, @limits, @period)
      and identical(drive, offset + load)
  }

  // Every move is made by a controller that has the given gains. It has the bench's weight in a
  // target change, and meets a disturbance or noise with none.
  claim before Controller.act(acting) {
    identical(acting.gains, gains)
      and identical(acting.period, @period)
      and identical(acting.weight, if scenario is :disturbance | :noise { 1.0 } else { @weight })
  }

  var closed = @loop_for(sampled, scenario, gains), noise = @noise_in(scenario)
  var meter = @meter_for(closed, scenario, cutoff)
  var referee = @referee_for(sampled.process, scenario, gains, cutoff)
  var ending: Ending? = none
  spec first = referee
  spec load = closed.plant.load
  spec target = closed.target
  spec percent = closed.percent
  while ending is none {
    // The loop's parts keep their settings, and each period adds one move and at least one reading.
    invariant identical(closed.actuator.limits, @limits)
      and identical(closed.actuator.period, @period)
    invariant closed.actuator.path.size == 1 + Plant.advance.calls.size
    invariant identical(closed.controller.gains, gains)
      and identical(closed.controller.period, @period)
    invariant identical(closed.controller.weight, @weight_in(scenario))
    invariant identical(closed.plant.sampled, sampled) and identical(closed.plant.load, load)
    invariant identical((meter.band, meter.target, meter.percent), (@band, target, percent))
    invariant meter.seen.size >= closed.actuator.path.size - 1

    // The referee keeps its settings too, and any ending that it gives is true of the run.
    invariant identical(
      (referee.is_noisy, referee.can_rest, referee.rest_time, referee.cutoff),
      (first.is_noisy, first.can_rest, first.rest_time, first.cutoff),
    )
    invariant if referee.is_noisy { identical(referee.deadline.time, first.deadline.time) }
    invariant if ending == :at_rest {
      referee.can_rest and closed.plant.time - meter.last_unrest >= referee.rest_time
    }

    invariant if ending is not none and referee.is_noisy and identical(cutoff, Cutoff {}) {
      not (closed.plant.time < referee.deadline.time)
    }

    start_time = closed.plant.time

    // Once a run repeats itself, a closer look would show nothing new.
    swings_forever = has_slew and referee.swings.are_endless
    input = closed.advance(noise.next(), has_slew, is_tank, (time, output) => {
      look = meter.observe(time, output)
      if has_slew and swings_forever { :enough } else { look }
    })

    meter.observe_move(start_time, closed, input, is_tank)
    ending = referee.review(closed, meter, input, has_slew, is_tank)
  }

  // However slowly the integral creeps, it takes the actuator the rest of the way.
  if ending == :at_rest or ending == :creeping {
    closed.actuator.count_creep(referee.arrival.needed)
  }

  // The meter's claims still hold once the dust is taken off, and times are counted from the end.
  prove every reading in meter.seen {
    not ((reading.output - target) * percent - 1e-5 > without_dust(meter.peak))
  } by {
    dust_keeps_order((reading.output - target) * percent, meter.peak)
  }

  prove every reading in meter.seen {
    if ending == :at_rest and closed.plant.time - reading.time < referee.rest_time {
      reading.time > meter.last_unrest
    }
  } by {
    is_longer_ago(closed.plant.time, reading.time, meter.last_unrest)
  }

  // A noisy loop is never at rest. It starts settled, and has to stay in the band.
  is_noisy = scenario is :noise
  is_settled = if is_noisy { meter.entered_band == 0.0 } else { ending == :at_rest }
  Outcome {
    is_noisy,
    overshoot: if scenario.is_target_change { without_dust(meter.peak) } else { 0.0 },
    settling: if is_settled { meter.entered_band } else { none },
    creeps_from: if ending == :creeping { meter.entered_band } else { none },
    largest_error: without_dust(meter.largest),
    unrest: meter.total_unrest / closed.plant.time,
    wear: if is_noisy { meter.wear } else { closed.actuator.travel },
    actuator: closed.actuator,
    periods: closed.plant.periods,
    seen: meter.seen,
    end_time: proof_only(closed.plant.time),
  }
}
