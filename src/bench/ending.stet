// Decides when a run ends, and why. `Referee.review` is asked after each period. The types below it
// each watch for one thing on its behalf.
part of bench

// How much of a run is simulated. Only the search takes less than the whole, since that can leave
// the overshoot, the wear and the largest error a little low.
pub type Depth =
  | whole  // It goes on until its figures are final.
  | rough  // It ends as soon as its verdict is plain.
  | brief  // It's rough, and any noise ends once its wear has been counted.

// Ways to end a run early. One that passes `overshoot`, `settling` or `wear` is abandoned.
pub data Cutoff {
  overshoot: F64 = F64.infinity(),
  settling: F64 = F64.infinity(),
  wear: F64 = F64.infinity(),
  depth: Depth = :whole,
}

inline fn Cutoff.is_passed_by(self, meter: Meter) -> Bool {
  meter.entered_band > @settling or meter.wear > @wear or without_dust(meter.peak) > @overshoot
}

// Why a run ended. A noisy one is never at rest, and is judged by the band however it ends.
type Ending =
  | at_rest        // It has settled.
  | creeping       // It's a tank's rough run, which is in the band and on its way to rest.
  | abandoned      // It passed a limit of its cutoff before it came to rest.
  | heard_enough   // It's a rough noisy run, which doesn't need the rest of its noise.
  | drifting_away  // It's a tank's, which seemed to be at rest but is moving steadily off.
  | out_of_time    // It reached its deadline, or the end of its noise.

// How long runs last, in response times.
const deadline_response_times = 200.0
const noise_response_times = 50.0

// A loop that's at rest can still add to its overshoot and its wear. So its run goes on until the
// actuator stays this near to where it's needed, and swings no further than this in all, as a share
// of the whole move that was needed.
const final_share = 1e-8

// That takes a rest time and this many more periods, since a few samples can miss a faint swing.
const final_periods = 20.0

type Referee {
  is_noisy: Bool,
  cutoff: Cutoff,
  can_rest: Bool,
  rest_time: F64,
  deadline: Deadline,
  swings: Swings,
  creep: Creep,      // Only a rough run uses this,
  arrival: Arrival,  // and only a whole run this.
}

fn Bench.referee_for(
  self,
  process: Process,
  scenario: Scenario,
  gains: Gains,
  cutoff: Cutoff,
) -> Referee {
  is_noisy = scenario is :noise
  span = (if is_noisy { noise_response_times } else { deadline_response_times }) * @response_time()
  Referee {
    is_noisy,
    // Only a target change has an overshoot.
    cutoff: if scenario.is_target_change {
      cutoff
    } else {
      Cutoff { ..cutoff, overshoot: F64.infinity() }
    },
    can_rest: not is_noisy and not (process.is_tank() and @is_out_of_reach(process, scenario)),
    rest_time: @rest_time(process),
    deadline: Deadline { span, time: span },
    swings: Swings { watched_from: 4.0 * @response_time() },
    creep: Creep { earliest: min(@creep_time(process, gains), span) },
    arrival: @arrival_for(process, scenario),
  }
}

// Says why the run ends with this period, or returns none if it goes on.
inline fn Referee.review(
  edit self,
  closed: ClosedLoop,
  meter: Meter,
  input: F64,
  has_slew: Bool,
  is_tank: Bool,
) -> Ending? {
  is_at_rest = @can_rest
    and closed.plant.time - meter.last_unrest >= @rest_time
    and not (has_slew and @swings.are_endless)
  if has_slew and not @is_noisy { @swings.watch(closed, meter.last_unrest) }

  if @cutoff.is_passed_by(meter) {
    if is_at_rest { :at_rest } else { :abandoned }
  } else if @cutoff.depth is :whole {
    @review_whole(closed, meter, input, is_at_rest, is_tank)
  } else {
    @review_rough(closed, meter, is_at_rest, is_tank)
  }
}

// A rough run ends as soon as its verdict is plain, and its deadline is never extended.
inline fn Referee.review_rough(
  edit self,
  closed: ClosedLoop,
  meter: Meter,
  is_at_rest: Bool,
  is_tank: Bool,
) -> Ending? {
  time = closed.plant.time
  if is_at_rest { return :at_rest }

  // Only a noisy run stops counting its wear.
  has_left_band = meter.entered_band > 0.0
  if time >= meter.wear_until and (@cutoff.depth is :brief or has_left_band) {
    return :heard_enough
  }

  if is_tank and @can_rest and @creep.watch(closed, meter) { return :creeping }
  if time < @deadline.time { none } else { :out_of_time }
}

// A whole run ends once nothing more could change its figures.
inline fn Referee.review_whole(
  edit self,
  closed: ClosedLoop,
  meter: Meter,
  input: F64,
  is_at_rest: Bool,
  is_tank: Bool,
) -> Ending? {
  time = closed.plant.time

  // A tank adds up even an input that's lost in the position's rounding.
  to_go = if is_tank { input.abs() } else { (@arrival.needed - closed.actuator.position).abs() }
  has_arrived = @arrival.watch(time, closed.actuator.travel, to_go)
  if is_at_rest and has_arrived { return :at_rest }
  if time < @deadline.time { return none }
  if @is_noisy { return :out_of_time }
  @deadline.extend_or_end(closed, meter, to_go, is_at_rest, is_tank)
}

// When the run is next judged, and how it had been going at the deadlines before that.
type Deadline {
  span: F64,  // The time of the first deadline, and the length of each extension.
  time: F64,
  wear: Tally = Tally {},
  unrest: Tally = Tally {},
  drift: Drift = Drift {},
}

// A loop that entered the band in time is followed while it's coming to rest, and then while its
// swings add to its wear. Steady ones would never end, and rounding alone can cause those.
inline fn Deadline.extend_or_end(
  edit self,
  closed: ClosedLoop,
  meter: Meter,
  to_go: F64,
  is_at_rest: Bool,
  is_tank: Bool,
) -> Ending? {
  heading = if is_tank { @drift.update(closed.error()) } else { Heading.harmless }
  if not is_at_rest {
    is_calming = meter.entered_band < @span and @unrest.update(meter.total_unrest) is :dying_away
    if not is_calming { return :out_of_time }
  } else if @wear.update(closed.actuator.travel + to_go) is :steady {
    // A tank can drift while its actuator is still. To cross where it's needed would have added
    // twice `to_go` to the wear, so with less than that, the output has moved only one way.
    moves_one_way = @wear.growth < 2.0 * to_go
    if not moves_one_way or heading is :harmless { return :at_rest }
    if heading is :away { return :drifting_away }
  }

  @time += @span
  none
}

// Follows a running total from one deadline to the next. `growth` is what it gained last time.
type Tally { total: F64 = 0.0, growth: F64 = F64.infinity() }

type Trend = dying_away | steady | building_up

fn Tally.update(edit self, total: F64) -> Trend {
  (growth, previous) = (total - @total, @growth)
  (@total, @growth) = (total, growth)
  if growth > 1.01 * previous { return :building_up }
  if final_share * total < growth < 0.99 * previous { :dying_away } else { :steady }
}

// Follows a tank's error from one deadline to the next. `change` is how far it moved last time.
type Drift { error: F64 = 0.0, change: F64 = F64.infinity() }

type Heading = harmless | undecided | away

// A change that shows in the figures has to be followed, and so does a drift that may yet turn
// back.
fn Drift.update(edit self, error: F64) -> Heading {
  (change, previous) = (error - @error, @change)
  (@error, @change) = (error, change)
  if change.abs() > resolution { return :undecided }
  if change == 0.0 or (change > 0.0) != (error > 0.0) { return :harmless }
  if change.abs() < 0.99 * previous.abs() { :undecided } else { :away }
}

// Watches for the actuator to stay where it's needed.
type Arrival {
  needed: F64,
  distance: F64,  // How near it has to stay,
  seconds: F64,   // and for how long.
  last_astray: F64 = 0.0,
  wear_then: F64 = 0.0,
}

fn Bench.arrival_for(self, process: Process, scenario: Scenario) -> Arrival {
  needed = @needed_position(process, scenario)
  Arrival {
    needed,
    distance: @final_distance(process, @setup(process, scenario), needed),
    seconds: @rest_time(process) + final_periods * @period,
  }
}

// How near to `needed` the actuator has to stay for a run to end.
fn Bench.final_distance(self, process: Process, setup: Setup, needed: F64) -> F64 {
  if process.is_tank() {
    move = move_for(process, setup.size, @response_time())
    return final_share * if setup.load == 0.0 { move } else { min(move, setup.load.abs()) }
  }

  rounding = F64.epsilon() * max(needed.abs(), @rest.abs())
  max(final_share * (needed - setup.position).abs(), rounding)
}

// Returns true if it has stayed there for long enough.
inline fn Arrival.watch(edit self, time: F64, travel: F64, to_go: F64) -> Bool {
  wear = travel + to_go
  if to_go > @distance or wear > @wear_then + @distance {
    (@last_astray, @wear_then) = (time, wear)
  }

  time - @last_astray >= @seconds
}

// Watches for a tank that's creeping to rest. A slow integral can take far longer to get there than
// to enter the band.
type Creep { earliest: F64, last_off_course: F64 = 0.0 }

// By this time, the process and a tank's proportional term have had their say ten times over.
fn Bench.creep_time(self, process: Process, gains: Gains) -> F64 {
  10.0 * @rest_time(process) * (1.0 + 1.0 / (@effect_gain(process) * gains.kp).abs())
}

// Returns true if the output is in the band, and the actuator's effect has been between the output
// and the target for half the run.
inline fn Creep.watch(edit self, closed: ClosedLoop, meter: Meter) -> Bool {
  (time, error) = (closed.plant.time, closed.error())
  if not (0.0 < meter.effect_error / error < 1.0) { @last_off_course = time }
  error.abs() <= meter.band and time >= max(@earliest, 2.0 * @last_off_course)
}

// Watches for swings that go on forever. An actuator that travels can have those, with a peak
// between every two samples, and looking closely at each would take most of the command's time.
// Such a run still goes on to its deadline, but isn't looked at closely any more.
type Swings {
  watched_from: F64,  // Most runs end before it's worth asking.
  snapshot: Snapshot? = none,
  are_endless: Bool = false,
}

// All that a loop's future depends on, if there's no noise. One that comes back to exactly this
// without having rested will go round forever.
type Snapshot { time: F64, position: F64, controller: Controller, plant: PlantState }

// Each snapshot is kept for as long again as the run had lasted, so a cycle of any length is found.
inline fn Swings.watch(edit self, closed: ClosedLoop, last_unrest: F64) {
  if closed.plant.time < @watched_from or @are_endless { return }

  if @snapshot is some(then) and closed.plant.time < 2.0 * then.time {
    @are_endless = last_unrest > then.time
      and closed.actuator.position == then.position
      and closed.controller == then.controller
      and closed.plant.is_in(then.plant)
  } else {
    @snapshot = Snapshot {
      time: closed.plant.time,
      position: closed.actuator.position,
      controller: closed.controller,
      plant: closed.plant.state(),
    }
  }
}
