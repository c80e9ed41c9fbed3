// The actuator. Nothing outside this module can set its position, so its limits hold for every
// controller.

// `slew` is the furthest that it can move in a second, or infinity if it has no such limit.
pub data Limits { low: F64, high: F64, slew: F64 } where low < high, slew > 0.0

// The distance to the nearer limit.
pub fn Limits.room_at(self, position: F64) -> F64 { min(position - @low, @high - position) }

pub type Actuator {
  pub readonly limits: Limits,
  pub readonly period: F64,  // The time that each move takes.
  pub readonly position: F64,
  pub readonly lowest: F64,  // The lowest position that it has had.
  pub readonly highest: F64,
  pub readonly travel: F64,                 // The distance that it has moved, both ways.
  pub readonly path: ProofOnly<List<F64>>,  // Where it started, and where each move ended.
}
  // The actuator is within its limits, and always has been.
  claim @limits.low <= @lowest <= @position <= @highest <= @limits.high
  claim every position in @path { @lowest <= position <= @highest }

  // It came to where it is without ever moving faster than it can.
  claim @path.size > 0 and identical(@path[@path.size - 1], @position)
  claim never_jumps(@path, @limits.slew * @period)

// Each position is within `reach` of the one before it.
pub spec fn never_jumps(path: [F64], reach: F64) -> Bool {
  every at in 1..path.size {
    (if path[at] > path[at - 1] { path[at] <= path[at - 1] + reach })
      and (if path[at] < path[at - 1] { path[at] >= path[at - 1] - reach })
  }
}

// An actuator with these limits could follow this path, at one position each period.
pub spec fn keeps_to(path: [F64], limits: Limits, period: F64) -> Bool {
  never_jumps(path, limits.slew * period)
    and every position in path { limits.low <= position <= limits.high }
}

// The actuator is `offset` away from where it started, give or take one rounding.
pub spec fn is_offset_by(actuator: Actuator, offset: F64) -> Bool {
  start = actuator.path[0]
  start + offset == actuator.position or identical(offset, actuator.position - start)
}

pub fn Actuator.new(limits: Limits, period: F64, position: F64) -> Actuator {
  require limits.low <= position <= limits.high
  claim result.position == position and identical(result.limits, limits)
  claim identical(result.period, period) and identical(result.path, [position])

  Actuator {
    limits,
    period,
    position,
    lowest: position,
    highest: position,
    travel: 0.0,
    path: proof_only([position]),
  }
}

// Moves as far toward `wanted` as it can in one period.
pub fn Actuator.move_toward(edit self, wanted: F64) {
  claim identical(@limits, old @limits) and identical(@period, old @period)
  claim @lowest <= old @lowest and @highest >= old @highest
  claim identical(@path, old @path + [@position])

  // It never moves faster than it can, or away from where it's sent.
  claim if @position > old @position {
    @position <= old @position + @limits.slew * @period and @position <= wanted
  }

  claim if @position < old @position {
    @position >= old @position - @limits.slew * @period and @position >= wanted
  }

  // It gets there if no limit is in the way.
  claim if @limits.low <= wanted <= @limits.high
      and old @position - @limits.slew * @period
        <= wanted
        <= old @position + @limits.slew * @period {
    @position == wanted
  }

  reach = @limits.slew * @period
  upward = min(wanted, min(@position + reach, @limits.high))
  downward = max(wanted, max(@position - reach, @limits.low))
  next = if upward > @position {
    upward
  } else if downward < @position {
    downward
  } else {
    @position
  }

  @travel += (next - @position).abs()
  @position = next
  @lowest = min(@lowest, next)
  @highest = max(@highest, next)
  @path = proof_only(@path + [next])
}

// Counts the rest of the way to `destination` in its travel and its range, without moving it.
pub fn Actuator.count_creep(edit self, destination: F64) {
  require not destination.is_nan()
  claim identical(@limits, old @limits) and identical(@period, old @period)
  claim identical(@path, old @path)

  end = destination.clamp(@limits.low, @limits.high)
  @travel += (end - @position).abs()
  @lowest = min(@lowest, end)
  @highest = max(@highest, end)
}

test "it stops at each limit, and counts its travel both ways" {
  var valve = Actuator(Limits { low: 0.0, high: 100.0, slew: F64.infinity() }, 1.0, 40.0)
  valve.move_toward(1e300)
  expect valve.position == 100.0
  valve.move_toward(-F64.infinity())
  expect valve.position == 0.0
  valve.move_toward(25.0)
  expect (valve.lowest, valve.position, valve.highest) == (0.0, 25.0, 100.0)
  expect valve.travel == 185.0
}

test "it moves no faster than its slew rate" {
  (period, reach) = each((0.5, 2.0), (2.0, 8.0))
  var valve = Actuator(Limits { low: 0.0, high: 100.0, slew: 4.0 }, period, 40.0)
  valve.move_toward(100.0)
  expect valve.position == 40.0 + reach
  valve.move_toward(0.0)
  expect valve.position == 40.0
}

test "a command that isn't a number leaves it where it is" {
  var valve = Actuator(Limits { low: 0.0, high: 100.0, slew: 4.0 }, 1.0, 40.0)
  valve.move_toward(F64.nan())
  expect valve.position == 40.0
}

test "a creep counts as far as the limit, and isn't a move" {
  var valve = Actuator(Limits { low: 0.0, high: 100.0, slew: 4.0 }, 1.0, 40.0)
  (destination, lowest, highest) = each((45.0, 40.0, 45.0), (101.0, 40.0, 100.0), (-1.0, 0.0, 40.0))
  valve.count_creep(destination)
  expect (valve.lowest, valve.position, valve.highest) == (lowest, 40.0, highest)
  expect valve.travel == highest - lowest
}
