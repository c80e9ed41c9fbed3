// The actuator. Nothing outside this module can set its position, so its limits hold for every
// controller.

// `slew` is the furthest that it can move in a second, or infinity if it has no such limit.
pub data Limits { low: F64, high: F64, slew: F64 } where low < high, slew > 0.0

pub type Actuator {
  pub readonly limits: Limits,
  pub readonly position: F64,
  pub readonly lowest: F64,  // The lowest position that it has had.
  pub readonly highest: F64,
  pub readonly travel: F64,  // The distance that it has moved, both ways.
}
  // The actuator is within its limits, and always has been.
  claim @limits.low <= @lowest <= @position <= @highest <= @limits.high

pub fn Actuator.new(limits: Limits, position: F64) -> Actuator {
  require limits.low <= position <= limits.high
  claim result.position == position and identical(result.limits, limits)

  Actuator { limits, position, lowest: position, highest: position, travel: 0.0 }
}

// Moves as far toward `wanted` as it can in this time.
pub fn Actuator.move_toward(edit self, wanted: F64, seconds: F64) {
  claim identical(@limits, old @limits)
  claim @lowest <= old @lowest and @highest >= old @highest

  // It never moves faster than it can, or away from where it's sent.
  claim if @position > old @position {
    @position <= old @position + @limits.slew * seconds and @position <= wanted
  }

  claim if @position < old @position {
    @position >= old @position - @limits.slew * seconds and @position >= wanted
  }

  // It gets there if no limit is in the way.
  claim if @limits.low <= wanted <= @limits.high
      and old @position - @limits.slew * seconds
        <= wanted
        <= old @position + @limits.slew * seconds {
    @position == wanted
  }

  reach = @limits.slew * seconds
  upward = min(wanted, min(@position + reach, @limits.high))
  downward = max(wanted, max(@position - reach, @limits.low))
  next = if upward > @position {
    upward
  } else if downward < @position {
    downward
  } else {
    @position
  }

  @travel += (next - @position).abs()
  @position = next
  @lowest = min(@lowest, next)
  @highest = max(@highest, next)
}

test "it stops at each limit, and counts its travel both ways" {
  var valve = Actuator(Limits { low: 0.0, high: 100.0, slew: F64.infinity() }, 40.0)
  valve.move_toward(1e300, 1.0)
  expect valve.position == 100.0
  valve.move_toward(-F64.infinity(), 1.0)
  expect valve.position == 0.0
  valve.move_toward(25.0, 1.0)
  expect (valve.lowest, valve.position, valve.highest) == (0.0, 25.0, 100.0)
  expect valve.travel == 185.0
}

test "it moves no faster than its slew rate" {
  var valve = Actuator(Limits { low: 0.0, high: 100.0, slew: 4.0 }, 40.0)
  valve.move_toward(100.0, 0.5)
  expect valve.position == 42.0
  valve.move_toward(0.0, 2.0)
  expect valve.position == 34.0
}

test "a command that isn't a number leaves it where it is" {
  var valve = Actuator(Limits { low: 0.0, high: 100.0, slew: 4.0 }, 40.0)
  valve.move_toward(F64.nan(), 1.0)
  expect valve.position == 40.0
}
