// The moves by which the search changes gains.
part of search

// A move multiplies each gain by e to the power of a random number. Its typical size is anywhere
// in this range, since settling time has cliffs that only a long move crosses, and the best gains
// are at an edge that only a short one finds.
const shortest_move = 0.01
const longest_move = 1.0

// Gains that help cost a run of every suspect. A traveling actuator's runs cost about twice as
// much, and a wear limit can lead far away, to slow gains whose runs are long. So with either, a
// move that has helped this many times in a row is doubled.
const long_streak = 5

data Move { kp: F64, ki: F64, kd: F64 }

// Twice as far the same way, unless it's a long move already.
fn Move.lengthened(self) -> Move {
  if [@kp, @ki, @kd].any(factor => factor.ln().abs() > longest_move) { return self }
  Move { kp: @kp * @kp, ki: @ki * @ki, kd: @kd * @kd }
}

// The gains also share a factor, since it often helps to raise or lower them together.
fn random_move(edit rng: random.Rng) -> Move {
  size = shortest_move * (longest_move / shortest_move).pow(rng.float())
  together = rng.normal()
  Move {
    kp: (size * (together + rng.normal())).exp(),
    ki: (size * (together + rng.normal())).exp(),
    kd: (size * (together + rng.normal())).exp(),
  }
}

// A term that has shrunk to under a hundredth of the next one's effect in a sample is dropped, so
// that nobody is told to enter a gain of 1e-16. The gains stay in their form.
fn Move.apply(self, gains: Gains, period: F64) -> Gains {
  claim result.form() == gains.form()

  form = gains.form()
  (kp, ki, kd) = (gains.kp * @kp, gains.ki * @ki, gains.kd * @kd)
  if kp.abs() < ki.abs() * period / 100.0 { return form.gains(0.0, ki, 0.0, period) }
  form.gains(kp, ki, if kd.abs() < kp.abs() * period / 100.0 { 0.0 } else { kd }, period)
}

// The move to try next, and how many times in a row it has helped.
type Walk { rng: random.Rng, move: Move, streak: Int = 0 }

// What a tank most often needs is a slower integral, so its walk begins with that.
fn Walk.new(seed: Int, is_tank: Bool) -> Walk {
  var rng = random.new(seed)
  move = if is_tank { Move { kp: 1.0, ki: 0.5, kd: 1.0 } } else { random_move(edit rng) }
  Walk { rng, move }
}

// A move that helps is tried again, and any other gives way to a random one.
fn Walk.go_on(edit self, has_helped: Bool, is_costly: Bool) {
  if has_helped {
    @streak += 1
    if is_costly and @streak % long_streak == 0 { @move = @move.lengthened() }
  } else {
    (@move, @streak) = (random_move(edit @rng), 0)
  }
}
