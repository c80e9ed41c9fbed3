// Refines gains by simulation. The search only proposes: what it finds is ranked or rejected like
// any other candidate.
import random
import ./bench { Bench, Cutoff }
import ./controller { Gains }
import ./goals { Goals, Score }
import ./trials { Trial }

const max_halvings = 8
const attempts = 1000

// A move multiplies each gain by e to the power of a random number. Its typical size is anywhere
// in this range, since settling time has cliffs that only a long move crosses, and the best gains
// are at an edge that only a short one finds.
const shortest_move = 0.01
const longest_move = 1.0

// Gains that help cost a run of every trial, and a traveling actuator's runs cost about twice as
// much. So with a slew, a move that has helped this many times in a row is doubled.
const long_streak = 5

// A tank's fastest gains often have so slow an integral that they come to rest long after they
// enter the band. Waiting for that is costly, so it's only done for gains that beat acceptable
// ones.
const tank_patience = 4.0

data Move { kp: F64, ki: F64, kd: F64 }

// Twice as far the same way, unless it's a long move already.
fn Move.lengthened(self) -> Move {
  if [@kp, @ki, @kd].any(factor => factor.ln().abs() > longest_move) { return self }
  Move { kp: @kp * @kp, ki: @ki * @ki, kd: @kd * @kd }
}

// The gains also share a factor, since it often helps to raise or lower them together.
fn random_move(edit rng: random.Rng) -> Move {
  size = shortest_move * (longest_move / shortest_move).pow(rng.float())
  together = rng.normal()
  Move {
    kp: (size * (together + rng.normal())).exp(),
    ki: (size * (together + rng.normal())).exp(),
    kd: (size * (together + rng.normal())).exp(),
  }
}

// A term that has shrunk to under a hundredth of the next one's effect in a sample is dropped, so
// that nobody is told to enter a gain of 1e-16. The gains stay in their form.
fn Move.apply(self, gains: Gains, period: F64) -> Gains {
  claim result.form() == gains.form()

  form = gains.form()
  (kp, ki, kd) = (gains.kp * @kp, gains.ki * @ki, gains.kd * @kd)
  if kp.abs() < ki.abs() * period / 100.0 { return form.gains(0.0, ki, 0.0, period) }
  form.gains(kp, ki, if kd.abs() < kp.abs() * period / 100.0 { 0.0 } else { kd }, period)
}

// The best gains so far, and the score of their worst trial.
type Search { trials: List<Trial>, is_rough: Bool, best: Gains, score: Score }

// A run that passes this can't be better than `score`, however it goes on.
fn cutoff_to_beat(score: Score, goals: Goals) -> Cutoff {
  match score.verdict {
    :acceptable => Cutoff { overshoot: goals.max_overshoot, settling: score.amount }
    :worn => Cutoff { overshoot: goals.max_overshoot }
    :overshot => Cutoff { overshoot: score.amount }
    :shaken | :unsettled => Cutoff {}
  }
}

// Keeps the gains and returns true if they're better. Most aren't, so it stops at the first trial
// that shows that. This trial moves to the front, since it's likely to stop the next gains too.
fn Search.offer(edit self, gains: Gains, bench: Bench, goals: Goals) -> Bool {
  claim identical(@best, gains) or identical(@best, old @best)

  // A pure delay's output jumps, so settling time is a staircase, whose treads have to be crossed.
  is_acceptable = @score.verdict is :acceptable
  may_tie = bench.process.level_count() == 0 and is_acceptable and gains != @best
  patience = if bench.process.is_tank() and is_acceptable { tank_patience } else { 1.0 }
  cutoff = Cutoff { ..cutoff_to_beat(@score, goals), is_rough: @is_rough, patience }
  var worst = Score { verdict: :acceptable, amount: 0.0 }
  for at in 0..@trials.size {
    score = goals.score(@trials[at].run(bench, gains, cutoff))
    if not (score.is_better_than(@score) or (may_tie and score == @score)) {
      @trials.insert(0, @trials.remove(at))
      return false
    }

    if worst.is_better_than(score) { worst = score }
  }

  @best = gains
  @score = worst
  true
}

// Rough runs take half the time or less. But the search ends right at a limit, so the little that
// they leave out can break it. This eases the gains off, if need be, until whole runs pass too.
// That also finds gains that are too slow for a rough run to see settle.
fn confirm(gains: Gains, bench: Bench, trials: [Trial], goals: Goals) -> Gains {
  claim result.form() == gains.form()

  var search = Search {
    trials,
    is_rough: false,
    best: gains,
    score: Score { verdict: :acceptable, amount: F64.infinity() },
  }

  for share in [1.0, 0.99, 0.98, 0.96, 0.93, 0.9, 0.85, 0.8, 0.7, 0.6, 0.5, 0.35, 0.25, 0.1] {
    // A late overshoot is usually the integral's doing, and any term can cause wear.
    for move in [Move { kp: 1.0, ki: share, kd: 1.0 }, Move { kp: share, ki: share, kd: share }] {
      if search.offer(move.apply(gains, bench.period), bench, goals) { return search.best }
    }
  }

  gains
}

// Looks for gains whose worst trial is better than `start`'s. A gain of 0 stays 0, so a PI
// controller stays one. The same seed always gives the same answer.
pub fn refine(start: Gains, seed: Int, bench: Bench, trials: [Trial], goals: Goals) -> Gains {
  claim result.form() == start.form()

  if trials.any(trial => trial.is_out_of_reach(bench)) { return start }

  var search = Search {
    trials,
    is_rough: true,
    best: start,
    score: Score { verdict: :unsettled, amount: F64.infinity() },
  }

  // Where the actuator swings from limit to limit, nearby gains all look alike, and small moves
  // have nothing to follow. So the search begins by backing off, a half at a time.
  for halvings in 0..=max_halvings {
    share = (0.5).powi(halvings)
    gentler = start.form().gains(start.kp * share, start.ki * share, start.kd * share, bench.period)
    _ = search.offer(gentler, bench, goals)
  }

  var rng = random.new(seed)
  var move = random_move(edit rng), streak = 0
  for _ in 0..attempts {
    // A move that helps is tried again.
    if search.offer(move.apply(search.best, bench.period), bench, goals) {
      streak += 1
      if bench.limits.slew.is_finite() and streak % long_streak == 0 { move = move.lengthened() }
    } else {
      (move, streak) = (random_move(edit rng), 0)
    }
  }

  confirm(search.best, bench, search.trials, goals)
}
