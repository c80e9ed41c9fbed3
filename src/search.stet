// Refines gains by simulation. The search only proposes: what it finds is ranked or rejected like
// any other candidate.
import random
import ./bench { Bench, Cutoff, Depth, Outcome }
import ./controller { Gains }
import ./goals { Goals, Score, Verdict, erratic_score }
import ./trials { Trial }

part search/fear

const max_halvings = 8

// How many moves each scout tries. The first scouts know few of the trials that matter, and often
// have to be sent again, so they don't go far.
const scout_attempts = [50, 50, 100, 200, 300, 300]

// A move multiplies each gain by e to the power of a random number. Its typical size is anywhere
// in this range, since settling time has cliffs that only a long move crosses, and the best gains
// are at an edge that only a short one finds.
const shortest_move = 0.01
const longest_move = 1.0

// Gains that help cost a run of every suspect. A traveling actuator's runs cost about twice as
// much, and a wear limit can lead far away, to slow gains whose runs are long. So with either, a
// move that has helped this many times in a row is doubled.
const long_streak = 5

// Integral times, in response times. A tank may need a very slow integral, but
// its whole runs take longer in proportion, and past the slowest they fade too slowly to count as
// settling.
const slow_integral = 150.0
const slowest_integral = 10_000.0

data Move { kp: F64, ki: F64, kd: F64 }

// Twice as far the same way, unless it's a long move already.
fn Move.lengthened(self) -> Move {
  if [@kp, @ki, @kd].any(factor => factor.ln().abs() > longest_move) { return self }
  Move { kp: @kp * @kp, ki: @ki * @ki, kd: @kd * @kd }
}

// The gains also share a factor, since it often helps to raise or lower them together.
fn random_move(edit rng: random.Rng) -> Move {
  size = shortest_move * (longest_move / shortest_move).pow(rng.float())
  together = rng.normal()
  Move {
    kp: (size * (together + rng.normal())).exp(),
    ki: (size * (together + rng.normal())).exp(),
    kd: (size * (together + rng.normal())).exp(),
  }
}

// A term that has shrunk to under a hundredth of the next one's effect in a sample is dropped, so
// that nobody is told to enter a gain of 1e-16. The gains stay in their form.
fn Move.apply(self, gains: Gains, period: F64) -> Gains {
  claim result.form() == gains.form()

  form = gains.form()
  (kp, ki, kd) = (gains.kp * @kp, gains.ki * @ki, gains.kd * @kd)
  if kp.abs() < ki.abs() * period / 100.0 { return form.gains(0.0, ki, 0.0, period) }
  form.gains(kp, ki, if kd.abs() < kp.abs() * period / 100.0 { 0.0 } else { kd }, period)
}

// The move to try next, and how many times in a row it has helped.
type Walk { rng: random.Rng, move: Move, streak: Int = 0 }

// The leader has every trial, and keeps the gains that the search ends with. A scout has only the
// suspects, and tries moves for it.
type Role = leader | scout

// The best gains so far, and the score of their worst trial.
type Search {
  bench: Bench,
  goals: Goals,
  role: Role = :leader,
  trials: List<Trial>,
  suspects: Size = 0,  // The first trials are those that have stopped gains, or been their worst.
  fear: Fear = :nothing,
  best: Gains,
  score: Score,
}

// Moves a trial to the front, since it's likely to stop the next gains too.
fn Search.suspect(edit self, at: Size) {
  if at >= @suspects { @suspects += 1 }
  trial = @trials.remove(at)
  @trials.insert(if @fear.defers(trial, @score) { @suspects - 1 } else { 0 }, trial)
}

fn cutoff_at_limits(goals: Goals) -> Cutoff {
  Cutoff { overshoot: goals.max_overshoot, wear: goals.allowed_wear() }
}

// A run that passes this can't be better than `score`, however it goes on.
fn cutoff_to_beat(score: Score, goals: Goals) -> Cutoff {
  at_limits = cutoff_at_limits(goals)
  match score.verdict {
    :acceptable => Cutoff { ..at_limits, settling: score.amount }
    :erratic => at_limits
    :worn => Cutoff { ..at_limits, wear: max(score.amount, at_limits.wear) }
    :overshot => Cutoff { overshoot: score.amount }
    :shaken | :unsettled => Cutoff {}
  }
}

// The settling time that the search goes by. For a run that was creeping to rest, it's a guess, and
// not a figure to report. That's marked up if the integral is more than slow, so that the integral
// ends up only as slow as the limits need.
fn forecast_settling(outcome: Outcome, gains: Gains, bench: Bench) -> F64? {
  time = outcome.creeps_from else return outcome.settling
  slowness = gains.kp / gains.ki / bench.response_time()
  if slowness > slowest_integral { none } else { time * max(1.0, slowness / slow_integral) }
}

// Looking for chaos takes the run itself, and then two more side by side.
const runs_to_seek_chaos = 3.0

// Returns the gains' score in a rough run, and the simulated time that it took to find. Gains that
// are otherwise fast are nearly always erratic under noise if they are at all, so the other runs
// are left for the ranking to check.
fn Search.score_in(self, trial: Trial, gains: Gains) -> (Score, F64) {
  scrutiny = scrutiny_for(@role, @fear, trial.is_lively())
  cutoff = Cutoff { ..cutoff_to_beat(@score, @goals), depth: scrutiny.depth }
  outcome = trial.run(@bench, gains, cutoff)
  score = @goals.score_as_if(outcome, forecast_settling(outcome, gains, @bench))
  seconds = F64(outcome.periods) * @bench.period
  if not (scrutiny.seeks_chaos and outcome.is_noisy and score.verdict is :acceptable) {
    return (score, seconds)
  }

  is_erratic = trial.is_erratic(@bench, gains, outcome)
  (if is_erratic { erratic_score } else { score }, runs_to_seek_chaos * seconds)
}

// Whether some gains were kept, and the simulated time that it took to decide.
data Attempt { is_kept: Bool, seconds: F64 }

// Keeps the gains if they're better. Most aren't, so it stops at the first trial that shows that.
fn Search.offer(edit self, gains: Gains) -> Attempt {
  claim identical(@best, gains) or identical(@best, old @best)

  // A pure delay's output jumps, so settling time is a staircase, whose treads have to be crossed.
  may_tie = @bench.process.level_count() == 0 and @score.verdict is :acceptable and gains != @best
  bar = @fear.bar(@score)

  var worst = Score { verdict: :acceptable, amount: 0.0 }, worst_at = 0, seconds = 0.0
  for at in 0..@trials.size {
    (score, run_seconds) = @score_in(@trials[at], gains)
    seconds += run_seconds
    if not (score.is_better_than(bar) or (may_tie and score == @score)) {
      @fear = @fear.after(score.verdict)
      @suspect(at)
      return Attempt { is_kept: false, seconds }
    }

    if worst.is_better_than(score) { (worst, worst_at) = (score, at) }
  }

  if worst_at >= @suspects { @suspect(worst_at) }
  @best = gains
  @score = worst
  Attempt { is_kept: true, seconds }
}

// Tries moves from the best gains, until it has used up its attempts.
fn Search.wander(edit self, edit walk: Walk, attempts: Int) {
  claim @best.form() == (old @best).form()

  is_costly = @bench.limits.slew.is_finite() or @goals.max_wear.is_finite()
  var used = 0.0
  while used < F64(attempts) {
    attempt = @offer(walk.move.apply(@best, @bench.period))
    used += @fear.attempts_used(attempt.seconds, @score, @bench.response_time())

    // A move that helps is tried again.
    if attempt.is_kept {
      walk.streak += 1
      if is_costly and walk.streak % long_streak == 0 { walk.move = walk.move.lengthened() }
    } else {
      (walk.move, walk.streak) = (random_move(edit walk.rng), 0)
    }
  }
}

// Gives `send` a scout, and then offers the leader the gains that it ends with. If that shows up a
// suspect or a fear that the scout didn't know of, it's sent again.
fn Search.explore(edit self, send: fn(edit Search)) {
  loop {
    known = (@suspects, @fear)
    var scout = Search { ..self, role: :scout, trials: @trials[..@suspects] }
    send(edit scout)
    if scout.best != @best { _ = @offer(scout.best) }
    if (@suspects, @fear) == known { return }
  }
}

// As in `Search.score_in`, only a noisy run is checked for chaos.
fn passes_whole_run(trial: Trial, gains: Gains, bench: Bench, goals: Goals) -> Bool {
  outcome = trial.run(bench, gains, cutoff_at_limits(goals))
  goals.score(outcome).verdict is :acceptable
    and not (outcome.is_noisy and trial.is_erratic(bench, gains, outcome))
}

// Rough runs take half the time or less. But the search ends right at a limit, so the little that
// they leave out can break it. This eases the gains off, if need be, until whole runs pass too.
// That also finds gains that are too slow for a rough run to see settle.
fn confirm(gains: Gains, bench: Bench, take trials: List<Trial>, goals: Goals) -> Gains {
  claim result.form() == gains.form()

  for share in [1.0, 0.99, 0.98, 0.96, 0.93, 0.9, 0.85, 0.8, 0.7, 0.6, 0.5, 0.35, 0.25, 0.1] {
    // A late overshoot is usually the integral's doing, and any term can cause wear.
    for move in [Move { kp: 1.0, ki: share, kd: 1.0 }, Move { kp: share, ki: share, kd: share }] {
      eased = move.apply(gains, bench.period)
      at = trials.find_where(trial => not passes_whole_run(trial, eased, bench, goals))
        else return eased

      // The same trial is likely to stop the next gains too.
      failed = trials.remove(at)
      trials.insert(0, failed)
    }
  }

  gains
}

// Looks for gains whose worst trial is better than `start`'s. A gain of 0 stays 0, so a PI
// controller stays one. The same seed always gives the same answer.
pub fn refine(start: Gains, seed: Int, bench: Bench, trials: [Trial], goals: Goals) -> Gains {
  claim result.form() == start.form()

  if trials.any(trial => trial.is_out_of_reach(bench)) { return start }

  // With a slew, each smaller step is often a little worse than the last. Going from the smallest
  // up makes one of them a suspect, and not each in turn.
  var search = Search {
    bench,
    goals,
    trials: trials.sorted_by(trial => -trial.scenario.parts),
    best: start,
    score: Score { verdict: :unsettled, amount: F64.infinity() },
  }

  _ = search.offer(start)

  // Where the actuator swings from limit to limit, nearby gains all look alike, and small moves
  // have nothing to follow. So the search begins by backing off, a half at a time.
  search.explore((edit scout) => {
    for halvings in 1..=max_halvings {
      share = (0.5).powi(halvings)
      gentler =
        start.form().gains(start.kp * share, start.ki * share, start.kd * share, bench.period)
      _ = scout.offer(gentler)
    }
  })

  // What a tank most often needs is a slower integral.
  var rng = random.new(seed)
  move = if bench.process.is_tank() {
    Move { kp: 1.0, ki: 0.5, kd: 1.0 }
  } else {
    random_move(edit rng)
  }

  var walk = Walk { rng, move }
  for attempts in scout_attempts {
    // A scout that's sent again tries the same moves.
    outset = copy walk
    search.explore((edit scout) => {
      walk = copy outset
      scout.wander(edit walk, attempts)
    })
  }

  confirm(search.best, bench, search.trials, goals)
}
