// Refines gains by simulation. The search only proposes: what it finds is ranked or rejected like
// any other candidate.
import random
import ./bench { Bench, Cutoff, Depth, Outcome }
import ./controller { Gains }
import ./goals { Goals, Score, erratic_score }
import ./trials { Trial }

const max_halvings = 8

// How many moves each scout tries. The first scouts know few of the trials that matter, and often
// have to be sent again, so they don't go far.
const scout_attempts = [50, 50, 100, 200, 300, 300]

// A move multiplies each gain by e to the power of a random number. Its typical size is anywhere
// in this range, since settling time has cliffs that only a long move crosses, and the best gains
// are at an edge that only a short one finds.
const shortest_move = 0.01
const longest_move = 1.0

// Gains that help cost a run of every suspect. A traveling actuator's runs cost about twice as
// much, and a wear limit can lead far away, to slow gains whose runs are long. So with either, a
// move that has helped this many times in a row is doubled.
const long_streak = 5

// Integral times, in response times. A tank may need a very slow integral, but
// its whole runs take longer in proportion, and past the slowest they fade too slowly to count as
// settling.
const slow_integral = 150.0
const slowest_integral = 10_000.0

// Where the whole of the noise has to be run, gains have to be this much faster to be worth trying.
const worthwhile = 0.998

data Move { kp: F64, ki: F64, kd: F64 }

// Twice as far the same way, unless it's a long move already.
fn Move.lengthened(self) -> Move {
  if [@kp, @ki, @kd].any(factor => factor.ln().abs() > longest_move) { return self }
  Move { kp: @kp * @kp, ki: @ki * @ki, kd: @kd * @kd }
}

// The gains also share a factor, since it often helps to raise or lower them together.
fn random_move(edit rng: random.Rng) -> Move {
  size = shortest_move * (longest_move / shortest_move).pow(rng.float())
  together = rng.normal()
  Move {
    kp: (size * (together + rng.normal())).exp(),
    ki: (size * (together + rng.normal())).exp(),
    kd: (size * (together + rng.normal())).exp(),
  }
}

// A term that has shrunk to under a hundredth of the next one's effect in a sample is dropped, so
// that nobody is told to enter a gain of 1e-16. The gains stay in their form.
fn Move.apply(self, gains: Gains, period: F64) -> Gains {
  claim result.form() == gains.form()

  form = gains.form()
  (kp, ki, kd) = (gains.kp * @kp, gains.ki * @ki, gains.kd * @kd)
  if kp.abs() < ki.abs() * period / 100.0 { return form.gains(0.0, ki, 0.0, period) }
  form.gains(kp, ki, if kd.abs() < kp.abs() * period / 100.0 { 0.0 } else { kd }, period)
}

// The move to try next, and how many times in a row it has helped.
type Walk { rng: random.Rng, move: Move, streak: Int = 0 }

// What noise has been seen to do to gains. It takes longer to look for each than for the one
// before.
type Fear = nothing | shaking | chaos

// The best gains so far, and the score of their worst trial.
type Search {
  trials: List<Trial>,
  suspects: Size = 0,  // The first trials are those that have stopped gains, or been their worst.
  fear: Fear = :nothing,
  simulated: F64 = 0.0,  // The time that its runs have covered since this was last read.
  is_scout: Bool = false,
  best: Gains,
  score: Score,
}

// The whole of the noise takes as long as several other runs, and seldom shows anything new. Until
// it does, the search only hears it out on lively processes, and a scout never does.
fn Search.is_brief_with(self, trial: Trial) -> Bool {
  @fear is :nothing and (@is_scout or not trial.is_lively())
}

// Moves a trial to the front, since it's likely to stop the next gains too. But the whole of the
// noise comes after the other suspects, if most gains will be stopped for being slow.
fn Search.suspect(edit self, at: Size) {
  if at >= @suspects { @suspects += 1 }
  trial = @trials.remove(at)
  can_wait = @fear is not :nothing and trial.scenario is :noise and @score.verdict is :acceptable
  @trials.insert(if can_wait { @suspects - 1 } else { 0 }, trial)
}

fn cutoff_at_limits(goals: Goals) -> Cutoff {
  Cutoff { overshoot: goals.max_overshoot, wear: goals.allowed_wear() }
}

// A run that passes this can't be better than `score`, however it goes on.
fn cutoff_to_beat(score: Score, goals: Goals) -> Cutoff {
  at_limits = cutoff_at_limits(goals)
  match score.verdict {
    :acceptable => Cutoff { ..at_limits, settling: score.amount }
    :erratic => at_limits
    :worn => Cutoff { ..at_limits, wear: max(score.amount, at_limits.wear) }
    :overshot => Cutoff { overshoot: score.amount }
    :shaken | :unsettled => Cutoff {}
  }
}

// The settling time that the search goes by. For a run that was creeping to rest, it's a guess, and
// not a figure to report. That's marked up if the integral is more than slow, so that the integral
// ends up only as slow as the limits need.
fn forecast_settling(outcome: Outcome, gains: Gains, bench: Bench) -> F64? {
  time = outcome.creeps_from else return outcome.settling
  slowness = gains.kp / gains.ki / bench.response_time()
  if slowness > slowest_integral { none } else { time * max(1.0, slowness / slow_integral) }
}

// Gains that are otherwise fast are nearly always erratic under noise if they are at all, so the
// other runs are left for the ranking to check.
fn Search.score_in(
  edit self,
  trial: Trial,
  gains: Gains,
  cutoff: Cutoff,
  bench: Bench,
  goals: Goals,
) -> Score {
  is_brief = @is_brief_with(trial)
  depth: Depth = if is_brief { :brief } else { :rough }
  outcome = trial.run(bench, gains, Cutoff { ..cutoff, depth })
  score = goals.score_as_if(outcome, forecast_settling(outcome, gains, bench))
  seeks_chaos = score.verdict is :acceptable
    and outcome.is_noisy
    and not is_brief
    and (@fear is :chaos or not @is_scout)
  @simulated += F64(outcome.periods) * bench.period * if seeks_chaos { 3.0 } else { 1.0 }
  if seeks_chaos and trial.is_erratic(bench, gains, outcome) { erratic_score } else { score }
}

// Keeps the gains and returns true if they're better. Most aren't, so it stops at the first trial
// that shows that.
fn Search.offer(edit self, gains: Gains, bench: Bench, goals: Goals) -> Bool {
  claim identical(@best, gains) or identical(@best, old @best)

  // A pure delay's output jumps, so settling time is a staircase, whose treads have to be crossed.
  is_acceptable = @score.verdict is :acceptable
  may_tie = bench.process.level_count() == 0 and is_acceptable and gains != @best
  cutoff = cutoff_to_beat(@score, goals)
  bar = if is_acceptable and @fear is not :nothing {
    Score { ..@score, amount: worthwhile * @score.amount }
  } else {
    @score
  }

  var worst = Score { verdict: :acceptable, amount: 0.0 }, worst_at = 0
  for at in 0..@trials.size {
    score = @score_in(@trials[at], gains, cutoff, bench, goals)
    if not (score.is_better_than(bar) or (may_tie and score == @score)) {
      if score.verdict is :shaken and @fear is :nothing { @fear = :shaking }
      if score.verdict is :erratic { @fear = :chaos }
      @suspect(at)
      return false
    }

    if worst.is_better_than(score) { (worst, worst_at) = (score, at) }
  }

  if worst_at >= @suspects { @suspect(worst_at) }
  @best = gains
  @score = worst
  true
}

// About how much time an attempt's runs would cover, if there were no noise to fear.
fn Search.attempt_time(self, bench: Bench) -> F64 {
  time = if @score.verdict is :acceptable { 2.5 * @score.amount } else { F64.infinity() }
  time.clamp(bench.response_time(), 25.0 * bench.response_time())
}

fn Search.wander(edit self, edit walk: Walk, attempts: Int, bench: Bench, goals: Goals) {
  claim @best.form() == (old @best).form()

  is_costly = bench.limits.slew.is_finite() or goals.max_wear.is_finite()
  var spent = 0.0
  while spent < F64(attempts) {
    // A move that helps is tried again.
    if @offer(walk.move.apply(@best, bench.period), bench, goals) {
      walk.streak += 1
      if is_costly and walk.streak % long_streak == 0 { walk.move = walk.move.lengthened() }
    } else {
      (walk.move, walk.streak) = (random_move(edit walk.rng), 0)
    }

    // Noise makes runs long, and leads to slow gains. So then the attempts are counted by their
    // time.
    seconds = replace(edit @simulated, 0.0)
    spent += if @fear is :nothing { 1.0 } else { max(seconds / @attempt_time(bench), 1.0) }
  }
}

// A few trials decide nearly every offer. So `send` gets a scout, which is a search with only the
// suspects, and only the gains that it ends with face every trial. If that shows up something that
// the scout didn't know of, it's sent again.
fn Search.explore(edit self, bench: Bench, goals: Goals, send: fn(edit Search)) {
  loop {
    known = (@suspects, @fear)
    var scout = Search { ..self, trials: @trials[..@suspects], is_scout: true, simulated: 0.0 }
    send(edit scout)
    if scout.best != @best { _ = @offer(scout.best, bench, goals) }
    if (@suspects, @fear) == known { return }
  }
}

// Gains that are otherwise fast are nearly always erratic under noise if they are at all, so the
// other runs are left for the ranking to check.
fn passes_whole_run(trial: Trial, gains: Gains, bench: Bench, goals: Goals) -> Bool {
  outcome = trial.run(bench, gains, cutoff_at_limits(goals))
  goals.score(outcome).verdict is :acceptable
    and not (outcome.is_noisy and trial.is_erratic(bench, gains, outcome))
}

// Rough runs take half the time or less. But the search ends right at a limit, so the little that
// they leave out can break it. This eases the gains off, if need be, until whole runs pass too.
// That also finds gains that are too slow for a rough run to see settle.
fn confirm(gains: Gains, bench: Bench, take trials: List<Trial>, goals: Goals) -> Gains {
  claim result.form() == gains.form()

  for share in [1.0, 0.99, 0.98, 0.96, 0.93, 0.9, 0.85, 0.8, 0.7, 0.6, 0.5, 0.35, 0.25, 0.1] {
    // A late overshoot is usually the integral's doing, and any term can cause wear.
    for move in [Move { kp: 1.0, ki: share, kd: 1.0 }, Move { kp: share, ki: share, kd: share }] {
      eased = move.apply(gains, bench.period)
      at = trials.find_where(trial => not passes_whole_run(trial, eased, bench, goals))
        else return eased

      // The same trial is likely to stop the next gains too.
      failed = trials.remove(at)
      trials.insert(0, failed)
    }
  }

  gains
}

// Looks for gains whose worst trial is better than `start`'s. A gain of 0 stays 0, so a PI
// controller stays one. The same seed always gives the same answer.
pub fn refine(start: Gains, seed: Int, bench: Bench, trials: [Trial], goals: Goals) -> Gains {
  claim result.form() == start.form()

  if trials.any(trial => trial.is_out_of_reach(bench)) { return start }

  // With a slew, each smaller step is often a little worse than the last. Going from the smallest
  // up makes one of them a suspect, and not each in turn.
  var search = Search {
    trials: trials.sorted_by(trial => -trial.scenario.parts),
    best: start,
    score: Score { verdict: :unsettled, amount: F64.infinity() },
  }

  _ = search.offer(start, bench, goals)

  // Where the actuator swings from limit to limit, nearby gains all look alike, and small moves
  // have nothing to follow. So the search begins by backing off, a half at a time.
  search.explore(bench, goals, (edit scout) => {
    for halvings in 1..=max_halvings {
      share = (0.5).powi(halvings)
      gentler =
        start.form().gains(start.kp * share, start.ki * share, start.kd * share, bench.period)
      _ = scout.offer(gentler, bench, goals)
    }
  })

  // What a tank most often needs is a slower integral.
  var rng = random.new(seed)
  move = if bench.process.is_tank() {
    Move { kp: 1.0, ki: 0.5, kd: 1.0 }
  } else {
    random_move(edit rng)
  }

  var walk = Walk { rng, move }
  for attempts in scout_attempts {
    // A scout that's sent again tries the same moves.
    outset = copy walk
    search.explore(bench, goals, (edit scout) => {
      walk = copy outset
      scout.wander(edit walk, attempts, bench, goals)
    })
  }

  confirm(search.best, bench, search.trials, goals)
}
