// Refines gains by simulation. The search only proposes: what it finds is ranked or rejected like
// any other candidate.
//
// Gains are as good as their worst trial. The plan, which `refine` follows, is this:
// 1. Score the starting gains.
// 2. Back off, by halving them again and again.
// 3. Wander from the best gains by random moves (moves.stet), in several rounds.
// 4. Confirm the best gains with whole runs, and ease them off if they fail (confirm.stet).
//
// Running every trial to its end for each move would take far too long, so steps 1 to 3 take these
// shortcuts:
// - Runs are rough, and are abandoned once they can't beat the best gains. A tank's is left once
//   it's creeping to rest, and its settling time is forecast.
// - A few trials, the suspects, decide nearly every offer, so they're run first.
// - Moves are tried by a scout, which has only the suspects. The leader then puts the gains that
//   the scout ends with through every trial.
// - Noise is brief until it has been seen to stop some gains (fear.stet).
import random
import ./bench { Bench, Cutoff, Depth, Outcome }
import ./controller { Gains }
import ./goals { Goals, Score, Verdict, erratic_score }
import ./trials { Trial }

part search/confirm, search/fear, search/moves

const max_halvings = 8

// How many moves each scout tries. The first scouts know few of the trials that matter, and often
// have to be sent again, so they don't go far.
const scout_attempts = [50, 50, 100, 200, 300, 300]

// Looks for gains whose worst trial is better than `start`'s. A gain of 0 stays 0, so a PI
// controller stays one. The same seed always gives the same answer.
pub fn refine(start: Gains, seed: Int, bench: Bench, trials: [Trial], goals: Goals) -> Gains {
  claim result.form() == start.form()

  if trials.any(trial => trial.is_out_of_reach(bench)) { return start }

  // With a slew, each smaller step is often a little worse than the last. Going from the smallest
  // up makes one of them a suspect, and not each in turn.
  var leader = Search {
    bench,
    goals,
    trials: trials.sorted_by(trial => -trial.scenario.parts),
    best: start,
    score: Score { verdict: :unsettled, amount: F64.infinity() },
  }

  _ = leader.offer(start)
  leader.explore((edit scout) => scout.back_off(start))

  var walk = Walk(seed, bench.process.is_tank())
  for attempts in scout_attempts {
    // A scout that's sent again tries the same moves.
    outset = copy walk
    leader.explore((edit scout) => {
      walk = copy outset
      scout.wander(edit walk, attempts)
    })
  }

  confirm(leader.best, bench, leader.trials, goals)
}

// The leader has every trial, and keeps the gains that the search ends with. A scout has only the
// suspects, and tries moves for it.
type Role = leader | scout

// The best gains so far, and the score of their worst trial.
type Search {
  bench: Bench,
  goals: Goals,
  role: Role = :leader,
  trials: List<Trial>,
  suspects: Size = 0,  // The first trials are those that have stopped gains, or been their worst.
  fear: Fear = :nothing,
  best: Gains,
  score: Score,
}

// Moves a trial to the front, since it's likely to stop the next gains too.
fn Search.suspect(edit self, at: Size) {
  if at >= @suspects { @suspects += 1 }
  trial = @trials.remove(at)
  @trials.insert(if @fear.defers(trial, @score) { @suspects - 1 } else { 0 }, trial)
}

fn cutoff_at_limits(goals: Goals) -> Cutoff {
  Cutoff { overshoot: goals.max_overshoot, wear: goals.allowed_wear() }
}

// A run that passes this can't be better than `score`, however it goes on.
fn cutoff_to_beat(score: Score, goals: Goals) -> Cutoff {
  at_limits = cutoff_at_limits(goals)
  match score.verdict {
    :acceptable => Cutoff { ..at_limits, settling: score.amount }
    :erratic => at_limits
    :worn => Cutoff { ..at_limits, wear: max(score.amount, at_limits.wear) }
    :overshot => Cutoff { overshoot: score.amount }
    :shaken | :unsettled => Cutoff {}
  }
}

// Integral times, in response times. A tank may need a very slow integral, but its whole runs take
// longer in proportion, and past the slowest they fade too slowly to count as settling.
const slow_integral = 150.0
const slowest_integral = 10_000.0

// The settling time that the search goes by. For a run that was creeping to rest, it's a guess, and
// not a figure to report. That's marked up if the integral is more than slow, so that the integral
// ends up only as slow as the limits need.
fn forecast_settling(outcome: Outcome, gains: Gains, bench: Bench) -> F64? {
  time = outcome.creeps_from else return outcome.settling
  slowness = gains.kp / gains.ki / bench.response_time()
  if slowness > slowest_integral { none } else { time * max(1.0, slowness / slow_integral) }
}

// Looking for chaos takes the run itself, and then two more side by side.
const runs_to_seek_chaos = 3.0

// Returns the gains' score in a rough run, and the simulated time that it took to find. Gains that
// are otherwise fast are nearly always erratic under noise if they are at all, so the other runs
// are left for the ranking to check.
fn Search.score_in(self, trial: Trial, gains: Gains) -> (Score, F64) {
  scrutiny = scrutiny_for(@role, @fear, trial.is_lively())
  cutoff = Cutoff { ..cutoff_to_beat(@score, @goals), depth: scrutiny.depth }
  outcome = trial.run(@bench, gains, cutoff)
  score = @goals.score_as_if(outcome, forecast_settling(outcome, gains, @bench))
  seconds = F64(outcome.periods) * @bench.period
  if not (scrutiny.seeks_chaos and outcome.is_noisy and score.verdict is :acceptable) {
    return (score, seconds)
  }

  is_erratic = trial.is_erratic(@bench, gains, outcome)
  (if is_erratic { erratic_score } else { score }, runs_to_seek_chaos * seconds)
}

// Whether some gains were kept, and the simulated time that it took to decide.
data Attempt { is_kept: Bool, seconds: F64 }

// Keeps the gains if they're better. Most aren't, so it stops at the first trial that shows that.
fn Search.offer(edit self, gains: Gains) -> Attempt {
  claim identical(@best, gains) or identical(@best, old @best)

  // A pure delay's output jumps, so settling time is a staircase, whose treads have to be crossed.
  may_tie = @bench.process.level_count() == 0 and @score.verdict is :acceptable and gains != @best
  bar = @fear.bar(@score)

  var worst = Score { verdict: :acceptable, amount: 0.0 }, worst_at = 0, seconds = 0.0
  for at in 0..@trials.size {
    (score, run_seconds) = @score_in(@trials[at], gains)
    seconds += run_seconds
    if not (score.is_better_than(bar) or (may_tie and score == @score)) {
      @fear = @fear.after(score.verdict)
      @suspect(at)
      return Attempt { is_kept: false, seconds }
    }

    if worst.is_better_than(score) { (worst, worst_at) = (score, at) }
  }

  if worst_at >= @suspects { @suspect(worst_at) }
  @best = gains
  @score = worst
  Attempt { is_kept: true, seconds }
}

// Where the actuator swings from limit to limit, nearby gains all look alike, and small moves have
// nothing to follow. So the search begins by backing off, a half at a time.
fn Search.back_off(edit self, start: Gains) {
  for halvings in 1..=max_halvings {
    share = (0.5).powi(halvings)
    gentler =
      start.form().gains(start.kp * share, start.ki * share, start.kd * share, @bench.period)
    _ = @offer(gentler)
  }
}

// Tries moves from the best gains, until it has used up its attempts.
fn Search.wander(edit self, edit walk: Walk, attempts: Int) {
  claim @best.form() == (old @best).form()

  is_costly = @bench.limits.slew.is_finite() or @goals.max_wear.is_finite()
  var used = 0.0
  while used < F64(attempts) {
    attempt = @offer(walk.move.apply(@best, @bench.period))
    used += @fear.attempts_used(attempt.seconds, @score, @bench.response_time())
    walk.go_on(attempt.is_kept, is_costly)
  }
}

// Gives `send` a scout, and then offers the leader the gains that it ends with. If that shows up a
// suspect or a fear that the scout didn't know of, it's sent again.
fn Search.explore(edit self, send: fn(edit Search)) {
  loop {
    known = (@suspects, @fear)
    var scout = Search { ..self, role: :scout, trials: @trials[..@suspects] }
    send(edit scout)
    if scout.best != @best { _ = @offer(scout.best) }
    if (@suspects, @fear) == known { return }
  }
}
