// The final check of what the search found, with whole runs.
part of search

// As in `Search.score_in`, only a noisy run is checked for chaos.
fn passes_whole_run(trial: Trial, gains: Gains, bench: Bench, goals: Goals) -> Bool {
  outcome = trial.run(bench, gains, cutoff_at_limits(goals))
  goals.score(outcome).verdict is :acceptable
    and not (outcome.is_noisy and trial.is_erratic(bench, gains, outcome))
}

// Rough runs take half the time or less. But the search ends right at a limit, so the little that
// they leave out can break it. This eases the gains off, if need be, until whole runs pass too.
// That also finds gains that are too slow for a rough run to see settle.
fn confirm(gains: Gains, bench: Bench, take trials: List<Trial>, goals: Goals) -> Gains {
  claim result.form() == gains.form()

  for share in [1.0, 0.99, 0.98, 0.96, 0.93, 0.9, 0.85, 0.8, 0.7, 0.6, 0.5, 0.35, 0.25, 0.1] {
    // A late overshoot is usually the integral's doing, and any term can cause wear.
    for move in [Move { kp: 1.0, ki: share, kd: 1.0 }, Move { kp: share, ki: share, kd: share }] {
      eased = move.apply(gains, bench.period)
      at = trials.find_where(trial => not passes_whole_run(trial, eased, bench, goals))
        else return eased

      // The same trial is likely to stop the next gains too.
      failed = trials.remove(at)
      trials.insert(0, failed)
    }
  }

  gains
}
