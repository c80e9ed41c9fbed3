// Puts candidates through every trial, and decides which are ranked and which are rejected.
import parallel
import ./actuator { keeps_to }
import ./bench { Bench, Outcome }
import ./controller { Gains }
import ./goals { Goals, Score, erratic_score, is_true_of, meets }
import ./textbook { Rule }
import ./trials { Trial }

// Where a candidate came from, which is also its name.
pub data Origin { rule: Rule, is_refined: Bool }

pub data Candidate { origin: Origin, gains: Gains }
pub data Run { trial: Trial, outcome: Outcome }

// A candidate is only as good as its worst run, which `score` is the score of.
pub data Entry { candidate: Candidate, runs: List<Run>, worst: Run, score: Score }

pub data Ranking { ranked: List<Entry>, rejected: List<Entry> }

// The entry holds the real outcome of each trial, in order.
pub spec fn was_tested(entry: Entry, bench: Bench, trials: [Trial]) -> Bool {
  entry.runs.size == trials.size and every at, run in entry.runs {
    identical(run.trial, trials[at])
      and identical(run.outcome, trials[at].run(bench, entry.candidate.gains))
  }
}

// The actuator keeps to its limits and its slew rate all through each of the entry's runs.
pub spec fn spares_actuator(entry: Entry, bench: Bench) -> Bool {
  every run in entry.runs {
    keeps_to(run.outcome.actuator.path, bench.limits, bench.period)
      and bench.limits.low <= run.outcome.actuator.lowest
      and run.outcome.actuator.highest <= bench.limits.high
  }
}

// The verdict is true of one of the entry's runs. If it's acceptable, so is every run, and the
// score is the longest settling time.
pub spec fn is_fair(entry: Entry, goals: Goals) -> Bool {
  (any run in entry.runs { identical(run, entry.worst) })
    and is_true_of(entry.score.verdict, entry.worst.outcome, goals)
    and if entry.score.verdict is :acceptable {
      entry.worst.outcome.settling == entry.score.amount and every run in entry.runs {
        meets(run.outcome, goals)
          and run.outcome.settling is some(time)
          and time <= entry.score.amount
      }
    }
}

// An acceptable entry has no erratic run. An erratic one names such a run, and has no other fault.
pub spec fn heeds_chaos(entry: Entry, bench: Bench, goals: Goals) -> Bool {
  gains = entry.candidate.gains
  match entry.score.verdict {
    :acceptable => every run in entry.runs { not run.trial.is_erratic(bench, gains, run.outcome) }
    :erratic => entry.worst.trial.is_erratic(bench, gains, entry.worst.outcome)
      and every run in entry.runs { meets(run.outcome, goals) }
    else => true
  }
}

fn judge(candidate: Candidate, take runs: List<Run>, goals: Goals) -> Entry {
  require not runs.is_empty()
  claim is_fair(result, goals) and result.score.verdict is not :erratic
  claim identical(result.candidate, candidate) and identical(result.runs, old runs)

  var worst = 0, score = goals.score(runs[0].outcome)
  for at, run in runs {
    // The score is always that of the worst run so far.
    invariant 0 <= worst < runs.size and identical(score, goals.score(runs[worst].outcome))

    next = goals.score(run.outcome)
    if score.is_better_than(next) {
      worst = at
      score = next
    }
  }

  Entry { candidate, worst: runs[worst], runs, score }
}

fn assess(candidate: Candidate, bench: Bench, trials: [Trial], goals: Goals) -> Entry {
  claim identical(result.candidate, candidate)
  claim was_tested(result, bench, trials) and is_fair(result, goals)
  claim spares_actuator(result, bench) and heeds_chaos(result, bench, goals)

  gains = candidate.gains
  runs = trials.map(trial => Run { trial, outcome: trial.run(bench, gains) })
  entry = judge(candidate, runs, goals)
  if entry.score.verdict is not :acceptable { return entry }

  at = entry.runs.find_where(run => run.trial.is_erratic(bench, gains, run.outcome))
    else return entry
  Entry { ..entry, worst: entry.runs[at], score: erratic_score }
}

pub fn Entry.wear(self) -> F64 {
  @runs.map(run => run.outcome.wear).max() else panic("every entry has runs")
}

pub spec fn times_listed(entries: [Entry], origin: Origin) -> Int {
  entries.count(entry => entry.candidate.origin == origin)
}

// Ties in speed go to the candidate with less wear, and then to the earlier one.
fn sort_out(entries: [Entry]) -> Ranking {
  claim every entry in result.ranked {
    entry.score.verdict is :acceptable and any given in entries { identical(entry, given) }
  }

  claim every entry in result.rejected {
    entry.score.verdict is not :acceptable and any given in entries { identical(entry, given) }
  }

  claim every origin: Origin {
    times_listed(result.ranked, origin) + times_listed(result.rejected, origin)
      == times_listed(entries, origin)
  }

  claim every i in 0..result.ranked.size {
    every j in 0..i {
      not (result.ranked[i].score.amount < result.ranked[j].score.amount)
    }
  }

  Ranking {
    ranked: entries
      .filter(entry => entry.score.verdict is :acceptable)
      .sorted_by(entry => entry.wear())
      .sorted_by(entry => entry.score.amount),
    rejected: entries.filter(entry => entry.score.verdict is not :acceptable),
  }
}

pub fn rank(candidates: [Candidate], bench: Bench, trials: [Trial], goals: Goals) -> Ranking {
  // A ranked candidate settles, and keeps to the overshoot limit, in every trial.
  claim every entry in result.ranked {
    every trial in trials {
      trial.run(bench, entry.candidate.gains).settling is not none
        and trial.run(bench, entry.candidate.gains).overshoot <= goals.max_overshoot
    }
  }

  // Every entry's runs are real, and its verdict is true of them.
  claim every entry in result.ranked + result.rejected {
    was_tested(entry, bench, trials) and is_fair(entry, goals)
  }

  claim every entry in result.ranked + result.rejected { heeds_chaos(entry, bench, goals) }
  claim every entry in result.ranked + result.rejected { spares_actuator(entry, bench) }
  claim every entry in result.ranked { entry.score.verdict is :acceptable }
  claim every entry in result.rejected { entry.score.verdict is not :acceptable }

  // Every entry is one of the candidates.
  claim every entry in result.ranked + result.rejected {
    any candidate in candidates { identical(entry.candidate, candidate) }
  }

  // No candidate is lost or listed twice.
  claim every origin: Origin {
    times_listed(result.ranked, origin) + times_listed(result.rejected, origin)
      == candidates.count(candidate => candidate.origin == origin)
  }

  // No candidate is ranked above a faster one.
  claim every i in 0..result.ranked.size {
    every j in 0..i {
      result.ranked[j].score.amount <= result.ranked[i].score.amount
    }
  }

  sort_out(parallel.map(candidates, candidate => assess(candidate, bench, trials, goals)))
}

pub fn Ranking.recommended(self) -> read Entry? {
  claim (result is none) == @ranked.is_empty()

  @ranked.first()
}
