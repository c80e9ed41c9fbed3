// Judges runs by the engineer's limits.
import ./bench { Outcome }

// The overshoot is a percentage, and the wear is the actuator's travel in one run.
pub data Goals { max_overshoot: F64, max_wear: F64 = F64.infinity() }

// From best to worst. `shaken` is a failure to stay settled under noise. It comes before
// `unsettled`, so that noise isn't blamed for a loop that wouldn't settle anyway. An `erratic` run
// has acceptable figures, but they can't be trusted. Its outcome alone doesn't show that.
pub type Verdict = acceptable | erratic | worn | overshot | shaken | unsettled

// `amount` orders scores with the same verdict. For an acceptable run, it's the settling time.
pub data Score { verdict: Verdict, amount: F64 }

pub const erratic_score = Score { verdict: :erratic, amount: 0.0 }

pub fn Score.is_better_than(self, other: Score) -> Bool {
  Int(@verdict) < Int(other.verdict) or (@verdict == other.verdict and @amount < other.amount)
}

pub spec fn settles(outcome: Outcome) -> Bool { outcome.settling is some(time) and time >= 0.0 }

spec fn meets_wear_limit(outcome: Outcome, goals: Goals) -> Bool {
  outcome.wear <= goals.max_wear * 1.00000001
}

pub spec fn meets(outcome: Outcome, goals: Goals) -> Bool {
  settles(outcome) and outcome.overshoot <= goals.max_overshoot and meets_wear_limit(outcome, goals)
}

// The verdict says something true about this run.
pub spec fn is_true_of(verdict: Verdict, outcome: Outcome, goals: Goals) -> Bool {
  match verdict {
    :acceptable | :erratic => meets(outcome, goals)
    :worn => not meets_wear_limit(outcome, goals)
    :overshot => not (outcome.overshoot <= goals.max_overshoot)
    :shaken => not settles(outcome) and outcome.is_noisy
    :unsettled => not settles(outcome) and not outcome.is_noisy
  }
}

// A run may reach the wear limit exactly, and rounding can then leave its wear just above that.
pub fn Goals.allowed_wear(self) -> F64 { @max_wear * 1.00000001 }

pub fn Goals.score(self, outcome: Outcome) -> Score {
  claim is_true_of(result.verdict, outcome, self) and result.verdict is not :erratic
  claim if result.verdict is :acceptable { outcome.settling == result.amount }

  @score_as_if(outcome, outcome.settling)
}

// The score that the run would have with this settling time. Each test is written so that a NaN
// fails it.
pub fn Goals.score_as_if(self, outcome: Outcome, settling: F64?) -> Score {
  match settling {
    some(time) if time >= 0.0 => if not (outcome.overshoot <= @max_overshoot) {
      Score { verdict: :overshot, amount: outcome.overshoot }
    } else if not (outcome.wear <= @allowed_wear()) {
      Score { verdict: :worn, amount: outcome.wear }
    } else {
      Score { verdict: :acceptable, amount: time }
    }
    else => Score {
      verdict: if outcome.is_noisy { :shaken } else { :unsettled },
      amount: outcome.unrest,
    }
  }
}
