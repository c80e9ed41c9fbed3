// Proposes the candidates, and ranks them.
import parallel
import ./bench { Bench, Scenario }
import ./goals { Goals }
import ./ranking {
  Candidate, Origin, Ranking, heeds_chaos, is_fair, rank, spares_actuator, times_listed, was_tested,
}
import ./search
import ./textbook { Rule }
import ./trials { Trial, all_trials, misestimates }

fn all_origins() -> List<Origin> {
  claim every origin: Origin { result.count(listed => listed == origin) == 1 }

  Rule.all.flat_map(rule => [Origin { rule, is_refined: false }, Origin { rule, is_refined: true }])
}

fn propose(origin: Origin, bench: Bench, trials: [Trial], goals: Goals) -> Candidate {
  claim result.origin == origin and result.gains.form() == bench.form

  textbook = origin.rule.gains(bench.process, bench.period, bench.form)
  gains = if origin.is_refined {
    search.refine(textbook, Int(origin.rule), bench, trials, goals)
  } else {
    textbook
  }

  Candidate { origin, gains }
}

pub fn tune(bench: Bench, uncertainty: F64, goals: Goals) -> Ranking {
  // What's recommended settles, and keeps to the overshoot limit, in every scenario on every tested
  // process. No ranked candidate is faster.
  claim if result.recommended() is some(best) {
    every misestimate in misestimates(bench.process, uncertainty) {
      every scenario: Scenario {
        Trial(bench, misestimate, scenario).run(bench, best.candidate.gains).settling is not none
          and Trial(bench, misestimate, scenario).run(bench, best.candidate.gains).overshoot
            <= goals.max_overshoot
      }
    }
  }

  claim if result.recommended() is some(best) {
    every entry in result.ranked { best.score.amount <= entry.score.amount }
  }

  // The other ranked candidates are just as safe, and each rejection is true of a real run.
  claim every entry in result.ranked { entry.score.verdict is :acceptable }
  claim every entry in result.rejected { entry.score.verdict is not :acceptable }
  claim every entry in result.ranked + result.rejected {
    was_tested(entry, bench, all_trials(bench, uncertainty)) and is_fair(entry, goals)
  }

  // No ranked candidate has an erratic run, and one that's rejected as erratic has no other fault.
  claim every entry in result.ranked + result.rejected { heeds_chaos(entry, bench, goals) }

  // In every run of every candidate, the actuator keeps to its limits and its slew rate.
  claim every entry in result.ranked + result.rejected { spares_actuator(entry, bench) }

  // Every candidate's gains are in the form that the engineer's controller takes.
  claim every entry in result.ranked + result.rejected {
    entry.candidate.gains.form() == bench.form
  }

  // Each rule's textbook and refined candidates appear exactly once.
  claim every origin: Origin {
    times_listed(result.ranked, origin) + times_listed(result.rejected, origin) == 1
  }

  trials = all_trials(bench, uncertainty)
  origins = all_origins()
  candidates = parallel.map(origins, origin => propose(origin, bench, trials, goals))
  prove every origin: Origin {
    candidates.count(candidate => candidate.origin == origin) == 1
  } by {
    prove identical(candidates.map(candidate => candidate.origin), origins)
  }

  rank(candidates, bench, trials, goals)
}
