// Proposes the candidates, and ranks them.
import ./bench { Bench }
import ./goals { Goals }
import ./ranking { Candidate, Origin, Ranking, rank }
import ./textbook { Rule }
import ./trials { all_trials }

pub fn tune(bench: Bench, uncertainty: F64, goals: Goals) -> Ranking {
  candidates = Rule.all.map(rule => Candidate {
    origin: Origin { rule, is_refined: false },
    gains: rule.gains(bench.process, bench.period),
  })

  rank(candidates, bench, all_trials(bench.process, uncertainty), goals)
}
