// Proposes the candidates, and ranks them.
import parallel
import ./bench { Bench }
import ./goals { Goals }
import ./ranking { Candidate, Origin, Ranking, rank }
import ./search
import ./textbook { Rule }
import ./trials { Trial, all_trials }

fn propose(origin: Origin, bench: Bench, trials: [Trial], goals: Goals) -> Candidate {
  textbook = origin.rule.gains(bench.process, bench.period)
  gains = if origin.is_refined {
    search.refine(textbook, Int(origin.rule), bench, trials, goals)
  } else {
    textbook
  }

  Candidate { origin, gains }
}

pub fn tune(bench: Bench, uncertainty: F64, goals: Goals) -> Ranking {
  trials = all_trials(bench.process, uncertainty)
  origins = Rule.all.flat_map(rule => [
    Origin { rule, is_refined: false },
    Origin { rule, is_refined: true },
  ])
  candidates = parallel.map(origins, origin => propose(origin, bench, trials, goals))
  rank(candidates, bench, trials, goals)
}
