import ./goals { Verdict }
import ./process { Process }
import ./samples { made_up_outcome, oven }
import ./trials { Misestimate, all_trials }

const limits = Goals { max_overshoot: 5.0, max_wear: 20.0 }

fn candidate_with(rule: Rule, kp: F64, ki: F64) -> Candidate {
  Candidate { origin: Origin { rule, is_refined: false }, gains: Gains(kp, ki, 0.0) }
}

fn run_with(overshoot: F64, settling: F64?, travel: F64) -> Run {
  Run {
    trial: Trial(oven(), Misestimate {}, :step),
    outcome: made_up_outcome(oven().limits, 0.0, travel, overshoot, settling),
  }
}

fn entry_with(rule: Rule, runs: [Run]) -> Entry {
  judge(candidate_with(rule, 1.0, 1.0), runs, limits)
}

fn rules_of(entries: [Entry]) -> List<Rule> { entries.map(entry => entry.candidate.origin.rule) }

fn verdict_on(runs: [Run]) -> Verdict { entry_with(:imc_pid, runs).score.verdict }

test "a run may reach a limit, but not pass it" {
  expect verdict_on([run_with(5.0, 9.0, 20.0)]) == :acceptable
  expect verdict_on([run_with(5.000001, 9.0, 20.0)]) == :overshot
  expect verdict_on([run_with(5.0, 9.0, 20.000001)]) == :worn
}

test "an actuator that never turns back meets a wear limit of its move, and none that's lower" (
  gain: u8,
  rest: u8,
  distance: u8,
) {
  process = Process(0.1 * (1.0 + F64(gain)), [], 1.0)
  move = each(0.001, 0.1) * (1.0 + F64(distance))
  bench = Bench {
    ..oven(),
    process,
    rest: 0.2 * F64(rest),
    step: move * process.gain,
    disturbance: move,
    noise: 0.0,
  }

  gentle = [candidate_with(:lambda_pi, 0.0, 0.2 / process.gain)]
  (max_wear, ranked) = each((move, 1), (0.9999999 * move, 0))
  expect rank(gentle, bench, all_trials(bench, 0.0), Goals { ..limits, max_wear }).ranked.size
    == ranked
}

test "one bad run rejects a candidate, and the gravest is the reason" {
  good = run_with(0.0, 9.0, 1.0)
  expect verdict_on([good, run_with(0.0, 9.0, 99.0), run_with(6.0, 9.0, 1.0), good]) == :overshot
  expect verdict_on([run_with(60.0, 9.0, 1.0), good, run_with(0.0, none, 1.0)]) == :unsettled
}

test "a figure that isn't a number is never acceptable" {
  expect verdict_on([run_with(F64.nan(), 9.0, 1.0)]) == :overshot
  expect verdict_on([run_with(0.0, F64.nan(), 1.0)]) == :unsettled
}

test "the slowest run sets the rank, and less wear breaks a tie" {
  ranking = sort_out([
    entry_with(:imc_pid, [run_with(0.0, 1.0, 1.0), run_with(0.0, 9.0, 1.0)]),
    entry_with(:simc_pi, [run_with(0.0, 5.0, 3.0)]),
    entry_with(:amigo_pid, [run_with(9.0, 1.0, 1.0)]),
    entry_with(:lambda_pi, [run_with(0.0, 5.0, 2.0)]),
  ])
  expect rules_of(ranking.ranked) == [:lambda_pi, :simc_pi, :imc_pid]
  expect rules_of(ranking.rejected) == [:amigo_pid]
}

test "a candidate that only overshoots on a misestimated process isn't recommended" {
  candidates = [candidate_with(:simc_pi, 0.5, 0.008), candidate_with(:lambda_pi, 0.4, 0.005)]
  exact = rank(candidates, oven(), all_trials(oven(), 0.0), limits)
  expect rules_of(exact.ranked) == [:simc_pi, :lambda_pi]

  doubtful = rank(candidates, oven(), all_trials(oven(), 20.0), limits)
  expect doubtful.recommended()?.candidate.origin.rule == :lambda_pi
  expect rules_of(doubtful.rejected) == [:simc_pi]
  expect not doubtful.rejected[0].worst.trial.is_as_described()
}

test "with no candidates, nothing is recommended" {
  expect rank([], oven(), all_trials(oven(), 20.0), limits).recommended() is none
}
