// The command exits with 0 if it recommends a setting, 1 if it rejects every candidate, 2 for a
// wrong command line, and 3 if the report couldn't be written.
import cli
import io
import ./options { Options, read_options }
import ./report { Report }
import ./tuner

fn main() -> u8 {
  options = read_options() catch e { return cli.report(e) }
  tune_and_print(options)
}

fn tune_and_print(options: Options) -> u8 {
  // Unless it refuses the options, it tunes what they describe.
  claim result == 2 or tuner.tune called
  claim before tuner.tune(given, uncertainty, limits) {
    options.bench() returns described
      and identical((given, uncertainty, limits), (described, options.uncertainty, options.goals()))
  }

  // It prints that ranking's report and nothing else, and exits with 0 only if something is ranked.
  claim every tuner.tune(given, uncertainty, limits) returned tuned {
    expected = Report { bench: given, uncertainty, goals: limits, ranking: tuned }
    result == 3
      or (io.printed() == expected.full_text(options.runs).bytes
        and result == if tuned.ranked.is_empty() { 1 } else { 0 })
  }

  // A report that was written is never said to be lost.
  claim if io.with_stdout returned _ { result != 3 }

  bench = options.bench() catch problem { return cli.report(cli.invalid("tuner", problem.message)) }

  goals = options.goals()
  ranking = tuner.tune(bench, options.uncertainty, goals)
  report = Report { bench, uncertainty: options.uncertainty, goals, ranking }
  text = report.full_text(options.runs)
  io.with_stdout(add => add(text)) catch e {
    return io.report(3, "tuner: the report is incomplete: {e}")
  }

  if report.ranking.recommended() is none { 1 } else { 0 }
}
