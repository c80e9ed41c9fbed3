// The command exits with 0 if it recommends a setting, 1 if it rejects every candidate, 2 for a
// wrong command line, and 3 if the report couldn't be written.
import cli
import io
import ./options { Options }
import ./report { Report }
import ./tuner

fn main() -> u8 {
  options = cli.read<Options>("tuner") catch e { return cli.report(e) }
  bench = options.bench() catch problem { return cli.report(cli.invalid("tuner", problem.message)) }

  goals = options.goals()
  ranking = tuner.tune(bench, options.uncertainty, goals)
  report = Report { bench, uncertainty: options.uncertainty, goals, ranking }
  text = if options.runs { "{report.summary()}\n{report.every_run()}" } else { report.summary() }
  io.with_stdout(add => add(text)) catch e {
    return io.report(3, "tuner: the report is incomplete: {e}")
  }

  if report.ranking.recommended() is none { 1 } else { 0 }
}
