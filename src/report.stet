// Writes the report.
import unicode
import ./actuator { Limits }
import ./bench { Bench }
import ./controller { Form, Gains }
import ./goals { Goals }
import ./numbers { exact_text, rounded, text, text_beside, unrounded_text }
import ./ranking { Candidate, Entry, Origin, Ranking, Run }
import ./trials { Misestimate, misestimates }

pub data Report { bench: Bench, uncertainty: F64, goals: Goals, ranking: Ranking }

fn name(origin: Origin) -> Text {
  "{origin.rule.title}{if origin.is_refined { ", refined" } else { "" }}"
}

// A run that never settled counts as taking forever.
fn figure(number: F64) -> Text {
  if number.is_finite() { text(rounded(number)) } else { "never" }
}

// Rounds up, so that an overshoot never looks smaller than it was.
fn percentage(number: F64) -> Text { ((number * 100.0).ceil() / 100.0).to_fixed(2) }

fn position(number: F64, limits: Limits) -> Text { text_beside(number, limits.low, limits.high) }

fn process_name(misestimate: Misestimate) -> Text {
  parts = [("gain", misestimate.gain), ("lags", misestimate.lags), ("delay", misestimate.delay)]
    .filter(((_, error)) => error != 0.0)
    .map(((part, error)) => "{part} {if error > 0.0 { "+" } else { "" }}{text(error)}%")
  if parts.is_empty() { "the process as described" } else { parts.join(", ") }
}

// The worst of each figure over some runs.
data Figures { overshoot: F64 = 0.0, settling: F64 = 0.0, wear: F64 = 0.0 }

fn worst_figures(runs: [Run]) -> Figures {
  // No run is worse than these figures say.
  claim every run in runs {
    not (run.outcome.overshoot > result.overshoot)
      and not ((run.outcome.settling else F64.infinity()) > result.settling)
      and not (run.outcome.wear > result.wear)
  }

  var worst = Figures {}
  for run in runs {
    worst.overshoot = max(worst.overshoot, run.outcome.overshoot)
    worst.settling = max(worst.settling, run.outcome.settling else F64.infinity())
    worst.wear = max(worst.wear, run.outcome.wear)
  }

  worst
}

fn Report.setup(self) -> Text {
  process = @bench.process
  limits = @bench.limits
  integrator = process.integrator.map(seconds => ", integrator {text(seconds)} s") else ""
  lags = process.lags.map(lag => ", lag {text(lag)} s").join("")
  slew = if limits.slew.is_finite() { ", moving at most {text(limits.slew)} a second" } else { "" }
  wear = if @goals.max_wear.is_finite() { ", wear at most {text(@goals.max_wear)}" } else { "" }
  others = misestimates(process, @uncertainty).size - 1
  tested = if others == 0 { "" } else { " and {others} misestimates by {text(@uncertainty)}%" }
  weight = if @bench.weight == 1.0 {
    ""
  } else {
    "\nControl   setpoint weight {unrounded_text(@bench.weight)}"
  }

  """
    Process   gain {text(process.gain)}{integrator}{lags}, delay {text(process.delay)} s
    Actuator  {position(limits.low, limits)} to {position(limits.high, limits)}, resting at {position(@bench.rest, limits)}{slew}{weight}
    Tests     step {text(@bench.step)}, disturbance {text(@bench.disturbance)}, noise {text(@bench.noise)}, on the process as described{tested}
    Limits    overshoot at most {text(@goals.max_overshoot)}%, settling within {text(@bench.band)}%{wear}

    """
}

// Kp, and then Ki and Kd or Ti and Td, as they're entered.
fn settings(gains: Gains) -> (Text, Text, Text) {
  (integral, derivative) = match gains.times {
    none => (gains.ki, gains.kd)
    some(times) => (times.integral, times.derivative)
  }

  (exact_text(gains.kp), exact_text(integral), exact_text(derivative))
}

fn headline(candidate: Candidate) -> Text {
  claim result.starts_with("Recommended: {name(candidate.origin)}\n")
  claim if candidate.gains.times is some(times) {
    result.ends_with(
      "Kp {exact_text(candidate.gains.kp)}, Ti {exact_text(times.integral)} s, Td {exact_text(times.derivative)} s"
    )
  } else {
    result.ends_with(
      "Kp {exact_text(candidate.gains.kp)}, Ki {exact_text(candidate.gains.ki)}, Kd {exact_text(candidate.gains.kd)}"
    )
  }

  (kp, integral, derivative) = settings(candidate.gains)
  gains = match candidate.gains.form() {
    :parallel => "Kp {kp}, Ki {integral}, Kd {derivative}"
    :standard => "Kp {kp}, Ti {integral} s, Td {derivative} s"
  }

  "Recommended: {name(candidate.origin)}\n  {gains}"
}

fn Report.recommendation(self, entry: Entry) -> Text {
  claim result.starts_with(headline(entry.candidate))

  gains = entry.candidate.gains
  worst = worst_figures(entry.runs)
  lowest = entry.runs.map(run => run.outcome.actuator.lowest).min() else panic("it has runs")
  highest = entry.runs.map(run => run.outcome.actuator.highest).max() else panic("it has runs")
  filter = if gains.kd == 0.0 {
    ""
  } else {
    ", with the derivative of the measurement filtered over {text(gains.filter_time())} s"
  }

  weight = if @bench.weight == 1.0 {
    ""
  } else {
    "\n  These gains need a setpoint weight of {unrounded_text(@bench.weight)}."
  }

  """
    {headline(entry.candidate)}{weight}
      Sampled every {text(@bench.period)} s{filter}.
      At worst it overshoots by {percentage(worst.overshoot)}% and settles in {figure(worst.settling)} s.
      The actuator stays between {position(lowest, @bench.limits)} and {position(highest, @bench.limits)}.

    """
}

// Says so if no controller could succeed, because the actuator can't go where it's needed.
fn Report.out_of_reach(self) -> Text? {
  entry = try @ranking.rejected.first()
  trial = (try entry.runs.first_where(run => run.trial.is_out_of_reach(@bench))).trial
  task = if @bench.process.is_tank() {
    "cancel the disturbance, and go further to bring the output back"
  } else if trial.scenario is :disturbance {
    "cancel the disturbance"
  } else {
    "hold the new target"
  }

  needed = position(trial.needed_position(@bench), @bench.limits)
  "With {process_name(trial.misestimate)}, the actuator would need to reach {needed} to {task}."
}

// With a weight of 1, a tank has to overshoot for the integral to come back to where it began.
fn Report.suggests_lower_weight(self) -> Bool {
  @bench.process.is_tank()
    and @bench.weight > 0.0
    and @ranking.rejected.any(entry => entry.score.verdict is :overshot)
}

fn Report.verdict(self) -> Text {
  // It recommends the first of the ranked candidates, or else nothing.
  claim if @ranking.ranked.is_empty() {
    result.starts_with("Nothing is recommended")
  } else {
    result.starts_with(headline(@ranking.ranked[0].candidate))
  }

  if @ranking.recommended() is some(entry) { return @recommendation(entry) }

  cause = if @out_of_reach() is some(sentence) { "  {sentence}\n" } else { "" }
  advice = if @suggests_lower_weight() {
    "  Try a lower --weight, which makes an integrating process overshoot less.\n"
  } else {
    ""
  }

  "Nothing is recommended, since every candidate was rejected.\n{cause}{advice}"
}

fn reason(entry: Entry, goals: Goals) -> Text {
  // It names the run that the verdict is true of.
  claim result.ends_with(
    " {entry.worst.trial.scenario.title}, with {process_name(entry.worst.trial.misestimate)}"
  )

  outcome = entry.worst.outcome
  scenario = entry.worst.trial.scenario
  fault = match entry.score.verdict {
    :shaken => "is shaken out of the settling band by"
    :unsettled => "fails to settle after"
    :overshot => "overshoots by {percentage(outcome.overshoot)}% on"
    :worn => "passes the wear limit, with {text_beside(outcome.wear, 0.0, goals.max_wear)}, on"
    :erratic => "is erratic, so that rounding could change its figures, on"
    :acceptable => panic("a rejected candidate has a fault")
  }

  "{fault} {scenario.title}, with {process_name(entry.worst.trial.misestimate)}"
}

fn row(place: Str, entry: Entry) -> List<Text> {
  claim result.size == headings(entry.candidate.gains.form()).size
  claim result[0] == place and result[1] == name(entry.candidate.origin)

  // The gains that are read are exactly the candidate's.
  claim result[2].to_float() == entry.candidate.gains.kp
  claim if entry.candidate.gains.times is some(times) {
    result[3].to_float() == times.integral and result[4].to_float() == times.derivative
  } else {
    result[3].to_float() == entry.candidate.gains.ki
      and result[4].to_float() == entry.candidate.gains.kd
  }

  // The worst figures are those of all its runs.
  claim result[6] == percentage(worst_figures(entry.runs).overshoot)
    and result[8] == figure(worst_figures(entry.runs).settling)
    and result[10] == figure(worst_figures(entry.runs).wear)

  (kp, integral, derivative) = settings(entry.candidate.gains)
  described = worst_figures(entry.runs.filter(run => run.trial.is_as_described()))
  worst = worst_figures(entry.runs)
  [
    place,
    name(entry.candidate.origin),
    kp,
    integral,
    derivative,
    percentage(described.overshoot),
    percentage(worst.overshoot),
    figure(described.settling),
    figure(worst.settling),
    figure(described.wear),
    figure(worst.wear),
  ]
}

fn headings(form: Form) -> List<Text> {
  (integral, derivative) = if form is :standard { ("Ti s", "Td s") } else { ("Ki", "Kd") }
  [
    "",
    "Candidate",
    "Kp",
    integral,
    derivative,
    "Overshoot %",
    "worst",
    "Settling s",
    "worst",
    "Wear",
    "worst",
  ]
}

// One table holds both lists, so that their columns line up.
fn rows_of(ranking: Ranking, form: Form) -> List<List<Text>> {
  // The headings name the numbers that this form takes.
  claim result[0][2] == "Kp"
    and result[0][3] == (if form is :standard { "Ti s" } else { "Ki" })
    and result[0][4] == (if form is :standard { "Td s" } else { "Kd" })

  // Below the headings, each entry has one row, in order. Only the ranked ones are numbered.
  claim result.size == 1 + ranking.ranked.size + ranking.rejected.size
  claim every at, entry in ranking.ranked { result[1 + at] == row("{at + 1}", entry) }
  claim every at, entry in ranking.rejected {
    result[1 + ranking.ranked.size + at] == row("-", entry)
  }

  var rows: List<List<Text>> = [headings(form)]
  for at, entry in ranking.ranked { rows.push(row("{at + 1}", entry)) }
  for entry in ranking.rejected { rows.push(row("-", entry)) }
  rows
}

fn table_lines(ranking: Ranking, form: Form) -> List<Text> {
  alignments = List.filled_by(headings(form).size, column => if column == 1 {
    unicode.Align.left
  } else {
    :right
  })

  grid = unicode.format_table(rows_of(ranking, form), alignments)
  grid.lines().map(line => "{line}\n")
}

fn with_reasons(lines: [Text], rejected: [Entry], goals: Goals) -> List<Text> {
  require lines.size == rejected.size

  // Each line is followed by its own entry's reason.
  claim result.size == rejected.size
  claim every at, entry in rejected { result[at] == "{lines[at]}      {reason(entry, goals)}\n" }

  List.filled_by(lines.size, at => "{lines[at]}      {reason(rejected[at], goals)}\n")
}

fn Report.candidates(self) -> Text {
  lines = table_lines(@ranking, @bench.form)
  first_rejected = 1 + @ranking.ranked.size
  rejected = with_reasons(lines[first_rejected..], @ranking.rejected, @goals)
  title = if rejected.is_empty() { "" } else { "\nRejected\n" }
  "{lines[..first_rejected].join("")}{title}{rejected.join("")}"
}

const legend = """
  Each figure is for the process as described, and is followed by the worst on any tested process.
  Wear is the furthest that the actuator travels in one run.

  """

fn Report.summary(self) -> Text {
  claim result.contains(@verdict()) and result.contains(@candidates())

  "{@setup()}\n{@verdict()}\n{@candidates()}\n{legend}"
}

fn run_row(run: Run) -> List<Text> {
  outcome = run.outcome
  [
    process_name(run.trial.misestimate),
    run.trial.scenario.title,
    if run.trial.scenario.is_target_change { percentage(outcome.overshoot) } else { "-" },
    percentage(outcome.largest_error),
    figure(outcome.settling else F64.infinity()),
    figure(outcome.wear),
    position(outcome.actuator.lowest, outcome.actuator.limits),
    position(outcome.actuator.highest, outcome.actuator.limits),
  ]
}

fn runs_table(entry: Entry) -> Text {
  heading: List<Text> = [
    "Process", "Scenario", "Overshoot %", "Largest error %", "Settling s", "Wear", "Lowest",
    "Highest",
  ]
  alignments =
    List.filled_by(heading.size, column => if column < 2 { unicode.Align.left } else { :right })
  grid = unicode.format_table([heading] + entry.runs.map(run => run_row(run)), alignments)
  "Runs of {name(entry.candidate.origin)}\n{grid}"
}

fn Report.every_run(self) -> Text {
  (@ranking.ranked + @ranking.rejected).map(entry => runs_table(entry)).join("\n")
}

pub fn Report.full_text(self, lists_runs: Bool) -> Text {
  claim result.starts_with(@summary())

  if lists_runs { "{@summary()}\n{@every_run()}" } else { @summary() }
}
