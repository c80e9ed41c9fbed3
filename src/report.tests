// Reads back the reports of made-up rankings. Their figures are whole numbers, so what should be
// printed is plain. An overshoot is 0.121 more, which has to be rounded up.
import ./actuator { Limits }
import ./bench { Scenario }
import ./goals { Score, Verdict }
import ./samples { cells, made_up_outcome, oven, tank }
import ./trials { Trial }

type Whole = Int where 0 <= it <= 50

table Variation | gain: F64 | lags: F64 | delay: F64 | title: Str {
  described     | 0.0       | 0.0       | 0.0        | "the process as described"
  strong        | 20.0      | -20.0     | 20.0       | "gain +20%, lags -20%, delay +20%"
  late          | -7.5      | 0.0       | 7.5        | "gain -7.5%, delay +7.5%"
}

// The actuator goes from `start` up by `wear`.
data MadeRun {
  variation: Variation,
  scenario: Scenario,
  overshoot: Whole,
  largest_error: Whole,
  settling: Whole?,
  start: Whole,
  wear: Whole,
}

data MadeEntry {
  origin: Origin,
  gains: [Whole; 3],
  verdict: Verdict,
  first: MadeRun,
  worst: MadeRun,
  last: MadeRun,
}

fn MadeRun.run(self) -> Run {
  misestimate = Misestimate {
    gain: @variation.gain,
    lags: @variation.lags,
    delay: @variation.delay,
  }

  Run {
    trial: Trial(oven(), misestimate, @scenario),
    outcome: made_up_outcome(
      oven().limits,
      start: F64(@start),
      end: F64(@start + @wear),
      overshoot: F64(@overshoot) + 0.121,
      settling: @settling.map(time => F64(time)),
      largest_error: F64(@largest_error),
    ),
  }
}

fn MadeEntry.runs(self) -> List<MadeRun> { [@first, @worst, @last] }

// Kp, and then Ki and Kd or Ti and Td.
fn MadeEntry.entered(self, form: Form) -> [Int; 3] {
  match form {
    :parallel => [1 + @gains[0], -@gains[1], @gains[2]]
    :standard => [-1 - @gains[0], 1 + @gains[1], @gains[2]]
  }
}

fn MadeEntry.entry(self, form: Form) -> Entry {
  [kp, integral, derivative] =
    @entered(form).map(number => F64(number))[..] else panic("there are three")
  gains = match form {
    :parallel => Gains(kp, integral, derivative)
    :standard => Gains.standard(kp, integral, derivative)
  }

  Entry {
    candidate: Candidate { origin: @origin, gains },
    runs: @runs().map(made => made.run()),
    worst: @worst.run(),
    score: Score { verdict: @verdict, amount: 0.0 },
  }
}

fn report_of(ranked: [MadeEntry], rejected: [MadeEntry], form: Form = :parallel) -> Report {
  ranking = Ranking {
    ranked: ranked.map(made => made.entry(form)),
    rejected: rejected.map(made => made.entry(form)),
  }

  bench = Bench { ..oven(), form }
  Report { bench, uncertainty: 20.0, goals: Goals { max_overshoot: 5.0 }, ranking }
}

fn split(entries: [MadeEntry]) -> (List<MadeEntry>, List<MadeEntry>) {
  (
    entries.filter(made => made.verdict is :acceptable),
    entries.filter(made => made.verdict is not :acceptable),
  )
}

fn read_back(printed: Str) -> List<Text> { printed.lines().map(line => cells(line).join("|")) }

fn overshoot_of(runs: [MadeRun]) -> Text {
  if runs.map(run => run.overshoot).max() is some(most) { "{most}.13" } else { "0.00" }
}

fn settling_of(runs: [MadeRun]) -> Text {
  if runs.any(run => run.settling is none) { return "never" }
  "{runs.filter_map(run => run.settling).max() else 0}"
}

fn wear_of(runs: [MadeRun]) -> Text { "{runs.map(run => run.wear).max() else 0}" }

fn MadeEntry.title(self) -> Text {
  if @origin.is_refined { "{@origin.rule.title}, refined" } else { @origin.rule.title }
}

fn MadeEntry.expected_row(self, form: Form) -> Text {
  every_one = @runs()
  described = every_one.filter(run => run.variation is :described)
  [
    "{@title()}|{@entered(form).map(number => "{number}").join("|")}",
    "{overshoot_of(described)}|{overshoot_of(every_one)}",
    "{settling_of(described)}|{settling_of(every_one)}",
    "{wear_of(described)}|{wear_of(every_one)}",
  ].join("|")
}

fn MadeEntry.expected_reason(self) -> Text {
  fault = match @verdict {
    :worn => "passes the wear limit, with {@worst.wear}, on"
    :overshot => "overshoots by {@worst.overshoot}.13% on"
    :shaken => "is shaken out of the settling band by"
    :unsettled => "fails to settle after"
    :erratic => "is erratic, so that rounding could change its figures, on"
    :acceptable => panic("it was rejected")
  }

  "{fault} {@worst.scenario.title}, with {@worst.variation.title}"
}

test "the table has each entry once and in order, with its own figures and reason" (
  entries: List<MadeEntry>,
) {
  (ranked, rejected) = split(entries)
  (form, terms) = each((Form.parallel, "Ki|Kd"), (Form.standard, "Ti s|Td s"))
  var expected: List<Text> = ["Candidate|Kp|{terms}|Overshoot %|worst|Settling s|worst|Wear|worst"]
  for at, made in ranked { expected.push("{at + 1}|{made.expected_row(form)}") }
  if not rejected.is_empty() { expected += ["", "Rejected"] }
  for made in rejected {
    expected += ["-|{made.expected_row(form)}", made.expected_reason()]
  }

  expect read_back(report_of(ranked, rejected, form).candidates()) == expected
}

test "the recommendation has the first ranked entry's gains and figures" (
  entries: List<MadeEntry>,
) {
  (ranked, rejected) = split(entries)
  form = each(Form.all)
  lines = read_back(report_of(ranked, rejected, form).verdict())
  best = ranked.first() else {
    expect lines == ["Nothing is recommended, since every candidate was rejected."]
    return
  }

  runs = best.runs()
  positions = runs.flat_map(run => [Int(run.start), run.start + run.wear]).sorted()
  expect lines.size == 5 and lines[0] == "Recommended: {best.title()}"
  [kp, integral, derivative] = best.entered(form)
  expect lines[1] == match form {
    :parallel => "Kp {kp}, Ki {integral}, Kd {derivative}"
    :standard => "Kp {kp}, Ti {integral} s, Td {derivative} s"
  }

  expect lines[3]
    == "At worst it overshoots by {overshoot_of(runs)}% and settles in {settling_of(runs)} s."
  expect lines[4] == "The actuator stays between {positions[0]} and {positions[5]}."

  if best.gains[2] == 0 {
    expect lines[2] == "Sampled every 2 s."
  } else {
    filter = F64(derivative) / if form is :standard { 10.0 } else { F64(10 * kp) }
    times = lines[2].words().filter_map(word => word.to_float())
    expect times.size == 2 and times[0] == 2.0 and times[1].is_near(filter, 5e-6 * filter)
  }
}

test "each entry's runs are listed under its name" (entries: List<MadeEntry>) {
  (ranked, rejected) = split(entries)
  var expected = List<Text>()
  for made in ranked + rejected {
    if not expected.is_empty() { expected.push("") }
    expected.push("Runs of {made.title()}")
    expected.push("Process|Scenario|Overshoot %|Largest error %|Settling s|Wear|Lowest|Highest")
    for run in made.runs() {
      overshoot = if run.scenario is :disturbance | :noise { "-" } else { overshoot_of([run]) }
      expected.push(
        [
          "{run.variation.title}|{run.scenario.title}",
          "{overshoot}|{run.largest_error}.00|{settling_of([run])}",
          "{run.wear}|{run.start}|{run.start + run.wear}",
        ].join("|")
      )
    }
  }

  expect read_back(report_of(ranked, rejected).every_run()) == expected
}

fn numbers_in(line: Str) -> List<F64> {
  line.words().filter_map(word => word.trim_suffix(",").trim_suffix(".").to_float())
}

test "however near a limit it is, a position or a fault is printed on its own side" (
  whole: Whole,
  sevenths: Whole,
) {
  high = 1.0 + F64(whole).powi(5) + F64(sevenths) / 7.0
  excess = 1.0 + each(1e-3, 1e-6, 1e-9)
  limits = Limits { low: -high, high, slew: F64.infinity() }
  bench = Bench { ..oven(), limits, rest: high, step: 2.0 * high * (excess - 1.0) }
  goals = Goals { max_overshoot: 5.0, max_wear: 2.0 * high / excess }

  // The only run takes the actuator from limit to limit.
  run = Run {
    trial: Trial(bench, Misestimate {}, :step),
    outcome: made_up_outcome(limits, -high, high, overshoot: 0.0, settling: 1.0),
  }

  origin = Origin { rule: :lambda_pi, is_refined: false }
  entry = Entry {
    candidate: Candidate { origin, gains: Gains(1.0, 1.0, 0.0) },
    runs: [run],
    worst: run,
    score: Score { verdict: :worn, amount: 0.0 },
  }

  rankings = [Ranking { ranked: [entry], rejected: [] }, Ranking { ranked: [], rejected: [entry] }]
  printed =
    rankings.map(ranking => Report { bench, uncertainty: 0.0, goals, ranking }.full_text(true))
  lines = printed.flat_map(report => read_back(report))
  [given, stays, listed, needed, worn] = [
    "Actuator|", "stays between", "|the step|", "need to reach", "passes the wear",
  ].map(words => {
    numbers_in(
      (lines.first_where(line => line.contains(words)) else panic("no line")).replace("|", " ")
    )
  })[..] else panic("there are five")

  expect (given + stays + listed[4..]).count(position => position.abs() <= high) == 7
  expect needed[0] > high and worn[0] > goals.max_wear
}

test "the report begins with what was tested" {
  (uncertainty, others) = each((0.0, ""), (15.0, " and 8 misestimates by 15%"))
  report = Report {
    ..report_of([], []),
    bench: Bench { ..oven(), limits: Limits { low: -1.0, high: 90.0, slew: 4.0 } },
    uncertainty,
    goals: Goals { max_overshoot: 5.0, max_wear: 70.0 },
  }

  expect read_back(report.summary())[..4] == [
    "Process|gain 2, lag 60 s, lag 10 s, delay 15 s",
    "Actuator|-1 to 90, resting at 50, moving at most 4 a second",
    "Tests|step 10, disturbance 2.5, noise 0.05, on the process as described{others}",
    "Limits|overshoot at most 5%, settling within 2%, wear at most 70",
  ]
}

test "a weight is printed exactly, in the heading and beside the recommended gains" (
  made: MadeEntry,
) {
  (weight, printed) = each((0.0, "0"), (0.123456789, "0.123456789"), (0.9999999, "0.9999999"))
  usual = report_of([made], [])
  var expected = read_back(usual.summary())
  expected.insert(7, "These gains need a setpoint weight of {printed}.")
  expected.insert(2, "Control|setpoint weight {printed}")
  expect read_back(Report { ..usual, bench: Bench { ..oven(), weight } }.summary()) == expected
}

test "a lower weight is suggested only for a tank that gets nothing, and overshot with some weight" (
  entries: List<MadeEntry>,
  is_tank: Bool,
) {
  (ranked, rejected) = split(entries)
  weight = each(0.0, 1e-9, 1.0)
  bench = Bench { ..if is_tank { tank() } else { oven() }, weight }
  listed = each(ranked, [])
  verdict = Report { ..report_of(listed, rejected), bench }.verdict()
  overshot = entries.any(made => made.verdict is :overshot)
  expect verdict.contains("lower --weight")
    == (is_tank and listed.is_empty() and overshot and weight != 0.0)
}
