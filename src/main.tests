// These tests run the real main on a simulated machine.
import server/scenarios { CommandResult, run_command }
import ./bench { Scenario }
import ./controller { Form }
import ./model
import ./numbers { rounded }
import ./samples { cells }
import ./textbook { Rule }

const oven = "--gain 2 --lag 60 --lag 10 --delay 15 --min 0 --max 100 --step 10 --overshoot 5"

const tank =
  "--gain 1 --integrator 100 --lag 5 --delay 10 --min 0 --max 100 --step 5 --sample 2 --overshoot 5"

const kiln = "--lag 40 --delay 9 --step 10 --min 0 --max 100 --overshoot 5 --sample 2"

const wild_valve = "--gain 2 --lag 30 --delay 1 --step 20 --overshoot 10 --sample 1 --slew 0.05 --noise 0.2 --weight 0"

const two_gains_report: [u8] = embed "reports/two_gains.txt"
const wear_limit_report: [u8] = embed "reports/wear_limit.txt"
const out_of_reach_report: [u8] = embed "reports/out_of_reach.txt"
const help_page: [u8] = embed "reports/help.txt"

fn with_tool(scene: fn()) { scenarios.run(main, autostart: false, scene) }

// Tunes a machine whose actuator goes from 0 to 100, unless the options say otherwise.
fn tuned(options: Str) -> Text {
  result = run_command("--min 0 --max 100 {options}")
  expect result.exit_code == 0
  expect_each_candidate_once(result.stdout)
  result.stdout
}

fn candidate_names() -> List<Text> {
  Rule.all.flat_map(rule => [Text(rule.title), "{rule.title}, refined"])
}

// The cells of each line.
fn rows_of(report: Str) -> List<List<Text>> { report.lines().map(line => cells(line)) }

fn find_row(rows: [List<Text>], name: Str) -> Size {
  rows.find_where(row => row.get(1) == name) else panic("no row")
}

// The report's row for a candidate, from its gains on.
fn row_of(report: Str, name: Str) -> List<Text> {
  rows = rows_of(report)
  copy rows[find_row(rows, name)][2..]
}

// It's none if the candidate is ranked.
fn reason_for(report: Str, name: Str) -> Text? {
  rows = rows_of(report)
  at = find_row(rows, name)
  if rows[at][0] == "-" { rows[at + 1].join("|") } else { none }
}

// The numbers on the first line that begins this way.
fn numbers_on(report: Str, start: Str) -> List<F64> {
  line = report.lines().first_where(line => line.starts_with(start)) else panic("no such line")
  line.replace(",", "").words().filter_map(word => word.to_float())
}

fn recommended_gains(report: Str) -> List<F64> { numbers_on(report, "  Kp ") }

fn recommended_settling(report: Str) -> F64 {
  numbers_on(report, "  At worst ").last() else panic("no time")
}

// Each candidate has one row, which has either a rank or a reason below it.
fn expect_each_candidate_once(report: Str) {
  lines = report.lines()
  rows = rows_of(report)
  for name in candidate_names() {
    expect rows.count(row => row.get(1) == name) == 1
    at = find_row(rows, name)
    is_ranked = rows[at][0].to_int() is not none
    expect is_ranked != (lines[at + 1].starts_with("      ") and lines[at + 1].contains(", with "))
  }
}

// Each candidate has a Kp with this sign, a Ti and a Td, all of three digits, and no Ki or Kd.
fn expect_standard_form(report: Str, sign: F64) {
  expect_each_candidate_once(report)
  expect not report.contains("Ki") and not report.contains("Kd")
  expect rows_of(report).any(row => row.first_items(4) == ["Candidate", "Kp", "Ti s", "Td s"])

  for name in candidate_names() {
    [kp, ti, td] = row_of(report, name)[..3].filter_map(cell => cell.to_float())[..]
      else panic("there are three numbers")
    expect kp * sign > 0.0 and ti > 0.0 and td >= 0.0
    expect [kp, ti, td].all(number => number.is_finite() and rounded(number) == number)
    if not name.contains("PID") { expect row_of(report, name)[2] == "0" }
  }
}

fn machine_with(gain: F64, lags: [F64], delay: F64, period: F64) -> model.Loop {
  model.Loop { gain, lags, delay, period, kp: 0.0, ki: 0.0, kd: 0.0 }
}

fn command_for(machine: model.Loop) -> Text {
  var line = "--gain {machine.gain} --delay {machine.delay} --sample {machine.period}"
  for lag in machine.lags { line.add(" --lag {lag}") }
  line.add(" --min {machine.low} --max {machine.high} --rest {machine.rest}")
  if machine.slew.is_finite() { line.add(" --slew {machine.slew}") }
  if machine.integrator is some(seconds) { line.add(" --integrator {seconds}") }
  line.add(" --weight {machine.weight}")
  "{line} --band {machine.band} --step 10 --disturbance 3 --uncertainty 25 --overshoot 8"
}

// The plain model's worst overshoot and settling time, over the runs that `command_for` asks for.
// Noise adds to neither.
fn worst_response(machine: model.Loop, seconds: F64) -> model.Response {
  var worst = model.Response {}
  for corner in 0..=8 {
    error = if corner == 8 { 0.0 } else { 0.25 }
    factors = [1, 2, 4].map(bit => if (corner & bit) == 0 { 1.0 - error } else { 1.0 + error })
    plain = model.Loop {
      ..machine,
      gain: machine.gain * factors[0],
      lags: machine.lags.map(lag => lag * factors[1]),
      delay: machine.delay * factors[2],
    }

    changes = model.step_shares.map(share => plain.step_by(10.0 * share, seconds))
      + [plain.respond(10.0, 0.0, -10.0, 0.0, seconds)]
    for response in changes { worst.overshoot = max(worst.overshoot, response.overshoot) }
    for response in changes + [plain.respond(10.0, 10.0, 10.0, 3.0, seconds)] {
      worst.earliest = max(worst.earliest, response.earliest)
      worst.latest = max(worst.latest, response.latest)
    }
  }

  worst
}

// ---- The command line ----

test "a wrong command line gets a message and no report" with scenarios {
  with_tool(() => {
    expect run_command("{oven} --min 200")
      == CommandResult { exit_code: 2, stderr: "tuner: --min must be below --max (see --help)\n" }
    expect run_command("{oven} --lag 0") == CommandResult {
      exit_code: 2,
      stderr: "tuner: --lag: must be from 1e-12 to 1e12 (see --help)\n",
    }

    help = run_command("--help").stdout
    expect help.contains("usage: tuner") and help.contains("delays add up")
    expect ["--integrator SECONDS", "--weight SHARE", "A tank's"].all(words => help.contains(words))
    expect help.contains("Give the largest step and load") and help.contains("can swing forever")
    expect help.contains("--form FORM") and help.contains("standard is Kp, Ti and Td")
  })
}

test "repeated delays give the report of one delay of their sum" with scenarios {
  (parts, whole) = each(
    ("--lag 60 --delay 15 --lag 10 --delay 5", "--lag 60 --lag 10 --delay 20"),
    ("--delay 15 --delay 0", "--delay 15"),

    // As floats, these add up to 0.7999999999999999, whose report differs.
    ("--lag 0.6 --lag 0.1 --delay 0.7 --delay 0.1", "--lag 0.6 --lag 0.1 --delay 0.8"),
  )
  with_tool(() => {
    others = "--gain 2 --min 0 --max 100 --step 10 --overshoot 5"
    result = run_command("{parts} {others}")
    expect result.exit_code == 0 and result == run_command("{whole} {others}")
  })
}

test "each delay has to be valid, and so does their sum" with scenarios {
  (delays, message) = each(
    ("--delay -5 --delay 20", "--delay: must be 0, or from 1e-12 to 1e12"),
    ("--delay 6e11 --delay 6e11", "the delays must add up to at most 1e12"),
  )
  with_tool(() => {
    expect run_command("--gain 2 --lag 60 {delays} --min 0 --max 100 --step 10 --overshoot 5")
      == CommandResult { exit_code: 2, stderr: "tuner: {message} (see --help)\n" }
  })
}

test "a sample period under a millionth of the response time is refused" with scenarios {
  with_tool(() => {
    expect run_command("{oven} --sample 0.00001") == CommandResult {
      exit_code: 2,
      stderr: "tuner: --sample is under a millionth of the response time, which is too short to simulate (see --help)\n",
    }
  })
}

test "a second integrator is refused, and so is one whose actuator rests at a limit"
    with scenarios {
  (options, message) = each(
    ("--integrator 40", "--integrator can only be given once"),
    ("--integrator=100", "--integrator can only be given once"),
    (
      "--rest 100",
      "with --integrator, --rest must be strictly between --min and --max, by at least 1e-12",
    ),
  )
  with_tool(() => {
    expect run_command("{tank} {options}")
      == CommandResult { exit_code: 2, stderr: "tuner: {message} (see --help)\n" }
  })
}

test "a weight of 1 is the same as none, and a higher one is refused" with scenarios {
  with_tool(() => {
    expect run_command("{oven} --sample 10 --weight 1") == run_command("{oven} --sample 10")
    expect run_command("{oven} --weight 1.5") == CommandResult {
      exit_code: 2,
      stderr: "tuner: --weight: must be from 0 to 1 (see --help)\n",
    }
  })
}

test "the parallel form is the same as none, and an unknown form is refused" with scenarios {
  with_tool(() => {
    result = run_command("--gain 2 {kiln} --form parallel")
    expect result.exit_code == 0 and result == run_command("--gain 2 {kiln}")
    expect row_of(result.stdout, "Lambda PI")[..3] == ["0.4", "0.01", "0"]
    expect run_command("--gain 2 {kiln} --form series") == CommandResult {
      exit_code: 2,
      stderr: "tuner: --form has to be one of parallel, standard (see --help)\n",
    }
  })
}

// ---- The report ----

test "these commands print exactly the pages in reports/" with scenarios {
  valve = "--lag 30 --delay 6 --step 12 --slew 1 --band 5"
  (options, exit_code, page) = each(
    ("--gain 2 --gain 1.5 {valve} --overshoot 10", 0, two_gains_report),
    ("--gain 3 {valve} --overshoot 40 --max-wear 12", 0, wear_limit_report),
    (
      "--gain 2 --lag 30 --delay 6 --step 10 --overshoot 5 --disturbance 60",
      1,
      out_of_reach_report,
    ),
  )
  with_tool(() => {
    result = run_command("{options} --sample 2 --uncertainty 0 --min 0 --max 100")
    expect result.exit_code == exit_code and result.stdout == page.utf8_lossy()
    expect run_command("--help") == CommandResult { exit_code: 0, stdout: help_page.utf8_lossy() }
  })
}

test "--runs lists every run, and the actuator is within its limits in each" with scenarios {
  with_tool(() => {
    summary = run_command("{oven} --sample 10").stdout
    listing = run_command("{oven} --sample 10 --runs").stdout.strip_prefix(summary)
      else panic("the summary comes first")
    expect listing.count("Runs of ") == 16

    rows = rows_of(listing).filter(row => row.size == 8 and row[0] != "Process")
    expect rows.size == 16 * 9 * 10
    expect rows[1..7].map(row => row[1])
      == ["half", "fifth", "tenth", "twentieth", "fiftieth", "hundredth"].map(
        size => "the step of a {size}"
      )
    expect rows.filter_map(row => row[6].to_float()).min() == 0.0
    expect rows.filter_map(row => row[7].to_float()).max() == 100.0
  })
}

test "a position beside a limit isn't printed as if it were on the other side" with scenarios {
  (options, words) = each(
    ("--rest 99.9 --step 0.160048", "would need to reach 100.00003 to hold"),
    ("--min 1000000 --max 1000096 --step 76", " and 1000096.\n"),
  )
  with_tool(() => {
    expect run_command("{oven} {options}").stdout.contains(words)
  })
}

// ---- The printed gains, tried in the plain model ----

test "the printed gains keep to the limit in the plain model, on every misestimate" with scenarios {
  with_tool(() => {
    result = run_command(oven)
    expect result.exit_code == 0 and result.stderr == ""
    expect_each_candidate_once(result.stdout)

    [kp, ki, kd] = recommended_gains(result.stdout)[..] else panic("there are three gains")
    for corner in 0..8 {
      factors = [1, 2, 4].map(bit => if (corner & bit) == 0 { 0.8 } else { 1.2 })
      plain = model.Loop {
        gain: 2.0 * factors[0],
        lags: [60.0 * factors[1], 10.0 * factors[1]],
        delay: 15.0 * factors[2],
        period: 2.0,
        kp,
        ki,
        kd,
      }

      response = plain.respond(0.0, 10.0, 10.0, 0.0, 1500.0)
      expect response.overshoot <= 5.0 and response.latest < 310.0
    }
  })
}

test "the recommendation keeps to the limit with its filter set as printed" with scenarios {
  with_tool(() => {
    report = run_command(
      "--gain 2 --lag 60 --lag 30 --delay 5 --min 0 --max 100 --step 10 --overshoot 13"
    ).stdout
    [kp, ki, kd] = recommended_gains(report)[..] else panic("there are three gains")
    [period, filter] = numbers_on(report, "  Sampled ")[..] else panic("no filter")

    plain = model.Loop { gain: 2.4, lags: [48.0, 24.0], delay: 6.0, period, kp, ki, kd, filter }
    expect plain.respond(0.0, 10.0, 10.0, 0.0, 1500.0).overshoot <= 13.0 + model.allowance
  })
}

test "the gains in each ranked row give its figures in the plain model" with scenarios {
  set_time_limit(120s)
  machine = each(
    machine_with(0.5, [], 7.0, 2.0),
    machine_with(4000.0, [20.0], 0.0, 4.0),
    model.Loop { ..machine_with(-3.0, [6.0, 9.0, 6.0], 2.5, 4.0), band: 5.0 },
    model.Loop {
      ..machine_with(1.0, [30.0], 5.0, 5.0),
      low: -4.0,
      high: 16.0,
      rest: 0.0,
      slew: 0.5,
    },
    model.Loop { ..machine_with(0.5, [], 7.0, 2.0), slew: 1.5 },
    model.Loop { ..machine_with(-3.0, [9.0], 2.5, 4.0), weight: 0.3 },
    model.Loop { ..machine_with(2.0, [], 3.0, 4.0), integrator: 60.0, weight: 0.4, slew: 2.0 },
  )
  form = each(Form.all)
  with_tool(() => {
    report = run_command("{command_for(machine)} --form {form.name}").stdout
    expect_each_candidate_once(report)
    rows = rows_of(report).filter(row => row.size == 11 and row[0] != "-")
    terms = match form {
      :parallel => "Ki {rows[0][3]}, Kd {rows[0][4]}"
      :standard => "Ti {rows[0][3]} s, Td {rows[0][4]} s"
    }

    expect report.contains("Recommended: {rows[0][1]}\n  Kp {rows[0][2]}, {terms}\n")

    var faster = 0.0
    for row in rows {
      [_, kp, integral, derivative, _, overshoot, _, settling, _, _] =
        row.filter_map(cell => cell.to_float())[..] else panic("a ranked row has ten numbers")
      (ki, kd) = if form is :standard {
        (kp / integral, kp * derivative)
      } else {
        (integral, derivative)
      }

      truth = worst_response(model.Loop { ..machine, kp, ki, kd }, 4.0 * settling)
      expect overshoot <= 8.0 and faster <= settling
      expect -model.allowance <= overshoot - truth.overshoot <= 0.01 + model.allowance
      expect rounded(truth.earliest) <= settling <= rounded(truth.latest)
      faster = settling
    }
  })
}

test "README.md's gains pass their limit on a process between the tested ones" with scenarios {
  with_tool(() => {
    report = tuned("--gain 2 --lag 5 --delay 18 --step 10 --overshoot 10 --sample 6")
    [kp, ki, kd] = recommended_gains(report)[..] else panic("there are three gains")
    expect (kp, ki, kd) == (0.141, 0.0138, 1.58) and report.contains("overshoots by 9.52% and")

    between = model.Loop { gain: 2.4, lags: [4.0], delay: 18.0, period: 6.0, kp, ki, kd }
    expect between.step_by(10.0, 500.0).overshoot.is_near(13.0, 0.05)
  })
}

// ---- Rejections and their reasons ----

test "a rejected candidate's figures and reason are reported" with scenarios {
  with_tool(() => {
    report = run_command(oven).stdout
    expect row_of(report, "SIMC PI").join("|") == "0.774|0.0119|0|11.59|30.97|218|279|17.2|25"

    // Nothing saturates, so the target changes tie, and the reason is true of each.
    expect Scenario.all.filter(scenario => scenario.is_target_change).any(tied => {
      reason_for(report, "SIMC PI")
        == "overshoots by 30.97% on {tied.title}, with gain +20%, lags -20%, delay +20%"
    })

    reasons = candidate_names().filter_map(name => reason_for(report, name))
    expect reasons.any(reason => reason.starts_with("fails to settle after "))
  })
}

test "a rejection says which size of step broke the limit" with scenarios {
  with_tool(() => {
    report = tuned("--gain 1 --lag 60 --delay 10 --step 30 --overshoot 30 --slew 1 --sample 5")
    expect row_of(report, "AMIGO PID")[..3] == ["2.36", "0.0659", "13.9"]
    expect reason_for(report, "AMIGO PID")
      == "overshoots by 36.35% on the step of a twentieth, with gain +20%, lags -20%, delay +20%"
  })
}

test "a reason names a smaller step if the full ones hide their overshoot" with scenarios {
  with_tool(() => {
    // Both full steps saturate this actuator, which hides most of their overshoot.
    report = run_command("{oven} --min 48 --rest 50 --max 57").stdout

    // The smaller steps don't, so they tie.
    expect Scenario.all.filter(scenario => scenario.parts > 1.0).any(tied => {
      reason_for(report, "SIMC PI")
        == "overshoots by 30.97% on {tied.title}, with gain +20%, lags -20%, delay +20%"
    })
  })
}

test "wear and noise are reasons too" with scenarios {
  set_time_limit(120s)
  (options, reason) = each(
    ("--max-wear 1", "passes the wear limit, with "),
    ("--noise 1000", "is shaken out of the settling band by sensor noise"),
  )
  with_tool(() => {
    // The search backs off to gains that barely settle, whose runs are long, so use few samples.
    result = run_command("{oven} {options} --sample 30")
    expect result.exit_code == 1 and result.stdout.contains(reason)
  })
}

test "nothing is recommended if the actuator can't go far enough" with scenarios {
  (options, cause) = each(
    ("--step 90", "106.25 to hold the new target"),
    ("--disturbance 60", "-5 to cancel the disturbance"),
  )
  with_tool(() => {
    result = run_command("{oven} {options}")
    expect result.exit_code == 1
    expect not result.stdout.contains("Recommended:")
    expect result.stdout.count("fails to settle after") == 16
    expect result.stdout.contains("the actuator would need to reach {cause}.")
    expect_each_candidate_once(result.stdout)
  })
}

// ---- Gains that only just pass ----

test "a step that needs exactly the actuator's whole range is tuned" with scenarios {
  with_tool(() => {
    // With the gain 20% low, the actuator has to move by 56 / (0.7 * 0.8), which is 100.
    result = run_command("{oven} --gain 0.35 --rest 0 --step 56 --overshoot 1")
    expect result.exit_code == 0
  })
}

test "a wear limit of exactly the move that's needed can be met" with scenarios {
  with_tool(() => {
    // With the gain 20% low, the actuator has to move by 5.92 / (2 * 0.8), which is 3.7.
    result = run_command("{oven} --step 5.92 --noise 0 --max-wear 3.7")
    expect result.exit_code == 0
  })
}

test "a slow loop that settles in time isn't rejected for failing to" with scenarios {
  (uncertainty, candidate) = each((30, "Tyreus-Luyben PI"), (85, "Tyreus-Luyben PI, refined"))
  with_tool(() => {
    report = run_command(
      "--gain 1 --delay 10 --min 0 --max 100 --step 1 --overshoot 5 --uncertainty {uncertainty}"
    ).stdout
    expect reason_for(report, candidate) is none
  })
}

// ---- Valves that travel, noise and erratic runs ----

test "a valve whose smaller steps overshoot the most gets fast gains" with scenarios {
  set_time_limit(120s)
  with_tool(() => {
    report = tuned("--gain 1 --lag 200 --delay 2 --step 30 --overshoot 5 --slew 2 --sample 1")
    expect recommended_settling(report) <= 540.0 and reason_for(report, "Lambda PI") is none
    expect row_of(report, "Lambda PI")[..2] == ["0.988", "0.00494"]
  })
}

test "a loop that lasting noise can set swinging gets fast gains, and only early noise counts as wear"
    with scenarios {
  with_tool(() => {
    report =
      tuned("--gain 2 --lag 30 --lag 10 --step 10 --overshoot 10 --sample 2 --slew 1 --weight 0")
    expect recommended_settling(report) <= 110.0 and reason_for(report, "SIMC PI") is none
    row = row_of(report, "SIMC PI")
    expect row[..2] == ["1.46", "0.0417"] and row[7..] == ["7.71", "10"]
  })
}

test "a slow valve whose fastest gains are chaotic has gentle ones ranked" with scenarios {
  set_time_limit(120s)
  with_tool(() => {
    report = tuned(
      "--gain 1 --lag 30 --lag 10 --step 10 --overshoot 5 --sample 2 --slew 0.02 --noise 0.1 --weight 0"
    )
    row = row_of(report, "Lambda PI")
    expect row[..2] == ["0.854", "0.0244"] and row[6] == "697"
    expect reason_for(report, "Lambda PI") is none
  })
}

test "chaotic gains are rejected, wherever the actuator's range is" with scenarios {
  set_time_limit(120s)
  with_tool(() => {
    report = tuned("{wild_valve} {each("--min 0 --max 100", "--min -50 --max 50")}")
    expect row_of(report, "SIMC PI")[..2] == ["5", "0.417"]
    expect reason_for(report, "SIMC PI") is some(reason) and reason.contains(" sensor noise, with ")
  })
}

test "chaotic gains that have no other fault are said to be erratic" with scenarios {
  set_time_limit(120s)
  with_tool(() => {
    report = tuned("{wild_valve} --band 10")
    reason = reason_for(report, "SIMC PI") else "none"
    expect reason.starts_with("is erratic, ") and reason.contains(" sensor noise, with ")
    expect row_of(report, "SIMC PI")[..2] == ["5", "0.417"]
    expect row_of(report, "Lambda PI")[..2] == ["0.476", "0.0159"]
    expect reason_for(report, "Lambda PI") is none
  })
}

test "a calm loop is erratic if its load is huge beside the step" with scenarios {
  with_tool(() => {
    result = run_command(
      "--gain 2 --lag 10 --delay 1 --step 0.00001 --overshoot 5 --sample 1 --disturbance 10 --min 0 --max 100"
    )
    expect result.exit_code == 1 and result.stdout.contains("Nothing is recommended")
    expect row_of(result.stdout, "Lambda PI")[..2] == ["0.435", "0.0435"]
    expect reason_for(result.stdout, "Lambda PI")
      == "is erratic, so that rounding could change its figures, on the disturbance, with the process as described"
  })
}

// ---- Tanks and weights ----

test "a tank is tuned, and SIMC PI's figures are the true ones" with scenarios {
  set_time_limit(120s)
  (options, figures) = each(
    ("{tank} --weight 0", "3.7|0.0343|0|0.00|0.00|334|355|9.72"),
    (Text(tank), "3.7|0.0343|0|36.34|58.54|260|281|48"),
    (
      "--gain -2 --integrator 300 --delay 7.5 --min 0 --max 100 --rest 30 --step 4 --overshoot 2 --slew 2 --sample 2 --weight 0.5",
      "-8.82|-0.13|0|0.00|0.01|166|182|39",
    ),
  )
  with_tool(() => {
    result = run_command(options)
    expect result.exit_code == 0 and row_of(result.stdout, "SIMC PI")[..8].join("|") == figures
    expect_each_candidate_once(result.stdout)
  })
}

test "a tank that only needs a slower integral gets one" with scenarios {
  set_time_limit(120s)
  (limits, seconds) = each(("--overshoot 2", 6400.0), ("--max-wear 20", 5800.0))
  with_tool(() => {
    result = run_command("{tank} {limits}")
    expect result.exit_code == 0 and recommended_settling(result.stdout) <= seconds
    expect_each_candidate_once(result.stdout)
  })
}

test "a tank that gets no recommendation is told why" with scenarios {
  set_time_limit(120s)
  (options, words) = each(
    ("--overshoot 0", "Try a lower --weight, which makes an integrating process overshoot less."),
    (
      "--weight 0 --disturbance 50",
      "With the process as described, the actuator would need to reach 0 to cancel the disturbance, and go further to bring the output back.",
    ),
    (
      "--min 0.1 --rest 0.4 --disturbance 0.3",
      "With the process as described, the actuator would need to reach 0.1 to cancel the disturbance, and go further to bring the output back.",
    ),
  )
  with_tool(() => {
    result = run_command("{tank} {options}")
    expect result.exit_code == 1 and result.stdout.contains("rejected.\n  {words}\n\n")
    expect_each_candidate_once(result.stdout)
  })
}

test "with no weight on its target, a tank settles soon, and meets a load as with any weight"
    with scenarios {
  set_time_limit(120s)
  with_tool(() => {
    reports = ["0", "1"].map(weight => run_command("{tank} --weight {weight} --runs").stdout)
    expect reports[0].starts_with("Process   gain 1, integrator 100 s, lag 5 s, delay 10 s\n")
    expect recommended_settling(reports[0]) < 250.0 and recommended_settling(reports[1]) > 1000.0

    loads = reports.map(report => {
      runs = report.cut_text("Runs of SIMC PI\n").1 else panic("it's listed")
      rows_of(runs)[1..=90].filter(row => row[2] == "-")
    })

    expect loads[0].size == 18 and loads[0] == loads[1]
    expect loads[0][0][1] == "the disturbance" and loads[0][0][4..6] == ["257", "8.63"]
  })
}

test "a weight leaves textbook gains alone, and lets the oven settle sooner" with scenarios {
  with_tool(() => {
    result = run_command("{oven} --weight 0.5")
    expect result.exit_code == 0 and recommended_settling(result.stdout) < 250.0
    expect row_of(result.stdout, "SIMC PI")[..8]
      == ["0.774", "0.0119", "0", "0.00", "2.55", "258", "316", "9.52"]
    expect_each_candidate_once(result.stdout)
  })
}

// ---- The standard form ----

test "in standard form, textbook rows have Kp, Ti and Td, and their true figures" with scenarios {
  (options, sign, expected): (Text, F64, List<(Str, Str, Bool)>) = each(
    (
      "--gain 2 {kiln}",
      1.0,
      [
        ("Lambda PI", "0.4|40|0|0.00|1.49|213|256", true),
        ("SIMC PI", "1|40|0|4.11|30.66|122|131", false),
      ],
    ),
    (
      "--gain 1 --integrator 160 --delay 9 --step 5 --min 0 --max 100 --overshoot 5 --sample 2 --weight 0",
      1.0,
      [
        ("AMIGO PID", "7.2|80|5|0.03|1.24|203|227", true),
        ("SIMC PI", "8|80|0|0.00|0.00|247|263", true),
      ],
    ),
    ("--gain -4 {kiln} --slew 1", -1.0, [("Lambda PI", "-0.2|40|0|0.00|1.60|213|259", true)]),
  )
  with_tool(() => {
    result = run_command("{options} --form standard")
    expect result.exit_code == 0
    expect_standard_form(result.stdout, sign)

    for (name, figures, is_ranked) in expected {
      expect row_of(result.stdout, name)[..7].join("|") == figures
      expect (reason_for(result.stdout, name) is none) == is_ranked
    }
  })
}

test "in standard form, a pure delay's integral controllers get a Kp, and are ranked"
    with scenarios {
  sign = each(1.0, -1.0)
  with_tool(() => {
    result = run_command(
      "--gain {sign} --delay 9 --sample 2 --min 0 --max 100 --step 10 --overshoot 5 --form standard"
    )
    expect result.exit_code == 0
    expect_standard_form(result.stdout, sign)

    // Lambda's Ki is 1 / 40.
    expect row_of(result.stdout, "Lambda PI")[..3]
      == [if sign > 0.0 { "5e-05" } else { "-5e-05" }, "0.002", "0"]
    expect ["Lambda PI", "Lambda PI, refined"].all(name => reason_for(result.stdout, name) is none)
    expect result.stdout.contains("\nRejected\n")
  })
}

test "the Kp that stands in for none doesn't cost a pure delay a sample" with scenarios {
  // Only a Ki within a range of 1.5% settles this in two samples.
  line = "--gain -7.86 --delay 2.82 --sample 32.3 --min 0 --max 100 --step 1.82 --overshoot 20"
  with_tool(() => {
    for form in Form.all {
      expect recommended_settling(run_command("{line} --form {form.name}").stdout) == 68.0
    }
  })
}

test "in standard form, a table of nothing but rejections has Ti and Td too" with scenarios {
  with_tool(() => {
    result = run_command("--gain 2 {kiln} --step 150 --form standard")
    expect result.exit_code == 1 and result.stdout.contains("Nothing is recommended")
    expect_standard_form(result.stdout, 1.0)
  })
}
