fn parse(line: Str) -> Options { cli.parse<Options>("tuner", line.words().list()) }

const oven = "--gain 2 --lag 10 --lag 60 --delay 15 --min 0 --max 100 --step 10 --overshoot 5"

test "what's left out suits the process" {
  options = parse(oven)
  expect options.goals() == Goals { max_overshoot: 5.0 }
  expect options.bench() == Bench {
    process: Process(2.0, [60.0, 10.0], 15.0),
    limits: Limits { low: 0.0, high: 100.0, slew: F64.infinity() },
    rest: 50.0,
    step: 10.0,
    disturbance: 2.5,
    noise: 0.02,
    band: 2.0,
    period: 2.0,
  }
}

test "every option reaches the bench, and gains multiply" {
  options = parse(
    "{oven} --gain -3 --rest 0 --slew 4 --band 1 --max-wear 70 --disturbance -8 --noise 0 --sample 0.3"
  )
  expect options.goals() == Goals { max_overshoot: 5.0, max_wear: 70.0 }
  expect options.bench() == Bench {
    process: Process(-6.0, [60.0, 10.0], 15.0),
    limits: Limits { low: 0.0, high: 100.0, slew: 4.0 },
    rest: 0.0,
    step: 10.0,
    disturbance: -8.0,
    noise: 0.0,
    band: 1.0,
    period: 0.3,
  }
}

test "a process with no delay is sampled by its response time" {
  expect parse("--gain 1 --lag 50 --min 0 --max 9 --step 1 --overshoot 5").bench().period == 0.2
}

test "a number that's out of range is refused" {
  option = each(
    "--gain 0",
    "--gain nan",
    "--lag 0",
    "--lag -1",
    "--delay -1",
    "--max inf",
    "--max 1e13",
    "--slew 0",
    "--step 0",
    "--overshoot -1",
    "--band 0",
    "--uncertainty 100",
    "--noise -1",
    "--sample 0",
  )
  expect parse("{oven} {option}") fails cli.Error { .. }
}

test "options that don't make sense together are refused" {
  expect parse("--lag 1 --min 0 --max 1 --step 1 --overshoot 5").bench() fails :no_gain
  expect parse("--gain 1 --min 0 --max 1 --step 1 --overshoot 5").bench() fails :no_dynamics
  expect parse("{oven} --gain 1e12").bench() fails :gain_out_of_range
  expect parse("{oven} --min 100").bench() fails :empty_range
  expect parse("{oven} --rest 101").bench() fails :rest_out_of_range
  expect parse("{oven} --step 1e-9").bench() fails :step_too_small
  expect parse("{oven} --sample 1e-5").bench() fails :sample_too_short
}
