import ./textbook { Rule }
import ./trials { all_trials }

fn parse(line: Str) -> Options { cli.parse<Options>("tuner", line.words().list()) }

const oven = "--gain 2 --lag 10 --lag 60 --delay 15 --min 0 --max 100 --step 10 --overshoot 5"

test "what's left out suits the process" {
  options = parse(oven)
  expect options.goals() == Goals { max_overshoot: 5.0 }
  expect options.bench() == Bench {
    process: Process(2.0, [60.0, 10.0], 15.0),
    limits: Limits { low: 0.0, high: 100.0, slew: F64.infinity() },
    rest: 50.0,
    step: 10.0,
    disturbance: 2.5,
    noise: 0.02,
    band: 2.0,
    period: 2.0,
  }
}

test "every option reaches the bench, and gains multiply" {
  options = parse(
    "{oven} --gain -3 --rest 0 --slew 4 --band 1 --max-wear 70 --disturbance -8 --noise 0 --sample 0.3 --weight 0.25 --form standard"
  )
  expect options.goals() == Goals { max_overshoot: 5.0, max_wear: 70.0 }
  expect options.bench() == Bench {
    process: Process(-6.0, [60.0, 10.0], 15.0),
    limits: Limits { low: 0.0, high: 100.0, slew: 4.0 },
    rest: 0.0,
    step: 10.0,
    disturbance: -8.0,
    noise: 0.0,
    band: 1.0,
    period: 0.3,
    weight: 0.25,
    form: :standard,
  }
}

const tank = "--gain 1 --integrator 100 --min 0 --max 100 --step 5 --overshoot 5"

test "an integrator needs nothing beside it, and what's left out suits a tank" {
  expect parse("{tank} --min -20 --rest 90").bench() == Bench {
    process: Process(1.0, [], 0.0, integrator: 100.0),
    limits: Limits { low: -20.0, high: 100.0, slew: F64.infinity() },
    rest: 90.0,
    step: 5.0,
    disturbance: 11.0,
    noise: 0.01,
    band: 2.0,
    period: 0.2,
  }
}

test "a tank's actuator has to rest inside its limits, and move enough to simulate" {
  expect parse("{tank} --rest {each("0", "100", "5e-324")}").bench() fails :rest_at_limit
  expect parse("{tank} --rest 1e-12").bench().rest == 1e-12
  expect parse("{tank} --lag 5 --integrator 1e-8").bench() fails :step_too_small
  expect parse("{tank} --step 1e-9").bench().step == 1e-9
  expect parse("{tank} --sample 9e-6").bench() fails :sample_too_short
}

type Part = gain(u8) | lag(u8) | delay(u32)

// Delays are drawn as whole numbers of a decimal unit, so that their true sum is known.
test "every part of a chain counts, in any order" (parts: List<Part>, places: u8) {
  unit = "e{2 - Int(places) % 12}"
  var line = "--gain 1 --lag 1", gain = 1.0, lags: List<F64> = [1.0], delay = 0
  for part in parts {
    match part {
      :gain(size) => {
        factor = 0.875 + F64(size) / 1024.0
        line.add(" --gain {factor}")
        gain *= factor
      }
      :lag(size) => {
        line.add(" --lag {Int(size) + 1}")
        lags.push(F64(size) + 1.0)
      }
      :delay(units) => {
        line.add(" --delay {units}{unit}")
        delay += units
      }
    }
  }

  sum = "{delay}{unit}".to_float() else panic("it's a number")
  options = parse("{line} --min 0 --max 100 --step 10 --overshoot 5")
  if sum > 1e12 {
    expect options.process() fails :delay_out_of_range
  } else if 1e-12 <= gain <= 1e12 {
    expect options.process() == Process(gain, lags, sum)
  } else {
    expect options.process() fails :gain_out_of_range
  }
}

test "many gains that are each in range can multiply to one that isn't" {
  expect parse("{oven}{" --gain 0.875".repeat(220)}").bench() fails :gain_out_of_range
}

test "delays may add up to exactly the limit, and any other option's last value counts" {
  expect parse("{oven} --delay 999999999984.9 --delay 0.1").bench().process.delay == 1e12
  expect parse("{oven} --slew 1 --slew 2").bench().limits.slew == 2.0
}

test "a process with no delay is sampled by its response time" {
  expect parse("--gain 1 --lag 50 --min 0 --max 9 --step 1 --overshoot 5").bench().period == 0.2
}

test "a number that's out of range is refused" {
  option = each(
    "--gain 0",
    "--gain nan",
    "--lag 0",
    "--lag -1",
    "--integrator 0",
    "--integrator -1",
    "--integrator 1e13",
    "--delay -1",
    "--max inf",
    "--max 1e13",
    "--slew 0",
    "--step 0",
    "--overshoot -1",
    "--band 0",
    "--uncertainty 100",
    "--noise -1",
    "--sample 0",
    "--weight -0.1",
    "--weight 1.0000001",
    "--weight nan",
  )
  expect parse("{oven} {option}") fails cli.Error { .. }
}

test "options that don't make sense together are refused" {
  expect parse("--lag 1 --min 0 --max 1 --step 1 --overshoot 5").bench() fails :no_gain
  expect parse("--gain 1 --min 0 --max 1 --step 1 --overshoot 5").bench() fails :no_dynamics
  expect parse("{oven} --gain 1e12").bench() fails :gain_out_of_range
  expect parse("{oven} --delay 1e12").bench() fails :delay_out_of_range
  expect parse("{oven} --min 100").bench() fails :empty_range
  expect parse("{oven} --rest 101").bench() fails :rest_out_of_range
  expect parse("{oven} --step 1e-9").bench() fails :step_too_small
  expect parse("{oven} --sample 1e-5").bench() fails :sample_too_short
}

table Magnitude | text: Str {
  least         | "1e-12"
  small         | "0.03"
  one           | "1"
  large         | "700"
  most          | "1e12"
}

data Machine {
  gain: Magnitude,
  integrator: Magnitude?,
  lags: [Magnitude?; 3],
  delay: Magnitude?,
  range: Magnitude,
  slew: Magnitude?,
  step: Magnitude,
  noise: Magnitude?,
  is_reversed: Bool,
}

fn Machine.command_line(self) -> Text {
  var line = "--gain {if @is_reversed { "-" } else { "" }}{@gain.text} --step {@step.text}"
  line.add(" --min -{@range.text} --max {@range.text} --overshoot 5")
  for (option, given) in [
    ("integrator", @integrator),
    ("lag", @lags[0]),
    ("lag", @lags[1]),
    ("lag", @lags[2]),
    ("delay", @delay),
    ("slew", @slew),
    ("noise", @noise),
  ] {
    if given is some(magnitude) { line.add(" --{option} {magnitude.text}") }
  }

  line
}

test "any mix of extreme numbers gives finite figures" (
  machine: Machine,
  rule: Rule,
  pick: u8,
  form: Form,
) {
  set_time_limit(120s)
  bench = parse(machine.command_line()).bench() catch Problem(:no_dynamics) { return }
  trials = all_trials(bench, 99.0)
  outcome =
    trials[Int(pick) % trials.size].run(bench, rule.gains(bench.process, bench.period, form))
  figures = [outcome.overshoot, outcome.largest_error, outcome.unrest, outcome.actuator.travel]
  expect figures.all(figure => figure.is_finite() and figure >= 0.0)
}
