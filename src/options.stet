// The command line, and the bench that it describes.
import cli
import ./actuator { Limits }
import ./bench { Bench, machine_time, move_for }
import ./controller { Form }
import ./goals { Goals }
import ./numbers
import ./process { Process }

// These ranges are far wider than any machine's, and keep the arithmetic from overflowing.
type Signed = F64 where it.abs() <= 1e12, "must be from -1e12 to 1e12"

type NonZero = F64
  where 1e-12 <= it.abs() <= 1e12, "must be from 1e-12 to 1e12, or the negative of that"

type Positive = F64 where 1e-12 <= it <= 1e12, "must be from 1e-12 to 1e12"
type ZeroOrPositive = F64 where it == 0.0 or 1e-12 <= it <= 1e12, "must be 0, or from 1e-12 to 1e12"
type Uncertainty = F64 where 0.0 <= it < 100.0, "must be at least 0 and less than 100"
type Share = F64 where 0.0 <= it <= 1.0, "must be from 0 to 1"
type Band = F64 where 0.01 <= it < 100.0, "must be at least 0.01 and less than 100"

// Tries textbook and searched PID gains on a delayed, saturating process, and recommends the
// fastest setting that keeps to an overshoot limit. All times are in seconds.
// Give the largest step and load that you expect. Smaller steps are tested too, but larger steps
// and loads aren't, and can swing forever.
// A tank's level needs an integrator, and settles much sooner with a low weight, as in:
//   tuner --gain 1 --integrator 100 --delay 10 --min 0 --max 100 --step 5 --overshoot 5 --weight 0
pub data Options {
  gain: List<NonZero>,  // a gain in the chain, in output per unit of the actuator
  // a part whose output changes each second by its input over this; only one
  integrator: Positive?,
  lag: List<Positive>,  // a first-order lag's time constant
  delay: List<ZeroOrPositive>,  // a pure delay; delays add up, to at most 1e12
  min: Signed,  // the actuator's lowest position
  max: Signed,  // the actuator's highest position
  rest: Signed?,  // its position before the step (default: midway)
  slew: Positive?,  // the furthest that it can move in a second (default: no limit)
  step: NonZero,  // the change of target, in the output's units
  overshoot: ZeroOrPositive,  // the most overshoot to accept, as a percentage of the change
  band: Band = 2.0,  // how near the target counts as settled, as a percentage of the change
  max_wear: Positive?,  // the most actuator travel to accept in one run (default: no limit)
  uncertainty: Uncertainty = 20.0,  // how far to misestimate the gain, lags and delay
  // a load, in the actuator's units (default: worth half of the step, or with an integrator a tenth
  // of the way from --min to --rest)
  disturbance: Signed?,
  noise: ZeroOrPositive?,  // the sensor's standard deviation (default: 0.2% of the step)
  sample: Positive?,  // the controller's sample period (default: to suit the process)
  weight: Share = 1.0,  // the setpoint weight: how much of a target change Kp acts on, from 0 to 1
  // how your controller takes its gains: parallel is Kp, Ki and Kd, and standard is Kp, Ti and Td,
  // with the times in seconds
  form: Form = :parallel,
  runs: Bool,  // also list every run of every candidate
}

pub Options is cli.Cli {
  gain as "--gain GAIN"
  integrator as "--integrator SECONDS"
  lag as "--lag SECONDS"
  delay as "--delay SECONDS"
  min as "--min POSITION"
  max as "--max POSITION"
  rest as "--rest POSITION"
  slew as "--slew RATE"
  step as "--step CHANGE"
  overshoot as "--overshoot PERCENT"
  band as "--band PERCENT"
  max_wear as "--max-wear TRAVEL"
  uncertainty as "--uncertainty PERCENT"
  disturbance as "--disturbance LOAD"
  noise as "--noise DEVIATION"
  sample as "--sample SECONDS"
  weight as "--weight SHARE"
  form as "--form FORM"
}

// The last of a repeated option would count, and a chain mustn't lose a part without a word.
pub fn read_options() -> Options {
  options = cli.read<Options>("tuner")
  if Env.args().count(word => word.cut('=').0 == "--integrator") > 1 {
    fail cli.invalid("tuner", "--integrator can only be given once")
  }

  options
}

// The ways that options which are each valid can fail to make sense together.
pub table Problem    | message: LogLine {
  no_gain            | "--gain is needed"
  gain_out_of_range  | "the gains must multiply to a size from 1e-12 to 1e12"
  delay_out_of_range | "the delays must add up to at most 1e12"
  no_dynamics        | "the process needs a --lag, a --delay or an --integrator"
  empty_range        | "--min must be below --max"
  rest_out_of_range  | "--rest must be from --min to --max"
  rest_at_limit      | "with --integrator, --rest must be strictly between --min and --max, by at least 1e-12"
  step_too_small     | "--step moves the actuator by under a billionth of --rest, which is too little to simulate"
  sample_too_short   | "--sample is under a millionth of the response time, which is too short to simulate"
}

fn Options.process(self) -> Process {
  if @gain.is_empty() { fail Problem.no_gain }

  delay = numbers.written_sum(@delay.map(part => F64(part)))
  if ZeroOrPositive.of(delay) is none { fail Problem.delay_out_of_range }
  if @lag.is_empty() and delay == 0.0 and @integrator is none { fail Problem.no_dynamics }

  var gain = 1.0
  for factor in @gain { gain *= factor }
  if NonZero.of(gain) is none { fail Problem.gain_out_of_range }

  Process(gain, @lag.map(lag => F64(lag)), delay, @integrator.map(seconds => F64(seconds)))
}

// A tenth of the apparent delay is the usual advice. A process with hardly any delay is sampled by
// how long the machine takes to respond instead.
fn default_period(process: Process, machine_seconds: F64) -> F64 {
  numbers.round_number_below(max(process.apparent_delay() / 10.0, machine_seconds / 200.0))
}

pub fn Options.bench(self) -> Bench {
  // The bench has the engineer's own limits.
  claim if succeeds { result.limits.low == @min and result.limits.high == @max }
  claim if succeeds and @slew is some(slew) { result.limits.slew == slew }
  claim if succeeds {
    result.band == @band
      and result.step == @step
      and result.weight == @weight
      and result.form == @form
  }

  claim if succeeds and @sample is some(sample) { result.period == sample }

  process = @process()
  if not (@min < @max) { fail Problem.empty_range }
  limits = Limits { low: @min, high: @max, slew: @slew else F64.infinity() }

  rest: F64 = @rest else ((@min + @max) / 2.0)
  if not (@min <= rest <= @max) { fail Problem.rest_out_of_range }
  if process.is_tank() and limits.room_at(rest) < 1e-12 { fail Problem.rest_at_limit }

  // These loads send the actuator a little toward its lowest position, or halfway back to where it
  // rested, so they're never out of reach.
  usual_load = if process.is_tank() { (rest - @min) / 10.0 } else { @step / process.gain / 2.0 }
  disturbance: F64 = @disturbance else usual_load

  machine_seconds = machine_time(process, limits, rest, @step, disturbance)
  period: F64 = @sample else default_period(process, machine_seconds)
  move = move_for(process, @step, machine_seconds + period)
  if move < 1e-9 * rest.abs() { fail Problem.step_too_small }
  if period < 1e-6 * machine_seconds { fail Problem.sample_too_short }

  noise: F64 = @noise else (0.002 * @step.abs())
  Bench {
    process,
    limits,
    rest,
    step: @step,
    disturbance,
    noise,
    band: @band,
    period,
    weight: @weight,
    form: @form,
  }
}

pub fn Options.goals(self) -> Goals {
  claim result.max_overshoot == @overshoot
  claim if @max_wear is some(wear) { result.max_wear == wear }

  Goals { max_overshoot: @overshoot, max_wear: @max_wear else F64.infinity() }
}
