// The machine that's being controlled, as the engineer describes it. All times are in seconds.

// The order of a chain's parts doesn't change its response. So the gains are multiplied into one,
// and the lags are kept longest first. A process that has an integrator is called a tank.
pub type Process {
  pub readonly gain: F64,
  pub readonly lags: List<F64>,
  pub readonly delay: F64,
  pub readonly integrator: F64?,  // Its output changes each second by its input over this.
}

pub fn Process.new(gain: F64, lags: [F64], delay: F64, integrator: F64? = none) -> Process {
  claim identical(result.gain, gain) and identical(result.delay, delay)
  claim is_permutation(result.lags, lags) and identical(result.integrator, integrator)

  Process { gain, lags: lags.sorted_by(lag => -lag), delay, integrator }
}

pub fn Process.is_tank(self) -> Bool { @integrator is not none }

// The integrator and each lag have a level, which is that part's output.
pub fn Process.level_count(self) -> Size {
  @lags.size + if @is_tank() { 1 } else { 0 }
}

// The mean time that a change at the input takes to reach the output, or a tank's rate of change.
pub fn Process.transit_time(self) -> F64 { @delay + @lags.sum() }

// The longest lag, and half of the next. With `apparent_delay`, this is Skogestad's half rule,
// which stands in for the whole chain with one lag and one delay. A tank's integrator counts as
// its longest lag, so it has no apparent lag.
pub fn Process.apparent_lag(self) -> F64 {
  require not @is_tank()

  match @lags[..] {
    [] => 0.0
    [only] => only
    [longest, next, ..] => longest + next / 2.0
  }
}

// The delay, and all of the lags that `apparent_lag` leaves out.
pub fn Process.apparent_delay(self) -> F64 {
  second = if @is_tank() { 0 } else { 1 }
  halved = @lags.get(second) else return @delay
  @delay + halved / 2.0 + @lags[second + 1..].sum()
}

test "the half rule splits the second longest lag" {
  process = Process(2.0, [1.0, 10.0, 4.0], 3.0)
  expect process.apparent_lag() == 12.0
  expect process.apparent_delay() == 6.0
  expect process.transit_time() == 18.0
}

test "the half rule splits a tank's longest lag, however short its integrator's time is" {
  expect Process(2.0, [1.0, 10.0, 4.0], 3.0, integrator: each(0.1, 100.0)).apparent_delay() == 13.0
  expect Process(2.0, [], 3.0, integrator: 5.0).apparent_delay() == 3.0
}

test "a pure delay has no lag, and a single lag has no delay" {
  expect Process(1.0, [], 3.0).apparent_lag() == 0.0
  expect Process(1.0, [5.0], 0.0).apparent_delay() == 0.0
}
