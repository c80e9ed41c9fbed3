import ./stride { strides_up_to }

// Checks the output after `seconds`, for moves of 1 that take any share of that time. `formula` is
// given how long the move took.
fn expect_response(lags: [F64], seconds: F64, formula: fn(F64) -> F64) {
  responses = ramp_responses(strides_up_to(seconds, lags), lags.size)
  extremes: List<F64> = [1e-30, 1e-9, 1e-3, 1.0 - 1e-3, 1.0 - 1e-9, 1.0 - 1e-16]
  for share in extremes + List.filled_by(64, at => F64(at + 1) / 64.0) {
    var moves = List.filled(lags.size, 0.0)
    output = add_ramp(responses, Ramp(0.0, 1.0, 1.0 / (share * seconds)), edit moves)
    expect output.is_near(formula(share * seconds), 1e-12)
  }
}

// What's left of a move of 1 in a single lag's gap.
fn gap_left(lag: F64, seconds: F64, travel: F64) -> F64 {
  ((travel - seconds) / lag).exp() * -(-travel / lag).expm1() * lag / travel
}

test "two lags match their formula, however far apart they are" {
  short = each(1e-12, 1e-6, 0.1, 4.0)
  t = each(1e-12, 0.003, 1.0, 25.0, 1e12)
  expect_response([10.0, short], t, travel => {
    1.0 - (10.0 * gap_left(10.0, t, travel) - short * gap_left(short, t, travel)) / (10.0 - short)
  })
}

// The chance of each count of events below `count`, when `mean` are expected.
fn poisson(mean: F64, count: Size) -> List<F64> {
  var chance = (-mean).exp()
  List.filled_by(count, events => replace(edit chance, chance * mean / F64(events + 1)))
}

// The output of lags of 1 s, `t` after their input began to rise by 1 a second.
fn steady_rise(count: Size, t: F64) -> F64 {
  var output = t - F64(count)
  for events, chance in poisson(t, count) { output += F64(count - events) * chance }
  output
}

test "equal lags match their formula, even where a long chain turns sharply" {
  set_time_limit(120s)
  count = each(1, 3, 9, 50, 120)
  t = F64(count) * each(0.7, 1.4, 2.5)
  responses = ramp_responses(strides_up_to(t, List.filled(count, 1.0)), count)
  for sixteenths in 1..=20 {
    travel = t * F64(sixteenths) / 16.0
    var moves = List.filled(count, 0.0)
    _ = add_ramp(responses, Ramp(5.0, 5.0 - travel, 1.0), edit moves)
    for lag, move in moves {
      expected = steady_rise(lag + 1, max(t - travel, 0.0)) - steady_rise(lag + 1, t)
      expect move.is_near(expected, 1e-12 * travel)
    }
  }
}

// An integrator's step response is a ramp, so a ramp's is the area under `steady_rise`.
fn area_under_rise(count: Size, t: F64) -> F64 {
  var area = t * t / 2.0
  for lag in 1..=count { area -= steady_rise(lag, t) }
  area
}

test "a tank with equal lags matches its formula" {
  count = each(0, 1, 3, 9, 50)
  t = F64(count + 1) * each(0.7, 2.5)
  responses = ramp_responses(strides_up_to(t, List.filled(count, 1.0), integrator: 4.0), count + 1)
  for sixteenths in 1..=20 {
    travel = t * F64(sixteenths) / 16.0
    var moves = List.filled(count + 1, 0.0)
    _ = add_ramp(responses, Ramp(0.0, travel, 1.0), edit moves)
    for lags, move in moves {
      expected = area_under_rise(lags, t) - area_under_rise(lags, max(t - travel, 0.0))
      expect move.is_near(expected / 4.0, 1e-12 * travel * t)
    }
  }
}

test "with no lags, the output is the input" { expect_response([], 3.0, _ => 1.0) }
