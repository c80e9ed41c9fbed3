// The last lag's level after one stride, from rest, with an input of 1.
fn step_response(lags: [F64], seconds: F64) -> F64 {
  strides = strides_up_to(seconds, lags)
  var levels = List.filled(lags.size, 0.0)
  strides[strides.size - 1].advance(edit levels, 1.0)
  levels[lags.size - 1]
}

test "two lags match their formula, however far apart they are" {
  short = each(1e-12, 1e-6, 0.1, 4.0)
  t = each(0.0, 1e-12, 0.003, 1.0, 25.0, 1e12)
  expected = 1.0 - (10.0 * (-t / 10.0).exp() - short * (-t / short).exp()) / (10.0 - short)
  expect step_response([10.0, short], t).is_near(expected, 1e-14)
}

test "lags that are equal, or nearly so, match their formula" {
  count = each(1, 3, 50)
  spread = each(0.0, 1e-15)
  t = each(0.01, 1.0, 3.0, 45.0, 200.0)
  var expected = 1.0, term = (-t).exp()
  for k in 1..=count {
    expected -= term
    term *= t / F64(k)
  }

  expect step_response(List.filled_by(count, k => 1.0 - spread * F64(k)), t)
    .is_near(expected, 1e-12)
}
