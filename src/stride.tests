fn stride_of(seconds: F64, lags: [F64], integrator: F64? = none) -> Stride {
  var strides = strides_up_to(seconds, lags, integrator)
  strides.pop() else panic("there's always a shortest stride")
}

// The last lag's level after one stride, from rest, with an input of 1.
fn step_response(lags: [F64], seconds: F64) -> F64 {
  var levels = List.filled(lags.size, 0.0)
  stride_of(seconds, lags).advance(edit levels, 1.0)
  levels[lags.size - 1]
}

test "two lags match their formula, however far apart they are" {
  short = each(1e-12, 1e-6, 0.1, 4.0)
  t = each(0.0, 1e-12, 0.003, 1.0, 25.0, 1e12)
  expected = 1.0 - (10.0 * (-t / 10.0).exp() - short * (-t / short).exp()) / (10.0 - short)
  expect step_response([10.0, short], t).is_near(expected, 1e-14)
}

test "lags that are equal, or nearly so, match their formula" {
  count = each(1, 3, 50)
  spread = each(0.0, 1e-15)
  t = each(0.01, 1.0, 3.0, 45.0, 200.0)
  var expected = 1.0, term = (-t).exp()
  for k in 1..=count {
    expected -= term
    term *= t / F64(k)
  }

  expect step_response(List.filled_by(count, k => 1.0 - spread * F64(k)), t)
    .is_near(expected, 1e-12)
}

test "the output stays within its course's bounds" (chain: [(u8, i8); 5], count: u8, input: i8) {
  links = chain[..Int(count) % 6]
  lags = links.map(((size, _)) => (1.05).powi(Int(size)) / 100.0).sorted_by(lag => -lag)
  var levels = links.map(((_, level)) => F64(level))
  integrator = each(none, some(3.0))
  if integrator is not none { levels.insert(0, F64(count) - 128.0) }
  course = stride_of(10.0, lags, integrator).course(levels, F64(input))

  short = stride_of(0.01, lags, integrator)
  for _ in 0..1000 {
    short.advance(edit levels, F64(input))
    output = levels.last() else F64(input)
    expect output <= course.ceiling() + 1e-9 and output.abs() <= course.extent() + 1e-9
  }

  expect course.end.is_near(levels.last() else F64(input), 1e-9)
}
