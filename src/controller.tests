import ./actuator { Limits }

// Returns the actuator's position after each (target, measurement), with a sample each half second.
fn positions(gains: Gains, samples: [(F64, F64)], weight: F64 = 1.0) -> List<F64> {
  var valve = Actuator(Limits { low: 0.0, high: 20.0, slew: F64.infinity() }, 0.5, 10.0)
  var controller = Controller(gains, weight, 0.5, valve.position)
  samples.map(((target, measured)) => {
    _ = controller.act(edit valve, target, measured)
    valve.position
  })
}

test "a loop at rest stays at rest" {
  expect positions(Gains(2.0, 1.0, 3.0), [(0.0, 0.0), (0.0, 0.0)]) == [10.0, 10.0]
}

test "the proportional and integral terms add up, and a new target gives no derivative kick" {
  expect positions(Gains(2.0, 1.0, 3.0), [(1.0, 0.0), (1.0, 0.0)]) == [12.5, 13.0]
}

test "a weight scales the target in the proportional term alone" {
  samples = [(2.0, 0.0), (2.0, 1.0)]
  expect positions(Gains(2.0, 1.0, 0.0), samples, weight: 0.25) == [12.0, 10.5]
  expect positions(Gains(2.0, 1.0, 0.0), samples, weight: 0.0) == [11.0, 9.5]
}

test "the derivative opposes a moving measurement, and fades through its filter" {
  // The filter's lag equals the period, so it passes half of the slope of 2.
  expect positions(Gains(1.0, 0.0, 5.0), [(1.0, 1.0), (1.0, 1.0)]) == [5.0, 7.5]
}

test "the integral doesn't wind up at either limit" {
  sign = each(1.0, -1.0)
  samples = List.filled(100, (4.0 * sign, 0.0)) + [(-sign, 0.0)]
  moves = positions(Gains(1.0, 1.0, 0.0), samples)
  expect moves[99] == 10.0 + 10.0 * sign
  expect moves[100] == 10.0 + 4.5 * sign
}

test "gains are rounded to what the report prints" {
  gains = Gains(1.23456, 0.000987654, 45678.0)
  expect (gains.kp, gains.ki, gains.kd) == (1.23, 0.000988, 45700.0)
}

test "in standard form, it's Kp, Ti and Td that are rounded, and Ki and Kd follow from them" {
  sign = each(1.0, -1.0)
  gains = Form.standard.gains(1.23456 * sign, 0.0987654 * sign, 45.678 * sign, 1.0)
  expect gains.times == Times { integral: 12.5, derivative: 37.0 } and gains.filter_time() == 3.7
  expect (gains.kp, gains.ki, gains.kd) == (1.23 * sign, 1.23 * sign / 12.5, 1.23 * sign * 37.0)
}

test "gains act alike in either form" {
  samples = [(1.0, 0.0), (1.0, 0.25), (1.0, 0.75)]
  expect positions(Gains.standard(2.0, 4.0, 1.5), samples)
    == positions(Gains(2.0, 0.5, 3.0), samples)
}

test "in standard form, an integral term that stands alone is kept, with a tiny Kp" {
  sign = each(1.0, -1.0)
  expect Form.standard.gains(0.0, 0.05 * sign, 0.0, 2.0) == Gains.standard(1e-4 * sign, 0.002, 0.0)
  expect Form.parallel.gains(0.0, 0.05 * sign, 0.0, 2.0) == Gains(0.0, 0.05 * sign, 0.0)
}

test "rounding gains again doesn't change them" (p: u16, i: u16, d: u16, form: Form) {
  once = form.gains(F64(p) / 7.0, (1.0 + F64(i)) / 1300.0, F64(d) / 11.0, 0.3)
  expect form.gains(once.kp, once.ki, once.kd, 0.3) == once
}
