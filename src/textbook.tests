test "three equal lags oscillate at a gain of 8" {
  ultimate = find_ultimate([2.0, 2.0, 2.0], 1e-9)
  expect ultimate.gain.is_near(8.0, 1e-6)
  expect ultimate.period.is_near(4.0 * pi / (3.0).sqrt(), 1e-6)
}

test "a pure delay oscillates at a gain of 1, with a period of two delays" {
  ultimate = find_ultimate([], 5.0)
  expect ultimate.gain == 1.0 and ultimate.period.is_near(10.0, 1e-9)
}

// These were worked out from the published formulas, for a gain of 2, a lag of 10 and a delay of 1.
// That process has an ultimate gain of 8.175, and an ultimate period of 3.850.
table published(rule: Rule) -> (F64, F64, F64) {
  :ziegler_nichols_pi  => (3.68, 1.15, 0.0)
  :ziegler_nichols_pid => (4.91, 2.55, 2.36)
  :tyreus_luyben_pi    => (2.55, 0.302, 0.0)
  :cohen_coon_pid      => (6.79, 2.88, 2.43)
  :amigo_pid           => (2.35, 0.56, 1.14)
  :imc_pid             => (3.5, 0.333, 1.67)
  :simc_pi             => (2.5, 0.312, 0.0)
  :lambda_pi           => (0.455, 0.0455, 0.0)
}

test "each rule matches its published formula, with half of the period added to the delay" {
  rule = each(Rule.all)
  gains = rule.gains(Process(2.0, [10.0], 0.75), 0.5)
  expect (gains.kp, gains.ki, gains.kd) == published(rule)
}

test "every rule acts in the right direction, even with no lag or no delay" {
  sign = each(1.0, -1.0)
  process =
    each(Process(sign, [], 4.0), Process(sign, [4.0], 0.0), Process(sign, [1e9, 1e-9], 1e-9))
  gains = each(Rule.all).gains(process, 0.1)
  expect gains.kp * sign >= 0.0 and gains.ki * sign > 0.0 and gains.kd * sign >= 0.0
}
