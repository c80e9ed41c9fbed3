test "three equal lags oscillate at a gain of 8" {
  ultimate = find_ultimate([2.0, 2.0, 2.0], 1e-9)
  expect ultimate.gain.is_near(8.0, 1e-6)
  expect ultimate.period.is_near(4.0 * pi / (3.0).sqrt(), 1e-6)
}

test "a pure delay oscillates at a gain of 1, with a period of two delays" {
  ultimate = find_ultimate([], 5.0)
  expect ultimate.gain == 1.0 and ultimate.period.is_near(10.0, 1e-9)
}

// These were worked out from the published formulas, for a gain of 2, a lag of 10 and a delay of 1.
// That process has an ultimate gain of 8.175, and an ultimate period of 3.850.
table published(rule: Rule) -> (F64, F64, F64) {
  :ziegler_nichols_pi  => (3.68, 1.15, 0.0)
  :ziegler_nichols_pid => (4.91, 2.55, 2.36)
  :tyreus_luyben_pi    => (2.55, 0.302, 0.0)
  :cohen_coon_pid      => (6.79, 2.88, 2.43)
  :amigo_pid           => (2.35, 0.56, 1.14)
  :imc_pid             => (3.5, 0.333, 1.67)
  :simc_pi             => (2.5, 0.312, 0.0)
  :lambda_pi           => (0.455, 0.0455, 0.0)
}

test "each rule matches its published formula, with half of the period added to the delay" {
  rule = each(Rule.all)
  gains = rule.gains(Process(2.0, [10.0], 0.75), 0.5)
  expect (gains.kp, gains.ki, gains.kd) == published(rule)
}

test "every rule acts in the right direction, even with no lag or no delay" {
  sign = each(1.0, -1.0)
  process =
    each(Process(sign, [], 4.0), Process(sign, [4.0], 0.0), Process(sign, [1e9, 1e-9], 1e-9))
  gains = each(Rule.all).gains(process, 0.1)
  expect gains.kp * sign >= 0.0 and gains.ki * sign > 0.0 and gains.kd * sign >= 0.0
}

test "in standard form, a rule's own Ti and Td are rounded, and not those of its rounded gains" {
  // IMC's rounded gains would give a Td of 1.67 / 3.5, which is 0.477.
  (rule, gains) = each(
    (Rule.amigo_pid, Gains.standard(2.35, 4.2, 0.485)),
    (Rule.imc_pid, Gains.standard(3.5, 10.5, 0.476)),
    (Rule.simc_pi, Gains.standard(2.5, 8.0, 0.0)),
  )
  expect rule.gains(Process(2.0, [10.0], 0.75), 0.5, :standard) == gains
}

test "in standard form, every rule has a Kp of the right sign, and keeps its integral term" {
  sign = each(1e-12, -1e12)
  lags: List<F64> = each([], [1e-12], [4.0], [1e12, 1e-9])
  integrator: F64? = each(none, 1e-12, 1e12)
  process = Process(sign, lags, each(1e-12, 4.0, 1e12), integrator)
  rule = each(Rule.all)
  (gains, usual) = (rule.gains(process, 0.1, :standard), rule.gains(process, 0.1))
  expect gains.form() == :standard and gains.kp * sign > 0.0
  expect gains.ki.is_near(usual.ki, 0.016 * usual.ki.abs())
  expect gains.kd.is_near(usual.kd, 0.016 * usual.kd.abs())
}

test "a tank with a delay oscillates with a period of four delays" {
  ultimate = find_ultimate([], 5.0, integrator: 20.0)
  expect ultimate.gain.is_near(2.0 * pi, 1e-9) and ultimate.period.is_near(20.0, 1e-9)
}

test "a tank with two equal lags oscillates at twice its time over theirs" {
  ultimate = find_ultimate([4.0, 4.0], 1e-9, integrator: 20.0)
  expect ultimate.gain.is_near(10.0, 1e-6) and ultimate.period.is_near(8.0 * pi, 1e-6)
}

// These are for a gain of 2, an integrator of 30 and a delay of 2. That process has an ultimate
// gain of 11.78, and an ultimate period of 8. IMC's Kp is 15 (2λ + θ) / (λ + θ/2)², and Lambda's is
// 15 (2λ + θ) / (λ + θ)².
table published_for_tank(rule: Rule) -> (F64, F64, F64) {
  :ziegler_nichols_pi  => (5.3, 0.795, 0.0)
  :ziegler_nichols_pid => (7.07, 1.77, 7.07)
  :tyreus_luyben_pi    => (3.68, 0.209, 0.0)
  :cohen_coon_pid      => (10.0, 2.03, 7.27)
  :amigo_pid           => (3.38, 0.211, 3.38)
  :imc_pid             => (10.0, 1.67, 8.33)
  :simc_pi             => (3.75, 0.234, 0.0)
  :lambda_pi           => (3.28, 0.234, 0.0)
}

test "each rule matches its published formula for a tank" {
  rule = each(Rule.all)
  gains = rule.gains(Process(2.0, [], 1.75, integrator: 30.0), 0.5)
  expect (gains.kp, gains.ki, gains.kd) == published_for_tank(rule)
}

test "every rule gives a tank an integral term in the right direction, even with nothing else" {
  sign = each(1.0, -1.0)
  lags: List<F64> = each([], [1e9, 1e-9])
  process = Process(sign, lags, each(0.0, 4.0), integrator: each(1e-12, 1e12))
  gains = each(Rule.all).gains(process, 0.1)
  expect gains.kp * sign > 0.0 and gains.ki * sign > 0.0 and gains.kd * sign >= 0.0
}
