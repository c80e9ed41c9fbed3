import ./actuator { Actuator, Limits }

fn Plant.drive(edit self, input: F64, observe: fn(F64, Course) -> Look) {
  @advance(input, @sampled.slew.is_finite(), @sampled.process.is_tank(), observe)
}

// Checks the response to a unit step against a formula, at every moment that's observed.
fn expect_response(process: Process, period: F64, tolerance: F64, formula: fn(F64) -> F64) {
  sampled = SampledProcess(process, period, F64.infinity())
  var plant = Plant(sampled, 0.0)
  longest_move = each(F64.infinity(), 0.001)
  while plant.time < 10.0 * process.transit_time() {
    plant.drive(1.0, (time, output) => {
      since_arrival = time - process.delay
      expected = if since_arrival < 1e-9 { 0.0 } else { process.gain * formula(since_arrival) }
      expect (output.end - expected).abs() <= tolerance
      if output.distance > longest_move { :closer } else { :enough }
    })
  }
}

test "one lag is exact, whether or not the delay is a whole number of periods" {
  process = Process(-2.0, [5.0], each(0.0, 0.3, 1.0, 1.37))
  expect_response(process, each(0.1, 0.7, 20.0), 1e-9, t => 1.0 - (-t / 5.0).exp())
}

test "a pure delay passes its input on unchanged" {
  expect_response(Process(3.0, [], each(0.3, 1.0, 1.37)), each(0.1, 0.7), 0.0, _ => 1.0)
}

test "two lags match their formula, however far apart they are" {
  short = each(1e-6, 0.1, 4.0)
  expect_response(Process(1.0, [short, 10.0], 2.0), each(0.2, 3.0), 1e-12, t => {
    1.0 - (10.0 * (-t / 10.0).exp() - short * (-t / short).exp()) / (10.0 - short)
  })
}

test "three equal lags match their formula" {
  expect_response(Process(1.0, [1.0, 1.0, 1.0], 0.0), each(0.1, 2.0), 1e-12, t => {
    1.0 - (-t).exp() * (1.0 + t + t * t / 2.0)
  })
}

test "a tank rises by its input over its integrator's time, once its lag has caught up" {
  (delay, period) = (each(0.0, 0.3, 1.37), each(0.1, 0.7, 20.0))
  lag = each(1e-6, 5.0)
  expect_response(Process(-2.0, [lag], delay, integrator: 100.0), period, 1e-12, t => {
    (t + lag * (-t / lag).expm1()) / 100.0
  })

  expect_response(Process(-2.0, [], 1.0 + delay, integrator: 100.0), period, 1e-12, t => t / 100.0)
}

test "a tank feels a valve's travel, and a load all at once" {
  delay = each(0.0, 4.0, 8.5, 10.0, 29.0)
  load = each(0.0, -3.0)
  sampled = SampledProcess(Process(-2.0, [], delay, integrator: 50.0), 10.0, 1.0)
  var plant = Plant(sampled, load)
  longest_move = each(F64.infinity(), 0.01)
  for _ in 0..5 {
    plant.drive(3.0 + load, (time, output) => {
      t = max(time - delay, 0.0)
      poured = load * t + if t < 3.0 { t * t / 2.0 } else { 3.0 * t - 4.5 }
      expect output.end.is_near(-2.0 * poured / 50.0, 1e-12)
      if output.distance > longest_move { :closer } else { :enough }
    })
  }
}

// Each move takes the same time, and they end where they began, so their travel cancels out.
test "a tank keeps all that was poured into it, for good" (is_open: [Bool; 12], size: u8) {
  lags: List<F64> = each([], [1e-9], [3.0, 3.0, 0.2])
  integrator = (10.0).powi(Int(size) % 25 - 12)
  process = Process(2.0, lags, each(0.0, 2.6), integrator)
  sampled = SampledProcess(process, 2.0, each(F64.infinity(), 0.8))
  var plant = Plant(sampled, 0.0)
  for open in is_open {
    plant.drive(if open { 1.0 } else { 0.0 }, (_, _) => :enough)
  }

  for _ in 0..100 { plant.drive(0.0, (_, _) => :enough) }

  held = plant.output
  poured = 4.0 * F64(is_open.count(open => open)) / integrator
  expect held.is_near(poured, 1e-13 * poured)
  for _ in 0..1000 { plant.drive(0.0, (_, _) => :enough) }
  expect plant.output == held
}

test "a steady state stays steady" {
  sampled = SampledProcess(Process(2.0, [3.0, 1.0], 0.75), 0.5, each(F64.infinity(), 1.0))
  var plant = Plant(sampled, 0.0)
  for _ in 0..100 {
    plant.drive(0.0, (_, output) => {
      expect output == Course { start: 0.0, end: 0.0, distance: 0.0 }
      :enough
    })
  }

  expect plant.time.is_near(50.0, 1e-9)
}

test "a move of 3 at a slew of 1 takes 3 s of a 10 s period, and a load comes all at once" {
  delay = each(0.0, 4.0, 8.5, 10.0, 29.0)
  load = each(0.0, 5.0, -3.0)
  sampled = SampledProcess(Process(-2.0, [], delay), 10.0, 1.0)
  var plant = Plant(sampled, load)
  longest_move = each(F64.infinity(), 0.01)
  for _ in 0..5 {
    plant.drive(3.0 + load, (time, output) => {
      expected = if time < delay + 1e-9 { 0.0 } else { -2.0 * (load + min(time - delay, 3.0)) }
      expect output.end.is_near(expected, 1e-9)
      if output.distance > longest_move { :closer } else { :enough }
    })
  }
}

// With no lags, the output is what the process feels.
test "the process never feels the actuator pass its limits or its slew rate" (
  commands: List<i8>,
  speed: u8,
  tenths: u8,
) {
  limits = Limits { low: -40.0, high: 70.0, slew: (1.05).powi(Int(speed)) / 10.0 }
  sampled = SampledProcess(Process(1.0, [], F64(tenths) / 10.0), 5.0, limits.slew)
  var valve = Actuator(limits, 5.0, 0.0), plant = Plant(sampled, 0.0), then = 0.0, felt = 0.0
  for command in commands + List.filled(6, i8(0)) {
    valve.move_toward(F64(command))
    plant.drive(valve.position, (time, output) => {
      if output.distance > 1.0 { return :closer }

      expect limits.low - 1e-9 <= output.end <= limits.high + 1e-9
      expect (output.end - felt).abs() <= limits.slew * (time - then + 1e-9)
      (then, felt) = (time, output.end)
      :enough
    })
  }
}

test "plants that are alike give the same outputs from then on" (
  first: [Bool; 4],
  second: [Bool; 4],
) {
  lags: List<F64> = each([], [1e-3], [3.0])
  sampled = SampledProcess(Process(1.0, lags, each(0.0, 0.5, 2.5)), 1.0, 1.0)
  var plants = [first, second].map(inputs => {
    var plant = Plant(sampled, 0.0)
    for is_on in inputs {
      plant.drive(if is_on { 1.0 } else { 0.0 }, (_, _) => :enough)
    }

    plant
  })

  are_alike = plants[0].is_in(plants[1].state())
  expect are_alike or first != second
  for _ in 0..5 {
    for edit plant in plants { plant.drive(0.5, (_, _) => :enough) }
    expect not are_alike or plants[0].output == plants[1].output
  }
}

// A run's figures are proved to cover what its observer is shown, so nothing may be kept from that.
test "the observer is shown all of each period, however closely it looks" (looks: List<Look>) {
  lags: List<F64> = each([], [3.0], [3.0, 1.0, 0.2])
  slew = each(F64.infinity(), 6.0, 1e6)
  process = Process(2.0, lags, each(0.0, 0.5, 0.7), integrator: each(none, some(4.0)))
  sampled = SampledProcess(process, 0.5, slew)
  var plant = Plant(sampled, 0.0), left = looks
  for input in [1.0, -2.0, 0.0, 3.0, 3.0] {
    var time = plant.time, output = plant.output, closer_looks = 0
    plant.drive(input, (end_time, course) => {
      // The shortest stride can't be halved. It's some fifty looks down.
      if course.distance > 0.0 and closer_looks < 30 and left.pop() == :closer {
        closer_looks += 1
        return :closer
      }

      expect end_time >= time
      expect process.level_count() == 0 or course.start.is_near(output, 1e-12)
      (time, output) = (end_time, course.end)
      :enough
    })

    expect time.is_near(plant.time, 1e-12) and output == plant.output
  }
}
