test "a term that's too small to matter is dropped" {
  stay = Move { kp: 1.0, ki: 1.0, kd: 1.0 }
  expect stay.apply(Gains(-2.0, -1.0, -0.001), 1.0) == Gains(-2.0, -1.0, 0.0)
  expect stay.apply(Gains(0.001, 1.0, 0.5), 1.0) == Gains(0.0, 1.0, 0.0)
}

test "in standard form, a derivative can be dropped, but a dropped Kp leaves a trace" {
  stay = Move { kp: 1.0, ki: 1.0, kd: 1.0 }
  expect stay.apply(Gains.standard(-2.0, 2.0, 0.005), 1.0) == Gains.standard(-2.0, 2.0, 0.0)
  expect stay.apply(Gains.standard(0.005, 0.005, 500.0), 1.0) == Gains.standard(0.001, 0.001, 0.0)
}

test "a move is lengthened only until it's long, so that it can't overflow" {
  move = Move { kp: 0.5, ki: 1.0, kd: 1.25 }.lengthened()
  expect move == Move { kp: 0.25, ki: 1.0, kd: 1.5625 } and move.lengthened() == move
}
