const speck = Pane { width: 0.01, height: 0.01 }
const one_meter = Pendulum { pane: speck, cable: 0.995 }

fn swing_for(pendulum: Pendulum, start: Swing, push: F64, seconds: F64) -> Swing {
  var swing = start
  for _ in 0..200 {
    swing = pendulum.advance(swing, push, pendulum.cable, seconds / 200.0)
  }

  swing
}

test "periods match the textbook's" {
  expect one_meter.period().is_near(2.0064, 0.0001)

  // A one-meter rod that hangs by its end.
  expect Pendulum { pane: Pane { width: 0.01, height: 1 }, cable: 0.0 }.period()
    .is_near(1.6382, 0.0001)
}

test "a wider pane swings more slowly" {
  narrow = Pendulum { pane: Pane { width: 1, height: 2 }, cable: 2.0 }
  wide = Pendulum { pane: Pane { width: 6, height: 2 }, cable: 2.0 }
  expect narrow.period().is_near(3.555, 0.001) and wide.period().is_near(4.068, 0.001)
}

test "a swing of 60 degrees takes 7.318% longer than a small one" {
  start = Swing { angle: 60.0.to_radians() }
  end = swing_for(one_meter, start, 0.0, one_meter.period() * 1.07318)
  expect end.angle.is_near(start.angle, 1e-6) and end.momentum.is_near(0.0, 1e-4)
}

test "a push leaves the pane trailing after half a swing, and plumb after a whole one" {
  pendulum = Pendulum { pane: Pane { width: 3, height: 2 }, cable: 4.0 }
  expect swing_for(pendulum, Swing {}, 0.1, pendulum.period() / 2.0).angle.is_near(-0.02039, 1e-5)
  expect swing_for(pendulum, Swing {}, 0.1, pendulum.period()).angle.is_near(0.0, 1e-6)
}

test "slowly paying out 16 times the cable leaves an eighth of the angle" {
  var pendulum = one_meter, swing = Swing { angle: 0.08 }, widest = 0.0
  for step in 1..=31_000 {
    cable = 0.995 + 15.0 * F64(min(step, 30_000)) / 30_000.0
    swing = pendulum.advance(swing, 0.0, cable, 0.01)
    pendulum.cable = cable
    if step > 30_000 { widest = max(widest, swing.angle.abs()) }
  }

  expect widest.is_near(0.01, 0.0001)
}

test "the cable goes slack if the trolley rushes toward the pane" {
  expect one_meter.is_taut(Swing { angle: 0.5 }, 1.0)
  expect not one_meter.is_taut(Swing { angle: 0.5 }, 30.0)
}

test "the sway that a swing's energy gives is as far as it goes, even past the horizontal" {
  pendulum = Pendulum { pane: Pane { width: 2, height: 1.5 }, cable: 3.0 }
  start = Swing { angle: each(0.0, -0.4), momentum: each(0.0, 3.0, -25.0, 40.0) }
  var swing = start, widest = 0.0
  for _ in 0..8000 {
    swing = pendulum.advance(swing, 0.0, 3.0, 0.001)
    widest = max(widest, 3.75 * swing.angle.sin().abs())
  }

  expect pendulum.free_sway(start).is_near(widest, 1e-5)
}
