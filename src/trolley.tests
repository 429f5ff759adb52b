import ./ranges { UsualLimit, UsualTick }

const motors = Motors { speed: 1, acceleration: 0.5, hoist_speed: 1, tick_ms: 100 }

test "an ordinary run is one full push and one full brake" {
  run = Traverse(10, motors, :whole, 0)
  expect run.pulses()
    == [Pulse { start: 0, end: 20, lever: 4 }, Pulse { start: 100, end: 120, lever: -4 }]
  expect run.ticks() == 120
  expect run.acceleration(4).is_near(0.5, 1e-12) and run.top_speed().is_near(1.0, 1e-12)
}

test "a short run brakes before it reaches the speed limit" {
  run = Traverse(0.5, motors, :whole, 0)
  expect run.ticks() == 20 and run.top_speed().is_near(0.5, 1e-12)
}

test "a timed run splits the push and the brake alike" {
  pulses = Traverse(10, motors, :in_three, 25).pulses()
  expect pulses.map(pulse => (pulse.start, pulse.lever))
    == [(0, 1), (25, 2), (50, 1), (100, -1), (125, -2), (150, -1)]
}

test "the ends of every range still arrive exactly" {
  extreme = Motors {
    speed: each(0.001, 1000),
    acceleration: each(0.001, 1000),
    hoist_speed: 1,
    tick_ms: each(1, 10_000),
  }

  run = Traverse(each(-1000, 0.001, 1000), extreme, :in_three, 7)
  expect run.position(0, 0.0) == 0.0
  expect run.position(run.ticks(), 0.0) == F64(run.destination)
}

type Nearby = Position where -30 <= it <= 30 and it != 0

test "a motor that's given the pulses keeps the limits and arrives" (
  destination: Nearby,
  speed: UsualLimit,
  acceleration: UsualLimit,
  tick_ms: UsualTick,
  split: Split,
  gap: u8,
) {
  run = Traverse(destination, Motors { speed, acceleration, hoist_speed: 1, tick_ms }, split, gap)
  pulses = run.pulses()
  seconds = F64(tick_ms) / 1000.0
  var place = 0.0, velocity = 0.0
  for tick in 0..run.ticks() {
    lever = pulses.sum(pulse => pulse.lever_at(tick))
    expect lever == run.state(tick).lever

    push = run.acceleration(lever)
    place += velocity * seconds + push * seconds * seconds / 2.0
    velocity += push * seconds
    expect push.abs() <= F64(acceleration) + 1e-9 and velocity.abs() <= F64(speed) + 1e-9
    expect run.position(tick, 1.0).is_near(place, 1e-7)
  }

  expect place.is_near(F64(destination), 1e-7) and velocity.is_near(0.0, 1e-9)
}
