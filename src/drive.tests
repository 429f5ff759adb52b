import ./ranges { UsualLimit, UsualTick }
import ./timings

const motors = Motors { speed: 1, acceleration: 0.8, hoist_speed: 1, tick_ms: 20 }

fn driven(file: Str, limits: Motors = motors) -> Drive {
  Drive(timings.read(file, limits.tick_ms), limits, 10)
}

// Each stretch's ticks, and its acceleration.
fn Drive.rows(self) -> List<(Int, Int, F64)> {
  @pulses().map(pulse => (pulse.start, pulse.end, @acceleration(pulse.lever)))
}

test "pulses within the limits are followed as they're written" {
  drive = driven("brake 25% at 8.2 for 4\npush 25% at 1 for 4")
  expect drive.rows() == [(50, 250, 0.2), (410, 610, -0.2)]
  expect (drive.ticks(), drive.held_back, drive.top_speed()) == (610, 0, 0.8)
  expect drive.distance() == 5.76
}

test "the last tick before full speed, and before rest, gets what's left" {
  drive = driven("push 100% at 0 for 2\nbrake 100% at 10 for 2")
  expect drive.rows() == [(0, 62, 0.8), (62, 63, 0.4), (500, 562, -0.8), (562, 563, -0.4)]
  expect (drive.ticks(), drive.held_back, drive.distance()) == (563, 76, 10)
}

test "pulses add up before they're held back, and those that meet make one stretch" {
  drive = driven(
    "push 100% at 0 for 0.4\npush 100% at 0 for 0.2\nbrake 50% at 0 for 0.2\n"
      + "brake 50% at 1 for 0.4\nbrake 50% at 1.4 for 0.4"
  )
  expect drive.rows() == [(0, 20, 0.8), (50, 90, -0.4)] and drive.held_back == 10
}

test "a brake at rest is held back, and doesn't make the run longer" {
  drive = driven("push 50% at 0 for 1\nbrake 50% at 1 for 1\nbrake 1% at 3600 for 3600")
  expect drive.ticks() == 100 and drive.held_back == 180_000
}

test "a run has to start and to stop" {
  expect driven("brake 100% at 0 for 1") fails :never_moves
  expect driven("push 50% at 0 for 1\nbrake 50% at 0 for 1") fails :never_moves
  expect driven("push 100% at 0 for 0.62\nbrake 100% at 10 for 0.6") fails :still_moving
  expect driven("brake 100% at 0 for 1\npush 1% at 1 for 0.02") fails :still_moving
}

test "half a millimeter is rounded up, but a limit is on the exact distance" {
  limits = Motors { ..motors, acceleration: 1, tick_ms: 10 }
  half = driven("push 100% at 0 for 0.01\nbrake 100% at 0.05 for 0.01", limits)
  less = driven("push 100% at 0 for 0.01\nbrake 100% at 0.04 for 0.01", limits)
  expect (half.distance(), less.distance()) == (0.001, 0) and less.goes_over(0)
  expect not driven("push 100% at 0 for 2\nbrake 100% at 10 for 2").goes_over(10)
}

test "the largest figures don't overflow" {
  limits = Motors { speed: 1000, acceleration: 1000, hoist_speed: 1, tick_ms: 10_000 }
  drive = driven("push 100% at 0 for 3600\n".repeat(11) + "brake 100% at 3600 for 3600", limits)
  expect drive.distance() == 3_600_000
}

type Tick = Int where 0 <= it <= 60
type Share = Int where -100 <= it <= 100
type Written = List<(Tick, Tick, Share)> where it.size <= 11

test "the trolley does what a motor that's held back in each tick would do" (
  written: Written,
  speed: UsualLimit,
  acceleration: UsualLimit,
  tick_ms: UsualTick,
  goes_left: Bool,
) {
  // The first pulse is sure to move it, and the last to stop it.
  var pulses: List<WrittenPulse> = [
    WrittenPulse { start: 0, end: 1, percent: 1 },
    WrittenPulse { start: 130, end: 260, percent: -100 },
  ]
  for (at, lasting, percent) in written {
    pulses.push(WrittenPulse { start: 1 + at, end: 2 + at + lasting, percent })
  }

  ahead = if goes_left { -1.0 } else { 1.0 }
  limits = Motors { speed, acceleration, hoist_speed: 1, tick_ms }
  drive = Drive(pulses, limits, if goes_left { -1 } else { 1 })

  (seconds, limit) = (F64(tick_ms) / 1000.0, F64(acceleration))
  var place = 0.0, velocity = 0.0, top = 0.0, held_back = 0, stopped = 0
  for tick in 0..260 {
    asked = limit * F64(pulses.sum(pulse => pulse.percent_at(tick))) / 100.0
    next = (velocity + asked.clamp(-limit, limit) * seconds).clamp(0.0, F64(speed))
    push = (next - velocity) / seconds
    if not push.is_near(asked, 1e-10) { held_back += 1 }
    if max(velocity, next) > 1e-10 { stopped = tick + 1 }
    place += (velocity + next) / 2.0 * seconds
    velocity = next
    top = max(top, next)

    lever = drive.state(tick).lever
    expect drive.pulses().sum(pulse => pulse.lever_at(tick)) == lever
    expect drive.acceleration(lever).is_near(ahead * push, 1e-10)
    expect drive.position(tick, 1.0).is_near(ahead * place, 1e-9)
  }

  expect (drive.held_back, drive.ticks()) == (held_back, stopped)
  expect drive.top_speed().is_near(top, 1e-10) and F64(drive.distance()).is_near(place, 0.000500001)
}
