import ./jobs { Job }
import ./planner
import ./ranges { OneToThree }
import ./samples { attempt_at, late, long_haul, on_time, van, wall, yard }
import ./site { Obstacle }
import ./timings

fn in_centimeters(lengths: [F64]) -> List<F64> { lengths.map(each => (each * 100.0).round_to(1)) }

test "a second pulse on time takes out the first one's swing, and a late one doesn't" {
  expect in_centimeters(attempt_at(yard, on_time).swings) == [29.7, 0.2, 29.7, 0.4]
  expect in_centimeters(attempt_at(yard, late).swings) == [29.7, 23.1, 43.7, 46.1]
}

test "it stops wherever its pulses take it, in either direction" {
  var job = yard
  job.site.obstacles = []
  job.site.destination = each(10, -10)
  expect attempt_at(job, on_time).overshoot == -0.08 and attempt_at(job, late).overshoot == 0.059
}

test "the swing after the last brake is what's left if the pane isn't lowered" {
  attempt = attempt_at(yard, each(late, "push 100% at 0 for 2\nbrake 100% at 10 for 2"))
  unlowered = Move { ..attempt.move, end_height: attempt.move.travel_height }
  expect attempt.swings[3].is_near(forecast.predict(unlowered).leftover, 1e-4)
}

test "the hit that's told is the measured cable's, or else the first listed one's" {
  expect attempt_at(yard, on_time).telling_outcome() is none
  expect attempt_at(yard, late).telling_outcome()?.cable.percent == -10.0

  onto_the_van = attempt_at(yard, "push 25% at 0 for 4\nbrake 25% at 8.2 for 4")
  expect onto_the_van.outcomes.all(outcome => outcome.strike?.obstacle == van)
  expect onto_the_van.telling_outcome() == onto_the_van.as_measured()
}

test "a hit on just the last cable is told" {
  var job = yard
  job.site.destination = 9.6
  job.site.obstacles[1].left = 11.005
  attempt = attempt_at(job, on_time)
  expect attempt.outcomes.count(outcome => outcome.strike is not none) == 1
  expect attempt.telling_outcome()?.cable.percent == 10.0
}

test "it's tried on the cables that the plan shows" {
  percents = attempt_at(long_haul, on_time).outcomes.map(outcome => outcome.cable.percent)
  expect percents.size > 5
  expect percents == planner.plan(long_haul).chosen.trials.shown().map(trial => trial.cable.percent)
}

test "an attempt has to move, and to stop" {
  expect attempt_at(yard, "brake 100% at 0 for 1") fails :unfinished(:never_moves)
  expect attempt_at(yard, "push 100% at 0 for 1") fails :unfinished(:still_moving)
}

test "an attempt may go 1000 m, and no further" {
  var job = yard
  job.motors.tick_ms = 250
  expect attempt_at(job, "push 100% at 0 for 2\nbrake 100% at 1000 for 2").overshoot == 990
  expect attempt_at(job, "push 100% at 0 for 2\nbrake 100% at 1000.25 for 2") fails :too_far
}

test "an attempt may take an hour to show, with the lift and the sway that's watched" {
  set_time_limit(120s)
  var job = yard
  job.motors.tick_ms = 250
  expect attempt_at(job, "push 10% at 3577 for 1\nbrake 10% at 3578 for 1") succeeds
  expect attempt_at(job, "push 10% at 3578 for 1\nbrake 10% at 3579 for 1") fails Refusal.too_slow
}

test "a swing that's only too wild on a wrong cable is refused too" {
  var job = Job { ..yard, cable_error: 1 }
  job.site = site.Site { ..yard.site, cable: 1.4, obstacles: [] }
  job.site.pane = site.Pane { width: 6, height: 0.5 }
  job.motors.speed = 0.7
  job.site.destination = 0.5
  pumping =
    "push 100% at 0 for 1\nbrake 100% at 1.6 for 1\npush 100% at 3.2 for 1\nbrake 100% at 4.8 for 1"
  expect attempt_at(job, pumping) succeeds
  job.cable_error = 30
  expect planner.plan(job) succeeds
  expect attempt_at(job, pumping) fails Refusal.too_wild
}

test "a narrow pane can't slip through a thin post between two steps of the simulation" {
  var job = yard
  job.site.pane.width = 0.01
  job.motors.speed = 8
  left = 41 + Meters.units(10 * each(0..8))
  job.site.obstacles = [Obstacle { left, right: left + 0.001, height: 7, name: "post" }]

  // The push lasts for about two swings, so the pane hangs nearly straight as it passes, at 8 cm a
  // step.
  attempt = attempt_at(job, "push 100% at 0 for 10\nbrake 100% at 12 for 10")
  expect attempt.outcomes.all(outcome => outcome.strike?.obstacle?.name == "post")
}

type Millimeters = Int where 0 <= it <= 600

test "an attempt with the ordinary move's commands is told the same first hit" (
  speed: OneToThree,
  width: OneToThree,
  beyond: Millimeters,
  height: Millimeters,
  goes_left: Bool,
) {
  set_time_limit(120s)

  // A narrow pane swings at a thin post, which it may clip or go through between two steps.
  var job = Job { ..yard, lift: 1, clearance: 0.1 }
  job.motors.speed = units.Limit.units(1000 * speed)
  job.motors.acceleration = job.motors.speed
  job.site.pane.width = Meters.units(10 * width)
  (ahead, distance) = (if goes_left { -1 } else { 1 }, 7000 * speed)
  job.site.destination = Meters.units(ahead * distance)
  left = Meters.units(ahead * (distance + 230 + beyond / 3))
  job.site.obstacles = [
    Obstacle { left, right: left + 0.001, height: Meters.units(300 + 5 * height) },
  ]

  plan = planner.plan(job)
  twin = try_out(plan, timings.read("push 100% at 0 for 1\nbrake 100% at 7 for 1", 20))
  expect twin.move.run.pulses().map(pulse => (pulse.start, pulse.end))
    == plan.chosen.ordinary.run.pulses().map(pulse => (pulse.start, pulse.end))
  expect plan.ordinary_strike == twin.as_measured().strike
  expect plan.ordinary_strike is not none
}
