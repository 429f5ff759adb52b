import ../picture/page
import ../planner { plan }
import ../ranges { OneToEight }
import ../report
import ../samples { van, wall, yard }
import ../site { Pane }
import ../units { meters }
import ./sketches { Sketch, twentieths }

// The lift, or none if the job is refused, and what's said about that.
fn lift_and_words(job: Job) -> (Meters?, Text) {
  made = plan(job) catch refusal { return (none, refusal.explain(job)) }
  (made.chosen.timed.lift(), "{made.lift_reason}")
}

test "a post that can be lifted over isn't blamed for what else goes wrong" {
  var job = Job { ..yard, split: :in_two, cable_error: 30, clearance: 0.01 }
  job.site.obstacles = [Obstacle { left: -2, right: -1.01, height: 2.5 }]
  expect plan(job).lift_reason == :higher_than_needed(Refusal.sways_into_landing.reason(job))
  expect plan(Job { ..job, shortest_cable: 3 }) fails :sways_into_landing

  job = Job { ..yard, split: :in_two }
  job.motors.tick_ms = 1000
  job.site.obstacles = [
    Obstacle { left: -2, right: -1.2, height: 1 },
    Obstacle { ..wall, left: 11.21, height: 5 },
  ]
  expect plan(job) fails :too_close(Obstacle { name: "wall", .. })
}

test "the tick is blamed if it's too long over something that has to be crossed" {
  var job = yard
  job.motors.tick_ms = 1000
  job.site.obstacles = [Obstacle { ..van, height: 5 }, Obstacle { ..wall, left: 11.1, height: 1 }]
  expect plan(job) fails :tick_too_long(_)
}

test "what's said beside a wall doesn't depend on what would go wrong up over it" (
  sketch: Sketch,
  step: OneToEight,
  is_too_near: Bool,
) {
  set_time_limit(120s)

  // The tick is too long for a swing in the top meter, and short enough for one halfway up.
  var job = sketch.bare_job()
  job.site.pane = Pane { width: 1, height: 1 }
  job.motors.tick_ms = 700 + 20 * sketch.tick
  var tall = sketch.wall_for(job, twentieths(job, 1 + step))
  if is_too_near {
    tall = sketch.obstacle(job.site.destination.abs() + 0.5 + job.clearance, 30, 20)
  }

  job.site.obstacles = [tall]
  beside_tall = lift_and_words(job)
  job.site.obstacles[0].height = job.site.cable - 0.8 - job.clearance
  expect lift_and_words(job) == beside_tall
}

test "a lift isn't called too low if a still pane has no room to land" (
  sketch: Sketch,
  rise: OneToEight,
  lift: OneToEight,
) {
  set_time_limit(120s)
  var job = Job { ..sketch.job(), lift: Meters.units(200 * lift) }
  room = job.site.destination.abs() + job.site.pane.width.div(2, :ceiling) + job.clearance
  beside = sketch.obstacle(room - 0.001, 30, job.site.landing_height() + Meters.units(250 * rise))
  job.site.obstacles.push(beside)
  expect lift_and_words(job) == (none, Refusal.too_close(beside).explain(job))
}

test "the plan and the picture both speak of a higher lift just when a wall has raised it" (
  sketch: Sketch,
  step: OneToEight,
) {
  set_time_limit(120s)
  var job = sketch.bare_job()
  needed = plan(job).chosen.timed.lift()
  beyond = sketch.wall_for(job, twentieths(job, 12 + step))
  job.site.obstacles.push(beyond)

  made = plan(job)
  is_raised = made.chosen.timed.lift() > needed
  (printed, picture) = (report.describe(made), page.draw(made))
  expect printed.contains("higher than the way needs") == is_raised
  expect printed.contains("would come within {meters(job.clearance)} of {beyond.title()}.\n")
    == is_raised
  expect picture.count("higher than the way needs") == if is_raised { 2 } else { 0 }
  expect picture.contains("to clear all that") != is_raised
}
