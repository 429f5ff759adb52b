import ../picture/page
import ../planner { plan }
import ../plans { Plan }
import ../ranges { OneToEight }
import ../report
import ../samples { plan_with, van, wall, yard }
import ../site { Obstacle, Pane, Site }
import ../units { Motors, meters }
import ./models { expect_ordinary_gap, expect_timed_gap, extra_cables, furthest_reach }
import ./sketches { Sketch, halves, twentieths }

type LiftMillimeters = Int where 10 <= it <= 11_000

// The lift that's picked.

test "the pane is lifted above a post that only its swing would come near" {
  var job = yard
  job.site.obstacles = [Obstacle { left: -2, right: -1.2, height: 4 }]
  expect plan(job).chosen.timed.travel_height > 4.2
  job.site.obstacles = [Obstacle { left: -2, right: -1.25, height: 4 }]
  expect plan(job).chosen.timed.travel_height < 0.3
}

test "the pane may start right against something, and is lifted over it" {
  post =
    each(Obstacle { left: 1, right: 2, height: 3 }, Obstacle { left: -2, right: -1, height: 3 })
  expect plan_with(job => job.site.obstacles.push(post)).chosen.timed.travel_height > 3.2
}

test "a wall that only a try at a lower height would come near doesn't change the plan" {
  var job = Job { ..yard, split: :in_two, cable_error: 2 }
  job.site = Site {
    pane: Pane { width: 0.5, height: 3.5 },
    cable: 7,
    obstacles: [],
    destination: 7.5,
  }

  job.motors = Motors { speed: 0.5, acceleration: 0.2, hoist_speed: 0.6, tick_ms: 10 }
  in_the_open = plan(job)
  job.site.obstacles.push(Obstacle { left: 7.965, right: 30, height: each(20, 6, 1) })
  expect plan(job).chosen.trials == in_the_open.chosen.trials
}

test "a job that has room beside a tall wall isn't refused beside a lower one" {
  var job = Job { ..yard, split: :in_two, cable_error: 5 }
  job.site = Site {
    pane: Pane { width: 4, height: 1.5 },
    cable: 10,
    obstacles: [],
    destination: 16,
  }

  job.motors = Motors { ..job.motors, speed: 1.5, acceleration: 1.5 }
  job.site.obstacles.push(Obstacle { left: 18.308, right: 30, height: each(20, 9.1) })
  expect plan(job).chosen.timed.travel_height < 0.5
}

test "a job that has a plan over a block isn't refused once the block is gone" {
  var job = Job { ..yard, split: :in_two }
  job.site.obstacles = [Obstacle { ..wall, left: 11.23 }, Obstacle { ..van, height: 4 }]
  expect plan(job) succeeds
  _ = job.site.obstacles.pop()
  expect plan(job) succeeds
}

test "a leftover sway that would knock a corner takes a higher lift, or else is refused" {
  var job = Job { ..yard, split: :in_two, cable_error: 30, clearance: 0.01 }
  made = plan(job)
  expect made.chosen.timed.travel_height > 3
  for extra in extra_cables(job, made) { expect_timed_gap(job, made.chosen.timed, extra) }

  job.shortest_cable = 3
  expect plan(job) fails :sways_into_landing
}

test "a wall of any height that the plan keeps clear of doesn't change it" (
  sketch: Sketch,
  post: OneToEight?,
  wall_height: OneToEight,
) {
  set_time_limit(120s)
  var job = sketch.job()

  // A post behind the pickup is lifted over if the swing goes back at all.
  var ground = max(job.site.pickup_height(), job.site.landing_height())
  if post is some(height) {
    ground += Meters.units(100 * height)
    behind = -job.site.pane.width.div(2, :ceiling) - job.clearance
    job.site.obstacles.push(sketch.obstacle(behind - 1, behind, ground))
  }

  without_wall = plan(job)
  reach = furthest_reach(job, without_wall)
  job.site.obstacles.push(sketch.obstacle(reach + job.clearance, 30, ground + halves(wall_height)))
  expect plan(job).chosen.trials == without_wall.chosen.trials
}

test "a job isn't refused for a wall that it keeps clear of with some twentieth of the whole lift" (
  sketch: Sketch,
  step: OneToEight,
) {
  set_time_limit(120s)
  var job = sketch.bare_job()
  lift = twentieths(job, 6 + step)
  job.site.obstacles.push(sketch.wall_for(job, lift))
  made = plan(job)
  expect made.chosen.timed.lift() <= lift
  for extra in extra_cables(job, made) { expect_timed_gap(job, made.chosen.timed, extra) }
}

// A lift that's asked for.

test "moving the van doesn't change a plan whose lift was asked for" {
  var job = Job { ..yard, lift: 4 }
  before = plan(job)
  job.site.obstacles[0] = each(Obstacle { ..van, left: 2 }, Obstacle { ..van, height: 3.5 })
  expect plan(job).chosen.timed.run == before.chosen.timed.run
    and plan(job).chosen.trials == before.chosen.trials
}

test "a lift that's asked for isn't raised, even if a higher one would be safe" {
  var job = Job { ..yard, split: :in_two }
  job.site.obstacles = [Obstacle { ..wall, left: 11.21 }]
  expect plan(job) succeeds
  expect plan(Job { ..job, lift: 1 }) fails :too_close(Obstacle { name: "wall", .. })

  job = Job { ..yard, split: :in_two, cable_error: 30, clearance: 0.01 }
  expect plan(job) succeeds
  expect plan(Job { ..job, lift: 2.7 }) fails :sways_into_landing
}

test "asking for the lift that would be picked gives the same moves" (sketch: Sketch) {
  set_time_limit(120s)
  job = sketch.job()
  picked = plan(job)
  expect plan(Job { ..job, lift: picked.chosen.timed.lift() })
    == Plan { ..picked, lift_reason: :asked_for }
}

test "any lift is made, told and safe, or else it really is too high or too low" (
  sketch: Sketch,
  millimeters: LiftMillimeters,
) {
  set_time_limit(120s)
  lift = Meters.units(millimeters)
  job = Job { ..sketch.job(), lift }
  height = job.site.pickup_height() + lift
  made = plan(job) catch refusal {
    // No corner of these panes dips by more than a quarter of the pane's width.
    tallest: Meters = job.site.obstacles.map(each => each.height).max() else 0
    match refusal {
      :asked_too_high(_) => expect job.site.cable - lift < 0.5
      :asked_too_low(_, _) => expect 4 * (height - tallest - job.clearance) < job.site.pane.width
      else => panic("{refusal.explain(job)}")
    }

    return
  }

  expect made.chosen.timed.travel_height == height and made.chosen.ordinary.travel_height == height
  for extra in extra_cables(job, made) {
    expect_timed_gap(job, made.chosen.timed, extra)
    expect_ordinary_gap(job, made.chosen.ordinary, extra, job.site.obstacles)
  }

  expect report.describe(made).contains("with the pane {meters(height)} above the floor")
  expect page.draw(made).count("First a lift of {meters(lift)}, as you asked.") == 2
}
