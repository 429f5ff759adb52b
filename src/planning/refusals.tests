import ../planner { plan }
import ../samples { plan_with, yard }
import ../units { Motors }
import ./candidates { move_at }

test "a refusal ends with advice, if there's any to give" {
  expect Refusal.sways_into_landing.explain(yard).ends_with("as it's lowered. Raise --clearance")
  expect Refusal.too_wild.explain(yard).ends_with("its cable. Lower --acceleration or --speed")
  expect Refusal.too_slow.explain(yard) == "the move would take more than an hour to show"
}

test "a site with no safe way through is refused" {
  post = Obstacle { left: 0.9, right: 2, height: 1 }
  expect plan_with(job => job.site.destination = 0) fails :goes_nowhere
  expect plan_with(job => job.site.obstacles.push(post)) fails :starts_inside(_)
  expect plan_with(job => job.site.destination = each(10.4, 10.5)) fails :too_close(Obstacle {
    name: "wall",
    ..,
  })

  expect plan_with(job => job.site.destination = each(6.5, 7.1)) fails :too_close(Obstacle {
    name: "van",
    ..,
  })
}

test "a lift that the hoist can't make is refused, even if only the swing calls for it" {
  expect plan_with(job => job.site.destination = 15) fails :lift_too_high(_, _)
  expect plan_with(job => job.shortest_cable = 3.3) fails :lift_too_high(_, _)
  expect plan_with(job => job.shortest_cable = 3.1) succeeds
}

test "the lift may leave exactly the shortest cable, counted from where the pane stood" {
  var job = yard
  job.site.obstacles.push(Obstacle { left: -2, right: 2, height: 1 })
  job.shortest_cable = job.site.cable - plan(job).chosen.timed.lift()
  expect job.shortest_cable > 4
  expect plan(job) succeeds
  job.shortest_cable += 0.001
  expect plan(job) fails :lift_too_high(_, _)
}

test "motors that can't be planned for are refused" {
  racing = Motors { ..yard.motors, speed: 100, acceleration: 30 }
  expect plan_with(job => job.motors.tick_ms = 1100) fails :tick_too_long(_)
  expect plan_with(job => job.motors.speed = 0.002) fails :too_slow
  expect plan_with(job => job.motors = racing) fails :too_wild
}

test "a tick may last a quarter of a swing, and a move an hour" {
  // A swing takes 4.05 s at the travel height, and the sway is watched for 13 s.
  expect plan_with(job => job.motors.tick_ms = 1010) succeeds
  expect plan_with(job => job.motors.tick_ms = 1015) fails :tick_too_long(_)

  var job = yard
  job.motors = Motors { ..job.motors, speed: 0.01, tick_ms: 500 }
  job.site.destination = 35.7
  expect move_at(job, 2.8, job.split) succeeds
  job.site.destination = 35.8
  expect move_at(job, 2.8, job.split) fails :too_slow
}

test "a job that no lift could clear is refused as it is without one" {
  var job = Job { ..yard, lift: 4 }
  job.site.obstacles[0].height = 9
  expect plan(job) fails :lift_too_high(9.2, _)
}
