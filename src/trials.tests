import ./jobs { Job }
import ./planner { plan }
import ./planning/models { furthest_reach }
import ./planning/sketches { Sketch }
import ./ranges { OneToEight }
import ./samples { long_haul, yard }
import ./site { Obstacle }

// Forecasts of the timed move on many cables, spread over the job's whole error.
fn forecasts_between(job: Job, move: Move, offset: OneToEight) -> List<Forecast> {
  most = F64(job.site.cable - move.lift()) * F64(job.cable_error) / 100.0
  List.filled_by(20, index => {
    forecast.predict(move, most * (F64(8 * index + offset) / 80.0 - 1.0))
  })
}

test "three pulses forgive a wrong cable more than two do" {
  three = plan(yard).chosen.trials.shown()
  two = plan(Job { ..yard, split: :in_two }).chosen.trials.shown()
  expect three.map(trial => trial.cable.percent) == [-10.0, -5.0, 0.0, 5.0, 10.0]
  expect three.all(trial => trial.timed.leftover < trial.ordinary.leftover / 200.0)
  expect two.all(trial => trial.timed.leftover < trial.ordinary.leftover / 15.0)
  expect two[0].timed.leftover > 10.0 * three[0].timed.leftover
  expect two[0].timed.leftover > 10.0 * two[2].timed.leftover
}

test "the trials include the widest sway, even if evenly spaced cables all miss it" {
  expect plan(long_haul).chosen.trials.all().any(trial => trial.timed.leftover > 0.246)
}

test "a move that hits a wall on a cable within the error is refused" {
  var job = Job { ..long_haul, shortest_cable: 5.7 }
  var timed = plan(job).chosen.timed
  timed.site.obstacles.push(Obstacle { left: 116.245, right: 117, height: 7 })
  expect forecast.first_strike(timed, -0.26 * F64(job.site.cable - timed.lift())) is not none

  job.site = timed.site
  expect plan(job) fails :too_close(_)
}

test "a wall may stand just the clearance beyond the widest swing on any cable, and no nearer" (
  sketch: Sketch,
) {
  set_time_limit(120s)
  var job = sketch.job()
  made = plan(job)
  reach = furthest_reach(job, made)
  job.site.obstacles.push(sketch.obstacle(reach + job.clearance, 30, 20))
  expect plan(job).chosen.timed.travel_height == made.chosen.timed.travel_height
  job.site.obstacles.push(sketch.obstacle(reach + job.clearance - 0.001, 30, 20))
  job.shortest_cable = job.site.cable - made.chosen.timed.lift()  // A higher lift might sway less.
  expect plan(job) fails :too_close(Obstacle { height: 20, .. })
}

test "no cable within the error sways or reaches much further than those that are tried" (
  sketch: Sketch,
  stretch: OneToEight,
  offset: OneToEight,
) {
  set_time_limit(120s)
  var job = sketch.job()
  job.site.destination *= stretch
  job.cable_error *= 2
  job.clearance = 0.5

  made = plan(job)
  var sway = 0.0, tried = made.chosen.trials.sweep()
  for trial in made.chosen.trials.all() {
    sway = max(sway, trial.timed.leftover)
    tried = tried.join(trial.timed.landing)
  }

  // A quick lowering jolts the sway, by an amount that's a little different on each cable.
  slack = sway / 10.0 + 0.002
  for other in forecasts_between(job, made.chosen.timed, offset) {
    reached = other.crossing.join(other.landing)
    expect other.leftover <= sway + slack
    expect F64(tried.left - reached.left) <= slack and F64(reached.right - tried.right) <= slack
    expect F64(tried.bottom - reached.bottom) <= slack
    expect F64(made.chosen.trials.sweep().bottom - other.crossing.bottom) <= slack
  }
}
