// Whole plans. The tests of the lift, the refusals and the blame are in planning/.
import ./planning/models {
  expect_ordinary_gap, expect_textbook_sway, expect_timed_gap, extra_cables,
}
import ./planning/sketches { Sketch, halves }
import ./ranges { OneToEight }
import ./samples { van, wall, yard }
import ./site { Obstacle, Pane }

type Blocks = List<(OneToEight, OneToEight)> where it.size <= 4

test "the pane is lifted over the van, with room for a dipping corner, and not over the wall" {
  made = plan(yard)
  expect 2.75 < made.chosen.timed.travel_height < 2.85
    and 2.7 <= made.chosen.trials.sweep().bottom <= 2.705
  expect made.chosen.ordinary.travel_height == made.chosen.timed.travel_height
  expect made.ordinary_strike is some(strike) and strike.obstacle == wall
}

test "a move to the left mirrors one to the right" {
  var job = yard
  job.site.destination = -10
  job.site.obstacles =
    [van, wall].map(each => Obstacle { ..each, left: -each.right, right: -each.left })
  (left, right) = (plan(job), plan(yard))
  expect left.chosen.timed.travel_height == right.chosen.timed.travel_height
  expect left.chosen.trials.sweep().left == -right.chosen.trials.sweep().right
  expect left.chosen.trials.sweep().right == -right.chosen.trials.sweep().left
  expect left.chosen.trials.evenly_spaced.map(trial => trial.ordinary.leftover)
    == right.chosen.trials.evenly_spaced.map(trial => trial.ordinary.leftover)
}

test "the pane goes from the top of a truck to the top of a scaffold" {
  var job = yard
  job.site.obstacles = [
    Obstacle { left: -2, right: 2, height: 1 },
    Obstacle { left: 8, right: 12, height: 4 },
  ]
  timed = plan(job).chosen.timed
  expect timed.end_height == 4.2 and timed.lift() == timed.travel_height - 1
}

test "the pane can start and end where two platforms meet" {
  var job = yard
  job.site.obstacles = [
    Obstacle { left: -2, right: 0, height: 1 },
    Obstacle { left: 0, right: 2, height: 1 },
    Obstacle { left: 7, right: 10, height: 2 },
    Obstacle { left: 10, right: 13, height: 2 },
  ]
  timed = plan(job).chosen.timed
  expect timed.end_height == 2.2 and timed.lift() == timed.travel_height - 1
}

test "any roomy job gets a plan that keeps its clearance and leaves little sway" (
  pane: (OneToEight, OneToEight),
  cable: OneToEight,
  blocks: Blocks,
  speed: OneToEight,
  acceleration: OneToEight,
  tick: OneToEight,
) {
  set_time_limit(120s)
  obstacles = blocks.map(((place, height)) => Obstacle {
    left: halves(4 + place),
    right: halves(5 + place),
    height: halves(height),
  })

  var job = yard
  job.site = Site {
    pane: Pane { width: halves(pane.0), height: halves(pane.1) },
    cable: halves(13 + cable),
    obstacles,
    destination: 9,
  }

  job.motors.speed = units.Limit.units(400 + 100 * speed)
  job.motors.acceleration = units.Limit.units(100 * acceleration)
  job.motors.tick_ms = 10 * tick

  made = plan(job)
  for trial in made.chosen.trials.all() {
    extra = trial.cable.length(made.chosen.timed) - F64(job.site.cable - made.chosen.timed.lift())
    expect_timed_gap(job, made.chosen.timed, extra)
    expect_ordinary_gap(job, made.chosen.ordinary, extra, obstacles)
    expect_textbook_sway(job, made, trial)
  }
}

test "a job keeps its clearance in either direction, between any heights, on two pulses or three" (
  sketch: Sketch,
) {
  set_time_limit(120s)
  job = sketch.job()
  made = plan(job)
  expect made.chosen.trials.all().all(trial => trial.cable.percent.abs() <= F64(job.cable_error))
  for extra in extra_cables(job, made) {
    expect_timed_gap(job, made.chosen.timed, extra)
    expect_ordinary_gap(job, made.chosen.ordinary, extra, job.site.obstacles)
  }

  for trial in made.chosen.trials.all() { expect_textbook_sway(job, made, trial) }
}
