import ./moves { WhatIf }
import ./samples { van, wall, yard }
import ./site { Pane }

test "the pane is lifted over the van, with room for a dipping corner, and not over the wall" {
  made = plan(yard)
  expect 2.75 < made.timed.travel_height < 2.85 and 2.7 <= made.sweep.bottom <= 2.705
  expect made.ordinary.travel_height == made.timed.travel_height
  expect made.ordinary_strike is some(strike) and strike.obstacle == wall
}

test "three pulses forgive a wrong cable more than two do" {
  three = plan(yard).trials
  two = plan(Job { ..yard, split: :in_two }).trials
  expect three.map(trial => trial.percent) == [-10.0, -5.0, 0.0, 5.0, 10.0]
  expect three.all(trial => trial.timed.leftover < trial.ordinary.leftover / 200.0)
  expect two.all(trial => trial.timed.leftover < trial.ordinary.leftover / 15.0)
  expect two[0].timed.leftover > 10.0 * three[0].timed.leftover
  expect two[0].timed.leftover > 10.0 * two[2].timed.leftover
}

test "a move to the left mirrors one to the right" {
  var job = yard
  job.site.destination = -10
  job.site.obstacles =
    [van, wall].map(each => Obstacle { ..each, left: -each.right, right: -each.left })
  (left, right) = (plan(job), plan(yard))
  expect left.timed.travel_height == right.timed.travel_height
  expect left.sweep.left == -right.sweep.right and left.sweep.right == -right.sweep.left
  expect left.as_measured().ordinary.leftover == right.as_measured().ordinary.leftover
}

test "the pane is lifted above a post that only its swing would come near" {
  var job = yard
  job.site.obstacles = [Obstacle { left: -2, right: -1.2, height: 4 }]
  expect plan(job).timed.travel_height > 4.2
  job.site.obstacles = [Obstacle { left: -2, right: -1.25, height: 4 }]
  expect plan(job).timed.travel_height < 0.3
}

test "a wall that only a try at a lower height would come near doesn't stop the job" {
  var job = Job { ..yard, split: :in_two, cable_error: 2 }
  job.site = Site {
    pane: Pane { width: 0.5, height: 3.5 },
    cable: 7,
    obstacles: [],
    destination: 7.5,
  }

  job.motors = Motors { speed: 0.5, acceleration: 0.2, hoist_speed: 0.6, tick_ms: 10 }
  in_the_open = plan(job)
  job.site.obstacles.push(Obstacle { left: 7.965, right: 30, height: 20 })
  expect plan(job).trials == in_the_open.trials
}

test "the pane goes from the top of a truck to the top of a scaffold" {
  var job = yard
  job.site.obstacles = [
    Obstacle { left: -2, right: 2, height: 1 },
    Obstacle { left: 8, right: 12, height: 4 },
  ]
  timed = plan(job).timed
  expect timed.end_height == 4.2 and timed.lift() == timed.travel_height - 1
}

fn plan_with(change: fn(edit Job)) -> Plan {
  var job = yard
  change(edit job)
  plan(job)
}

test "a site with no safe way through is refused" {
  post = Obstacle { left: 0.9, right: 2, height: 1 }
  expect plan_with(job => job.site.destination = 0) fails :goes_nowhere
  expect plan_with(job => job.site.obstacles.push(post)) fails :starts_inside(_)
  expect plan_with(job => job.site.destination = each(10.4, 10.5)) fails :too_close(Obstacle {
    name: "wall",
    ..,
  })

  expect plan_with(job => job.site.destination = each(6.5, 7.1)) fails :too_close(Obstacle {
    name: "van",
    ..,
  })
}

test "a lift that the hoist can't make is refused, even if only the swing calls for it" {
  expect plan_with(job => job.site.destination = 15) fails :lift_too_high(_, _)
  expect plan_with(job => job.shortest_cable = 3.3) fails :lift_too_high(_, _)
  expect plan_with(job => job.shortest_cable = 3.1) succeeds
}

test "the lift may leave exactly the shortest cable, counted from where the pane stood" {
  var job = yard
  job.site.obstacles.push(Obstacle { left: -2, right: 2, height: 1 })
  job.shortest_cable = job.site.cable - plan(job).timed.lift()
  expect job.shortest_cable > 4
  expect plan(job) succeeds
  job.shortest_cable += 0.001
  expect plan(job) fails :lift_too_high(_, _)
}

test "the pane may start right against something, and is lifted over it" {
  post =
    each(Obstacle { left: 1, right: 2, height: 3 }, Obstacle { left: -2, right: -1, height: 3 })
  expect plan_with(job => job.site.obstacles.push(post)).timed.travel_height > 3.2
}

test "motors that can't be planned for are refused" {
  racing = Motors { ..yard.motors, speed: 100, acceleration: 30 }
  expect plan_with(job => job.motors.tick_ms = 1100) fails :tick_too_long(_)
  expect plan_with(job => job.motors.speed = 0.002) fails :too_slow
  expect plan_with(job => job.motors = racing) fails :too_wild
}

test "a leftover sway that would knock a corner is refused" {
  expect plan(Job {
    ..yard,
    split: :in_two,
    cable_error: 30,
    clearance: 0.01,
  }) fails :sways_into_landing
}

// Follows points all around the pane's edge, with none of the planner's geometry, and expects each
// to stay above the floor and above any obstacle that it's over.
fn expect_no_contact(move: Move, extra_cable: F64, ticks: Int, obstacles: [Obstacle]) {
  (width, height) = (F64(move.site.pane.width), F64(move.site.pane.height))
  rail = F64(move.site.rail_height()) + extra_cable
  var contacts = 0
  move.play(ticks, WhatIf { extra_cable }, pose => {
    if pose.stage is :lift { return }
    (sin, cos) = (pose.angle.sin(), pose.angle.cos())
    for (across, down) in [(-0.5, 0.0), (-0.5, 1.0), (0.0, 1.0), (0.5, 1.0), (0.5, 0.0)] {
      along = pose.pendulum.cable + down * height
      x = pose.trolley + along * sin + across * width * cos
      y = rail - along * cos + across * width * sin
      is_inside =
        obstacles.any(each => F64(each.left) <= x <= F64(each.right) and y <= F64(each.height))
      if y <= 0.0 or is_inside { contacts += 1 }
    }
  })

  expect contacts == 0
}

type Step = Int where 1 <= it <= 8
type Blocks = List<(Step, Step)> where it.size <= 4

fn halves(count: Int) -> Meters { Meters.units(500 * count) }

test "any roomy job gets a plan that touches nothing and leaves little sway" (
  pane: (Step, Step),
  cable: Step,
  blocks: Blocks,
  speed: Step,
  acceleration: Step,
  tick: Step,
) {
  set_time_limit(120s)
  obstacles = blocks.map(((place, height)) => Obstacle {
    left: halves(4 + place),
    right: halves(5 + place),
    height: halves(height),
  })

  made = plan_with(job => {
    job.site = Site {
      pane: Pane { width: halves(pane.0), height: halves(pane.1) },
      cable: halves(13 + cable),
      obstacles,
      destination: 9,
    }

    job.motors.speed = units.Limit.units(400 + 100 * speed)
    job.motors.acceleration = units.Limit.units(100 * acceleration)
    job.motors.tick_ms = 10 * tick
  })

  for trial in made.trials {
    extra = trial.cable - made.as_measured().cable
    expect_no_contact(made.timed, extra, made.timed.watched_until(), obstacles)
    expect_no_contact(made.ordinary, extra, made.ordinary.start(:lower), obstacles)
    expect trial.timed.leftover < 0.015
  }
}
