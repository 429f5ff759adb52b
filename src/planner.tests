import ./forecast { Forecast }
import ./moves { Move }
import ./picture/page
import ./planning/candidates { move_at }
import ./planning/models {
  expect_ordinary_gap, expect_textbook_sway, expect_timed_gap, extra_cables, furthest_reach,
}
import ./planning/sketches { Sketch, halves, twentieths }
import ./ranges { OneToEight }
import ./report
import ./samples { long_haul, van, wall, yard }
import ./site { Obstacle, Pane }
import ./units { Motors, meters }

test "the pane is lifted over the van, with room for a dipping corner, and not over the wall" {
  made = plan(yard)
  expect 2.75 < made.chosen.timed.travel_height < 2.85
    and 2.7 <= made.chosen.trials.sweep().bottom <= 2.705
  expect made.chosen.ordinary.travel_height == made.chosen.timed.travel_height
  expect made.ordinary_strike is some(strike) and strike.obstacle == wall
}

test "three pulses forgive a wrong cable more than two do" {
  three = plan(yard).chosen.trials.shown()
  two = plan(Job { ..yard, split: :in_two }).chosen.trials.shown()
  expect three.map(trial => trial.cable.percent) == [-10.0, -5.0, 0.0, 5.0, 10.0]
  expect three.all(trial => trial.timed.leftover < trial.ordinary.leftover / 200.0)
  expect two.all(trial => trial.timed.leftover < trial.ordinary.leftover / 15.0)
  expect two[0].timed.leftover > 10.0 * three[0].timed.leftover
  expect two[0].timed.leftover > 10.0 * two[2].timed.leftover
}

test "the trials include the widest sway, even if evenly spaced cables all miss it" {
  expect plan(long_haul).chosen.trials.all().any(trial => trial.timed.leftover > 0.246)
}

test "a move that hits a wall on a cable within the error is refused" {
  var job = Job { ..long_haul, shortest_cable: 5.7 }
  var timed = plan(job).chosen.timed
  timed.site.obstacles.push(Obstacle { left: 116.245, right: 117, height: 7 })
  expect forecast.first_strike(timed, -0.26 * F64(job.site.cable - timed.lift())) is not none

  job.site = timed.site
  expect plan(job) fails :too_close(_)
}

test "a move to the left mirrors one to the right" {
  var job = yard
  job.site.destination = -10
  job.site.obstacles =
    [van, wall].map(each => Obstacle { ..each, left: -each.right, right: -each.left })
  (left, right) = (plan(job), plan(yard))
  expect left.chosen.timed.travel_height == right.chosen.timed.travel_height
  expect left.chosen.trials.sweep().left == -right.chosen.trials.sweep().right
  expect left.chosen.trials.sweep().right == -right.chosen.trials.sweep().left
  expect left.chosen.trials.evenly_spaced.map(trial => trial.ordinary.leftover)
    == right.chosen.trials.evenly_spaced.map(trial => trial.ordinary.leftover)
}

test "the pane is lifted above a post that only its swing would come near" {
  var job = yard
  job.site.obstacles = [Obstacle { left: -2, right: -1.2, height: 4 }]
  expect plan(job).chosen.timed.travel_height > 4.2
  job.site.obstacles = [Obstacle { left: -2, right: -1.25, height: 4 }]
  expect plan(job).chosen.timed.travel_height < 0.3
}

test "a wall that only a try at a lower height would come near doesn't change the plan" {
  var job = Job { ..yard, split: :in_two, cable_error: 2 }
  job.site = Site {
    pane: Pane { width: 0.5, height: 3.5 },
    cable: 7,
    obstacles: [],
    destination: 7.5,
  }

  job.motors = Motors { speed: 0.5, acceleration: 0.2, hoist_speed: 0.6, tick_ms: 10 }
  in_the_open = plan(job)
  job.site.obstacles.push(Obstacle { left: 7.965, right: 30, height: each(20, 6, 1) })
  expect plan(job).chosen.trials == in_the_open.chosen.trials
}

test "a job that has room beside a tall wall isn't refused beside a lower one" {
  var job = Job { ..yard, split: :in_two, cable_error: 5 }
  job.site = Site {
    pane: Pane { width: 4, height: 1.5 },
    cable: 10,
    obstacles: [],
    destination: 16,
  }

  job.motors = Motors { ..job.motors, speed: 1.5, acceleration: 1.5 }
  job.site.obstacles.push(Obstacle { left: 18.308, right: 30, height: each(20, 9.1) })
  expect plan(job).chosen.timed.travel_height < 0.5
}

test "a job that has a plan over a block isn't refused once the block is gone" {
  var job = Job { ..yard, split: :in_two }
  job.site.obstacles = [Obstacle { ..wall, left: 11.23 }, Obstacle { ..van, height: 4 }]
  expect plan(job) succeeds
  _ = job.site.obstacles.pop()
  expect plan(job) succeeds
}

test "the pane goes from the top of a truck to the top of a scaffold" {
  var job = yard
  job.site.obstacles = [
    Obstacle { left: -2, right: 2, height: 1 },
    Obstacle { left: 8, right: 12, height: 4 },
  ]
  timed = plan(job).chosen.timed
  expect timed.end_height == 4.2 and timed.lift() == timed.travel_height - 1
}

test "the pane can start and end where two platforms meet" {
  var job = yard
  job.site.obstacles = [
    Obstacle { left: -2, right: 0, height: 1 },
    Obstacle { left: 0, right: 2, height: 1 },
    Obstacle { left: 7, right: 10, height: 2 },
    Obstacle { left: 10, right: 13, height: 2 },
  ]
  timed = plan(job).chosen.timed
  expect timed.end_height == 2.2 and timed.lift() == timed.travel_height - 1
}

fn plan_with(change: fn(edit Job)) -> Plan {
  var job = yard
  change(edit job)
  plan(job)
}

test "a site with no safe way through is refused" {
  post = Obstacle { left: 0.9, right: 2, height: 1 }
  expect plan_with(job => job.site.destination = 0) fails :goes_nowhere
  expect plan_with(job => job.site.obstacles.push(post)) fails :starts_inside(_)
  expect plan_with(job => job.site.destination = each(10.4, 10.5)) fails :too_close(Obstacle {
    name: "wall",
    ..,
  })

  expect plan_with(job => job.site.destination = each(6.5, 7.1)) fails :too_close(Obstacle {
    name: "van",
    ..,
  })
}

test "a lift that the hoist can't make is refused, even if only the swing calls for it" {
  expect plan_with(job => job.site.destination = 15) fails :lift_too_high(_, _)
  expect plan_with(job => job.shortest_cable = 3.3) fails :lift_too_high(_, _)
  expect plan_with(job => job.shortest_cable = 3.1) succeeds
}

test "the lift may leave exactly the shortest cable, counted from where the pane stood" {
  var job = yard
  job.site.obstacles.push(Obstacle { left: -2, right: 2, height: 1 })
  job.shortest_cable = job.site.cable - plan(job).chosen.timed.lift()
  expect job.shortest_cable > 4
  expect plan(job) succeeds
  job.shortest_cable += 0.001
  expect plan(job) fails :lift_too_high(_, _)
}

test "the pane may start right against something, and is lifted over it" {
  post =
    each(Obstacle { left: 1, right: 2, height: 3 }, Obstacle { left: -2, right: -1, height: 3 })
  expect plan_with(job => job.site.obstacles.push(post)).chosen.timed.travel_height > 3.2
}

test "motors that can't be planned for are refused" {
  racing = Motors { ..yard.motors, speed: 100, acceleration: 30 }
  expect plan_with(job => job.motors.tick_ms = 1100) fails :tick_too_long(_)
  expect plan_with(job => job.motors.speed = 0.002) fails :too_slow
  expect plan_with(job => job.motors = racing) fails :too_wild
}

test "a tick may last a quarter of a swing, and a move an hour" {
  // A swing takes 4.05 s at the travel height, and the sway is watched for 13 s.
  expect plan_with(job => job.motors.tick_ms = 1010) succeeds
  expect plan_with(job => job.motors.tick_ms = 1015) fails :tick_too_long(_)

  var job = yard
  job.motors = Motors { ..job.motors, speed: 0.01, tick_ms: 500 }
  job.site.destination = 35.7
  expect move_at(job, 2.8, job.split) succeeds
  job.site.destination = 35.8
  expect move_at(job, 2.8, job.split) fails :too_slow
}

test "a leftover sway that would knock a corner takes a higher lift, or else is refused" {
  var job = Job { ..yard, split: :in_two, cable_error: 30, clearance: 0.01 }
  made = plan(job)
  expect made.chosen.timed.travel_height > 3
  for extra in extra_cables(job, made) { expect_timed_gap(job, made.chosen.timed, extra) }

  job.shortest_cable = 3
  expect plan(job) fails :sways_into_landing
}

type Blocks = List<(OneToEight, OneToEight)> where it.size <= 4

test "any roomy job gets a plan that keeps its clearance and leaves little sway" (
  pane: (OneToEight, OneToEight),
  cable: OneToEight,
  blocks: Blocks,
  speed: OneToEight,
  acceleration: OneToEight,
  tick: OneToEight,
) {
  set_time_limit(120s)
  obstacles = blocks.map(((place, height)) => Obstacle {
    left: halves(4 + place),
    right: halves(5 + place),
    height: halves(height),
  })

  var job = yard
  job.site = Site {
    pane: Pane { width: halves(pane.0), height: halves(pane.1) },
    cable: halves(13 + cable),
    obstacles,
    destination: 9,
  }

  job.motors.speed = units.Limit.units(400 + 100 * speed)
  job.motors.acceleration = units.Limit.units(100 * acceleration)
  job.motors.tick_ms = 10 * tick

  made = plan(job)
  for trial in made.chosen.trials.all() {
    extra = trial.cable.length(made.chosen.timed) - F64(job.site.cable - made.chosen.timed.lift())
    expect_timed_gap(job, made.chosen.timed, extra)
    expect_ordinary_gap(job, made.chosen.ordinary, extra, obstacles)
    expect_textbook_sway(job, made, trial)
  }
}

test "a job keeps its clearance in either direction, between any heights, on two pulses or three" (
  sketch: Sketch,
) {
  set_time_limit(120s)
  job = sketch.job()
  made = plan(job)
  expect made.chosen.trials.all().all(trial => trial.cable.percent.abs() <= F64(job.cable_error))
  for extra in extra_cables(job, made) {
    expect_timed_gap(job, made.chosen.timed, extra)
    expect_ordinary_gap(job, made.chosen.ordinary, extra, job.site.obstacles)
  }

  for trial in made.chosen.trials.all() { expect_textbook_sway(job, made, trial) }
}

test "a wall may stand just the clearance beyond the widest swing on any cable, and no nearer" (
  sketch: Sketch,
) {
  set_time_limit(120s)
  var job = sketch.job()
  made = plan(job)
  reach = furthest_reach(job, made)
  job.site.obstacles.push(sketch.obstacle(reach + job.clearance, 30, 20))
  expect plan(job).chosen.timed.travel_height == made.chosen.timed.travel_height
  job.site.obstacles.push(sketch.obstacle(reach + job.clearance - 0.001, 30, 20))
  job.shortest_cable = job.site.cable - made.chosen.timed.lift()  // A higher lift might sway less.
  expect plan(job) fails :too_close(Obstacle { height: 20, .. })
}

test "a wall of any height that the plan keeps clear of doesn't change it" (
  sketch: Sketch,
  post: OneToEight?,
  wall_height: OneToEight,
) {
  set_time_limit(120s)
  var job = sketch.job()

  // A post behind the pickup is lifted over if the swing goes back at all.
  var ground = max(job.site.pickup_height(), job.site.landing_height())
  if post is some(height) {
    ground += Meters.units(100 * height)
    behind = -job.site.pane.width.div(2, :ceiling) - job.clearance
    job.site.obstacles.push(sketch.obstacle(behind - 1, behind, ground))
  }

  without_wall = plan(job)
  reach = furthest_reach(job, without_wall)
  job.site.obstacles.push(sketch.obstacle(reach + job.clearance, 30, ground + halves(wall_height)))
  expect plan(job).chosen.trials == without_wall.chosen.trials
}

// Forecasts of the timed move on many cables, spread over the job's whole error.
fn forecasts_between(job: Job, move: Move, offset: OneToEight) -> List<Forecast> {
  most = F64(job.site.cable - move.lift()) * F64(job.cable_error) / 100.0
  List.filled_by(20, index => {
    forecast.predict(move, most * (F64(8 * index + offset) / 80.0 - 1.0))
  })
}

test "no cable within the error sways or reaches much further than those that are tried" (
  sketch: Sketch,
  stretch: OneToEight,
  offset: OneToEight,
) {
  set_time_limit(120s)
  var job = sketch.job()
  job.site.destination *= stretch
  job.cable_error *= 2
  job.clearance = 0.5

  made = plan(job)
  var sway = 0.0, tried = made.chosen.trials.sweep()
  for trial in made.chosen.trials.all() {
    sway = max(sway, trial.timed.leftover)
    tried = tried.join(trial.timed.landing)
  }

  // A quick lowering jolts the sway, by an amount that's a little different on each cable.
  slack = sway / 10.0 + 0.002
  for other in forecasts_between(job, made.chosen.timed, offset) {
    reached = other.crossing.join(other.landing)
    expect other.leftover <= sway + slack
    expect F64(tried.left - reached.left) <= slack and F64(reached.right - tried.right) <= slack
    expect F64(tried.bottom - reached.bottom) <= slack
    expect F64(made.chosen.trials.sweep().bottom - other.crossing.bottom) <= slack
  }
}

test "a job isn't refused for a wall that it keeps clear of with some twentieth of the whole lift" (
  sketch: Sketch,
  step: OneToEight,
) {
  set_time_limit(120s)
  var job = sketch.bare_job()
  lift = twentieths(job, 6 + step)
  job.site.obstacles.push(sketch.wall_for(job, lift))
  made = plan(job)
  expect made.chosen.timed.lift() <= lift
  for extra in extra_cables(job, made) { expect_timed_gap(job, made.chosen.timed, extra) }
}

test "the plan and the picture both speak of a higher lift just when a wall has raised it" (
  sketch: Sketch,
  step: OneToEight,
) {
  set_time_limit(120s)
  var job = sketch.bare_job()
  needed = plan(job).chosen.timed.lift()
  beyond = sketch.wall_for(job, twentieths(job, 12 + step))
  job.site.obstacles.push(beyond)

  made = plan(job)
  is_raised = made.chosen.timed.lift() > needed
  (printed, picture) = (report.describe(made), page.draw(made))
  expect printed.contains("higher than the way needs") == is_raised
  expect printed.contains("would come within {meters(job.clearance)} of {beyond.title()}.\n")
    == is_raised
  expect picture.count("higher than the way needs") == if is_raised { 2 } else { 0 }
  expect picture.contains("to clear all that") != is_raised
}

test "moving the van doesn't change a plan whose lift was asked for" {
  var job = Job { ..yard, lift: 4 }
  before = plan(job)
  job.site.obstacles[0] = each(Obstacle { ..van, left: 2 }, Obstacle { ..van, height: 3.5 })
  expect plan(job).chosen.timed.run == before.chosen.timed.run
    and plan(job).chosen.trials == before.chosen.trials
}

test "a lift that's asked for isn't raised, even if a higher one would be safe" {
  var job = Job { ..yard, split: :in_two }
  job.site.obstacles = [Obstacle { ..wall, left: 11.21 }]
  expect plan(job) succeeds
  expect plan(Job { ..job, lift: 1 }) fails :too_close(Obstacle { name: "wall", .. })

  job = Job { ..yard, split: :in_two, cable_error: 30, clearance: 0.01 }
  expect plan(job) succeeds
  expect plan(Job { ..job, lift: 2.7 }) fails :sways_into_landing
}

test "a job that no lift could clear is refused as it is without one" {
  var job = Job { ..yard, lift: 4 }
  job.site.obstacles[0].height = 9
  expect plan(job) fails :lift_too_high(9.2, _)
}

test "asking for the lift that would be picked gives the same moves" (sketch: Sketch) {
  set_time_limit(120s)
  job = sketch.job()
  picked = plan(job)
  expect plan(Job { ..job, lift: picked.chosen.timed.lift() })
    == Plan { ..picked, lift_reason: :asked_for }
}

type LiftMillimeters = Int where 10 <= it <= 11_000

test "any lift is made, told and safe, or else it really is too high or too low" (
  sketch: Sketch,
  millimeters: LiftMillimeters,
) {
  set_time_limit(120s)
  lift = Meters.units(millimeters)
  job = Job { ..sketch.job(), lift }
  height = job.site.pickup_height() + lift
  made = plan(job) catch refusal {
    // No corner of these panes dips by more than a quarter of the pane's width.
    tallest: Meters = job.site.obstacles.map(each => each.height).max() else 0
    match refusal {
      :asked_too_high(_) => expect job.site.cable - lift < 0.5
      :asked_too_low(_, _) => expect 4 * (height - tallest - job.clearance) < job.site.pane.width
      else => panic("{refusal.explain(job)}")
    }

    return
  }

  expect made.chosen.timed.travel_height == height and made.chosen.ordinary.travel_height == height
  for extra in extra_cables(job, made) {
    expect_timed_gap(job, made.chosen.timed, extra)
    expect_ordinary_gap(job, made.chosen.ordinary, extra, job.site.obstacles)
  }

  expect report.describe(made).contains("with the pane {meters(height)} above the floor")
  expect page.draw(made).count("First a lift of {meters(lift)}, as you asked.") == 2
}

test "a post that can be lifted over isn't blamed for what else goes wrong" {
  var job = Job { ..yard, split: :in_two, cable_error: 30, clearance: 0.01 }
  job.site.obstacles = [Obstacle { left: -2, right: -1.01, height: 2.5 }]
  expect plan(job).lift_reason == :higher_than_needed(Refusal.sways_into_landing.reason(job))
  expect plan(Job { ..job, shortest_cable: 3 }) fails :sways_into_landing

  job = Job { ..yard, split: :in_two }
  job.motors.tick_ms = 1000
  job.site.obstacles = [
    Obstacle { left: -2, right: -1.2, height: 1 },
    Obstacle { ..wall, left: 11.21, height: 5 },
  ]
  expect plan(job) fails :too_close(Obstacle { name: "wall", .. })
}

test "the tick is blamed if it's too long over something that has to be crossed" {
  var job = yard
  job.motors.tick_ms = 1000
  job.site.obstacles = [Obstacle { ..van, height: 5 }, Obstacle { ..wall, left: 11.1, height: 1 }]
  expect plan(job) fails :tick_too_long(_)
}

// The lift, or none if the job is refused, and what's said about that.
fn lift_and_words(job: Job) -> (Meters?, Text) {
  made = plan(job) catch refusal { return (none, refusal.explain(job)) }
  (made.chosen.timed.lift(), "{made.lift_reason}")
}

test "what's said beside a wall doesn't depend on what would go wrong up over it" (
  sketch: Sketch,
  step: OneToEight,
  is_too_near: Bool,
) {
  set_time_limit(120s)

  // The tick is too long for a swing in the top meter, and short enough for one halfway up.
  var job = sketch.bare_job()
  job.site.pane = Pane { width: 1, height: 1 }
  job.motors.tick_ms = 700 + 20 * sketch.tick
  var tall = sketch.wall_for(job, twentieths(job, 1 + step))
  if is_too_near {
    tall = sketch.obstacle(job.site.destination.abs() + 0.5 + job.clearance, 30, 20)
  }

  job.site.obstacles = [tall]
  beside_tall = lift_and_words(job)
  job.site.obstacles[0].height = job.site.cable - 0.8 - job.clearance
  expect lift_and_words(job) == beside_tall
}

test "a lift isn't called too low if a still pane has no room to land" (
  sketch: Sketch,
  rise: OneToEight,
  lift: OneToEight,
) {
  set_time_limit(120s)
  var job = Job { ..sketch.job(), lift: Meters.units(200 * lift) }
  room = job.site.destination.abs() + job.site.pane.width.div(2, :ceiling) + job.clearance
  beside = sketch.obstacle(room - 0.001, 30, job.site.landing_height() + Meters.units(250 * rise))
  job.site.obstacles.push(beside)
  expect lift_and_words(job) == (none, Refusal.too_close(beside).explain(job))
}
