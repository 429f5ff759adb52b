// Plans a job's timed move, and an ordinary one to compare it with.
import ./clearance { Sweep, is_in_the_open, keeps_clear, lands_clear, reaches, still_sweep }
import ./forecast
import ./jobs { Job }
import ./moves { Move }
import ./planning/blame { DeadEnd, NearMiss }
import ./planning/candidates { Candidate, check_landings, try_height }
import ./planning/hurdles { Hurdle }
import ./planning/refusals { Refusal }
import ./plans { Plan }
import ./site { Obstacle, Site }
import ./trials { Trial, tries_each_cable }
import ./trolley { Split }
import ./units { Length, Meters }

// If the lowest lift isn't safe, higher ones are tried, in this many steps to the top.
const lift_steps = 20

// Takes the job's lift if that's safe. If it gives none, finds a low one that is.
pub fn plan(job: Job) -> Plan {
  // Both moves do this job, with one lift that the hoist can make.
  claim if succeeds {
    is_for(job, result.chosen.timed, job.split) and is_for(job, result.chosen.ordinary, :whole)
  }

  claim if succeeds {
    result.chosen.ordinary.travel_height == result.chosen.timed.travel_height
  }

  claim if succeeds { is_above_both_ends(job, result.chosen.timed.travel_height) }
  claim if succeeds {
    job.site.cable - result.chosen.timed.lift() >= job.shortest_cable
  }

  // A lift that's asked for is the one that's made, and no other is said to have been asked for.
  claim if succeeds and job.lift is some(lift) { result.chosen.timed.lift() == lift }
  claim if succeeds { (result.lift_reason is :asked_for) == (job.lift is not none) }

  // One that would leave too little cable is refused for that, whatever else is wrong.
  claim if job.lift is some(lift) and job.site.cable - lift < job.shortest_cable {
    fails :asked_too_high(_)
  }

  // What's predicted is predicted of these very moves, and it's safe on every cable.
  claim if succeeds {
    tries_each_cable(
      result.chosen.trials, result.chosen.timed, result.chosen.ordinary, job.cable_error,
    ) and identical(result.ordinary_strike, forecast.first_strike(result.chosen.ordinary))
  }

  claim if succeeds {
    starts_clear(job.site) and every trial in result.chosen.trials.all() { is_safe(job, trial) }
  }

  // If the lowest clear lift is refused and a higher one is made, the plan says why, unless the
  // cable was only too short.
  claim if succeeds and job.lift is none { try_lowest called }
  claim if succeeds {
    every try_lowest(_, _) failed dead_end {
      if dead_end.height < result.chosen.timed.travel_height {
        if dead_end.refusal is :lift_too_high(_, _) {
          result.lift_reason is :clears_the_way
        } else {
          result.lift_reason == :higher_than_needed(dead_end.refusal.reason(job))
        }
      }
    }
  }

  // Whatever is said of the lowest lift really goes wrong with one that's lower than the plan's.
  claim if succeeds and try_lowest returned _ { result.lift_reason is :clears_the_way }
  claim if succeeds and result.lift_reason is :higher_than_needed(told) {
    is_true_below(job, result.chosen.timed.travel_height, told)
  }

  if job.lift is some(lift) and job.site.cable - lift < job.shortest_cable {
    fail Refusal.asked_too_high(lift)
  }

  if job.site.destination == 0 { fail Refusal.goes_nowhere }
  check_pickup(job.site)

  // This refuses a job that no lift could clear, even if it asks for one.
  least = least_height(job)
  if job.lift is some(lift) { return Plan(try_asked(job, lift), :asked_for) }

  lowest = try_lowest(job, least) catch dead_end {
    found = try_higher(job, least) else fail blame.for_dead_end(job, dead_end)
    lift_reason = blame.for_higher_lift(job, dead_end, found)
    return Plan(found, lift_reason)
  }

  Plan(lowest, :clears_the_way)
}

fn try_asked(job: Job, lift: Length) -> Candidate {
  claim if succeeds { result.timed.lift() == lift }
  claim if succeeds and job.site.cable - lift >= job.shortest_cable { is_acceptable(job, result) }

  height = job.site.pickup_height() + lift

  // This comes before any simulation, since there's no lowering from below where the pane ends.
  if hurdles.for_still_pane(job, height) is some(hurdle) {
    fail blame.for_low_lift(job, lift, hurdle)
  }

  made = try_height(job, height)
  if hurdles.for_swinging_pane(job, made.trials.sweep()) is some(hurdle) {
    fail blame.for_low_lift(job, lift, hurdle)
  }

  check_landings(job, made.trials.all())
  made
}

// The height sets the swing's period, which sets the pulses, which set the swing. So this raises it
// from `least` a step at a time, until nothing is in the way.
fn try_lowest(job: Job, least: Meters) -> Candidate {
  claim if succeeds and is_in_range(job, least) { is_acceptable(job, result) }
  claim if fails DeadEnd(dead_end) { is_faithful(job, dead_end) }

  var height = least, near_misses = List<NearMiss>()
  {
    var made = try_height(job, height)
    while hurdles.for_swinging_pane(job, made.trials.sweep()) is some(hurdle) {
      invariant is_prediction(job, made) and made.timed.travel_height == height
      invariant try_height(job, height) returns same and identical(same, made)
      invariant every miss in near_misses {
        goes_wrong(job, miss.height, :too_close(miss.obstacle))
      }

      if hurdle.place is :near_the_swing and hurdle.obstacle is some(obstacle) {
        near_misses.push(NearMiss { height, obstacle })
      }

      height = raise_over(job, height, hurdle)
      made = try_height(job, height)
    }

    check_landings(job, made.trials.all())
    made
  } catch refusal {
    fail DeadEnd { height, refusal, near_misses }
  }
}

// A shorter cable often leaves less sway, so a higher lift may fit where the lowest doesn't.
fn try_higher(job: Job, least: Meters) -> Candidate? {
  claim if result is some(made) and is_in_range(job, least) { is_acceptable(job, made) }

  whole_lift = job.site.cable - job.shortest_cable
  for step in 1..=lift_steps {
    height = job.site.pickup_height() + Meters.units(whole_lift.units * step / lift_steps)
    if height <= least { continue }

    made = try_height(job, height) catch _ { continue }
    if hurdles.for_swinging_pane(job, made.trials.sweep()) is not none { continue }

    check_landings(job, made.trials.all()) catch _ { continue }
    return made
  }

  none
}

// The report says that the timed move hits nothing. So on any of the cables, no point that it's
// predicted to reach is on the floor, in an obstacle or on its surface.
pub proof fn the_timed_move_hits_nothing(job: Job, x: Meters, y: Meters) {
  claim if plan(job) returns made {
    every trial in made.chosen.trials.all() {
      if reaches(trial.timed.crossing, x, y) or reaches(trial.timed.landing, x, y) {
        is_in_the_open(job.site.obstacles, x, y)
      }
    }
  }
}

pub spec fn is_for(job: Job, move: Move, split: Split) -> Bool {
  move.site == job.site
    and move.run is :planned(run)
    and run.destination == job.site.destination
    and run.motors == job.motors
    and run.split == split
    and move.end_height == job.site.landing_height() + job.clearance
}

// The hoist goes up to this height, and then down from it.
pub spec fn is_above_both_ends(job: Job, height: Meters) -> Bool {
  height >= max(job.site.pickup_height(), job.site.landing_height()) + job.clearance
}

spec fn is_in_range(job: Job, height: Meters) -> Bool {
  is_above_both_ends(job, height) and job.site.cable_at(height) >= job.shortest_cable
}

// The moves are the job's, at one height, and the rest is what they would do.
pub spec fn is_prediction(job: Job, made: Candidate) -> Bool {
  Candidate { timed, ordinary, trials } = made
  is_for(job, timed, job.split)
    and is_for(job, ordinary, :whole)
    and ordinary.travel_height == timed.travel_height
    and tries_each_cable(trials, timed, ordinary, job.cable_error)
}

spec fn is_acceptable(job: Job, made: Candidate) -> Bool {
  is_prediction(job, made)
    and is_in_range(job, made.timed.travel_height)
    and every trial in made.trials.all() { is_safe(job, trial) }
}

// With the pane carried at this height, the moves can't be made, or cross or land as it says.
spec fn goes_wrong(job: Job, height: Meters, refusal: Refusal) -> Bool {
  if try_height(job, height) returns made {
    (refusal is :too_close(obstacle) and comes_too_near(job, made.trials.sweep(), obstacle))
      or (check_landings(job, made.trials.all()) fails Refusal(found) and identical(found, refusal))
  } else {
    try_height(job, height) fails Refusal(found) and identical(found, refusal)
  }
}

pub spec fn is_true_below(job: Job, height: Meters, told: Str) -> Bool {
  any lower: Meters, refusal: Refusal {
    lower < height and goes_wrong(job, lower, refusal) and told == refusal.reason(job)
  }
}

pub spec fn is_faithful(job: Job, dead_end: DeadEnd) -> Bool {
  DeadEnd { height, refusal, near_misses } = dead_end
  (refusal is :lift_too_high(_, _) or goes_wrong(job, height, refusal))
    and every miss in near_misses { goes_wrong(job, miss.height, :too_close(miss.obstacle)) }
}

// The timed pane keeps its distance as it crosses and as it's lowered. The ordinary one crosses as
// far above the same things, but nothing is promised of how far it swings to either side.
spec fn is_safe(job: Job, trial: Trial) -> Bool {
  obstacles = job.site.obstacles
  ordinary_dip = Sweep { ..trial.timed.crossing, bottom: trial.ordinary.crossing.bottom }
  keeps_clear(trial.timed.crossing, obstacles, job.clearance)
    and keeps_clear(ordinary_dip, obstacles, job.clearance)
    and lands_clear(trial.timed.landing, obstacles, job.site.landing_height(), job.clearance)
}

// Whatever is taller than the pane's lower edge at the pickup is to one side of it.
spec fn starts_clear(site: Site) -> Bool {
  every obstacle in site.obstacles {
    obstacle.height <= site.pickup_height()
      or 2 * obstacle.left >= site.pane.width
      or 2 * obstacle.right <= -site.pane.width
  }
}

fn check_pickup(site: Site) {
  claim succeeds == starts_clear(site)

  standing = still_sweep(site.pane, 0, 0, site.pickup_height())
  if standing.tallest_near(site.obstacles, 0) is some(tallest)
      and tallest.height > standing.bottom {
    fail Refusal.starts_inside(tallest)
  }
}

// The height to try next, after one that met this hurdle.
fn raise_over(job: Job, height: Meters, hurdle: Hurdle) -> Meters {
  claim if succeeds {
    result == height + hurdle.rise and job.site.cable_at(result) >= job.shortest_cable
  }

  claim if fails Refusal(refusal) {
    refusal is :lift_too_high(_, _)
      or (refusal is :too_close(obstacle) and hurdle.obstacle == obstacle)
  }

  raised = height + hurdle.rise
  if job.site.cable_at(raised) >= job.shortest_cable { return raised }
  fail blame.for_short_cable(hurdle, needed: raised - job.site.pickup_height())
}

// No lower height would do, even for a still pane.
fn least_height(job: Job) -> Meters {
  claim if succeeds { is_in_range(job, result) }

  start = job.site.pickup_height()
  hurdle = hurdles.for_still_pane(job, start) else panic("the pane stands on something")
  raise_over(job, start, hurdle)
}

// Either the sweep does, or a still pane would at the same height.
pub spec fn comes_too_near(job: Job, sweep: Sweep, obstacle: Obstacle) -> Bool {
  route = still_sweep(job.site.pane, 0, job.site.destination, sweep.bottom)
  not (keeps_clear(sweep, [obstacle], job.clearance)
    and keeps_clear(route, [obstacle], job.clearance))
}
