// The terms that the planner's claims are made in. None of this is built into the program.
import ../clearance { Sweep, keeps_clear, lands_clear, still_sweep }
import ../jobs { Job }
import ../moves { Move }
import ../site { Obstacle, Site }
import ../trials { Trial, tries_each_cable }
import ../trolley { Split }
import ../units { Meters }
import ./blame { DeadEnd }
import ./candidates { Candidate, check_landings, try_height }
import ./refusals { Refusal }

pub spec fn is_for(job: Job, move: Move, split: Split) -> Bool {
  move.site == job.site
    and move.run is :planned(run)
    and run.destination == job.site.destination
    and run.motors == job.motors
    and run.split == split
    and move.end_height == job.site.landing_height() + job.clearance
}

// The hoist goes up to this height, and then down from it.
pub spec fn is_above_both_ends(job: Job, height: Meters) -> Bool {
  height >= max(job.site.pickup_height(), job.site.landing_height()) + job.clearance
}

pub spec fn is_in_range(job: Job, height: Meters) -> Bool {
  is_above_both_ends(job, height) and job.site.cable_at(height) >= job.shortest_cable
}

// The moves are the job's, at one height, and the rest is what they would do.
pub spec fn is_prediction(job: Job, made: Candidate) -> Bool {
  Candidate { timed, ordinary, trials } = made
  is_for(job, timed, job.split)
    and is_for(job, ordinary, :whole)
    and ordinary.travel_height == timed.travel_height
    and tries_each_cable(trials, timed, ordinary, job.cable_error)
}

// Whatever is taller than the pane's lower edge at the pickup is to one side of it.
pub spec fn starts_clear(site: Site) -> Bool {
  every obstacle in site.obstacles {
    obstacle.height <= site.pickup_height()
      or 2 * obstacle.left >= site.pane.width
      or 2 * obstacle.right <= -site.pane.width
  }
}

// The timed pane keeps its distance as it crosses and as it's lowered. The ordinary one crosses as
// far above the same things, but nothing is promised of how far it swings to either side.
pub spec fn is_safe(job: Job, trial: Trial) -> Bool {
  obstacles = job.site.obstacles
  ordinary_dip = Sweep { ..trial.timed.crossing, bottom: trial.ordinary.crossing.bottom }
  keeps_clear(trial.timed.crossing, obstacles, job.clearance)
    and keeps_clear(ordinary_dip, obstacles, job.clearance)
    and lands_clear(trial.timed.landing, obstacles, job.site.landing_height(), job.clearance)
}

pub spec fn is_acceptable(job: Job, made: Candidate) -> Bool {
  is_prediction(job, made)
    and is_in_range(job, made.timed.travel_height)
    and every trial in made.trials.all() { is_safe(job, trial) }
}

// Either the sweep does, or a still pane would at the same height.
pub spec fn comes_too_near(job: Job, sweep: Sweep, obstacle: Obstacle) -> Bool {
  route = still_sweep(job.site.pane, 0, job.site.destination, sweep.bottom)
  not (keeps_clear(sweep, [obstacle], job.clearance)
    and keeps_clear(route, [obstacle], job.clearance))
}

// With the pane carried at this height, the moves can't be made, or cross or land as it says.
pub spec fn goes_wrong(job: Job, height: Meters, refusal: Refusal) -> Bool {
  if try_height(job, height) returns made {
    (refusal is :too_close(obstacle) and comes_too_near(job, made.trials.sweep(), obstacle))
      or (check_landings(job, made.trials.all()) fails Refusal(found) and identical(found, refusal))
  } else {
    try_height(job, height) fails Refusal(found) and identical(found, refusal)
  }
}

pub spec fn is_true_below(job: Job, height: Meters, told: Str) -> Bool {
  any lower: Meters, refusal: Refusal {
    lower < height and goes_wrong(job, lower, refusal) and told == refusal.reason(job)
  }
}

pub spec fn is_faithful(job: Job, dead_end: DeadEnd) -> Bool {
  DeadEnd { height, refusal, near_misses } = dead_end
  (refusal is :lift_too_high(_, _) or goes_wrong(job, height, refusal))
    and every miss in near_misses { goes_wrong(job, miss.height, :too_close(miss.obstacle)) }
}
