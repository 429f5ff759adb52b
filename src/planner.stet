// Plans a job's timed move, and an ordinary one to compare it with.
import ./clearance { is_in_the_open, reaches, still_sweep }
import ./forecast
import ./jobs { Job }
import ./planning/blame
import ./planning/candidates { Candidate }
import ./planning/lifts { least_height, try_asked, try_higher, try_lowest }
import ./planning/promises { is_above_both_ends, is_for, is_safe, is_true_below, starts_clear }
import ./planning/refusals { Refusal }
import ./plans { Plan }
import ./site { Site }
import ./trials { tries_each_cable }
import ./units { Meters }

// Takes the job's lift if that's safe. If it gives none, finds a low one that is.
pub fn plan(job: Job) -> Plan {
  // Both moves do this job, with one lift that the hoist can make.
  claim if succeeds {
    is_for(job, result.chosen.timed, job.split) and is_for(job, result.chosen.ordinary, :whole)
  }

  claim if succeeds {
    result.chosen.ordinary.travel_height == result.chosen.timed.travel_height
  }

  claim if succeeds { is_above_both_ends(job, result.chosen.timed.travel_height) }
  claim if succeeds {
    job.site.cable - result.chosen.timed.lift() >= job.shortest_cable
  }

  // A lift that's asked for is the one that's made, and no other is said to have been asked for.
  claim if succeeds and job.lift is some(lift) { result.chosen.timed.lift() == lift }
  claim if succeeds { (result.lift_reason is :asked_for) == (job.lift is not none) }

  // One that would leave too little cable is refused for that, whatever else is wrong.
  claim if job.lift is some(lift) and job.site.cable - lift < job.shortest_cable {
    fails :asked_too_high(_)
  }

  // What's predicted is predicted of these very moves, and it's safe on every cable.
  claim if succeeds {
    Candidate { timed, ordinary, trials } = result.chosen
    tries_each_cable(trials, timed, ordinary, job.cable_error)
      and identical(result.ordinary_strike, forecast.first_strike(ordinary))
  }

  claim if succeeds {
    starts_clear(job.site) and every trial in result.chosen.trials.all() { is_safe(job, trial) }
  }

  // If the lowest clear lift is refused and a higher one is made, the plan says why, unless the
  // cable was only too short.
  claim if succeeds and job.lift is none { try_lowest called }
  claim if succeeds {
    every try_lowest(_, _) failed dead_end {
      if dead_end.height < result.chosen.timed.travel_height {
        if dead_end.refusal is :lift_too_high(_, _) {
          result.lift_reason is :clears_the_way
        } else {
          result.lift_reason == :higher_than_needed(dead_end.refusal.reason(job))
        }
      }
    }
  }

  // Whatever is said of the lowest lift really goes wrong with one that's lower than the plan's.
  claim if succeeds and try_lowest returned _ { result.lift_reason is :clears_the_way }
  claim if succeeds and result.lift_reason is :higher_than_needed(told) {
    is_true_below(job, result.chosen.timed.travel_height, told)
  }

  if job.lift is some(lift) and job.site.cable - lift < job.shortest_cable {
    fail Refusal.asked_too_high(lift)
  }

  if job.site.destination == 0 { fail Refusal.goes_nowhere }
  check_pickup(job.site)

  // This refuses a job that no lift could clear, even if it asks for one.
  least = least_height(job)
  if job.lift is some(lift) { return Plan(try_asked(job, lift), :asked_for) }

  lowest = try_lowest(job, least) catch dead_end {
    found = try_higher(job, least) else fail blame.for_dead_end(job, dead_end)
    lift_reason = blame.for_higher_lift(job, dead_end, found)
    return Plan(found, lift_reason)
  }

  Plan(lowest, :clears_the_way)
}

fn check_pickup(site: Site) {
  claim succeeds == starts_clear(site)

  standing = still_sweep(site.pane, 0, 0, site.pickup_height())
  if standing.tallest_near(site.obstacles, 0) is some(tallest)
      and tallest.height > standing.bottom {
    fail Refusal.starts_inside(tallest)
  }
}

// The report says that the timed move hits nothing. So on any of the cables, no point that it's
// predicted to reach is on the floor, in an obstacle or on its surface.
pub proof fn the_timed_move_hits_nothing(job: Job, x: Meters, y: Meters) {
  claim if plan(job) returns made {
    every trial in made.chosen.trials.all() {
      if reaches(trial.timed.crossing, x, y) or reaches(trial.timed.landing, x, y) {
        is_in_the_open(job.site.obstacles, x, y)
      }
    }
  }
}
