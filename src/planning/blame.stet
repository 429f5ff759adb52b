// Decides what's named when a lift won't do.
//
// The planner answers anything that's too near by lifting the pane over it. So beside a wall, what
// stops it is often something else: the cable runs out, the swing gets too quick for the tick, or
// the lift that was asked for is too low. But the pane never had to cross that wall, and what would
// really help is more room. So the wall is named in these cases:
// - The cable is too short to go over it (`for_short_cable`).
// - No --lift could go over it, or it leaves no room to land (`for_low_lift`).
// - The move can't be made up over it (`for_dead_end`).
// - A safe lift passes beside it, where a lower one came too near (`for_higher_lift`).
import ../clearance { still_sweep }
import ../jobs { Job }
import ../plans { LiftReason }
import ../site { Obstacle }
import ../units { Length, Meters }
import ./candidates { Candidate }
import ./hurdles { Hurdle }
import ./promises { is_faithful, is_true_below }
import ./refusals { Refusal }

// At this height, only the swing came too near to the obstacle.
pub data NearMiss { height: Meters, obstacle: Obstacle }

// Where raising the lift gave out, why, and what it had been raised over for the swing's sake.
pub data DeadEnd { height: Meters, refusal: Refusal, near_misses: List<NearMiss> }

// Going over the hurdle takes a lift of `needed`, which would leave too little cable. That's only
// the cable's fault if the pane has to cross it.
pub fn for_short_cable(hurdle: Hurdle, needed: Meters) -> Refusal {
  if hurdle.obstacle is some(obstacle) and hurdle.place is not :under_the_route {
    return :too_close(obstacle)
  }

  :lift_too_high(needed: needed, over: hurdle.obstacle)
}

// The lift that was asked for doesn't clear the hurdle. It isn't called too low if a higher one
// plainly wouldn't help.
pub fn for_low_lift(job: Job, lift: Length, hurdle: Hurdle) -> Refusal {
  if hurdle.obstacle is some(obstacle)
      and job.site.cable_at(obstacle.height + job.clearance) < job.shortest_cable {
    return :too_close(obstacle)
  }

  if crowding_the_landing(job) is some(obstacle) { return :too_close(obstacle) }
  :asked_too_low(lift: lift, over: hurdle.obstacle)
}

// No safe lift was found. If the move couldn't be made at a height that only a lack of room called
// for, the thing that's too near is to blame, and not the motors.
pub fn for_dead_end(job: Job, dead_end: DeadEnd) -> Refusal {
  DeadEnd { refusal, near_misses, .. } = dead_end
  if refusal is not (:tick_too_long(_) | :too_wild | :too_slow) { return refusal }
  if near_misses.last() is some(miss) { return :too_close(miss.obstacle) }

  // What crowds the landing only called for that height if nothing on the route is taller.
  obstacle = crowding_the_landing(job) else return refusal
  tallest = hurdles.for_still_pane(job, job.site.pickup_height())?.obstacle
  if tallest?.height == obstacle.height { :too_close(obstacle) } else { refusal }
}

// A safe lift was found after the dead end. Only what goes wrong below it is a reason for it.
pub fn for_higher_lift(job: Job, dead_end: DeadEnd, found: Candidate) -> LiftReason {
  claim if is_faithful(job, dead_end) and result is :higher_than_needed(told) {
    is_true_below(job, found.timed.travel_height, told)
  }

  height = found.timed.travel_height
  if dead_end.height < height {
    // If the cable was only too short, the lift that fits it is still there to clear the way.
    if dead_end.refusal is :lift_too_high(_, _) { return :clears_the_way }
    return :higher_than_needed(dead_end.refusal.reason(job))
  }

  // What went wrong further up is no reason, but a thing that this lift passes beside is.
  sweep = found.trials.sweep()
  beside = dead_end.near_misses.last_where(miss => {
    miss.height < height and sweep.rise_over(miss.obstacle, job.clearance) > 0
  }) else return :clears_the_way

  :higher_than_needed(Refusal.too_close(beside.obstacle).reason(job))
}

// The tallest thing that even a still pane would be lowered too near to, from any height.
fn crowding_the_landing(job: Job) -> Obstacle? {
  Job { site, clearance, .. } = job
  lowered = still_sweep(site.pane, site.destination, site.destination, site.landing_height())
  tallest = try lowered.tallest_near(site.obstacles, clearance)
  if tallest.height > lowered.bottom { tallest } else { none }
}
