// Looks for a height at which the pane can be carried safely.
import ../jobs { Job }
import ../units { Length, Meters }
import ./blame { DeadEnd, NearMiss }
import ./candidates { Candidate, check_landings, try_height }
import ./hurdles { Hurdle }
import ./promises { goes_wrong, is_acceptable, is_faithful, is_in_range, is_prediction }
import ./refusals { Refusal }

// If the lowest lift isn't safe, higher ones are tried, in this many steps to the top.
const lift_steps = 20

// No lower height would do, even for a still pane.
pub fn least_height(job: Job) -> Meters {
  claim if succeeds { is_in_range(job, result) }

  start = job.site.pickup_height()
  hurdle = hurdles.for_still_pane(job, start) else panic("the pane stands on something")
  raise_over(job, start, hurdle)
}

pub fn try_asked(job: Job, lift: Length) -> Candidate {
  claim if succeeds { result.timed.lift() == lift }
  claim if succeeds and job.site.cable - lift >= job.shortest_cable { is_acceptable(job, result) }

  height = job.site.pickup_height() + lift

  // This comes before any simulation, since there's no lowering from below where the pane ends.
  if hurdles.for_still_pane(job, height) is some(hurdle) {
    fail blame.for_low_lift(job, lift, hurdle)
  }

  made = try_height(job, height)
  if hurdles.for_swinging_pane(job, made.trials.sweep()) is some(hurdle) {
    fail blame.for_low_lift(job, lift, hurdle)
  }

  check_landings(job, made.trials.all())
  made
}

// The height sets the swing's period, which sets the pulses, which set the swing. So this raises it
// from `least` a step at a time, until nothing is in the way.
pub fn try_lowest(job: Job, least: Meters) -> Candidate {
  claim if succeeds and is_in_range(job, least) { is_acceptable(job, result) }
  claim if fails DeadEnd(dead_end) { is_faithful(job, dead_end) }

  var height = least, near_misses = List<NearMiss>()
  {
    var made = try_height(job, height)
    while hurdles.for_swinging_pane(job, made.trials.sweep()) is some(hurdle) {
      invariant is_prediction(job, made) and made.timed.travel_height == height
      invariant try_height(job, height) returns same and identical(same, made)

      // A plan may name any of these later, so each has to be real.
      invariant every miss in near_misses {
        goes_wrong(job, miss.height, :too_close(miss.obstacle))
      }

      if hurdle.place is :near_the_swing and hurdle.obstacle is some(obstacle) {
        near_misses.push(NearMiss { height, obstacle })
      }

      height = raise_over(job, height, hurdle)
      made = try_height(job, height)
    }

    check_landings(job, made.trials.all())
    made
  } catch refusal {
    fail DeadEnd { height, refusal, near_misses }
  }
}

// A shorter cable often leaves less sway, so a higher lift may fit where the lowest doesn't.
pub fn try_higher(job: Job, least: Meters) -> Candidate? {
  claim if result is some(made) and is_in_range(job, least) { is_acceptable(job, made) }

  whole_lift = job.site.cable - job.shortest_cable
  for step in 1..=lift_steps {
    height = job.site.pickup_height() + Meters.units(whole_lift.units * step / lift_steps)
    if height <= least { continue }

    made = try_height(job, height) catch _ { continue }
    if hurdles.for_swinging_pane(job, made.trials.sweep()) is not none { continue }

    check_landings(job, made.trials.all()) catch _ { continue }
    return made
  }

  none
}

// The height to try next, after one that met this hurdle.
fn raise_over(job: Job, height: Meters, hurdle: Hurdle) -> Meters {
  claim if succeeds {
    result == height + hurdle.rise and job.site.cable_at(result) >= job.shortest_cable
  }

  claim if fails Refusal(refusal) {
    refusal is :lift_too_high(_, _)
      or (refusal is :too_close(obstacle) and hurdle.obstacle == obstacle)
  }

  raised = height + hurdle.rise
  if job.site.cable_at(raised) >= job.shortest_cable { return raised }
  fail blame.for_short_cable(hurdle, needed: raised - job.site.pickup_height())
}
