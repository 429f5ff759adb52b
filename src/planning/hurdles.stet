// Finds the next thing that the pane has to be lifted over. The pane swings differently at each
// height, so the lift is only raised over one thing at a time.
import ../clearance { Sweep, keeps_clear, still_sweep }
import ../jobs { Job }
import ../site { Obstacle }
import ../units { Meters }
import ./promises { comes_too_near, is_above_both_ends }

// The route is what a still pane would cover, from the pickup to the destination.
pub type Place =
  | under_the_route   // The pane has to cross it.
  | beside_the_route  // Even a still pane would pass within the clearance of it.
  | near_the_swing    // Only the swing comes that near.

pub data Hurdle {
  obstacle: Obstacle?,  // or none for the floor
  place: Place,
  rise: Meters,  // how much higher the pane has to be, to keep the clearance above it
}

// The tallest thing that a still pane would come too near at this height, or none if it's clear.
pub fn for_still_pane(job: Job, height: Meters) -> Hurdle? {
  spec covered = still_sweep(job.site.pane, 0, job.site.destination, height)
  claim (result is none) == keeps_clear(covered, job.site.obstacles, job.clearance)
  claim if result is some(hurdle) { hurdle.rise > 0 }
  claim if height == job.site.pickup_height() {
    result is some(hurdle) and is_above_both_ends(job, height + hurdle.rise)
  }

  Job { site, clearance, .. } = job
  route = still_sweep(site.pane, 0, site.destination, height)
  obstacle = route.tallest_near(site.obstacles, clearance)
  rise = route.rise_over(obstacle, clearance)
  if rise <= 0 { return none }

  is_beside = obstacle is some(tallest) and not route.is_near(tallest, 0)
  Hurdle { obstacle, place: if is_beside { :beside_the_route } else { :under_the_route }, rise }
}

// A still pane's hurdle as low down as the sweep goes, or else the lowest thing that the swing
// comes too near. It's none if the sweep is clear.
pub fn for_swinging_pane(job: Job, sweep: Sweep) -> Hurdle? {
  claim (result is none) == keeps_clear(sweep, job.site.obstacles, job.clearance)
  claim if result is some(hurdle) { hurdle.rise > 0 }
  claim if result is some(hurdle) and hurdle.obstacle is some(obstacle) {
    comes_too_near(job, sweep, obstacle)
  }

  Job { site, clearance, .. } = job
  if sweep.missing_height(site.obstacles, clearance) is none { return none }
  if for_still_pane(job, sweep.bottom) is some(hurdle) { return hurdle }

  obstacle = sweep.lowest_in_the_way(site.obstacles, clearance)
  Hurdle { obstacle, place: :near_the_swing, rise: sweep.rise_over(obstacle, clearance) }
}
