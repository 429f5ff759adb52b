// Works out what both moves would do with the pane carried at one height.
import ../clearance { lands_clear }
import ../forecast { WildSwing }
import ../jobs { Job }
import ../moves { Move }
import ../trials { Trial, Trials }
import ../trolley { Split, Traverse }
import ../units { Meters }
import ./promises { is_for, is_prediction }
import ./refusals { Refusal }

// Both moves at one height and what they would do, whether or not that's safe.
pub data Candidate { timed: Move, ordinary: Move, trials: Trials }

pub fn try_height(job: Job, height: Meters) -> Candidate {
  claim if succeeds {
    is_prediction(job, result) and result.timed.travel_height == height
  }

  timed = move_at(job, height, job.split)
  ordinary = move_at(job, height, :whole)
  trials = Trials(timed, ordinary, job.cable_error) catch WildSwing(_) { fail Refusal.too_wild }

  Candidate { timed, ordinary, trials }
}

pub fn move_at(job: Job, travel_height: Meters, split: Split) -> Move {
  claim if succeeds {
    is_for(job, result, split) and result.travel_height == travel_height
  }

  period = moves.hanging_at(job.site, travel_height).period()
  half_swing = period / 2.0 / job.motors.seconds(1)
  if half_swing < 2.0 { fail Refusal.tick_too_long(period) }

  gap = half_swing.round().to_int() else panic("a swing takes a finite time")
  move = Move {
    site: job.site,
    run: :planned(Traverse(job.site.destination, job.motors, split, u32(gap))),
    travel_height,
    end_height: job.site.landing_height() + job.clearance,
  }

  if move.is_too_slow_to_show() { fail Refusal.too_slow }
  move
}

pub fn check_landings(job: Job, trials: [Trial]) {
  claim succeeds == every trial in trials {
    lands_clear(trial.timed.landing, job.site.obstacles, job.site.landing_height(), job.clearance)
  }

  ground = job.site.landing_height()
  for trial in trials {
    sweep = trial.timed.landing
    if sweep.tallest_near(job.site.obstacles, job.clearance) is some(tallest)
        and tallest.height > ground {
      fail Refusal.too_close(tallest)
    }

    if sweep.bottom <= ground { fail Refusal.sways_into_landing }
  }
}
