// What the planner's tests compare a plan with: the path of the pane's edge, and textbook theory.
import math { pi }
import ../jobs { Job }
import ../moves { Move }
import ../plans { Plan }
import ../samples { frequency, trace_edge }
import ../site { Obstacle }
import ../trials { Trial }
import ../units { Meters }

// Far more than a float's rounding, and far less than the plan's millimeters.
const hair = 1e-9

// The point is at least `gap` above the floor, and that far above or beside each obstacle.
fn has_gap(x: F64, y: F64, obstacles: [Obstacle], gap: F64) -> Bool {
  y >= gap and obstacles.all(each => {
    y - F64(each.height) >= gap or F64(each.left) - x >= gap or x - F64(each.right) >= gap
  })
}

// The evenly spaced cables, and the two that the plan took for the worst.
pub fn extra_cables(job: Job, made: Plan) -> List<F64> {
  cable = F64(job.site.cable - made.chosen.timed.lift())
  List.filled_by(5, index => cable * F64((index - 2) * job.cable_error) / 200.0)
    + made.chosen.trials.worst().map(trial => cable * trial.cable.percent / 100.0)
}

// The timed pane keeps the clearance. But as it's lowered, a corner may dip toward whatever is no
// taller than the place where it lands, as long as it doesn't touch.
pub fn expect_timed_gap(job: Job, move: Move, extra_cable: F64) {
  (obstacles, gap) = (job.site.obstacles, F64(job.clearance) - hair)
  taller = obstacles.filter(each => each.height > job.site.landing_height())
  var too_close = 0
  trace_edge(move, extra_cable, move.watched_until(), (stage, x, y) => {
    is_clear = if stage is :traverse {
      has_gap(x, y, obstacles, gap)
    } else {
      has_gap(x, y, obstacles, hair) and has_gap(x, max(y, gap), taller, gap)
    }

    if not is_clear { too_close += 1 }
  })

  expect too_close == 0
}

// The ordinary pane keeps the clearance too, as it crosses these obstacles.
pub fn expect_ordinary_gap(job: Job, move: Move, extra_cable: F64, obstacles: [Obstacle]) {
  var too_close = 0
  trace_edge(move, extra_cable, move.start(:lower), (_, x, y) => {
    if not has_gap(x, y, obstacles, F64(job.clearance) - hair) { too_close += 1 }
  })

  expect too_close == 0
}

// The timed move leaves what small-swing theory gives for the ordinary push and brake, if they're
// split at the whole tick that's nearest to half a swing.
pub fn expect_textbook_sway(job: Job, made: Plan, trial: Trial) {
  [push, brake] = made.chosen.ordinary.run.pulses() else panic("an ordinary move has two pulses")
  (pane, tick) = (job.site.pane, F64(job.motors.tick_ms) / 1000.0)
  measured_arm = F64(job.site.cable - made.chosen.timed.lift()) + F64(pane.height) / 2.0
  gap = (pi / frequency(pane, measured_arm) / tick).round()
  expect F64(made.timed_run().gap) == gap

  arm = trial.cable.length(made.chosen.timed) + F64(pane.height) / 2.0
  half_turn = frequency(pane, arm) * tick / 2.0
  ordinary_angle = 4.0 * made.chosen.ordinary.run.acceleration(4) / 9.80665
    * (half_turn * F64(push.end)).sin() * (half_turn * F64(brake.start)).sin()
  angle = (ordinary_angle * (half_turn * gap).cos().powi(job.split.pulses - 1)).abs()

  // A slow lowering keeps arm * angle² / frequency the same. A quick one jolts that a little.
  low_arm = arm + F64(made.chosen.timed.lowering())
  sway = angle * (arm * low_arm * frequency(pane, low_arm) / frequency(pane, arm)).sqrt()
  jolt = F64(job.motors.hoist_speed) / (frequency(pane, arm) * arm)
  expect trial.timed.leftover.is_near(sway, sway * jolt + 0.001)
}

// How far from the pickup the timed pane's edge goes, toward the destination and past it.
pub fn furthest_reach(job: Job, made: Plan) -> Meters {
  ahead = F64(job.site.destination).sign()
  var furthest = 0.0
  for extra in extra_cables(job, made) {
    trace_edge(made.chosen.timed, extra, made.chosen.timed.watched_until(), (_, x, _) => {
      furthest = max(furthest, ahead * x)
    })
  }

  Meters.from_float(furthest, :ceiling) else panic("the pane stays in the yard")
}
