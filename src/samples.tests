import ./attempts { Attempt }
import ./jobs { Job }
import ./moves { Move, Stage, WhatIf }
import ./planner
import ./plans { Plan }
import ./site { Obstacle, Pane, Site }
import ./timings
import ./trolley { Split, Traverse }
import ./units { Motors }

pub const van = Obstacle { left: 3, right: 6, height: 2.5, name: "van" }
pub const wall = Obstacle { left: 11.6, right: 12, height: 7, name: "wall" }

// Over a van, to a place beside a wall that's too tall to be cleared.
pub const yard = Job {
  site: Site {
    pane: Pane { width: 2, height: 1.5 },
    cable: 6,
    obstacles: [van, wall],
    destination: 10,
  },
  motors: Motors { speed: 1, acceleration: 0.8, hoist_speed: 0.75, tick_ms: 20 },
  split: :in_three,
  clearance: 0.2,
  shortest_cable: 0.5,
  cable_error: 10,
}

// On cables that are 0, 15 and 30% off, this move happens to brake at a moment that leaves under
// 4 cm of sway. On one that's 26% short, it leaves 24.7 cm.
pub const long_haul = Job {
  ..yard,
  site: Site { ..yard.site, obstacles: [], destination: 115 },
  split: :in_two,
  cable_error: 30,
}

pub const gentle_motors = Motors { speed: 1, acceleration: 0.5, hoist_speed: 0.5, tick_ms: 20 }
pub const low_wall = Obstacle { left: 11.5, right: 12, height: 2, name: "wall" }

// A move that's made without the planner. A swing at its travel height takes 4.00 seconds.
pub fn sample_move(split: Split) -> Move {
  Move {
    site: Site { ..yard.site, obstacles: [low_wall] },
    run: :planned(Traverse(10, gentle_motors, split, 100)),
    travel_height: 2.911,
    end_height: 0.2,
  }
}

// Two attempts at the yard. A swing there takes 4.05 s.
pub const on_time = """
  push 100% at 0 for 0.62
  push 100% at 2.02 for 0.62
  brake 100% at 10 for 0.62
  brake 100% at 12.02 for 0.62
  """

pub const late = """
  push 100% at 0 for 0.62
  push 100% at 2.54 for 0.62
  brake 100% at 10.14 for 0.62
  brake 100% at 12.68 for 0.62
  """

// Plans the yard's job, after a change to it.
pub fn plan_with(change: fn(edit Job)) -> Plan {
  var job = yard
  change(edit job)
  planner.plan(job)
}

pub fn attempt_at(job: Job, file: Str) -> Attempt {
  attempts.try_out(planner.plan(job), timings.read(file, job.motors.tick_ms))
}

// The textbook's small swing of a rigid pane, in radians a second.
pub fn frequency(pane: Pane, arm: F64) -> F64 {
  (9.80665 * arm / (arm * arm + (F64(pane.width).powi(2) + F64(pane.height).powi(2)) / 12.0)).sqrt()
}

// Follows points all around the pane's edge, with none of the planner's geometry.
pub fn trace_edge(move: Move, extra_cable: F64, ticks: Int, visit: fn(Stage, F64, F64)) {
  (width, height) = (F64(move.site.pane.width), F64(move.site.pane.height))
  rail = F64(move.site.rail_height()) + extra_cable
  move.play(ticks, WhatIf { extra_cable }, pose => {
    if pose.stage is :lift { return }
    (sin, cos) = (pose.angle.sin(), pose.angle.cos())
    for (across, down) in [(-0.5, 0.0), (-0.5, 1.0), (0.0, 1.0), (0.5, 1.0), (0.5, 0.0)] {
      along = pose.pendulum.cable + down * height
      x = pose.trolley + along * sin + across * width * cos
      y = rail - along * cos + across * width * sin
      visit(pose.stage, x, y)
    }
  })
}
