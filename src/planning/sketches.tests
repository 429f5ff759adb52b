// The jobs that the planner's tests generate.
import ../jobs { Job }
import ../ranges { OneToEight }
import ../site { Obstacle, Pane, Site }
import ../trials { Trials }
import ../units { Meters, Motors }
import ./candidates { move_at }

pub fn halves(count: Int) -> Meters { Meters.units(500 * count) }

pub fn twentieths(job: Job, count: Int) -> Meters {
  Meters.units((job.site.cable - job.shortest_cable).units * count / 20)
}

// A job in either direction, from and to the floor or a platform, and perhaps over a block.
pub data Sketch {
  pane: (OneToEight, OneToEight),
  cable: OneToEight,
  distance: OneToEight,
  goes_left: Bool,
  platforms: (OneToEight?, OneToEight?),
  block: OneToEight?,
  speed: OneToEight,
  acceleration: OneToEight,
  hoist_speed: OneToEight,
  tick: OneToEight,
  has_two_pulses: Bool,
  clearance: OneToEight,
  cable_error: OneToEight,
}

fn Sketch.ahead(self, distance: Meters) -> Meters {
  if @goes_left { -distance } else { distance }
}

pub fn Sketch.obstacle(self, from: Meters, to: Meters, height: Meters) -> Obstacle {
  (one, other) = (@ahead(from), @ahead(to))
  Obstacle { left: min(one, other), right: max(one, other), height }
}

// There's room for every such job, so none may be refused.
pub fn Sketch.job(self) -> Job {
  distance = halves(12 + @distance)
  var obstacles = List<Obstacle>()
  if @platforms.0 is some(height) { obstacles.push(@obstacle(-1, 1, halves(height))) }
  if @platforms.1 is some(height) {
    obstacles.push(@obstacle(distance - 1, distance + 1, halves(height)))
  }

  if @block is some(height) { obstacles.push(@obstacle(2, 2.5, halves(height))) }
  Job {
    site: Site {
      pane: Pane { width: halves(@pane.0), height: halves(@pane.1) },
      cable: halves(13 + @cable),
      obstacles,
      destination: @ahead(distance),
    },
    motors: Motors {
      speed: units.Limit.units(400 + 100 * @speed),
      acceleration: units.Limit.units(100 * @acceleration),
      hoist_speed: units.Limit.units(400 + 200 * @hoist_speed),
      tick_ms: 10 * @tick,
    },
    split: if @has_two_pulses { :in_two } else { :in_three },
    clearance: Meters.units(100 + 50 * @clearance),
    shortest_cable: 0.5,
    cable_error: 2 * @cable_error,
  }
}

// The same job, over a bare floor.
pub fn Sketch.bare_job(self) -> Job {
  Sketch { ..self, platforms: (none, none), block: none }.job()
}

// A tall wall beyond the destination, as near as it can be if the pane is lifted by `lift`.
pub fn Sketch.wall_for(self, job: Job, lift: Meters) -> Obstacle {
  (timed, ordinary) = (move_at(job, lift, job.split), move_at(job, lift, :whole))
  var reach: Meters = 0
  for trial in Trials(timed, ordinary, job.cable_error).all() {
    swept = trial.timed.crossing.join(trial.timed.landing)
    reach = max(reach, max(-swept.left, swept.right))
  }

  @obstacle(reach + job.clearance, 30, 20)
}
