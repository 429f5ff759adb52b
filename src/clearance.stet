// The rule for how high the pane has to be carried.
import ./site { Obstacle }
import ./units { Length, Meters }

// The space that a moving pane may reach. It has no top, since the cable goes on up to the rail.
pub data Sweep { left: Meters, right: Meters, bottom: Meters }

pub fn Sweep.join(self, other: Sweep) -> Sweep {
  Sweep {
    left: min(@left, other.left),
    right: max(@right, other.right),
    bottom: min(@bottom, other.bottom),
  }
}

// The tallest obstacle that's under the sweep, or less than `clearance` to one side of it.
pub fn Sweep.tallest_near(self, obstacles: [Obstacle], clearance: Meters) -> Obstacle? {
  obstacles
    .filter(obstacle => obstacle.left < @right + clearance and @left - clearance < obstacle.right)
    .max_by(obstacle => obstacle.height)
}

// The sweep is at least `clearance` above the floor, and that far above or beside every obstacle.
pub spec fn keeps_clear(sweep: Sweep, obstacles: [Obstacle], clearance: Length) -> Bool {
  sweep.bottom >= clearance and every obstacle in obstacles {
    sweep.bottom - obstacle.height >= clearance
      or obstacle.left - sweep.right >= clearance
      or sweep.left - obstacle.right >= clearance
  }
}

// How much higher the sweep has to be, or none if it's high enough.
pub fn Sweep.missing_height(self, obstacles: [Obstacle], clearance: Length) -> Meters? {
  claim (result is none) == keeps_clear(self, obstacles, clearance)
  claim if result is some(missing) { missing > 0 }

  ground: Meters = if @tallest_near(obstacles, clearance) is some(tallest) {
    tallest.height
  } else {
    0
  }

  missing = ground + clearance - @bottom
  if missing > 0 { missing } else { none }
}

// No point that the pane may reach is in an obstacle, on its surface or on the floor.
pub proof fn a_clear_sweep_touches_nothing(
  sweep: Sweep,
  obstacles: [Obstacle],
  clearance: Length,
  x: Meters,
  y: Meters,
) {
  require keeps_clear(sweep, obstacles, clearance)
  require sweep.left <= x <= sweep.right and y >= sweep.bottom
  claim y > 0
  claim every obstacle in obstacles {
    x < obstacle.left or x > obstacle.right or y > obstacle.height
  }
}
