// The rule for how high the pane has to be carried.
import ./site { Obstacle, Pane }
import ./units { Length, Meters }

// The space that a moving pane may reach. It has no top, since the cable goes on up to the rail.
pub data Sweep { left: Meters, right: Meters, bottom: Meters }

// What a pane that doesn't swing covers at one height, as its middle goes from one place to
// another.
pub fn still_sweep(pane: Pane, from: Meters, to: Meters, bottom: Meters) -> Sweep {
  half_width = pane.width.div(2, :ceiling)
  Sweep { left: min(from, to) - half_width, right: max(from, to) + half_width, bottom }
}

pub fn Sweep.join(self, other: Sweep) -> Sweep {
  Sweep {
    left: min(@left, other.left),
    right: max(@right, other.right),
    bottom: min(@bottom, other.bottom),
  }
}

// The obstacle is under the sweep, or less than `clearance` to one side of it.
pub fn Sweep.is_near(self, obstacle: Obstacle, clearance: Meters) -> Bool {
  obstacle.left < @right + clearance and @left - clearance < obstacle.right
}

pub fn Sweep.tallest_near(self, obstacles: [Obstacle], clearance: Meters) -> Obstacle? {
  obstacles.filter(obstacle => @is_near(obstacle, clearance)).max_by(obstacle => obstacle.height)
}

// The lowest obstacle that the sweep doesn't keep `clearance` from.
pub fn Sweep.lowest_in_the_way(self, obstacles: [Obstacle], clearance: Length) -> Obstacle? {
  obstacles
    .filter(obstacle => @is_near(obstacle, clearance) and @rise_over(obstacle, clearance) > 0)
    .min_by(obstacle => obstacle.height)
}

// How far the sweep has to rise to be `clearance` above an obstacle, or with none, the floor.
pub fn Sweep.rise_over(self, obstacle: Obstacle?, clearance: Length) -> Meters {
  ground: Meters = if obstacle is some(below) { below.height } else { 0 }
  ground + clearance - @bottom
}

// The sweep is at least `clearance` above the floor, and that far above or beside every obstacle.
pub spec fn keeps_clear(sweep: Sweep, obstacles: [Obstacle], clearance: Length) -> Bool {
  sweep.bottom >= clearance and every obstacle in obstacles {
    sweep.bottom - obstacle.height >= clearance
      or obstacle.left - sweep.right >= clearance
      or sweep.left - obstacle.right >= clearance
  }
}

// The sweep stays above the `ground` that it's lowered toward, and at least `clearance` to one side
// of everything that's taller.
pub spec fn lands_clear(
  sweep: Sweep,
  obstacles: [Obstacle],
  ground: Meters,
  clearance: Length,
) -> Bool {
  sweep.bottom > ground and every obstacle in obstacles {
    obstacle.height <= ground
      or obstacle.left - sweep.right >= clearance
      or sweep.left - obstacle.right >= clearance
  }
}

// How much higher the sweep has to be, or none if it's high enough.
pub fn Sweep.missing_height(self, obstacles: [Obstacle], clearance: Length) -> Meters? {
  claim (result is none) == keeps_clear(self, obstacles, clearance)
  claim if result is some(missing) { missing > 0 }

  missing = @rise_over(@tallest_near(obstacles, clearance), clearance)
  if missing > 0 { missing } else { none }
}

pub spec fn reaches(sweep: Sweep, x: Meters, y: Meters) -> Bool {
  sweep.left <= x <= sweep.right and y >= sweep.bottom
}

pub spec fn is_in_the_open(obstacles: [Obstacle], x: Meters, y: Meters) -> Bool {
  y > 0 and every obstacle in obstacles {
    x < obstacle.left or x > obstacle.right or y > obstacle.height
  }
}

// No point that the pane may reach is in an obstacle, on its surface or on the floor.
pub proof fn a_clear_sweep_touches_nothing(
  sweep: Sweep,
  obstacles: [Obstacle],
  clearance: Length,
  x: Meters,
  y: Meters,
) {
  require keeps_clear(sweep, obstacles, clearance)
  require reaches(sweep, x, y)
  claim is_in_the_open(obstacles, x, y)
}
