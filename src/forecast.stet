// What a simulated move comes to: the space that the pane sweeps, its sway and what it hits.
import ./clearance { Sweep }
import ./moves { Move, Pose, WhatIf }
import ./site { Obstacle }
import ./units { Meters }

pub data Forecast {
  crossing: Sweep,  // during the traverse
  landing: Sweep,   // from then on
  leftover: F64,    // how far the middle of the pane sways each way at the end, in meters
}

// The cable goes slack or the pane reaches the rail, and a pendulum can't tell what happens next.
pub data WildSwing {}

// The smallest upright box around one pose of the pane, or several.
data Bounds {
  left: F64 = F64.infinity(),
  right: F64 = -F64.infinity(),
  bottom: F64 = F64.infinity(),
}

fn Bounds.add(edit self, other: Bounds) {
  @left = min(@left, other.left)
  @right = max(@right, other.right)
  @bottom = min(@bottom, other.bottom)
}

fn Bounds.round_outward(self) -> Sweep {
  Sweep {
    left: round(@left, :floor),
    right: round(@right, :ceiling),
    bottom: round(@bottom, :floor),
  }
}

fn round(meters: F64, rounding: Round) -> Meters {
  Meters.from_float(meters, rounding)
    else panic("the pane stays within a cable's length of the rail")
}

// The pane as a tilted rectangle, by its middle and half of each side.
data Outline { x: F64, y: F64, half_width: F64, half_height: F64, sin: F64, cos: F64 }

// With a margin, the pane is taken to be that much larger on each side.
fn Outline.new(pose: Pose, margin: F64 = 0.0) -> Outline {
  (sin, cos) = (pose.angle.sin(), pose.angle.cos())
  arm = pose.pendulum.arm()
  half_height = F64(pose.pendulum.pane.height) / 2.0
  Outline {
    x: pose.trolley + arm * sin,
    y: pose.height + half_height + arm * (1.0 - cos),
    half_width: F64(pose.pendulum.pane.width) / 2.0 + margin,
    half_height: half_height + margin,
    sin,
    cos,
  }
}

// Half of the width and the height of a box around a rectangle that's tilted as much as the pane.
fn Outline.reach(self, half_width: F64, half_height: F64) -> (F64, F64) {
  (
    half_width * @cos.abs() + half_height * @sin.abs(),
    half_width * @sin.abs() + half_height * @cos.abs(),
  )
}

fn Outline.bounds(self) -> Bounds {
  (across, down) = @reach(@half_width, @half_height)
  Bounds { left: @x - across, right: @x + across, bottom: @y - down }
}

// A pane that just stands on something hasn't hit it, even if rounding puts it this far inside.
const resting_depth = 1e-9

// Two rectangles overlap unless there's a gap between them along one of their sides' directions.
fn Outline.overlaps(self, obstacle: Obstacle) -> Bool {
  half_width = F64(obstacle.right - obstacle.left) / 2.0
  half_height = F64(obstacle.height) / 2.0
  (dx, dy) = (F64(obstacle.left) + half_width - @x, half_height - @y)
  (pane_across, pane_down) = @reach(@half_width, @half_height)
  (across, down) = @reach(half_width, half_height)
  dx.abs() + resting_depth < pane_across + half_width
    and dy.abs() + resting_depth < pane_down + half_height
    and (dx * @cos + dy * @sin).abs() < @half_width + across
    and (dy * @cos - dx * @sin).abs() < @half_height + down
}

pub fn predict(move: Move, extra_cable: F64 = 0.0) -> Forecast {
  var crossing = Bounds {}, landing = Bounds {}, leftover = 0.0, is_wild = false
  move.play(move.watched_until(), WhatIf { extra_cable }, pose => {
    outline = Outline(pose)
    reaches_rail = outline.half_width * outline.sin.abs() >= pose.pendulum.cable * outline.cos
    if reaches_rail or not pose.is_taut { is_wild = true }
    match pose.stage {
      :lift => {}
      :traverse => crossing.add(outline.bounds())
      :lower | :hang => landing.add(outline.bounds())
    }

    if pose.stage is :hang { leftover = max(leftover, pose.sway().abs()) }
  })

  if is_wild { fail WildSwing {} }
  Forecast { crossing: crossing.round_outward(), landing: landing.round_outward(), leftover }
}

// With no obstacle, it's the floor that is hit.
pub data Strike { seconds: F64, obstacle: Obstacle? }

pub fn first_strike(move: Move, extra_cable: F64 = 0.0) -> Strike? {
  var first: Strike? = none, previous: Pose? = none
  move.play(move.watched_until(), WhatIf { extra_cable }, pose => {
    if first is none {
      first = strike_in_step(previous else pose, pose, move.site.obstacles)
    }

    previous = pose
  })

  first
}

// What the pane goes through or clips between two poses is given the later one's time.
fn strike_in_step(earlier: Pose, later: Pose, obstacles: [Obstacle]) -> Strike? {
  reach = Outline(later, margin: earlier.greatest_shift(later)).bounds().round_outward()
  near = obstacles.filter(each => {
    reach.bottom < each.height and reach.left < each.right and each.left < reach.right
  })

  contact = try (contact_at(later, near) else contact_between(earlier, later, near))
  Strike { seconds: later.seconds, obstacle: contact.obstacle }
}

// What the pane is touching. With no obstacle, it's the floor.
data Contact { obstacle: Obstacle? }

// Poses that are this near each other, in meters, have nothing between them.
const finest_shift = 0.0001

// Halves the way between two poses for as long as something is near enough to be hit on it.
fn contact_between(earlier: Pose, later: Pose, obstacles: [Obstacle]) -> Contact? {
  shift = earlier.greatest_shift(later)
  middle = earlier.halfway_to(later)
  if shift < finest_shift or contact_at(middle, obstacles, margin: shift / 2.0) is none {
    return none
  }

  contact_at(middle, obstacles)
    else contact_between(earlier, middle, obstacles)
    else contact_between(middle, later, obstacles)
}

fn contact_at(pose: Pose, obstacles: [Obstacle], margin: F64 = 0.0) -> Contact? {
  outline = Outline(pose, margin)
  if outline.bounds().bottom < -resting_depth { return Contact { obstacle: none } }

  obstacle = try obstacles.first_where(each => outline.overlaps(each))
  Contact { obstacle }
}
