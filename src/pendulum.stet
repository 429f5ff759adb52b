// How the pane swings. The cable and the pane turn together as one rigid body, in the pane's own
// plane, and nothing damps them. Lengths are in meters, and angles are in radians from straight
// down, positive to the right.
import math { tau }
import ./site { Pane }

const gravity = 9.80665

pub data Pendulum { pane: Pane, cable: F64 }

// Hoisting changes the swing's rate but not its angular momentum, so that's what is kept, per kg.
pub data Swing { angle: F64 = 0.0, momentum: F64 = 0.0 }

// From the trolley to the middle of the pane.
pub fn Pendulum.arm(self) -> F64 { @cable + F64(@pane.height) / 2.0 }

fn Pendulum.inertia(self) -> F64 {
  @arm().powi(2) + (F64(@pane.width).powi(2) + F64(@pane.height).powi(2)) / 12.0
}

// The seconds that a small swing takes, there and back.
pub fn Pendulum.period(self) -> F64 { tau * (@inertia() / (gravity * @arm())).sqrt() }

// A time step that's short enough for `advance`, on this cable or any longer one.
pub fn Pendulum.longest_step(self) -> F64 { min(0.01, tau * (@arm() / gravity).sqrt() / 200.0) }

// A cable can't push, so the model only holds while this is true.
pub fn Pendulum.is_taut(self, swing: Swing, push: F64) -> Bool {
  outward = @arm() * (swing.momentum / @inertia()).powi(2)
  gravity * swing.angle.cos() - push * swing.angle.sin() + outward > 0.0
}

// How far the pane's middle goes to each side if the swing is left alone. It rises by a share of
// the arm that its energy gives, and is furthest out at the top, or as it passes the horizontal.
pub fn Pendulum.free_sway(self, swing: Swing) -> F64 {
  rise = 1.0 - swing.angle.cos() + swing.momentum.powi(2) / (2.0 * @inertia() * gravity * @arm())
  if rise >= 1.0 { @arm() } else { @arm() * (rise * (2.0 - rise)).sqrt() }
}

// How fast each part of the swing changes.
fn Pendulum.rates(self, swing: Swing, push: F64) -> Swing {
  Swing {
    angle: swing.momentum / @inertia(),
    momentum: -@arm() * (gravity * swing.angle.sin() + push * swing.angle.cos()),
  }
}

fn Swing.after(self, rates: Swing, seconds: F64) -> Swing {
  Swing { angle: @angle + rates.angle * seconds, momentum: @momentum + rates.momentum * seconds }
}

// One Runge-Kutta step, during which the trolley accelerates by `push` and the cable's length
// changes steadily to `next_cable`.
pub fn Pendulum.advance(self, swing: Swing, push: F64, next_cable: F64, seconds: F64) -> Swing {
  halfway = Pendulum { ..self, cable: (@cable + next_cable) / 2.0 }
  next = Pendulum { ..self, cable: next_cable }
  k1 = @rates(swing, push)
  k2 = halfway.rates(swing.after(k1, seconds / 2.0), push)
  k3 = halfway.rates(swing.after(k2, seconds / 2.0), push)
  k4 = next.rates(swing.after(k3, seconds), push)
  swing
    .after(k1, seconds / 6.0)
    .after(k2, seconds / 3.0)
    .after(k3, seconds / 3.0)
    .after(k4, seconds / 6.0)
}
