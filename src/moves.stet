// A whole move: lift, traverse, lower, and then hang there while the crew watches the sway.
import ./pendulum { Pendulum, Swing }
import ./runs { Run }
import ./site { Site }
import ./trolley { Pulse }
import ./units { Meters }

// The leftover sway is watched for this many swings.
const watched_swings = 2.5

// Every tick is simulated many times over and then animated, so a move can't be endless.
const longest_move_seconds = 3600.0

pub type Stage = lift | traverse | lower | hang

// The heights are those of the pane's lower edge when it hangs straight.
pub data Move { site: Site, run: Run, travel_height: Meters, end_height: Meters }

pub fn hanging_at(site: Site, height: Meters) -> Pendulum {
  Pendulum { pane: site.pane, cable: F64(site.cable_at(height)) }
}

pub fn Move.seconds(self, ticks: Int) -> F64 { @run.motors().seconds(ticks) }
pub fn Move.lift(self) -> Meters { @travel_height - @site.pickup_height() }
pub fn Move.lowering(self) -> Meters { @travel_height - @end_height }

fn Move.hoist_ticks(self, distance: Meters) -> Int {
  require distance >= 0
  claim result >= 0
  claim distance.units * 1000 <= @run.motors().hoist_speed.units * @run.motors().tick_ms * result

  (distance.units * 1000).ceil_div(@run.motors().hoist_speed.units * @run.motors().tick_ms)
}

// The tick at which a stage begins.
pub fn Move.start(self, stage: Stage) -> Int {
  lifted = @hoist_ticks(@lift())
  match stage {
    :lift => 0
    :traverse => lifted
    :lower => lifted + @run.ticks()
    :hang => lifted + @run.ticks() + @hoist_ticks(@lowering())
  }
}

// The tick by which the leftover sway has been watched for long enough.
pub fn Move.watched_until(self) -> Int {
  ticks = watched_swings * hanging_at(@site, @end_height).period() / @seconds(1)
  @start(:hang) + (ticks.ceil().to_int() else panic("a swing takes a finite time"))
}

pub fn Move.is_too_slow_to_show(self) -> Bool { @seconds(@watched_until()) > longest_move_seconds }

// The hoist's part of a move, with its ticks worked out once.
data Hoist { from: F64, top: F64, to: F64, lifted: Int, arrived: Int, lowered: Int }

fn Move.hoist(self) -> Hoist {
  claim result.lifted >= 0 and result.arrived == result.lifted + @run.ticks()
  claim identical(result.top, F64(@travel_height))

  Hoist {
    from: F64(@site.pickup_height()),
    top: F64(@travel_height),
    to: F64(@end_height),
    lifted: @start(:traverse),
    arrived: @start(:lower),
    lowered: @start(:hang),
  }
}

fn Hoist.stage(self, tick: Int) -> Stage {
  if tick < @lifted { return :lift }
  if tick < @arrived { return :traverse }
  if tick < @lowered { :lower } else { :hang }
}

// The pane's height when `fraction` of the tick has gone by.
fn Hoist.height(self, tick: Int, fraction: F64) -> F64 {
  match @stage(tick) {
    :lift => @from + (@top - @from) * (F64(tick) + fraction) / F64(@lifted)
    :traverse => @top
    :lower => @top + (@to - @top) * (F64(tick - @arrived) + fraction) / F64(@lowered - @arrived)
    :hang => @to
  }
}

// The trolley only moves while the pane is all the way up.
pub proof fn lifts_before_it_travels(move: Move, tick: Size, fraction: F64) {
  claim if move.hoist() returns hoist {
    if move.run.state(tick - hoist.lifted) returns state {
      (state.lever == 0 and state.speed == 0)
        or identical(hoist.height(tick, fraction), F64(move.travel_height))
    }
  }
}

// The hoist has the time to cover the lift and the lowering within its speed limit.
pub proof fn keeps_the_hoist_limit(move: Move) {
  claim if move.start(:hang) returns lowered {
    micrometers_a_tick = move.run.motors().hoist_speed.units * move.run.motors().tick_ms
    move.lift().units * 1000 <= micrometers_a_tick * move.start(:traverse)
      and move.start(:lower) == move.start(:traverse) + move.run.ticks()
      and move.lowering().units * 1000 <= micrometers_a_tick * (lowered - move.start(:lower))
  }
}

// The crane at one instant, in meters, seconds and radians.
pub data Pose {
  seconds: F64,
  stage: Stage,
  trolley: F64,
  height: F64,  // of the pane's lower edge, if it hung straight
  pendulum: Pendulum,
  angle: F64 = 0.0,
  momentum: F64 = 0.0,
  is_taut: Bool = true,
}

// How far the middle of the pane is to the right of the trolley.
pub fn Pose.sway(self) -> F64 { @pendulum.arm() * @angle.sin() }

// How far it would go on swaying each way, if both motors kept their speed from now on.
pub fn Pose.free_sway(self) -> F64 {
  @pendulum.free_sway(Swing { angle: @angle, momentum: @momentum })
}

// No point of the pane goes further than this on the way to another pose.
pub fn Pose.greatest_shift(self, other: Pose) -> F64 {
  pane = @pendulum.pane
  radius = max(@pendulum.cable, other.pendulum.cable) + F64(pane.height) + F64(pane.width) / 2.0
  (other.trolley - @trolley).abs()
    + (other.height - @height).abs()
    + (other.angle - @angle).abs() * radius
}

// Only the place of the pane is worked out.
pub fn Pose.halfway_to(self, other: Pose) -> Pose {
  var middle = self
  middle.trolley = (@trolley + other.trolley) / 2.0
  middle.height = (@height + other.height) / 2.0
  middle.pendulum.cable = (@pendulum.cable + other.pendulum.cable) / 2.0
  middle.angle = (@angle + other.angle) / 2.0
  middle
}

// Ways in which a simulation differs from the move as it was planned.
pub data WhatIf {
  // The cable was measured this much too short. The pane still starts from where it stands, and the
  // hoist still winds in as much, so the pane's heights stay the same and only its swing changes.
  extra_cable: F64 = 0.0,
  // The pane feels only this pulse, which shows what that one adds to the swing.
  only: Pulse? = none,
}

// How many steps the simulation takes in each tick.
pub fn Move.steps_per_tick(self, extra_cable: F64 = 0.0) -> Int {
  var shortest = hanging_at(@site, @travel_height)
  shortest.cable += extra_cable
  (@seconds(1) / shortest.longest_step()).ceil().to_int(1) else panic("a step takes time")
}

// Simulates the first `ticks` ticks, and visits the first pose and the one after each step.
pub fn Move.play(self, ticks: Int, what_if: WhatIf, visit: fn(Pose)) {
  hoist = @hoist()
  cable_to_floor = F64(@site.cable_at(0)) + what_if.extra_cable
  steps = @steps_per_tick(what_if.extra_cable)
  step_seconds = @seconds(1) / F64(steps)

  var pendulum = Pendulum { pane: @site.pane, cable: cable_to_floor - hoist.from }, swing = Swing {}
  visit(Pose { seconds: 0.0, stage: :lift, trolley: 0.0, height: hoist.from, pendulum })
  for tick in 0..ticks {
    run_tick = tick - hoist.lifted
    lever = if what_if.only is some(pulse) {
      pulse.lever_at(run_tick)
    } else {
      @run.state(run_tick).lever
    }

    push = @run.acceleration(lever)
    for step in 1..=steps {
      fraction = F64(step) / F64(steps)
      height = hoist.height(tick, fraction)
      swing = pendulum.advance(swing, push, cable_to_floor - height, step_seconds)
      pendulum.cable = cable_to_floor - height
      visit(Pose {
        seconds: @seconds(tick) + F64(step) * step_seconds,
        stage: hoist.stage(tick),
        trolley: @run.position(run_tick, fraction),
        height,
        pendulum,
        angle: swing.angle,
        momentum: swing.momentum,
        is_taut: pendulum.is_taut(swing, push),
      })
    }
  }
}
