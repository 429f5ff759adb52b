// The frames of both moves, on one clock.
import ../forecast { Strike }
import ../moves { Move, Pose, WhatIf }
import ../planner { Plan }
import ./svg { Reel }

pub table Version | title: Str {
  ordinary        | "Ordinary start and stop"
  timed           | "Timed pushes"
}

pub data Shot { version: Version, move: Move, frames: List<Pose>, leftover: F64, strike: Strike? }
pub data Footage { ticks: Int, reel: Reel, shots: List<Shot> }

// Evenly spaced poses, close enough for straight lines between them to look smooth.
pub fn record(move: Move, ticks: Int, what_if: WhatIf = WhatIf {}) -> List<Pose> {
  frame_seconds = min(0.1, moves.hanging_at(move.site, move.travel_height).period() / 50.0)
  step_seconds = move.seconds(1) / F64(move.steps_per_tick())
  stride =
    (frame_seconds / step_seconds).round().to_int(1) else panic("a step is shorter than a frame")
  var frames = List<Pose>(), step = 0
  move.play(ticks, what_if, pose => {
    if step % stride == 0 { frames.push(pose) }
    step += 1
  })

  frames
}

pub fn Footage.new(plan: Plan) -> Footage {
  ticks = plan.timed.watched_until()  // The timed move is the longer one.
  trial = plan.as_measured()
  ordinary = Shot {
    version: :ordinary,
    move: plan.ordinary,
    frames: record(plan.ordinary, ticks),
    leftover: trial.ordinary.leftover,
    strike: plan.ordinary_strike,
  }

  timed = Shot {
    version: :timed,
    move: plan.timed,
    frames: record(plan.timed, ticks),
    leftover: trial.timed.leftover,
    strike: none,
  }

  // The still is the widest ordinary sway after both moves have ended.
  seconds = timed.frames[timed.frames.size - 1].seconds
  ended = plan.timed.seconds(plan.timed.start(:hang))
  hanging = ordinary.frames.filter(pose => ended <= pose.seconds < seconds)
  still = hanging.max_by(pose => pose.sway().abs()) else panic("the sway is watched for a while")
  Footage { ticks, reel: Reel { seconds, still_at: still.seconds }, shots: [ordinary, timed] }
}

pub fn widest_sway(frames: [Pose]) -> F64 {
  var widest = 0.0
  for pose in frames { widest = max(widest, pose.sway().abs()) }
  widest
}
