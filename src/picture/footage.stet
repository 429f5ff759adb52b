// The frames of both moves, on one clock.
import ../forecast { Strike }
import ../moves { Move, Pose, WhatIf }
import ../planner { Plan }
import ./svg { Reel }

pub table Version | title: Str {
  ordinary        | "Ordinary start and stop"
  timed           | "Timed pushes"
}

pub data Shot {
  version: Version,
  move: Move,
  frames: List<Pose>,
  alone: List<List<Pose>>,  // what each pulse would do by itself, thinned out for a chart
  leftover: F64,
  leftovers: List<F64>,  // on each cable that the plan shows
  strike: Strike?,
}

pub data Footage { ticks: Int, reel: Reel, shots: List<Shot> }

// Evenly spaced poses, close enough for straight lines between them to look smooth.
pub fn record(move: Move, ticks: Int, what_if: WhatIf = WhatIf {}) -> List<Pose> {
  frame_seconds = min(0.1, moves.hanging_at(move.site, move.travel_height).period() / 50.0)
  step_seconds = move.seconds(1) / F64(move.steps_per_tick())
  stride =
    (frame_seconds / step_seconds).round().to_int(1) else panic("a step is shorter than a frame")
  var frames = List<Pose>(), step = 0
  move.play(ticks, what_if, pose => {
    if step % stride == 0 { frames.push(pose) }
    step += 1
  })

  frames
}

// Where there are many frames to a pixel, keeps only those that sway furthest each way.
pub fn thin_out(frames: [Pose], columns: Int = 600) -> List<Pose> {
  var kept = List<Pose>()
  for chunk in frames.chunks(frames.size.ceil_div(columns)) {
    low = chunk.find_min_by(pose => pose.sway()) else panic("a chunk isn't empty")
    high = chunk.find_max_by(pose => pose.sway()) else panic("a chunk isn't empty")
    kept.push(chunk[min(low, high)])
    if low != high { kept.push(chunk[max(low, high)]) }
  }

  kept
}

fn Shot.new(
  version: Version,
  move: Move,
  ticks: Int,
  leftover: F64,
  leftovers: [F64],
  strike: Strike?,
) -> Shot {
  alone = move.run.pulses().map(pulse => thin_out(record(move, ticks, WhatIf { only: pulse })))
  Shot { version, move, frames: record(move, ticks), alone, leftover, leftovers, strike }
}

pub fn Footage.new(plan: Plan) -> Footage {
  ticks = plan.timed.watched_until()  // The timed move is the longer one.
  (measured, trials) = (plan.as_measured(), plan.shown_trials())
  ordinary = Shot(
    :ordinary,
    plan.ordinary,
    ticks,
    measured.ordinary.leftover,
    trials.map(trial => trial.ordinary.leftover),
    plan.ordinary_strike,
  )
  timed = Shot(
    :timed,
    plan.timed,
    ticks,
    measured.timed.leftover,
    trials.map(trial => trial.timed.leftover),
    none,
  )

  // The still is the widest ordinary sway after both moves have ended.
  seconds = timed.frames[timed.frames.size - 1].seconds
  ended = plan.timed.seconds(plan.timed.start(:hang))
  hanging = ordinary.frames.filter(pose => ended <= pose.seconds < seconds)
  still = hanging.max_by(pose => pose.sway().abs()) else panic("the sway is watched for a while")
  Footage { ticks, reel: Reel { seconds, still_at: still.seconds }, shots: [ordinary, timed] }
}

pub fn widest_sway(frames: [Pose]) -> F64 {
  var widest = 0.0
  for pose in frames { widest = max(widest, pose.sway().abs()) }
  widest
}
