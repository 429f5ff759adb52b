// The frames of all the moves, on one clock.
import ../attempts { Attempt, Outcome }
import ../forecast { Strike }
import ../moves { Move, Pose, WhatIf }
import ../plans { Plan }
import ./svg { Reel }

pub table Version | title: Str {
  ordinary        | "Ordinary start and stop"
  timed           | "Timed pushes"
  attempt         | "Your attempt"
}

pub data Shot {
  version: Version,
  move: Move,
  frames: List<Pose>,
  alone: List<List<Pose>>,  // what each pulse would do by itself, thinned out for a chart
  leftover: F64,
  leftovers: List<F64>,  // on each cable that the plan shows
  strike: Strike?,
}

pub data Footage { reel: Reel, shots: List<Shot> }

// Evenly spaced poses, close enough for straight lines between them to look smooth.
pub fn record(move: Move, ticks: Int, what_if: WhatIf = WhatIf {}) -> List<Pose> {
  frame_seconds = min(0.1, moves.hanging_at(move.site, move.travel_height).period() / 50.0)
  step_seconds = move.seconds(1) / F64(move.steps_per_tick())
  stride =
    (frame_seconds / step_seconds).round().to_int(1) else panic("a step is shorter than a frame")
  var frames = List<Pose>(), step = 0
  move.play(ticks, what_if, pose => {
    if step % stride == 0 { frames.push(pose) }
    step += 1
  })

  frames
}

// Where there are many frames to a pixel, keeps only those that sway furthest each way.
pub fn thin_out(frames: [Pose], columns: Int = 600) -> List<Pose> {
  var kept = List<Pose>()
  for chunk in frames.chunks(frames.size.ceil_div(columns)) {
    low = chunk.find_min_by(pose => pose.sway()) else panic("a chunk isn't empty")
    high = chunk.find_max_by(pose => pose.sway()) else panic("a chunk isn't empty")
    kept.push(chunk[min(low, high)])
    if low != high { kept.push(chunk[max(low, high)]) }
  }

  kept
}

fn Shot.new(
  version: Version,
  move: Move,
  ticks: Int,
  leftover: F64,
  leftovers: [F64],
  strike: Strike?,
) -> Shot {
  alone = move.run.pulses().map(pulse => thin_out(record(move, ticks, WhatIf { only: pulse })))
  Shot { version, move, frames: record(move, ticks), alone, leftover, leftovers, strike }
}

pub fn Footage.new(plan: Plan, attempt: Attempt? = none) -> Footage {
  var ticks = plan.chosen.timed.watched_until()  // The timed move is longer than the ordinary one.
  if attempt is some(tried) { ticks = max(ticks, tried.move.watched_until()) }

  (measured, trials) = (plan.chosen.trials.as_measured(), plan.chosen.trials.shown())
  ordinary = Shot(
    :ordinary,
    plan.chosen.ordinary,
    ticks,
    measured.ordinary.leftover,
    trials.map(trial => trial.ordinary.leftover),
    plan.ordinary_strike,
  )
  timed = Shot(
    :timed,
    plan.chosen.timed,
    ticks,
    measured.timed.leftover,
    trials.map(trial => trial.timed.leftover),
    none,
  )

  var shots: List<Shot> = [ordinary, timed]
  if attempt is some(tried) {
    Outcome { leftover, strike, .. } = tried.as_measured()
    leftovers = tried.outcomes.map(outcome => outcome.leftover)
    shots.push(Shot(:attempt, tried.move, ticks, leftover, leftovers, strike))
  }

  Footage { reel: reel_for(shots), shots }
}

// The still is the widest sway of the ordinary move or the attempt, after all the moves have ended.
fn reel_for(shots: [Shot]) -> Reel {
  seconds = shots[0].frames[shots[0].frames.size - 1].seconds
  var ended = 0.0
  for shot in shots {
    ended = max(ended, shot.move.seconds(shot.move.start(:hang)))
  }

  var hanging = List<Pose>()
  for shot in shots {
    if shot.version is not :timed {
      hanging.append(shot.frames.filter(pose => ended <= pose.seconds < seconds))
    }
  }

  still = hanging.max_by(pose => pose.sway().abs()) else panic("the sway is watched for a while")
  Reel { seconds, still_at: still.seconds }
}

pub fn widest_sway(frames: [Pose]) -> F64 {
  var widest = 0.0
  for pose in frames { widest = max(widest, pose.sway().abs()) }
  widest
}
