// The frames of all the moves, on one clock.
import ../attempts { Attempt }
import ../cables { Cable }
import ../forecast { Strike }
import ../moves { Move, Pose, WhatIf }
import ../plans { Plan }
import ./svg { Reel }

// Which move a shot is of. This is the picture's only way to tell an attempt from a planned move.
pub type Version = ordinary | timed | attempt(Attempt)

// The sway that a move leaves on one cable.
pub data Leftover { cable: Cable, sway: F64 }

fn Version.move(self, plan: Plan) -> Move {
  match self {
    :ordinary => plan.chosen.ordinary
    :timed => plan.chosen.timed
    :attempt(tried) => tried.move
  }
}

fn Version.leftovers(self, plan: Plan) -> List<Leftover> {
  shown = plan.chosen.trials.shown()
  match self {
    :ordinary => shown.map(each => Leftover { cable: each.cable, sway: each.ordinary.leftover })
    :timed => shown.map(each => Leftover { cable: each.cable, sway: each.timed.leftover })
    :attempt(tried) =>
      tried.outcomes.map(each => Leftover { cable: each.cable, sway: each.leftover })
  }
}

fn Version.strike(self, plan: Plan) -> Strike? {
  match self {
    :ordinary => plan.ordinary_strike
    :timed => none
    :attempt(tried) => tried.as_measured().strike
  }
}

pub data Shot {
  version: Version,
  move: Move,
  frames: List<Pose>,
  alone: List<List<Pose>>,    // what each pulse would do by itself, thinned out for a chart
  leftovers: List<Leftover>,  // on each cable that the plan shows
  strike: Strike?,            // on the measured cable
}

// The sway that's left on the measured cable.
pub fn Shot.leftover(self) -> F64 {
  @leftovers.first_where(each => each.cable.is_as_measured())?.sway
    else panic("one cable has no error")
}

pub data Footage { reel: Reel, shots: List<Shot> }

pub fn Footage.has_attempt(self) -> Bool { @shots.any(shot => shot.version is :attempt(_)) }

// Evenly spaced poses, close enough for straight lines between them to look smooth.
pub fn record(move: Move, ticks: Int, what_if: WhatIf = WhatIf {}) -> List<Pose> {
  frame_seconds = min(0.1, moves.hanging_at(move.site, move.travel_height).period() / 50.0)
  step_seconds = move.seconds(1) / F64(move.steps_per_tick())
  stride =
    (frame_seconds / step_seconds).round().to_int(1) else panic("a step is shorter than a frame")
  var frames = List<Pose>(), step = 0
  move.play(ticks, what_if, pose => {
    if step % stride == 0 { frames.push(pose) }
    step += 1
  })

  frames
}

// Where there are many frames to a pixel, keeps only those that sway furthest each way.
pub fn thin_out(frames: [Pose], columns: Int = 600) -> List<Pose> {
  var kept = List<Pose>()
  for chunk in frames.chunks(frames.size.ceil_div(columns)) {
    low = chunk.find_min_by(pose => pose.sway()) else panic("a chunk isn't empty")
    high = chunk.find_max_by(pose => pose.sway()) else panic("a chunk isn't empty")
    kept.push(chunk[min(low, high)])
    if low != high { kept.push(chunk[max(low, high)]) }
  }

  kept
}

fn Shot.new(plan: Plan, version: Version, ticks: Int) -> Shot {
  move = version.move(plan)
  Shot {
    version,
    move,
    frames: record(move, ticks),
    alone: move.run.pulses().map(pulse => thin_out(record(move, ticks, WhatIf { only: pulse }))),
    leftovers: version.leftovers(plan),
    strike: version.strike(plan),
  }
}

// Every shot goes on for as long as the slowest move is watched.
pub fn Footage.new(plan: Plan, attempt: Attempt? = none) -> Footage {
  var versions: List<Version> = [:ordinary, :timed]
  if attempt is some(tried) { versions.push(:attempt(tried)) }

  var ticks = 0
  for version in versions { ticks = max(ticks, version.move(plan).watched_until()) }

  shots = versions.map(version => Shot(plan, version, ticks))
  Footage { reel: reel_for(shots), shots }
}

// The still is the widest sway of the ordinary move or the attempt, after all the moves have ended.
fn reel_for(shots: [Shot]) -> Reel {
  seconds = shots[0].frames[shots[0].frames.size - 1].seconds
  var ended = 0.0
  for shot in shots {
    ended = max(ended, shot.move.seconds(shot.move.start(:hang)))
  }

  var hanging = List<Pose>()
  for shot in shots {
    if shot.version is not :timed {
      hanging.append(shot.frames.filter(pose => ended <= pose.seconds < seconds))
    }
  }

  still = hanging.max_by(pose => pose.sway().abs()) else panic("the sway is watched for a while")
  Reel { seconds, still_at: still.seconds }
}

pub fn widest_sway(frames: [Pose]) -> F64 {
  var widest = 0.0
  for pose in frames { widest = max(widest, pose.sway().abs()) }
  widest
}
