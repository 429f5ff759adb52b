import ../planner
import ../samples { attempt_at, yard }
import ./footage { record }

test "the lever jumps at the plan's own ticks" {
  changes = lever_changes(planner.plan(yard).chosen.ordinary)
  expect changes.map(change => (change.seconds, change.amount))
    == [(0.0, 0.0), (3.76, 4.0), (5.02, 0.0), (13.76, -4.0), (15.02, 0.0)]
}

test "pulses that overlap make a staircase" {
  var job = yard
  job.motors.acceleration = 0.2
  expect lever_changes(planner.plan(job).chosen.timed).map(change => change.amount)
    == [0.0, 1.0, 3.0, 4.0, 3.0, 1.0, 0.0, -1.0, -3.0, -4.0, -3.0, -1.0, 0.0]
}

test "an attempt's lever is shown as the drive gave it, and not as it was written" {
  // It reaches the speed limit after 2.5 s, and has stopped 2.5 s into its brake.
  move = attempt_at(yard, "push 50% at 0 for 4\nbrake 50% at 10 for 4").move
  expect lever_changes(move).map(change => change.seconds) == [0.0, 3.76, 6.26, 13.76, 16.26]
}

test "thinning a wave keeps its peaks and its order" {
  move = planner.plan(yard).chosen.ordinary
  frames = record(move, move.watched_until())
  kept = thin_out(frames, 7)
  expect kept.size <= 14 and widest_sway(kept) == widest_sway(frames)
  for index in 1..kept.size { expect kept[index - 1].seconds < kept[index].seconds }
  expect thin_out(frames, frames.size) == frames
}

test "each pulse gets a wave, and both charts are as tall" {
  footage = Footage(planner.plan(yard))
  sections = footage.shots.map(shot => pulse_swings(shot, footage))
  expect sections.map(section => section.drawing.text().count("class='alone'")) == [2, 6]
  expect sections[0].height == sections[1].height
}

test "the scales grow to take in an attempt that's stronger than the plan" {
  // On so short a move, a full push is a quarter of the limit.
  var job = yard
  job.site.destination = 0.05
  job.motors.tick_ms = 500
  plan = planner.plan(job)
  footage = Footage(plan, attempt_at(job, "push 100% at 0 for 1\nbrake 100% at 3 for 1"))
  expect strongest_push(Footage(plan)).is_near(0.2, 1e-9) and strongest_push(footage) == 0.8

  common = pulse_rows(footage.shots[0], footage)[0].scale
  for shot in footage.shots {
    for index, frames in shot.alone {
      Row { height, scale } = pulse_rows(shot, footage)[index]
      expect scale == common and scale * widest_sway(frames) < height / 2.0
    }
  }
}
