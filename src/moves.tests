import math { pi }
import ./drive { Drive, WrittenPulse }
import ./samples { gentle_motors, sample_move }
import ./trolley { Split }

fn poses(move: Move, what_if: WhatIf = WhatIf {}) -> List<Pose> {
  var all = List<Pose>()
  move.play(move.watched_until(), what_if, pose => all.push(pose))
  all
}

fn leftover(move: Move) -> F64 {
  var widest = 0.0
  for pose in poses(move) {
    if pose.stage is :hang { widest = max(widest, pose.sway().abs()) }
  }

  widest
}

test "the stages follow each other on whole ticks" {
  expect Stage.all.map(stage => sample_move(:in_three).start(stage)) == [0, 292, 1092, 1364]
}

test "both moves go from the pickup to the destination, hoisting only at the ends" {
  all = poses(sample_move(each(Split.all)))
  last = all[all.size - 1]
  expect (all[0].trolley, all[0].height, last.trolley, last.height) == (0.0, 0.0, 10.0, 0.2)
  for index in 1..all.size {
    (earlier, later) = (all[index - 1], all[index])
    expect (later.height - earlier.height).abs() <= 0.5 * (later.seconds - earlier.seconds)
    expect later.trolley == earlier.trolley or (earlier.height == 2.911 and later.height == 2.911)
  }
}

test "an ordinary move leaves the sway that small-swing theory gives" {
  // 4 a d / g * sin(pi ramp / T) * sin(pi brake_at / T)
  theory = 4.0 * 0.5 * 3.839 / 9.80665 * (pi * 2.0 / 4.0).sin() * (pi * 10.0 / 4.0).sin()
  expect leftover(Move { ..sample_move(:whole), end_height: 2.911 }).is_near(theory, theory / 100.0)
}

test "timed pulses leave less than a millimeter" {
  expect leftover(sample_move(each(:in_two, :in_three))) < 0.001
}

test "the swings of the separate pulses add up to the whole swing" {
  move = sample_move(:in_three)
  parts = move.run.pulses().map(pulse => poses(move, WhatIf { only: pulse }))
  for index, pose in poses(move) {
    expect parts.sum(part => part[index].sway()).is_near(pose.sway(), 0.003)
  }
}

test "a wrong cable changes the swing and not the heights" {
  right = poses(sample_move(:in_three))
  wrong = poses(sample_move(:in_three), WhatIf { extra_cable: 0.5 })
  expect right.map(pose => pose.height) == wrong.map(pose => pose.height)
  expect wrong[0].pendulum.cable == 6.5 and wrong[1000].angle != right[1000].angle
}

test "a lever that's worked by hand as the ordinary move's is makes the same move" {
  pulses = [
    WrittenPulse { start: 0, end: 100, percent: 100 },
    WrittenPulse { start: 500, end: 600, percent: -100 },
  ]
  planned = poses(sample_move(:whole))
  driven = poses(Move { ..sample_move(:whole), run: :driven(Drive(pulses, gentle_motors, 10)) })
  expect driven.size == planned.size
  for index, pose in driven {
    expect (pose.stage, pose.height) == (planned[index].stage, planned[index].height)
    expect pose.trolley.is_near(planned[index].trolley, 1e-9)
    expect pose.angle.is_near(planned[index].angle, 1e-9)
  }
}
