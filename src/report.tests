// What the printed plan and the picture say, compared with what the moves do.
import math { pi }
import ./moves { WhatIf }
import ./picture/page
import ./jobs { Job }
import ./ranges { OneToEight }
import ./samples { frequency, yard }
import ./site { Pane, Site }
import ./units { Meters }
import ./planner

// The widest angle between the last push and the first brake.
fn coasting_swing(move: Move) -> F64 {
  pulses = move.run.pulses()
  (last_push, first_brake) = (pulses[pulses.size / 2 - 1], pulses[pulses.size / 2])
  lifted = move.start(:traverse)
  var widest = 0.0
  move.play(lifted + first_brake.start, WhatIf {}, pose => {
    if pose.seconds >= move.seconds(lifted + last_push.end) {
      widest = max(widest, pose.angle.abs())
    }
  })

  widest
}

// The percentage that follows "leave about".
fn share_in(text: Str) -> F64? {
  rest = try text.cut_text("leave about ").1
  rest.cut('%').0.to_float()
}

type Tick = Int where 1 <= it <= 800

test "on any tick, both say that the pulses are half a swing apart, or else what they leave" (
  pane: (OneToEight, OneToEight),
  cable: OneToEight,
  tick: Tick,
  has_two_pulses: Bool,
) {
  set_time_limit(120s)

  // Its pushes are gentle, and it coasts for longer than a swing.
  var job = Job { ..yard, split: if has_two_pulses { :in_two } else { :in_three } }
  job.site = Site {
    pane: Pane { width: Meters.units(500 * pane.0), height: Meters.units(500 * pane.1) },
    cable: Meters.units(2000 + 1000 * cable),
    obstacles: [],
    destination: 4,
  }

  job.motors = units.Motors { speed: 0.2, acceleration: 0.2, hoist_speed: 1, tick_ms: tick }
  plan = planner.plan(job)
  (printed, picture) = (describe(plan), page.draw(plan))

  arm = F64(job.site.cable - plan.chosen.timed.lift()) + F64(job.site.pane.height) / 2.0
  half_swing = pi / frequency(job.site.pane, arm)
  pulses = plan.chosen.timed.run.pulses()
  spacing = F64((pulses[1].start - pulses[0].start) * tick) / 1000.0
  is_half = 0.98 * half_swing <= spacing <= 1.02 * half_swing
  expect printed.contains("half a swing apart") == is_half
  for words in ["half a swing", "have canceled", "swings cancel"] {
    expect picture.contains(words) == is_half
  }

  expect share_in(picture) == share_in(printed) and (share_in(printed) is none) == is_half
  if share_in(printed) is some(share) {
    expect printed.contains("is {seconds(half_swing)}, but the pulses start {seconds(spacing)}")
    expect share.is_near(
      100.0 * coasting_swing(plan.chosen.timed) / coasting_swing(plan.chosen.ordinary),
      0.1,
    )
  }
}
