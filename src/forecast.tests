import ./pendulum { Pendulum }
import ./samples { gentle_motors, low_wall, sample_move, trace_edge }
import ./site { Pane }
import ./trolley { Traverse }
import ./units { Motors }

test "a timed move sweeps little more than a still pane would" {
  forecast = predict(sample_move(:in_three))
  expect -1.005 <= forecast.crossing.left <= -1 and 11 <= forecast.crossing.right <= 11.005
  expect 2.87 <= forecast.crossing.bottom <= 2.89  // A corner dips as the pane tilts.
  expect forecast.landing == Sweep { left: 8.999, right: 11.001, bottom: 0.199 }
  expect first_strike(sample_move(:in_three)) is none
}

test "an ordinary move sways into the wall after the trolley has stopped" {
  move = sample_move(:whole)
  expect predict(move).leftover > 0.8 and predict(move).landing.right > low_wall.left
  strike = first_strike(move) else panic("it should hit")
  expect strike.obstacle == low_wall and strike.seconds > move.seconds(move.start(:lower))
}

test "a swaying pane that's lowered too far hits the floor with a corner" {
  var move = Move { ..sample_move(:whole), end_height: 0.01 }
  move.site.obstacles = []
  expect first_strike(move) is some(Strike { obstacle: none, .. })
}

test "a swing that's too wild isn't predicted" {
  run = Traverse(100, Motors { ..gentle_motors, speed: 30, acceleration: 20 }, :whole, 0)
  expect predict(Move { ..sample_move(:whole), run: :planned(run) }) fails WildSwing {}
}

// The highest that the pane's edge goes, and whether its cable always pulls.
fn extremes(move: Move) -> (F64, Bool) {
  var highest = 0.0, is_taut = true
  trace_edge(move, 0.0, move.watched_until(), (_, _, y) => highest = max(highest, y))
  move.play(move.watched_until(), WhatIf {}, pose => is_taut = is_taut and pose.is_taut)
  (highest, is_taut)
}

test "a corner that reaches the rail is too wild, even on a taut cable" {
  var move = sample_move(:whole)
  move.site.pane.width = 6
  move.travel_height = 5.9
  (highest, is_taut) = extremes(move)
  expect highest > F64(move.site.rail_height()) and is_taut
  expect predict(move) fails WildSwing {}
}

test "a slack cable is too wild, even far below the rail" {
  var move = sample_move(:whole)
  move.run =
    :planned(Traverse(2, Motors { ..gentle_motors, speed: 30, acceleration: 40 }, :whole, 0))
  move.site.pane.width = 0.5
  (highest, is_taut) = extremes(move)
  expect highest < F64(move.site.rail_height()) - 1.0 and not is_taut
  expect predict(move) fails WildSwing {}
}

fn expect_tight_around(sweep: Sweep, points: [(F64, F64)]) {
  (xs, ys) =
    (points.map(point => point.0).sorted_by(x => x), points.map(point => point.1).sorted_by(y => y))
  for margin in [
    xs[0] - F64(sweep.left),
    F64(sweep.right) - xs[xs.size - 1],
    ys[0] - F64(sweep.bottom),
  ] {
    expect -1e-9 < margin < 0.001 + 1e-9
  }
}

test "each sweep is the smallest box of whole millimeters around the pane's edge" {
  // The tall pane's lower corners reach furthest as the lowering begins, and not after it.
  var move = sample_move(each(:whole, :in_two))
  move.site.pane = each(Pane { width: 3, height: 1 }, Pane { width: 0.5, height: 8 })
  move.travel_height = 5
  extra_cable = each(-0.2, 0.0, 0.2)

  var crossing = List<(F64, F64)>(), landing = List<(F64, F64)>()
  trace_edge(move, extra_cable, move.watched_until(), (stage, x, y) => {
    if stage is :traverse { crossing.push((x, y)) } else { landing.push((x, y)) }
  })

  forecast = predict(move, extra_cable)
  expect_tight_around(forecast.crossing, crossing)
  expect_tight_around(forecast.landing, landing)
}

test "a tilted pane hits with its own sides, and not its box's" {
  // A square that stands on a corner at (1.414, 0.172), with others at (0, 1.586) and (2.828,
  // 1.586).
  pendulum = Pendulum { pane: Pane { width: 2, height: 2 }, cable: 1.0 }
  pose = Pose {
    seconds: 0.0,
    stage: :hang,
    trolley: 0.0,
    height: 0.0,
    pendulum,
    angle: 45.0.to_radians(),
  }

  expect contact_at(pose, [Obstacle { left: 2, right: 3, height: 0.75 }]) is none
  expect contact_at(pose, [Obstacle { left: 2, right: 3, height: 0.76 }]) is not none
  expect contact_at(pose, [Obstacle { left: 0, right: 1, height: 0.58 }]) is none
  expect contact_at(pose, [Obstacle { left: 0, right: 1, height: 0.59 }]) is not none
  expect contact_at(pose, [Obstacle { left: 2.83, right: 3, height: 9 }]) is none
  expect contact_at(pose, [Obstacle { left: 2.82, right: 3, height: 9 }]) is not none
}

test "a corner that clips an obstacle between two poses hits it, and one that just misses doesn't" {
  // The lower left corner goes from (-1, 1.1) to (-0.8, 0.9), by way of (-0.95, 1.05).
  pendulum = Pendulum { pane: Pane { width: 2, height: 2 }, cable: 1.0 }
  earlier = Pose { seconds: 0.0, stage: :lower, trolley: 0.0, height: 1.1, pendulum }
  later = Pose { ..earlier, trolley: 0.2, height: 0.9 }
  clipped = Obstacle { left: -2, right: -0.95, height: 1.051 }
  expect contact_at(each(earlier, later), [clipped]) is none
  expect contact_between(earlier, later, [clipped])?.obstacle == clipped
  expect contact_between(earlier, later, [Obstacle { ..clipped, height: 1.049 }]) is none
}
