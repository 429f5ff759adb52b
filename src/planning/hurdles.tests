import ../samples { van, wall, yard }

test "a still pane goes over the tallest thing that it comes near, or else the floor" {
  var job = yard
  expect for_still_pane(job, 0) == Hurdle { obstacle: van, place: :under_the_route, rise: 2.7 }
  expect for_still_pane(job, 2.7) is none

  near = Obstacle { ..wall, left: each(11, 11.199) }
  job.site.obstacles = [van, near]
  expect for_still_pane(job, 1) == Hurdle { obstacle: near, place: :beside_the_route, rise: 6.2 }

  job.site.obstacles = [wall]
  expect for_still_pane(job, 0) == Hurdle { obstacle: none, place: :under_the_route, rise: 0.2 }
}

test "a swinging pane goes over what's on the route before what only its swing comes near" {
  wide = Sweep { left: -1, right: 11.5, bottom: 2.7 }
  expect for_swinging_pane(yard, Sweep { ..wide, bottom: 2.6 })?.obstacle == van
  expect for_swinging_pane(yard, wide)
    == Hurdle { obstacle: wall, place: :near_the_swing, rise: 4.5 }
  expect for_swinging_pane(yard, Sweep { ..wide, right: 11.4 }) is none
}
