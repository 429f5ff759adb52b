const sweep = Sweep { left: -1, right: 11, bottom: 1 }

test "on an empty floor, the pane only has to leave the ground" {
  expect sweep.missing_height([], 0.2) is none
  expect Sweep { ..sweep, bottom: -0.05 }.missing_height([], 0.2) == 0.25
}

test "the tallest obstacle decides, in whatever order they come" {
  low = Obstacle { left: 2, right: 3, height: 1.5 }
  tall = Obstacle { left: 6, right: 7, height: 2.5 }
  expect sweep.missing_height(each([low, tall], [tall, low], [tall, tall]), 0.2) == 1.7
}

test "an obstacle beside the sweep counts only if it's within the clearance" {
  expect sweep.missing_height([Obstacle { left: 11.2, right: 12, height: 5 }], 0.2) is none
  expect sweep.missing_height([Obstacle { left: 11.199, right: 12, height: 5 }], 0.2) == 4.2
  expect sweep.missing_height([Obstacle { left: -2, right: -1.2, height: 5 }], 0.2) is none
  expect sweep.missing_height([Obstacle { left: -2, right: -1.199, height: 5 }], 0.2) == 4.2
}

test "the lowest obstacle in the way is one that's near and not yet cleared" {
  cleared = Obstacle { left: 2, right: 3, height: 0.8 }
  beside = Obstacle { left: 11.2, right: 12, height: 0.9 }
  low = Obstacle { left: 11.199, right: 12, height: 1 }
  tall = Obstacle { left: -2, right: -1, height: 5 }
  expect sweep.lowest_in_the_way([tall, cleared, beside, low], 0.2) == low
  expect sweep.lowest_in_the_way([cleared, beside], 0.2) is none
}

test "joined sweeps cover both" {
  expect sweep.join(Sweep { left: -2, right: 5, bottom: 3 })
    == Sweep { left: -2, right: 11, bottom: 1 }
}
