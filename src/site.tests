test "a pane is read as a width and a height" {
  expect Pane.read("2x1.5") == Pane { width: 2, height: 1.5 }
  expect Pane.read(each("", "2", "2x", "0x1", "2x-1", "2x1x1", "1001x1", "2x1.0005")) is none
}

test "an obstacle is read with or without a name" {
  expect Obstacle.read("-1,2.5,1") == Obstacle { left: -1, right: 2.5, height: 1 }
  expect Obstacle.read("4, 6, 2, red van ")
    == Obstacle { left: 4, right: 6, height: 2, name: "red van" }
  expect Obstacle.read(each("", "4,6", "6,4,2", "4,4,2", "4,6,0", "4,6,van", "4,6,2,a\nb")) is none
}

test "a name can't have a comma, or be only digits and points" {
  expect Obstacle.read("4,6,2,{each("van, red", "van,", ",", "5", " 2.5 ", ".", "1.2.3")}") is none
  name = each("", " ", "crate 2", "2 5", "-5", "4x4", "no. 2")
  expect Obstacle.read("4,6,2,{name}")?.name == name.trim()
}

test "no decimal comma or second obstacle is read as something else" (
  ends: (Position, Position),
  height: Length,
  has_comma: [Bool; 3],
) {
  sizes = [min(ends.0, ends.1), max(ends.0, ends.1), height]
  typed = List.filled_by(3, index => {
    number = sizes[index].text()
    if has_comma[index] { number.replace(".", ",") } else { number }
  })

  written = typed.join(",") + each("", ",", ",van", ", crate 2")
  expect (Obstacle.read(written) is none) == (has_comma.has(true) or ends.0 == ends.1)
  expect Obstacle.read("{written},{written}") is none
}

test "the pane stands on the tallest thing under its middle" {
  site = Site {
    pane: Pane { width: 2, height: 1.5 },
    cable: 5,
    obstacles: [
      Obstacle { left: -1, right: 1, height: 1.2 },
      Obstacle { left: -2, right: 2, height: 1 },
      Obstacle { left: 8, right: 10, height: 3 },
    ],
    destination: 10,
  }

  expect site.pickup_height() == 1.2 and site.landing_height() == 0
  expect site.rail_height() == 7.7 and site.cable_at(3.2) == 3
}
