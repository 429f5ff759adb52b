import ../samples { yard }
import ../planner

test "the timed move's bars are slivers beside the ordinary move's" {
  footage = Footage(planner.plan(yard))
  [ordinary, timed] = footage.shots else panic("there are two moves")
  expect bar_heights(ordinary, footage).has(tallest_bar)
  expect bar_heights(timed, footage).all(height => 0.0 <= height < 0.2)
  expect draw(ordinary, footage).drawing.text().contains(">117.0 cm<")
  expect draw(timed, footage).drawing.text().count(">0.4 cm<") == 2
}
