import ../samples { yard }

test "the timed move's bars are slivers beside the ordinary move's" {
  trials = planner.plan(yard).shown_trials()
  expect bar_heights(trials, :ordinary).has(tallest_bar)
  expect bar_heights(trials, :timed).all(height => 0.0 <= height < 0.2)
  expect draw(trials, :ordinary).drawing.text().contains(">117.0 cm<")
  expect draw(trials, :timed).drawing.text().count(">0.4 cm<") == 2
}
