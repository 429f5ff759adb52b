import ../samples { yard }
import ../site

test "both moves are drawn, and only a pane that hits something breaks" {
  picture = draw(planner.plan(yard))
  (ordinary, some(timed)) = picture.cut_text("<g class='timed'>") else panic("there are two cards")
  expect ordinary.contains("leaves 129.0 cm of sway") and ordinary.contains("class='crack'")
  expect timed.contains("leaves 0.0 cm of sway") and not timed.contains("class='crack'")
}

test "an obstacle's name can't add markup" {
  var job = yard
  job.site.obstacles[0].name = "<b>R&D"
  job.site.obstacles[1].name = "<b>wall"
  picture = draw(planner.plan(job))
  expect picture.contains("&lt;b&gt;R&amp;D") and not picture.contains("<b>")
}

test "an obstacle that's far away doesn't shrink the scene" {
  var job = yard
  job.site.obstacles.push(site.Obstacle { left: 900, right: 910, height: 50 })
  expect draw(planner.plan(job)) == draw(planner.plan(yard))
}
