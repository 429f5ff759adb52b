import ../planner
import ../samples { attempt_at, late, yard }
import ../site

test "both moves are drawn, and only a pane that hits something breaks" {
  picture = draw(planner.plan(yard))
  (ordinary, some(timed)) = picture.cut_text("<g class='timed'>") else panic("there are two cards")
  expect ordinary.contains("leaves 129.0 cm of sway") and ordinary.contains("class='crack'")
  expect timed.contains("leaves 0.0 cm of sway") and not timed.contains("class='crack'")
}

test "an obstacle's name can't add markup" {
  var job = yard
  job.site.obstacles[0].name = "<b>R&D"
  job.site.obstacles[1].name = "<b>wall"
  picture = draw(planner.plan(job))
  expect picture.contains("&lt;b&gt;R&amp;D") and not picture.contains("<b>")
}

test "an obstacle that's far away doesn't shrink the scene" {
  var job = yard
  job.site.obstacles.push(site.Obstacle { left: 900, right: 910, height: 50 })
  expect draw(planner.plan(job)) == draw(planner.plan(yard))
}

test "an attempt gets a third card, whose pane only breaks for a hit on the measured cable" {
  (written, sway, is_cracked) =
    each((late, "48.8", false), ("push 25% at 0 for 4\nbrake 25% at 8.2 for 4", "0.1", true))
  picture = draw(planner.plan(yard), attempt_at(yard, written))
  (others, some(third)) = picture.cut_text("<g class='attempt'>") else panic("there's a third card")
  expect others.contains("leaves 129.0 cm of sway") and others.contains("leaves 0.0 cm of sway")
  expect third.contains(">Your attempt<") and third.contains("leaves {sway} cm of sway")
  expect third.contains("class='crack'") == is_cracked
  expect not picture.contains("Both cranes")
}

test "without an attempt, the picture has no trace of one" {
  expect not draw(planner.plan(yard)).contains("attempt")
}

test "the animation goes on until a slow attempt has ended" {
  attempt = attempt_at(yard, "push 10% at 100 for 1\nbrake 10% at 101 for 1")
  reel = Footage(planner.plan(yard), attempt).reel
  expect attempt.move.seconds(attempt.move.start(:hang)) <= reel.still_at < reel.seconds
}
