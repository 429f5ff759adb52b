import ../jobs { Job }
import ../planner
import ../ranges { OneToSixteen }
import ../samples { attempt_at, late, van, wall, yard }
import ../site { Obstacle, Site }
import ./footage { Footage }

// A job's plan, with the footage that its captions go under.
data Film { plan: Plan, footage: Footage }

fn film(job: Job, attempt: Attempt? = none) -> Film {
  plan = planner.plan(job)
  Film { plan, footage: Footage(plan, attempt) }
}

// The cards are the ordinary move's, the timed one's and any attempt's.
fn Film.captions(self, card: Int) -> List<Caption> {
  script(@plan, @footage.shots[card], @footage.reel)
}

fn Film.timed_captions(self) -> List<Caption> { @captions(1) }

test "the captions follow the move, one at a time" {
  filmed = film(yard)
  captions = filmed.timed_captions()
  expect captions.map(caption => caption.from) == [0.0, 3.76, 9.06, 13.76, 19.06, 22.56]
  expect captions.map(caption => caption.until)
    == [3.76, 9.06, 13.76, 19.06, 22.56, filmed.footage.reel.seconds]
}

test "a move that's too short to coast has no caption for coasting" {
  var job = yard
  job.site.destination = 0.5
  captions = film(job).timed_captions()
  expect captions.size == 6
    and captions.all(caption => caption.words != explain_canceling(:coasting))
}

test "a short move says that its brakes start before its pushes are done" {
  var job = yard
  job.site = Site { ..yard.site, cable: 12, obstacles: [], destination: 2 }
  captions = film(job).timed_captions()
  expect captions[2..4].map(caption => (caption.from, caption.until, caption.words)) == [
    (2.34, 8.72, "The move is short, so the brakes start before the pushes are done."),
    (8.72, 10.72, "The brakes are timed in the same way, so their swings cancel too."),
  ]
}

test "at each tick of any traverse, the caption fits the pushes and brakes" (
  distance: OneToSixteen,
  tick: OneToSixteen,
  has_two_pulses: Bool,
) {
  set_time_limit(120s)
  var job = Job { ..yard, split: if has_two_pulses { :in_two } else { :in_three } }
  job.site = Site { ..yard.site, obstacles: [], destination: units.Meters.units(500 * distance) }
  job.motors.tick_ms = 60 * tick
  filmed = film(job)
  for card, shot in filmed.footage.shots {
    (move, captions) = (shot.move, filmed.captions(card))
    for at in 0..move.run.ticks() {
      now = move.seconds(move.start(:traverse) + at)
      [shown] = captions.filter(each => each.from <= now < each.until) else panic("one is shown")
      has_pushes_left = move.run.pulses().any(pulse => pulse.lever > 0 and at < pulse.end)
      has_braked = move.run.pulses().any(pulse => pulse.lever < 0 and pulse.start <= at)
      expect shown.words.contains("brake") == has_braked
      expect shown.words.contains("push") or not has_pushes_left
      expect shown.words.contains("The move is short") == (has_braked and has_pushes_left)
    }
  }
}

test "on a tick of a second, the captions say what's left of the swing" {
  var job = Job { ..yard, split: :in_two }
  job.site.obstacles = [Obstacle { ..van, height: 1.4 }]
  job.motors.tick_ms = 1000
  expect film(job).timed_captions()[1..4].map(caption => caption.words) == [
    "Smaller pushes, timed against the swing as nearly as whole ticks allow.",
    "The pushes leave about 19.3% of the swing that one full push would start.",
    "The brakes are timed in the same way, so they leave some of their swing too.",
  ]
}

test "under both cranes, the first caption says that a lift beside a wall is for the swing" {
  var job = Job { ..yard, split: :in_two }
  job.site.obstacles = [Obstacle { ..wall, left: 11.21 }]
  expect film(job).captions(each(0, 1))[0].words
    == "First a lift of 5.5 m, which is higher than the way needs because of the swing."
}

test "under all three cranes, the first caption gives the lift that was asked for" {
  var job = Job { ..yard, lift: 4 }
  job.site.obstacles.push(Obstacle { left: -2, right: 2, height: 1.2 })
  expect film(job, attempt_at(job, late)).captions(each(0, 1, 2))[0].words
    == "First a lift of 4 m, as you asked."
}

test "an attempt's captions give the swing before and after each pulse, and then the last line" {
  attempt = attempt_at(yard, late)
  reel = film(yard, attempt).footage.reel
  expect pulse_script(attempt, reel).map(caption => (caption.from, caption.words)) == [
    (3.76, "Your push at 3.76 s takes the swing from 0.0 cm to 29.7 cm each way."),
    (6.3, "Your push at 6.30 s takes the swing from 29.7 cm to 23.1 cm each way."),
    (13.9, "Your brake at 13.90 s takes the swing from 23.1 cm to 43.7 cm each way."),
    (16.44, "Your brake at 16.44 s takes the swing from 43.7 cm to 46.1 cm each way."),
    (
      20.56,
      "The attempt stops 0.059 m past the destination,\n"
        + "and hits the wall at 11.6 m after 18.00 s if the cable is 10% shorter.",
    ),
  ]
}
