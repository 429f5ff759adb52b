// The running commentary under a crane.
import markup
import ../attempts { Attempt }
import ../moves { Move }
import ../plans { Plan }
import ../report { centimeters, describe_strike, describe_uncanceled, pulse_name, seconds, verdict }
import ../units { meters }
import ./footage { Shot }
import ./svg { Reel, Section, section_width }

// The parts of a planned move's traverse. Only a timed move's pushes and brakes can overlap.
type Phase = pushing | coasting | overlapping | braking

const short_move = "The move is short, so the brakes start before the pushes are done."

table explain_ordinary(phase: Phase) -> Str {
  :pushing     => "One push. The trolley sets off, and the pane lags behind."
  :coasting    => "The speed is steady, but nothing takes out the swing from that push."
  :overlapping => short_move
  :braking     => "One brake. It starts a second swing, on top of the first."
}

table explain_canceling(phase: Phase) -> Str {
  :pushing     => "Smaller pushes, half a swing apart. Their swings work against each other."
  :coasting    => "The swings have canceled, and the pane rides along under the trolley."
  :overlapping => short_move
  :braking     => "The brakes are timed in the same way, so their swings cancel too."
}

fn explain_lift(plan: Plan) -> Text {
  lift = "First a lift of {meters(plan.chosen.timed.lift())}"
  match plan.lift_reason {
    :asked_for => "{lift}, as you asked."
    :clears_the_way => "{lift}, to clear all that's on the way."
    :higher_than_needed(_) => "{lift}, which is higher than the way needs because of the swing."
  }
}

// Whole ticks can't always put the timed pulses half a swing apart.
fn explain_timed(plan: Plan, phase: Phase) -> Text {
  share = plan.uncanceled_share() else return explain_canceling(phase)
  match phase {
    :pushing => "Smaller pushes, timed against the swing as nearly as whole ticks allow."
    :coasting => "The pushes leave {describe_uncanceled(share)}."
    :overlapping => short_move
    :braking => "The brakes are timed in the same way, so they leave some of their swing too."
  }
}

data Caption { from: F64, until: F64, words: Text }

// The tick of the run at which each phase begins.
fn phases(move: Move) -> List<(Int, Phase)> {
  pulses = move.run.pulses()
  (last_push, first_brake) = (pulses[pulses.size / 2 - 1], pulses[pulses.size / 2])
  if first_brake.start < last_push.end {
    return [(0, :pushing), (first_brake.start, :overlapping), (last_push.end, :braking)]
  }

  [(0, :pushing), (last_push.end, :coasting), (first_brake.start, :braking)]
}

// An attempt may push and brake in any order, so it has no phases.
fn traverse_cues(plan: Plan, shot: Shot) -> List<(Int, Text)> {
  match shot.version {
    :ordinary => phases(shot.move).map(((tick, phase)) => (tick, explain_ordinary(phase)))
    :timed => phases(shot.move).map(((tick, phase)) => (tick, explain_timed(plan, phase)))
    :attempt(_) => [(0, "Now the trolley follows your lever, as far as its limits allow.")]
  }
}

fn script(plan: Plan, shot: Shot, reel: Reel) -> List<Caption> {
  move = shot.move
  lifted = move.start(:traverse)
  var cues: List<(Int, Text)> = [(0, explain_lift(plan))]
  for (tick, words) in traverse_cues(plan, shot) { cues.push((lifted + tick, words)) }

  cues += [
    (move.start(:lower), "The trolley has stopped, and the hoist lowers the pane."),
    (
      move.start(:hang),
      "Whatever swing wasn't canceled just goes on: {centimeters(shot.leftover())} each way.",
    ),
  ]

  follow(cues, move, reel)
}

// What each push and brake does to the swing. Some last only a tick, so these have a place of their
// own, where each stays until the next one starts.
fn pulse_script(attempt: Attempt, reel: Reel) -> List<Caption> {
  move = attempt.move
  swings = [0.0] + attempt.swings
  var cues = List<(Int, Text)>()
  for index, pulse in move.run.pulses() {
    tick = move.start(:traverse) + pulse.start
    name = "Your {pulse_name(move.run, pulse)} at {seconds(move.seconds(tick))}"
    change = "from {centimeters(swings[index])} to {centimeters(swings[index + 1])}"
    cues.push((tick, "{name} takes the swing {change} each way."))
  }

  cues.push((move.start(:hang), verdict(attempt).join("\n")))
  follow(cues, move, reel)
}

// Each cue's words are shown from its tick until the next one's.
fn follow(cues: [(Int, Text)], move: Move, reel: Reel) -> List<Caption> {
  var captions = List<Caption>()
  for index, (tick, words) in cues {
    from = move.seconds(tick)
    until = if cues.get(index + 1) is some((next, _)) { move.seconds(next) } else { reel.seconds }
    if from < until { captions.push(Caption { from, until, words }) }
  }

  captions
}

const middle = section_width / 2.0
const line_height = 18.0

fn draw_script(captions: [Caption], class: Str, top: F64, reel: Reel) -> Html {
  Html.join(captions.map(caption => {
    var lines: Html = ""
    for index, line in caption.words.lines() {
      lines.add(svg.text(class, middle, top + line_height * F64(index), line))
    }

    reel.during(caption.from, caption.until, lines)
  }))
}

pub fn draw(plan: Plan, shot: Shot, reel: Reel) -> Section {
  var drawing = draw_script(script(plan, shot, reel), "large middle", 20.0, reel)
  if shot.strike is some(strike) {
    words = "It {describe_strike(strike)}! Its swing is drawn as if nothing were in the way."
    drawing.add(
      reel.during(strike.seconds, reel.seconds, svg.text("alarm middle", middle, 37.0, words))
    )
  }

  :attempt(tried) = shot.version else return Section { height: 36.0, drawing }
  drawing.add(draw_script(pulse_script(tried, reel), "large solid middle", 57.0, reel))
  Section { height: 74.0, drawing }
}
