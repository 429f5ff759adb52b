// The running commentary under a crane.
import markup
import ../planner { Plan }
import ../report { centimeters, describe_strike, describe_uncanceled }
import ../units { meters }
import ./footage { Shot, Version }
import ./svg { Reel, Section, section_width }

type Phase = pushing | coasting | braking

table commentary(version: Version, phase: Phase) -> Str {
  :ordinary | :pushing  => "One push. The trolley sets off, and the pane lags behind."
  :ordinary | :coasting => "The speed is steady, but nothing takes out the swing from that push."
  :ordinary | :braking  => "One brake. It starts a second swing, on top of the first."
  :timed    | :pushing  => "Smaller pushes, half a swing apart. Their swings work against each other."
  :timed    | :coasting => "The swings have canceled, and the pane rides along under the trolley."
  :timed    | :braking  => "The brakes are timed in the same way, so their swings cancel too."
  :attempt  | _         => "Now the trolley follows your lever, as far as its limits allow."
}

fn explain_lift(plan: Plan) -> Text {
  lift = "First a lift of {meters(plan.timed.lift())}"
  if plan.why_higher is none { return "{lift}, to clear all that's on the way." }
  "{lift}, which is higher than the way needs because of the swing."
}

// Whole ticks can't always put the timed pulses half a swing apart.
fn explain(plan: Plan, version: Version, phase: Phase) -> Text {
  (:timed, some(share)) = (version, plan.uncanceled_share()) else return commentary(version, phase)
  match phase {
    :pushing => "Smaller pushes, timed against the swing as nearly as whole ticks allow."
    :coasting => "The pushes leave {describe_uncanceled(share)}."
    :braking => "The brakes are timed in the same way, so they leave some of their swing too."
  }
}

data Caption { from: F64, until: F64, words: Text }

// The tick of the run at which each phase begins. An attempt may push and brake in any order.
fn phases(shot: Shot) -> List<(Int, Phase)> {
  if shot.version is :attempt { return [(0, :pushing)] }
  pulses = shot.move.run.pulses()
  (last_push, first_brake) = (pulses[pulses.size / 2 - 1], pulses[pulses.size / 2])
  [(0, :pushing), (min(last_push.end, first_brake.start), :coasting), (first_brake.start, :braking)]
}

fn script(plan: Plan, shot: Shot, reel: Reel) -> List<Caption> {
  move = shot.move
  lifted = move.start(:traverse)
  var cues: List<(Int, Text)> = [(0, explain_lift(plan))]
  for (tick, phase) in phases(shot) {
    cues.push((lifted + tick, explain(plan, shot.version, phase)))
  }

  cues += [
    (move.start(:lower), "The trolley has stopped, and the hoist lowers the pane."),
    (
      move.start(:hang),
      "Whatever swing wasn't canceled just goes on: {centimeters(shot.leftover)} each way.",
    ),
  ]

  var captions = List<Caption>()
  for index, (tick, words) in cues {
    from = move.seconds(tick)
    until = if cues.get(index + 1) is some((next, _)) { move.seconds(next) } else { reel.seconds }
    if from < until { captions.push(Caption { from, until, words }) }
  }

  captions
}

pub fn draw(plan: Plan, shot: Shot, reel: Reel) -> Section {
  middle = section_width / 2.0
  var drawing = Html.join(script(plan, shot, reel).map(caption => {
    reel.during(caption.from, caption.until, svg.text("large middle", middle, 20.0, caption.words))
  }))

  if shot.strike is some(strike) {
    words = "It {describe_strike(strike)}! Its swing is drawn as if nothing were in the way."
    drawing.add(
      reel.during(strike.seconds, reel.seconds, svg.text("alarm middle", middle, 37.0, words))
    )
  }

  Section { height: 36.0, drawing }
}
