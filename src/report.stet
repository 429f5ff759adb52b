// The plan in words and tables. The picture uses the same wording.
import unicode
import ./attempts { Attempt, Outcome }
import ./cables { Cable }
import ./forecast { Strike }
import ./moves { Move }
import ./plans { Plan }
import ./runs { Run }
import ./trolley { Pulse }
import ./units { meters }

pub fn seconds(time: F64) -> Text { "{time.to_fixed(2)} s" }
pub fn centimeters(length: F64) -> Text { "{(length * 100.0).to_fixed(1)} cm" }

// Keeps at least four figures, so that even a tiny push can be followed from the printed plan.
fn acceleration(amount: F64) -> Text {
  magnitude = amount.abs().log10().floor().to_int() else panic("a pulse is never zero")
  "{amount.to_fixed(max(4, 3 - magnitude))} m/s²"
}

test acceleration {
  12.5          => "12.5000 m/s²"
  -0.198413     => "-0.1984 m/s²"
  0.00024985123 => "0.0002499 m/s²"
}

pub fn pulse_name(run: Run, pulse: Pulse) -> Text {
  kind = if pulse.lever > 0 { "push" } else { "brake" }
  match run {
    :planned(_) => "{["¼", "½", "¾", "full"][pulse.lever.abs() - 1]} {kind}"
    :driven(_) => kind
  }
}

pub fn cable_name(cable: Cable) -> Text {
  if cable.is_as_measured() { return "as measured" }
  "{cable.percent.abs()}% {if cable.percent < 0.0 { "shorter" } else { "longer" }}"
}

pub fn describe_strike(strike: Strike) -> Text {
  "hits {strike.obstacle?.title() else "the floor"} after {seconds(strike.seconds)}"
}

// The sentence on where the attempt stops and what it hits, in its two halves.
pub fn verdict(attempt: Attempt) -> List<Text> {
  miss = meters(attempt.overshoot.abs())
  place = if attempt.overshoot == 0 {
    "at"
  } else if attempt.overshoot < 0 {
    "{miss} short of"
  } else {
    "{miss} past"
  }

  ["The attempt stops {place} the destination,", "and {describe_hit(attempt)}."]
}

fn describe_hit(attempt: Attempt) -> Text {
  Outcome { cable, strike: some(strike), .. } = attempt.telling_outcome() else return "hits nothing"
  if cable.is_as_measured() { return describe_strike(strike) }
  "{describe_strike(strike)} if the cable is {cable_name(cable)}"
}

pub fn describe_uncanceled(share: F64) -> Text {
  "about {(share * 100.0).to_fixed(1)}% of the swing that one full push would start"
}

fn timing(plan: Plan) -> Text {
  ticks = "{plan.timed_run().gap} ticks of {plan.timed_run().motors.tick_ms} ms"
  share =
    plan.uncanceled_share() else return "So the pulses start half a swing apart, which is {ticks}."
  """
    Half a swing is {seconds(plan.period() / 2.0)}, but the pulses start {seconds(plan.spacing())} apart, which is {ticks}.
    So they leave {describe_uncanceled(share)}.
    """
}

// The sentences under the route. A lift that just clears the way isn't remarked on.
fn remarks(plan: Plan) -> Text {
  pulses = "{timing(plan)}\nAny pulses that overlap add up."
  match plan.lift_reason {
    :asked_for => "{pulses}\nThe lift is the one that you asked for."
    :clears_the_way => pulses
    :higher_than_needed(reason) =>
      "{pulses}\nThe lift is higher than the way needs. With the lowest lift, {reason}."
  }
}

// The first column is aligned to the left, and the others to the right.
fn columns(rows: [List<Text>]) -> Text {
  alignments =
    List.filled_by(rows[0].size, column => if column == 0 { unicode.Align.left } else { :right })
  unicode.format_table(rows, alignments)
}

fn command_row(move: Move, name: Str, start: Int, end: Int, amount: Str) -> List<Text> {
  [
    name,
    "{start}",
    "{end}",
    seconds(move.seconds(start)),
    seconds(move.seconds(end - start)),
    amount,
  ]
}

fn command_rows(move: Move) -> List<List<Text>> {
  (lifted, arrived, lowered) = (move.start(:traverse), move.start(:lower), move.start(:hang))
  var rows: List<List<Text>> = [["command", "from tick", "to tick", "at", "for", "amount"]]
  rows.push(command_row(move, "lift", 0, lifted, meters(move.lift())))
  for pulse in move.run.pulses().sorted_by(pulse => pulse.start) {
    amount = acceleration(move.run.acceleration(pulse.lever))
    rows.push(
      command_row(
        move,
        pulse_name(move.run, pulse),
        lifted + pulse.start,
        lifted + pulse.end,
        amount,
      )
    )
  }

  rows.push(command_row(move, "lower", arrived, lowered, meters(move.lowering())))
  rows
}

fn commands(title: Str, move: Move, rows: [List<Text>]) -> Text {
  speed = move.run.top_speed().to_fixed(3)
  "{title}: {seconds(move.seconds(move.start(:hang)))}, at up to {speed} m/s\n{columns(rows)}"
}

// Adds a column of sways to a table whose first row has the headings.
fn add_sways(edit rows: List<List<Text>>, heading: Str, sways: [F64]) {
  require rows.size == 1 + sways.size

  rows[0].push(heading)
  for index, sway in sways { rows[1 + index].push(centimeters(sway)) }
}

fn attempt_commands(attempt: Attempt) -> Text {
  var rows = command_rows(attempt.move)
  add_sways(edit rows, "swing after", [0.0] + attempt.swings + [attempt.as_measured().leftover])
  listed = commands("Attempt", attempt.move, rows)
  if attempt.held_back == 0 { return listed }
  "{listed}The drive held the lever back for {seconds(attempt.move.seconds(attempt.held_back))} in all.\n"
}

fn trials(plan: Plan, attempt: Attempt?) -> Text {
  var rows: List<List<Text>> = [["cable", "length", "ordinary", "timed"]]
  for trial in plan.chosen.trials.shown() {
    rows.push([
      cable_name(trial.cable),
      "{trial.cable.length(plan.chosen.timed).to_fixed(3)} m",
      centimeters(trial.ordinary.leftover),
      centimeters(trial.timed.leftover),
    ])
  }

  if attempt is some(tried) {
    add_sways(edit rows, "attempt", tried.outcomes.map(outcome => outcome.leftover))
  }

  "Leftover sway, each way, if the cable isn't quite as measured\n{columns(rows)}"
}

pub fn describe(plan: Plan, attempt: Attempt? = none) -> Text {
  (timed, ordinary) = (plan.chosen.timed, plan.chosen.ordinary)
  Move { site, travel_height, .. } = timed
  outcome = if plan.ordinary_strike is some(strike) {
    describe_strike(strike)
  } else {
    "hits nothing"
  }

  var tables: List<Text> = [
    commands("Timed move", timed, command_rows(timed)),
    commands("Ordinary move", ordinary, command_rows(ordinary)),
  ]
  var ending = "The timed move hits nothing. The ordinary move {outcome}."
  if attempt is some(tried) {
    tables.push(attempt_commands(tried))
    ending.add("\n{verdict(tried).join(" ")}")
  }

  """
    Both moves take the trolley from 0 m to {meters(site.destination)}, with the pane {meters(travel_height)} above the floor.
    There it hangs on {meters(site.cable_at(travel_height))} of cable, and a swing takes {seconds(plan.period())}.
    {remarks(plan)}

    {tables.join("\n")}
    {trials(plan, attempt)}
    {ending}
    """
}
