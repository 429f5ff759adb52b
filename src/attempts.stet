// What comes of an apprentice's pulses, beside a plan. The attempt may hit anything.
import ./cables { Cable }
import ./drive { Drive, Unfinished, WrittenPulse }
import ./forecast { Strike, WildSwing }
import ./moves { Move, WhatIf }
import ./planning/candidates { Candidate }
import ./plans { Plan }
import ./units { Meters, Position, meters }

const longest_travel: Position = 1000

// What the attempt does on one cable.
pub data Outcome { cable: Cable, leftover: F64, strike: Strike? }

pub data Attempt {
  move: Move,
  held_back: Int,           // in ticks
  overshoot: Meters,        // how far past the destination it stops, or less than 0 if it's short
  swings: List<F64>,        // what each of the run's pulses would leave, if no command followed it
  outcomes: List<Outcome>,  // on each cable that the plan shows, in that order
}

pub fn Attempt.as_measured(self) -> Outcome {
  @outcomes.first_where(outcome => outcome.cable.is_as_measured())
    else panic("one cable has no error")
}

// The cable whose hit is reported, or none if nothing is hit on any.
pub fn Attempt.telling_outcome(self) -> Outcome? {
  claim (result is none) == every outcome in @outcomes { outcome.strike is none }
  claim if result is some(told) {
    told.strike is not none and any outcome in @outcomes { identical(outcome, told) }
  }

  hits = @outcomes.filter(outcome => outcome.strike is not none)
  hits.first_where(outcome => outcome.cable.is_as_measured()) else hits.first()
}

pub type Refusal = unfinished(Unfinished) | too_far | too_wild | too_slow

pub fn Refusal.explain(self) -> Text {
  match self {
    :unfinished(:never_moves) => "the attempt never moves the trolley"
    :unfinished(:still_moving) => "the attempt's trolley is still moving after its last pulse"
    :too_far => "the attempt goes over {meters(longest_travel)}"
    :too_wild => "the attempt would swing the pane up to the rail or slacken its cable"
    :too_slow => "the attempt would take more than an hour to show"
  }
}

pub fn try_out(plan: Plan, pulses: [WrittenPulse]) -> Attempt {
  // It has the plan's site, lift and lowering, and these pulses drive the plan's motors.
  claim if succeeds {
    identical(result.move, Move { ..plan.chosen.timed, run: result.move.run })
  }

  claim if succeeds {
    planned = plan.chosen.timed
    result.move.run is :driven(run)
      and Drive(pulses, planned.run.motors(), planned.site.destination) returns asked_for
      and run == asked_for
  }

  // No cable that's shown is left out.
  claim if succeeds and plan.chosen.trials.shown() returns shown {
    result.outcomes.size == shown.size and every index in 0..shown.size {
      is_outcome(result.outcomes[index], result.move, shown[index].cable.percent)
    }
  }

  Candidate { timed, trials, .. } = plan.chosen
  destination = timed.site.destination
  drive = Drive(pulses, timed.run.motors(), destination) catch unfinished {
    fail Refusal.unfinished(unfinished)
  }

  if drive.goes_over(longest_travel) { fail Refusal.too_far }
  move = Move { ..timed, run: :driven(drive) }
  if move.is_too_slow_to_show() { fail Refusal.too_slow }

  outcomes = trials.shown().map(trial => try_cable(move, trial.cable)) catch WildSwing(_) {
    fail Refusal.too_wild
  }

  Attempt {
    move,
    held_back: drive.held_back,
    overshoot: drive.distance() - destination.abs(),
    swings: swings_after_pulses(move),
    outcomes,
  }
}

spec fn is_outcome(outcome: Outcome, move: Move, percent: F64) -> Bool {
  extra = F64(move.site.cable - move.lift()) * percent / 100.0
  identical(outcome.cable.percent, percent)
    and forecast.predict(move, extra) returns predicted
    and identical(outcome.leftover, predicted.leftover)
    and identical(outcome.strike, forecast.first_strike(move, extra))
}

fn try_cable(move: Move, cable: Cable) -> Outcome {
  claim if succeeds { is_outcome(result, move, cable.percent) }

  extra = cable.extra(move)
  Outcome {
    cable,
    leftover: forecast.predict(move, extra).leftover,
    strike: forecast.first_strike(move, extra),
  }
}

fn swings_after_pulses(move: Move) -> List<F64> {
  (lifted, steps_per_tick) = (move.start(:traverse), move.steps_per_tick())
  ends = move.run.pulses().map(pulse => (lifted + pulse.end) * steps_per_tick)
  var swings = List<F64>(), step = 0
  move.play(move.start(:lower), WhatIf {}, pose => {
    if ends.get(swings.size) == step { swings.push(pose.free_sway()) }
    step += 1
  })

  swings
}
