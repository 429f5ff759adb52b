// A finished plan, as it's printed and drawn.
import math { pi }
import ./forecast { Strike }
import ./moves
import ./planning/candidates { Candidate }
import ./trolley { Traverse }

// Pulses count as half a swing apart if they're off by no more than this share of half a swing.
const spacing_tolerance = 0.02

pub type LiftReason =
  | asked_for
  | clears_the_way
  | higher_than_needed(Text)  // with what's wrong with the lowest lift

pub data Plan { chosen: Candidate, lift_reason: LiftReason, ordinary_strike: Strike? }

pub fn Plan.new(take chosen: Candidate, take lift_reason: LiftReason) -> Plan {
  ordinary_strike = forecast.first_strike(chosen.ordinary)
  Plan { chosen, lift_reason, ordinary_strike }
}

// The seconds that a swing takes during the traverse.
pub fn Plan.period(self) -> F64 {
  moves.hanging_at(@chosen.timed.site, @chosen.timed.travel_height).period()
}

pub fn Plan.timed_run(self) -> Traverse {
  :planned(run) = @chosen.timed.run else panic("the timed move is a planned one")
  run
}

// The seconds from the start of one timed pulse to the start of the next.
pub fn Plan.spacing(self) -> F64 { @chosen.timed.seconds(@timed_run().gap) }

// The share of one full push's swing that the timed pushes leave, or none if they're half a swing
// apart.
pub fn Plan.uncanceled_share(self) -> F64? {
  half_swing = @period() / 2.0
  if (@spacing() - half_swing).abs() <= spacing_tolerance * half_swing { return none }
  (pi * @spacing() / @period()).cos().abs().powi(@timed_run().split.pulses - 1)
}
