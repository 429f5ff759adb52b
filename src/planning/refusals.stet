// Why a job gets no plan, and the words for it.
import ../jobs { Job }
import ../site { Obstacle }
import ../units { Length, Meters, meters }

pub type Refusal =
  | goes_nowhere
  | starts_inside(Obstacle)
  | too_close(Obstacle)
  | lift_too_high(needed: Meters, over: Obstacle?)
  | asked_too_high(lift: Length)
  | asked_too_low(lift: Length, over: Obstacle?)
  | sways_into_landing
  | tick_too_long(period: F64)
  | too_wild
  | too_slow

pub fn Refusal.explain(self, job: Job) -> Text {
  if @advice() is some(advice) { "{@reason(job)}. {advice}" } else { @reason(job) }
}

// What goes wrong, with no advice.
pub fn Refusal.reason(self, job: Job) -> Text {
  match self {
    :goes_nowhere => "the destination is the pickup, so there's no move to plan"
    :starts_inside(obstacle) => "the pane would start inside {obstacle.title()}"
    :too_close(obstacle) =>
      "the pane or its swing would come within {meters(job.clearance)} of {obstacle.title()}"
    :lift_too_high(needed, over) =>
      "clearing {over?.title() else "the floor"} takes a lift of at least {meters(needed)}, "
        + "but the cable is {meters(job.site.cable)} long "
        + "and --shortest-cable is {meters(job.shortest_cable)}"
    :asked_too_high(lift) =>
      "a lift of {meters(lift)} would leave too little of the {meters(job.site.cable)} cable, "
        + "since --shortest-cable is {meters(job.shortest_cable)}"
    :asked_too_low(lift, over) =>
      "a lift of {meters(lift)} is too low to keep the pane and its swing "
        + "{meters(job.clearance)} above {over?.title() else "the floor"}"
    :sways_into_landing => "the leftover sway would knock a corner of the pane as it's lowered"
    :tick_too_long(period) =>
      "a swing takes {period.to_fixed(2)} s, and pulses can't be timed against it "
        + "unless --tick is at most a quarter of that"
    :too_wild => "the pane would swing up to the rail or slacken its cable"
    :too_slow => "the move would take more than an hour to show"
  }
}

fn Refusal.advice(self) -> Text? {
  match self {
    :too_close(_) => "Leave more room, or lower --clearance"
    :asked_too_high(_) => "Lower --lift"
    :asked_too_low(_, _) => "Raise --lift, or lower --clearance"
    :sways_into_landing => "Raise --clearance"
    :too_wild => "Lower --acceleration or --speed"
    else => none
  }
}
