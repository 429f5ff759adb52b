// Tries both planned moves on the measured cable and on wrong ones.
import ./cables { Cable }
import ./clearance { Sweep }
import ./forecast { Forecast }
import ./jobs { CableError }
import ./moves { Move }
import ./worst_cable

// The cables that are always tried and shown, as shares of the job's cable error.
const even_shares = [-1.0, -0.5, 0.0, 0.5, 1.0]

// Sway is printed to the millimeter, so a smaller difference isn't worth showing.
const visible_sway = 0.001

// What both moves would do on one cable.
pub data Trial { cable: Cable, timed: Forecast, ordinary: Forecast }

fn Trial.new(timed: Move, ordinary: Move, cable: Cable) -> Trial {
  claim if succeeds {
    identical(result.cable, cable) and is_trial_of(result, timed, ordinary)
  }

  extra = cable.extra(timed)
  Trial {
    cable,
    timed: forecast.predict(timed, extra),
    ordinary: forecast.predict(ordinary, extra),
  }
}

pub data Trials { evenly_spaced: List<Trial>, worst_shorter: Trial, worst_longer: Trial }

pub fn Trials.new(timed: Move, ordinary: Move, cable_error: CableError) -> Trials {
  claim if succeeds { tries_each_cable(result, timed, ordinary, cable_error) }

  even_cables = even_shares.map(share => Cable { percent: share * F64(cable_error) })
  Trials {
    evenly_spaced: even_cables.map(cable => Trial(timed, ordinary, cable)),
    worst_shorter: Trial(timed, ordinary, worst_cable.find(timed, -cable_error)),
    worst_longer: Trial(timed, ordinary, worst_cable.find(timed, cable_error)),
  }
}

pub fn Trials.worst(self) -> List<Trial> { [@worst_shorter, @worst_longer] }

pub fn Trials.all(self) -> List<Trial> {
  claim identical(result, @evenly_spaced + [@worst_shorter, @worst_longer])

  @evenly_spaced + @worst()
}

// The evenly spaced trials, and any other that leaves more sway than they do, by length of cable.
pub fn Trials.shown(self) -> List<Trial> {
  telling = @worst().filter(trial => {
    @evenly_spaced.all(other => trial.timed.leftover > other.timed.leftover + visible_sway)
  })

  (@evenly_spaced + telling).sorted_by(trial => trial.cable.percent)
}

// What the lift has to keep clear. It covers each timed traverse, and goes as low as a corner dips
// in an ordinary one. So one lift takes both moves over whatever is on the way.
pub fn Trials.sweep(self) -> Sweep {
  claim every trial in @all() {
    covers(result, trial.timed.crossing) and result.bottom <= trial.ordinary.crossing.bottom
  }

  var sweep = @worst_shorter.timed.crossing
  for trial in @all() {
    sweep = sweep.join(trial.timed.crossing)
    sweep.bottom = min(sweep.bottom, trial.ordinary.crossing.bottom)
  }

  sweep
}

// The rest of this file is only for claims.

// Each trial is what these two moves would do on its own cable, and no cable is left out. The
// shares and the lengths are worked out again, so that a slip in the code's is noticed.
pub spec fn tries_each_cable(
  trials: Trials,
  timed: Move,
  ordinary: Move,
  error: CableError,
) -> Bool {
  Trials { evenly_spaced, worst_shorter, worst_longer } = trials
  shares = [-1.0, -0.5, 0.0, 0.5, 1.0]
  (every trial in evenly_spaced { is_trial_of(trial, timed, ordinary) })
    and is_trial_of(worst_shorter, timed, ordinary)
    and is_trial_of(worst_longer, timed, ordinary)
    and identical(worst_shorter.cable, worst_cable.find(timed, -error))
    and identical(worst_longer.cable, worst_cable.find(timed, error))
    and evenly_spaced.size == 5
    and every index in 0..5 {
      identical(evenly_spaced[index].cable.percent, shares[index] * F64(error))
    }
}

spec fn is_trial_of(trial: Trial, timed: Move, ordinary: Move) -> Bool {
  measured = F64(timed.site.cable - timed.lift())
  extra = measured * trial.cable.percent / 100.0
  identical(trial.cable.length(timed), measured + extra)
    and forecast.predict(timed, extra) returns timed_forecast
    and identical(trial.timed, timed_forecast)
    and forecast.predict(ordinary, extra) returns ordinary_forecast
    and identical(trial.ordinary, ordinary_forecast)
}

spec fn covers(outer: Sweep, inner: Sweep) -> Bool {
  outer.left <= inner.left and inner.right <= outer.right and outer.bottom <= inner.bottom
}
