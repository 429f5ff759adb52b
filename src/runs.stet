// What the trolley does between the lift and the lowering, whoever works the lever.
import ./drive { Drive }
import ./trolley { Pulse, State, Traverse }
import ./units { Motors }

// Each kind has its own units for the lever, the speed and the steps.
pub type Run = planned(Traverse) | driven(Drive)

pub fn Run.motors(self) -> Motors {
  match self {
    :planned(run) => run.motors
    :driven(run) => run.motors
  }
}

pub fn Run.ticks(self) -> Int {
  match self {
    :planned(run) => run.ticks()
    :driven(run) => run.ticks()
  }
}

pub fn Run.state(self, tick: Int) -> State {
  match self {
    :planned(run) => run.state(tick)
    :driven(run) => run.state(tick)
  }
}

pub fn Run.pulses(self) -> List<Pulse> {
  match self {
    :planned(run) => run.pulses()
    :driven(run) => run.pulses()
  }
}

// Where the trolley is, in meters, when `fraction` of the tick has gone by.
pub fn Run.position(self, tick: Int, fraction: F64) -> F64 {
  match self {
    :planned(run) => run.position(tick, fraction)
    :driven(run) => run.position(tick, fraction)
  }
}

// What a setting of the lever does, in m/s² along the rail.
pub fn Run.acceleration(self, lever: Int) -> F64 {
  match self {
    :planned(run) => run.acceleration(lever)
    :driven(run) => run.acceleration(lever)
  }
}

// The fastest that the trolley goes, in m/s.
pub fn Run.top_speed(self) -> F64 {
  match self {
    :planned(run) => run.top_speed()
    :driven(run) => run.top_speed()
  }
}

// The lever's setting for a full push.
pub fn Run.full_push(self) -> Int {
  match self {
    :planned(_) => trolley.quarters_in_a_full_push
    :driven(run) => run.full_push()
  }
}
