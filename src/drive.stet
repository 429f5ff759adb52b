// The trolley's run when an apprentice works the lever. The drive holds the lever back just enough
// to keep within the motors' limits, and never reverses.
//
// It's all in whole numbers, so that nothing is rounded. Speed is in units of 10⁻⁸ m/s, and the
// lever is what a tick adds to the speed. A step is half as far as one unit of speed goes in a
// tick. So a tick covers its first speed plus its last in steps, with no halves from their average.
import ./trolley { Pulse, State }
import ./units { Meters, Motors, Position }

const speeds_in_a_meter_a_second = 100_000_000

// A pulse as the apprentice wrote it, for the ticks `start..end` from the end of the lift. It asks
// for `percent` of the acceleration limit toward the destination, or is a brake if that's negative.
pub data WrittenPulse { start: Int, end: Int, percent: Int }

fn WrittenPulse.percent_at(self, tick: Int) -> Int {
  if @start <= tick < @end { @percent } else { 0 }
}

// The ticks `start..end`, in which the lever is steady. The speed and the steps are those at
// `start`.
data Leg { start: Int, end: Int, lever: Int, speed: Int, steps: Int }

fn Leg.speed_at(self, tick: Int) -> Int { @speed + @lever * (tick - @start) }
fn Leg.steps_at(self, tick: Int) -> Int { @steps + (@speed + @speed_at(tick)) * (tick - @start) }

pub type Drive {
  pub readonly motors: Motors,
  pub readonly held_back: Int,  // in how many ticks the trolley got less than was asked
  goes_left: Bool,
  legs: List<Leg>,  // from the end of the lift until the trolley has stopped for good
}
  claim are_joined(@legs) and every leg in @legs { keeps_limits(leg, @motors) }
  claim @legs.size > 0 and speed_after(@legs[@legs.size - 1]) == 0

spec fn speed_in(leg: Leg, tick: Int) -> Int { leg.speed + leg.lever * (tick - leg.start) }
spec fn speed_after(leg: Leg) -> Int { speed_in(leg, leg.end) }

spec fn follows(earlier: Leg, later: Leg) -> Bool {
  later.start == earlier.end
    and later.speed == speed_after(earlier)
    and later.steps == earlier.steps + (earlier.speed + later.speed) * (earlier.end - earlier.start)
}

spec fn starts_at_rest(leg: Leg) -> Bool { leg.start == 0 and leg.speed == 0 and leg.steps == 0 }

spec fn are_joined(legs: [Leg]) -> Bool {
  (legs.size == 0 or starts_at_rest(legs[0]))
    and (every index in 1..legs.size { follows(legs[index - 1], legs[index]) })
    and every later in 0..legs.size, earlier in 0..later { legs[earlier].end <= legs[later].start }
}

// A tick that starts at `speed` keeps within the acceleration limit, and ends between rest and the
// speed limit. The limits are worked out again, so that a slip in the code's is noticed.
spec fn is_allowed(lever: Int, speed: Int, motors: Motors) -> Bool {
  lever.abs() <= 100 * motors.acceleration.units * motors.tick_ms
    and 0 <= speed + lever <= 100_000 * motors.speed.units
}

spec fn keeps_limits(leg: Leg, motors: Motors) -> Bool {
  0 <= leg.start < leg.end
    and 0 <= leg.speed <= 100_000 * motors.speed.units
    and is_allowed(leg.lever, speed_after(leg) - leg.lever, motors)
}

// In each tick, the leg has what the pulses add up to, or else the nearest that's allowed.
spec fn obeys(leg: Leg, pulses: [WrittenPulse], motors: Motors) -> Bool {
  every tick in leg.start..leg.end {
    asked = pulses.sum(pulse => pulse.percent_at(tick)) * motors.acceleration.units * motors.tick_ms
    leg.lever == asked
      or not is_allowed(leg.lever + (asked - leg.lever).sign(), speed_in(leg, tick), motors)
  }
}

pub type Unfinished = never_moves | still_moving

fn full_lever(motors: Motors) -> Int { 100 * motors.acceleration.units * motors.tick_ms }
fn full_speed(motors: Motors) -> Int { 100_000 * motors.speed.units }

// What the pulses add up to in a tick.
fn asked_lever(pulses: [WrittenPulse], tick: Int, motors: Motors) -> Int {
  pulses.sum(pulse => pulse.percent_at(tick)) * motors.acceleration.units * motors.tick_ms
}

fn allowed_lever(asked: Int, speed: Int, motors: Motors) -> Int {
  asked.clamp(max(-full_lever(motors), -speed), min(full_lever(motors), full_speed(motors) - speed))
}

pub fn Drive.new(pulses: [WrittenPulse], motors: Motors, destination: Position) -> Drive {
  claim if succeeds { result.motors == motors }
  claim if succeeds {
    every leg in result.legs { obeys(leg, pulses, motors) }
  }

  // No push is left out after the run's end.
  claim if succeeds {
    every tick: Size {
      tick < result.ticks() or pulses.sum(pulse => pulse.percent_at(tick)) <= 0
    }
  }

  var legs = List<Leg>(), held_back = 0
  var leg = Leg { start: 0, end: 0, lever: 0, speed: 0, steps: 0 }
  for tick in 0..(pulses.map(pulse => pulse.end).max() else 0) {
    invariant leg.end == tick and are_joined(legs + [leg])
    invariant if tick == 0 { legs.is_empty() and leg.lever == 0 } else { keeps_limits(leg, motors) }
    invariant obeys(leg, pulses, motors)
    invariant every done in legs { keeps_limits(done, motors) and obeys(done, pulses, motors) }

    (asked, speed) = (asked_lever(pulses, tick, motors), leg.speed_at(tick))
    lever = allowed_lever(asked, speed, motors)
    if lever != asked { held_back += 1 }
    if lever != leg.lever {
      if tick > 0 { legs.push(leg) }
      leg = Leg { start: tick, end: tick, lever, speed, steps: leg.steps_at(tick) }
    }

    leg.end += 1
  }

  if leg.speed_at(leg.end) > 0 { fail Unfinished.still_moving }

  // A last leg that doesn't brake is spent at rest.
  if leg.lever != 0 { legs.push(leg) }
  if legs.is_empty() { fail Unfinished.never_moves }
  Drive { motors, held_back, goes_left: destination < 0, legs }
}

fn Drive.last_leg(self) -> Leg { @legs[@legs.size - 1] }
fn Drive.total_steps(self) -> Int { @last_leg().steps_at(@ticks()) }

pub fn Drive.ticks(self) -> Int { @last_leg().end }
pub fn Drive.full_push(self) -> Int { full_lever(@motors) }

// Ticks count from the end of the lift, and may be before it or after the stop.
pub fn Drive.state(self, tick: Int) -> State {
  if tick < 0 { return State { lever: 0, speed: 0, steps: 0 } }
  if tick >= @ticks() { return State { lever: 0, speed: 0, steps: @total_steps() } }
  leg = @legs[@legs.partition_point(each => each.end <= tick)]

  // A State's speed is in steps a tick, and each unit of a leg's speed covers two steps in a tick.
  State { lever: leg.lever, speed: 2 * leg.speed_at(tick), steps: leg.steps_at(tick) }
}

// The stretches of steady acceleration that the trolley really gets, in order.
pub fn Drive.pulses(self) -> List<Pulse> {
  @legs
    .filter(leg => leg.lever != 0)
    .map(leg => Pulse { start: leg.start, end: leg.end, lever: leg.lever })
}

// How far the trolley goes, exactly, in 1 / (2 × 10¹¹) of a meter.
fn Drive.travel(self) -> Int { @total_steps() * @motors.tick_ms }

const travel_in_a_millimeter = 2 * speeds_in_a_meter_a_second

pub fn Drive.goes_over(self, limit: Position) -> Bool {
  @travel() > limit.units * travel_in_a_millimeter
}

// To the nearest millimeter, with a half rounded up.
pub fn Drive.distance(self) -> Meters {
  Meters.units((@travel() + travel_in_a_millimeter / 2) / travel_in_a_millimeter)
}

fn Drive.along_the_rail(self, ahead: F64) -> F64 {
  if @goes_left { -ahead } else { ahead }
}

// Where the trolley is, in meters, when `fraction` of the tick has gone by.
pub fn Drive.position(self, tick: Int, fraction: F64) -> F64 {
  steps = @state(tick).steps_after(fraction)
  @along_the_rail(steps * F64(@motors.tick_ms) / F64(1000 * travel_in_a_millimeter))
}

// What a setting of the lever does, in m/s² along the rail.
pub fn Drive.acceleration(self, lever: Int) -> F64 {
  @along_the_rail(F64(1000 * lever) / F64(speeds_in_a_meter_a_second * @motors.tick_ms))
}

// The fastest that the trolley goes, in m/s.
pub fn Drive.top_speed(self) -> F64 {
  top = @legs.map(leg => leg.speed).max() else panic("the trolley moves")
  F64(top) / F64(speeds_in_a_meter_a_second)
}

// A step a tick is 10⁻⁸ m/s ÷ 2, and a tick is tick_ms / 1000 seconds. These are multiplied out, so
// that they have no division.
pub proof fn keeps_the_limits(drive: Drive, tick: Int) {
  claim 0 <= drive.state(tick).speed <= 200_000 * drive.motors.speed.units
  claim drive.state(tick).lever.abs()
    <= 100 * drive.motors.acceleration.units * drive.motors.tick_ms
}

// The trolley moves just as a lever that's held for each whole tick would move it. It's at rest
// before its run and after it, so this goes for the start and the stop too.
pub proof fn follows_the_lever(drive: Drive, tick: Int) {
  require tick < Int.max_value()
  claim drive.state(tick + 1).speed == drive.state(tick).speed + 2 * drive.state(tick).lever
  claim drive.state(tick + 1).steps
    == drive.state(tick).steps + drive.state(tick).speed + drive.state(tick).lever

  if 0 <= tick < drive.ticks() {
    index = drive.legs.partition_point(each => each.end <= tick)
    leg = drive.legs[index]
    is_in_leg(drive, index, tick)
    if tick + 1 < leg.end {
      is_in_leg(drive, index, tick + 1)
    } else if index + 1 < drive.legs.size {
      prove follows(leg, drive.legs[index + 1])
      is_in_leg(drive, index + 1, tick + 1)
    }
  }
}

proof fn is_in_leg(drive: Drive, index: Int, tick: Int) {
  require 0 <= index < drive.legs.size and drive.legs[index].start <= tick < drive.legs[index].end
  claim if drive.state(tick) returns state {
    leg = drive.legs[index]
    state.lever == leg.lever
      and state.speed == 2 * speed_in(leg, tick)
      and state.steps == leg.steps + (leg.speed + speed_in(leg, tick)) * (tick - leg.start)
  }
}

// The pulses that are printed and drawn are all that moves the lever.
pub proof fn is_made_of_its_pulses(drive: Drive, tick: Int) {
  claim every pulse in drive.pulses() {
    if pulse.start <= tick < pulse.end { drive.state(tick).lever == pulse.lever }
  }

  claim drive.state(tick).lever == 0
    or any pulse in drive.pulses() { pulse.start <= tick < pulse.end }
}
