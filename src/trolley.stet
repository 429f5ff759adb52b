// The trolley's run along the rail, from rest to rest.
//
// An ordinary run is one push, a coast and one brake. A timed run is the sum of two or three
// smaller copies of that run, each starting half a swing after the last. The copies' shares add up
// to one, so the sum goes just as far, and is never faster or harder.
//
// It's all in whole numbers. Time is in ticks, the lever is in quarters of a full push, and the
// distance is cut into just as many equal steps as the run covers, so that nothing is rounded.
import ./units { Motors, Position }

// A planned run's lever, when it's all the way over.
pub const quarters_in_a_full_push = 4

// How each acceleration is split: the pulses' shares of it, in quarters.
pub table Split | pulses: Int | first: Int | second: Int | third: Int {
  whole         | 1           | 4          | 0           | 0
  in_two        | 2           | 2          | 2           | 0
  in_three      | 3           | 1          | 2           | 1
}

// The ordinary run pushes for `ramp` ticks, and brakes for as many from the tick `brake_at`. The
// longest run at the lowest speed takes a billion of the shortest ticks.
data Profile { ramp: Int, brake_at: Int } where 1 <= ramp <= brake_at <= 1_000_000_000

// The trolley at the start of a tick. The lever is held until the next one. The speed is in steps a
// tick, and each unit of the lever adds 2 to it in that time.
pub data State { lever: Int, speed: Int, steps: Int }

// How far the trolley has come when `fraction` of the tick has gone by.
pub fn State.steps_after(self, fraction: F64) -> F64 {
  F64(@steps) + (F64(@speed) + F64(@lever) * fraction) * fraction
}

pub type Traverse {
  pub readonly destination: Position,
  pub readonly motors: Motors,
  pub readonly split: Split,
  pub readonly gap: u32,  // ticks from the start of one pulse to the start of the next
  profile: Profile,
}
  claim fits(@profile, @destination.units.abs(), @motors)

spec fn fits(profile: Profile, millimeters: Int, motors: Motors) -> Bool {
  millimeters * 1000 <= motors.speed.units * motors.tick_ms * profile.brake_at
    and millimeters * 1_000_000
      <= motors.acceleration.units * motors.tick_ms * motors.tick_ms * profile.ramp
        * profile.brake_at
}

// Rounds the quickest run's times up to whole ticks, which makes its push a little gentler.
fn quick_profile(millimeters: Int, motors: Motors) -> Profile {
  require 1 <= millimeters <= 1_000_000
  claim fits(result, millimeters, motors)

  // The top speed is distance / brake_at, and the acceleration is distance / (ramp * brake_at).
  least_brake_at = (millimeters * 1000).ceil_div(motors.speed.units * motors.tick_ms)
  least_product =
    (millimeters * 1_000_000).ceil_div(motors.acceleration.units * motors.tick_ms * motors.tick_ms)
  brake_at = max(least_brake_at, (least_product - 1).isqrt() + 1)
  Profile { ramp: least_product.ceil_div(brake_at), brake_at }
}

pub fn Traverse.new(destination: Position, motors: Motors, split: Split, gap: u32) -> Traverse {
  require destination != 0
  claim result.destination == destination and result.motors == motors
  claim result.split == split and result.gap == gap

  Traverse {
    destination,
    motors,
    split,
    gap,
    profile: quick_profile(destination.units.abs(), motors),
  }
}

// The state of a run that's made with one quarter of the lever.
fn Profile.state(self, tick: Int) -> State {
  claim 0 <= result.speed <= 2 * @ramp
  claim 0 <= result.steps <= 2 * @ramp * @brake_at

  if tick < 0 { return State { lever: 0, speed: 0, steps: 0 } }
  left = @brake_at + @ramp - tick
  end = 2 * @ramp * @brake_at
  if tick < @ramp {
    return State { lever: 1, speed: 2 * tick, steps: tick * tick }
  }

  if tick < @brake_at {
    return State { lever: 0, speed: 2 * @ramp, steps: @ramp * (2 * tick - @ramp) }
  }

  if left > 0 {
    return State { lever: -1, speed: 2 * left, steps: end - left * left }
  }

  State { lever: 0, speed: 0, steps: end }
}

// Ticks count from the first push, and may be before it or after the stop.
pub fn Traverse.state(self, tick: Int) -> State {
  claim never panics
  claim 0 <= result.speed <= 8 * @profile.ramp

  if tick < 0 { return State { lever: 0, speed: 0, steps: 0 } }
  a = @profile.state(tick)
  b = @profile.state(tick - @gap)
  c = @profile.state(tick - 2 * Int(@gap))
  State {
    lever: @split.blend(a.lever, b.lever, c.lever),
    speed: @split.blend(a.speed, b.speed, c.speed),
    steps: @split.blend(a.steps, b.steps, c.steps),
  }
}

fn Split.blend(self, a: Int, b: Int, c: Int) -> Int { @first * a + @second * b + @third * c }

pub fn Traverse.ticks(self) -> Int {
  @profile.brake_at + @profile.ramp + (@split.pulses - 1) * @gap
}

// How many steps there are from the pickup to the destination.
fn Traverse.total_steps(self) -> Int {
  2 * quarters_in_a_full_push * @profile.ramp * @profile.brake_at
}

fn Traverse.meters(self, steps: F64) -> F64 { F64(@destination) * (steps / F64(@total_steps())) }

// Where the trolley is, in meters, when `fraction` of the tick has gone by.
pub fn Traverse.position(self, tick: Int, fraction: F64) -> F64 {
  @meters(@state(tick).steps_after(fraction))
}

// What a setting of the lever does, in m/s² along the rail.
pub fn Traverse.acceleration(self, lever: Int) -> F64 {
  @meters(F64(2 * lever)) / @motors.seconds(1).powi(2)
}

// The fastest that the trolley goes, in m/s.
pub fn Traverse.top_speed(self) -> F64 {
  var top = 0
  for tick in 0..@ticks() { top = max(top, @state(tick).speed) }
  @meters(F64(top)).abs() / @motors.seconds(1)
}

// A push that the trolley gets, or a brake if `lever` is negative, for the ticks `start..end`.
// Pulses that overlap add up. As in a State, the lever is in the units of the run that it comes
// from: for a Traverse that's quarters of a full push, and for a Drive it's the speed that a tick
// adds. The run's `acceleration` turns either into m/s².
pub data Pulse { start: Int, end: Int, lever: Int }

pub fn Pulse.lever_at(self, tick: Int) -> Int {
  if @start <= tick < @end { @lever } else { 0 }
}

// The pushes in order, and then the brakes.
pub fn Traverse.pulses(self) -> List<Pulse> { @split_up(0, 1) + @split_up(@profile.brake_at, -1) }

fn Traverse.split_up(self, first_tick: Int, direction: Int) -> List<Pulse> {
  shares = [@split.first, @split.second, @split.third]
  List.filled_by(@split.pulses, index => {
    start = first_tick + index * @gap
    Pulse { start, end: start + @profile.ramp, lever: direction * shares[index] }
  })
}

// The trolley moves just as a lever that's held for each whole tick would move it.
pub proof fn follows_the_lever(run: Traverse, tick: Int) {
  require tick < Int.max_value()
  claim run.state(tick + 1).speed == run.state(tick).speed + 2 * run.state(tick).lever
  claim run.state(tick + 1).steps
    == run.state(tick).steps + run.state(tick).speed + run.state(tick).lever
}

// It's at rest at the pickup until its run, and at the destination after it, and never beyond them.
pub proof fn runs_from_rest_to_rest(run: Traverse, tick: Int) {
  claim if tick < 0 { run.state(tick) == State { lever: 0, speed: 0, steps: 0 } }
  claim if tick >= run.ticks() {
    run.state(tick) == State { lever: 0, speed: 0, steps: run.total_steps() }
  }

  claim 0 <= run.state(tick).steps <= run.total_steps()
}

// A step is distance / total_steps, and a tick is tick_ms / 1000 seconds. The next two rules are
// multiplied out, so that they have no division.
pub proof fn keeps_the_speed_limit(run: Traverse, tick: Int) {
  claim run.state(tick).speed.abs() * run.destination.units.abs() * 1000
    <= run.motors.speed.units * run.motors.tick_ms * run.total_steps()
}

pub proof fn keeps_the_acceleration_limit(run: Traverse, tick: Int) {
  claim 2 * run.state(tick).lever.abs() * run.destination.units.abs() * 1_000_000
    <= run.motors.acceleration.units * run.motors.tick_ms * run.motors.tick_ms * run.total_steps()
}

// The pulses that are printed and drawn are all that moves the lever.
pub proof fn is_made_of_its_pulses(run: Traverse, tick: Int) {
  claim run.state(tick).lever == run.pulses().sum(pulse => pulse.lever_at(tick))
}

// Why the timed pulses cancel. Each starts `gap` ticks after the last and lasts as long, so if that
// is half a swing, its swing is the last one's reversed. With those signs, the shares come to zero.
pub proof fn timed_pulses_cancel(run: Traverse) {
  require run.split != :whole
  claim match run.pulses() {
    [a, b, c, d] => cancel_in_two(a, b, run.gap) and cancel_in_two(c, d, run.gap)
    [a, b, c, d, e, f] => cancel_in_three(a, b, c, run.gap) and cancel_in_three(d, e, f, run.gap)
    else => false
  }
}

spec fn follows(earlier: Pulse, later: Pulse, gap: Int) -> Bool {
  later.start == earlier.start + gap and later.end == earlier.end + gap
}

spec fn cancel_in_two(a: Pulse, b: Pulse, gap: Int) -> Bool {
  follows(a, b, gap) and a.lever - b.lever == 0
}

spec fn cancel_in_three(a: Pulse, b: Pulse, c: Pulse, gap: Int) -> Bool {
  follows(a, b, gap) and follows(b, c, gap) and a.lever - b.lever + c.lever == 0
}
