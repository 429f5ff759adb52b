// The glassmove command. It's the only module that reaches the outside.
import cli
import io
import system
import ./attempts { Attempt }
import ./drive { WrittenPulse }
import ./jobs { CableError, Job }
import ./picture/page
import ./planner
import ./plans { Plan }
import ./report
import ./site { Obstacle, Pane, Site }
import ./timings
import ./units { Length, Limit, Motors, Position, TickMs }

type PulseCount = Int where 2 <= it <= 3

// Plans a crane move whose timed pushes cancel a glass pane's swing, and animates it beside an
// ordinary start and stop. Lengths are in meters, and places are measured from the pickup.
data Options {
  cable: Length,                 // the cable's length at the pickup, from the rail to the pane
  pane: Pane,                    // the pane's size, such as 2x1.5
  to: Position,                  // where the trolley stops
  obstacles: List<Obstacle>,     // something on the floor, such as 3,6,2.5,van
  out: cli.FileOrDash,           // where to save the animated SVG, or - to print it
  attempt: cli.FileOrDash?,      // your own pulses, in lines like: push 100% at 0 for 0.62
  lift: Length?,                 // how far to raise the pane at the pickup (a safe lift by default)
  speed: Limit = 1,              // the trolley's speed limit
  acceleration: Limit = 0.8,     // the trolley's limit for pushing and braking
  hoist_speed: Limit = 0.75,     // the hoist's speed limit
  tick: TickMs = 20,             // the control tick, in milliseconds
  pulses: PulseCount = 3,        // pulses for each acceleration: 2 is quicker, and 3 more forgiving
  cable_error: CableError = 10,  // the error to test, as a share of the cable during the traverse
  clearance: Length = 0.2,       // the gap to keep from the floor and from obstacles
  shortest_cable: Length = 0.5,  // the hoist can't wind in further than this
}

Options is cli.Cli {
  cable as "--cable METERS"
  pane as "--pane WIDTHxHEIGHT"
  to as "--to METERS"
  obstacles as "--obstacle LEFT,RIGHT,HEIGHT[,NAME]"
  out as "-o --out FILE"
  attempt as "--attempt FILE"
  lift as "--lift METERS"
  speed as "--speed M/S"
  acceleration as "--acceleration M/S2"
  hoist_speed as "--hoist-speed M/S"
  tick as "--tick MS"
  cable_error as "--cable-error PERCENT"
  clearance as "--clearance METERS"
  shortest_cable as "--shortest-cable METERS"
}

fn Options.job(self) -> Job {
  Job {
    site: Site { pane: @pane, cable: @cable, obstacles: @obstacles, destination: @to },
    motors: Motors {
      speed: @speed,
      acceleration: @acceleration,
      hoist_speed: @hoist_speed,
      tick_ms: @tick,
    },
    split: if @pulses == 2 { :in_two } else { :in_three },
    clearance: @clearance,
    shortest_cable: @shortest_cable,
    cable_error: @cable_error,
    lift: @lift,
  }
}

spec fn asks_for(options: Options, job: Job) -> Bool {
  Job { site, motors, .. } = job
  (site.pane, site.cable, site.destination) == (options.pane, options.cable, options.to)
    and site.obstacles == options.obstacles
    and (motors.speed, motors.acceleration) == (options.speed, options.acceleration)
    and (motors.hoist_speed, motors.tick_ms) == (options.hoist_speed, options.tick)
    and (job.clearance, job.shortest_cable) == (options.clearance, options.shortest_cable)
    and (job.split.pulses, job.cable_error) == (options.pulses, options.cable_error)
    and job.lift == options.lift
}

fn report_error(exit_code: u8, message: Str) -> u8 {
  io.report(exit_code, "glassmove: {system.unquoted_line(message)}")
}

fn read_attempt(options: Options) -> List<WrittenPulse>? {
  file = try options.attempt
  timings.read(io.reader_or_stdin(file.path()).read_all(), options.tick)
}

// Where the picture goes.
type Output =
  | safe(Path?)        // to a file that isn't the attempt's, or with none, to standard output
  | unknown(io.Error)  // The system can't say whether it's the attempt's file.

data SameFile {}

// An unknown file only stops the save, so that any other mistake is told first.
fn find_output(options: Options) -> Output {
  out = options.out.path()
  if out is some(saved) and options.attempt is some(file) and file.path() is some(written) {
    is_same = io.is_same_file(written, saved) catch e { return :unknown(e) }
    if is_same { fail SameFile {} }
  }

  :safe(out)
}

fn save_picture(output: Output, plan: Plan, attempt: Attempt?) {
  match output {
    :safe(out) => {
      picture = page.draw(plan, attempt)
      io.save_or_print(out, add => add(picture))
    }
    :unknown(e) => fail e
  }
}

fn main() -> u8 {
  // The picture and the text both show the one plan, just as the planner returned it. A job that's
  // refused gets neither.
  claim planner.plan.calls.size <= 1
  claim before page.draw(drawn, _) {
    any planner.plan(_) returned made { identical(drawn, made) }
  }

  claim before report.describe(told, _) {
    any planner.plan(_) returned made { identical(told, made) }
  }

  // An attempt is tried beside that plan, and both show just what came of it.
  claim before attempts.try_out(beside, _) {
    any planner.plan(_) returned made { identical(beside, made) }
  }

  claim before page.draw(_, drawn) {
    every attempts.try_out(_, _) returned tried { drawn is some(shown) and identical(shown, tried) }
  }

  claim before report.describe(_, told) {
    any page.draw(_, drawn) returned _ { identical(told, drawn) }
  }

  claim before io.save_or_print(_, _) { page.draw returned _ }
  claim never uses files except [
    io.save_or_print,
    io.is_same_file,
    io.reader_or_stdin,
    io.Reader.read_all,
  ]
  claim before planner.plan(planned) {
    any cli.read<Options>(_, _, _, _, _) returned given { asks_for(given, planned) }
  }

  // Nothing is saved to a file unless the system has said that it isn't the attempt's.
  claim before io.save_or_print(out, _) {
    every cli.read<Options>(_, _, _, _, _) returned given {
      if out is some(saved) and given.attempt is some(file) and file.path() is some(written) {
        last io.is_same_file(written, saved) returned false
      }
    }
  }

  options = cli.read<Options>("glassmove") catch e { return cli.report(e) }

  output = find_output(options) catch SameFile(_) {
    return report_error(
      2,
      "--out and --attempt name the same file, so the picture would replace the timings",
    )
  }

  pulses = read_attempt(options) catch e {
    return match e {
      timings.Mistake(mistake) => report_error(2, mistake.explain())
      io.Error(reason) => report_error(2, "{reason}")
    }
  }

  job = options.job()
  plan = planner.plan(job) catch refusal { return report_error(1, refusal.explain(job)) }
  attempt = pulses.map(written => attempts.try_out(plan, written)) catch refusal {
    return report_error(1, refusal.explain())
  }

  save_picture(output, plan, attempt) catch e { return report_error(3, "{e}") }

  // A printed picture has standard output to itself.
  text = report.describe(plan, attempt)
  if options.out.file() is none { io.print_error(text) } else { Console.print(text) }
  0
}
