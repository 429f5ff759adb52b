// Reads an apprentice's lever timings, which have a line such as "push 100% at 0 for 0.62" for each
// pulse.
import ./drive { WrittenPulse }
import ./units { TickMs }

const most_pulses = 12
const byte_order_mark = "\u{feff}"

type LeverPercent = Int where 1 <= it <= 100
type Thousandths = Decimal(3)
type Seconds = Thousandths where 0 <= it <= 3600

pub type Mistake = no_pulses | too_many | bad_line(number: Int) | no_ticks(number: Int)

pub fn Mistake.explain(self) -> Text {
  match self {
    :no_pulses => "the attempt has no pulses, and needs 1 to {most_pulses}"
    :too_many => "the attempt has more than {most_pulses} pulses"
    :bad_line(number) => "line {number} of the attempt has to be like 'push 100% at 0 for 0.62' or "
      + "'brake 50% at 10 for 1.24', with a whole percent from 1 to 100, "
      + "and times from 0 to 3600 seconds with up to three decimals"
    :no_ticks(number) =>
      "line {number} of the attempt lasts less than half a tick, so it rounds to no ticks"
  }
}

pub fn read(file: [u8], tick_ms: TickMs) -> List<WrittenPulse> {
  var pulses = List<WrittenPulse>(), number = 0
  for line in (file.strip_prefix(byte_order_mark) else file).split('\n') {
    number += 1
    written = line.trim()
    if written.is_empty() or written.starts_with("#") { continue }

    pulse = read_pulse(written, tick_ms) else fail Mistake.bad_line(number)
    if pulse.start == pulse.end { fail Mistake.no_ticks(number) }
    if pulses.size == most_pulses { fail Mistake.too_many }
    pulses.push(pulse)
  }

  if pulses.is_empty() { fail Mistake.no_pulses }
  pulses
}

fn read_pulse(line: [u8], tick_ms: TickMs) -> WrittenPulse? {
  [kind, share, "at", at, "for", lasting] = (try line.utf8()).words().list() else return none
  direction = match kind {
    "push" => 1
    "brake" => -1
    else => return none
  }

  percent = try LeverPercent.of(try (try share.strip_suffix("%")).parse_digits(10))
  start = nearest_ticks(try read_seconds(at), tick_ms)
  end = start + nearest_ticks(try read_seconds(lasting), tick_ms)
  WrittenPulse { start, end, percent: direction * percent }
}

// A Decimal would also take a sign, an exponent or a fourth decimal that's 0.
fn read_seconds(text: Str) -> Seconds? {
  if not text.bytes.all(byte => byte.is_digit() or byte == '.') { return none }
  if text.cut('.').1 is some(decimals) and decimals.size > 3 { return none }
  Seconds.of(try Thousandths.read(text))
}

// A half is rounded up.
fn nearest_ticks(time: Seconds, tick_ms: TickMs) -> Int {
  claim -tick_ms < 2 * (result * tick_ms - time.units) <= tick_ms

  (2 * time.units + tick_ms) / (2 * tick_ms)
}
