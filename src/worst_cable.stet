// Finds the wrong cable that leaves the most sway.
//
// What the pushes leave uncanceled may add to what the brakes leave or take from it, depending on
// where in its swing the pane is by then. On a long move, that changes with a few centimeters of
// cable. There are too many cables to simulate, so small-swing theory picks one.
import math { tau }
import ./cables { Cable }
import ./moves { Move }
import ./trolley { Pulse }

const tries_per_percent = 100

// The worst of the cables from the measured one to `limit` percent longer, or shorter if that's
// negative.
pub fn find(move: Move, limit: Int) -> Cable {
  require limit != 0

  pulses = move.run.pulses()
  candidates = List.filled_by(limit.abs() * tries_per_percent, index => {
    Cable { percent: F64(limit.sign() * (index + 1)) / F64(tries_per_percent) }
  })

  candidates.max_by(each => relative_sway(move, pulses, each)) else panic("the limit isn't zero")
}

// The leftover sway, but for a factor that's the same on every cable.
fn relative_sway(move: Move, pulses: [Pulse], cable: Cable) -> F64 {
  var high = moves.hanging_at(move.site, move.travel_height)
  var low = moves.hanging_at(move.site, move.end_height)
  extra = cable.extra(move)
  high.cable += extra
  low.cable += extra

  // Each movement of the lever starts a swing of its own size, and they add up like arrows.
  radians_a_tick = tau * move.seconds(1) / high.period()
  var x = 0.0, y = 0.0
  for pulse in pulses {
    (start, end) = (radians_a_tick * F64(pulse.start), radians_a_tick * F64(pulse.end))
    x += F64(pulse.lever) * (start.cos() - end.cos())
    y += F64(pulse.lever) * (start.sin() - end.sin())
  }

  // A slow lowering keeps arm * angle² * period the same.
  x.hypot(y) * (high.arm() * low.arm() * high.period() / low.period()).sqrt()
}
