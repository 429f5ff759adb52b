// The cable that a move is tried on, which may not be quite as it was measured.
import ./moves { Move }

// It's really `percent` longer during the traverse than the plan supposes, or shorter if that's
// negative. Only this module turns that into meters.
pub data Cable { percent: F64 }

pub fn Cable.is_as_measured(self) -> Bool { @percent == 0.0 }

// How many meters longer it is, which is what a simulation of the move takes.
pub fn Cable.extra(self, move: Move) -> F64 { measured_length(move) * @percent / 100.0 }

// Its meters during the move's traverse.
pub fn Cable.length(self, move: Move) -> F64 { measured_length(move) + @extra(move) }

fn measured_length(move: Move) -> F64 { F64(move.site.cable_at(move.travel_height)) }
