// The quantities that a job is given in. They're exact, so that the rules about them are too. Their
// ranges go far beyond any crane's, and keep the planner's arithmetic from overflowing.

pub type Meters = Decimal(3)

// A place along the rail, measured from the pickup.
pub type Position = Meters where -1000 <= it <= 1000, "has to be from -1000 to 1000 meters"
pub type Length = Meters where 0.01 <= it <= 1000, "has to be from 0.01 to 1000 meters"

// A motor's limit, in m/s or m/s².
pub type Limit = Decimal(3) where 0.001 <= it <= 1000, "has to be from 0.001 to 1000"
pub type TickMs = Int where 1 <= it <= 10_000

pub data Motors { speed: Limit, acceleration: Limit, hoist_speed: Limit, tick_ms: TickMs }

pub fn Motors.seconds(self, ticks: Int) -> F64 { F64(ticks) * F64(@tick_ms) / 1000.0 }

// Such as "2.5 m".
pub fn meters(length: Meters) -> Text { "{length.text().without_trailing_zeros()} m" }
