// The ranges that generated tests draw their inputs from.
import ./units { Limit }

// A test scales these to a length, a speed or a tick.
pub type OneToThree = Int where 1 <= it <= 3
pub type OneToEight = Int where 1 <= it <= 8
pub type OneToSixteen = Int where 1 <= it <= 16

pub type UsualLimit = Limit where 0.1 <= it <= 5
pub type UsualTick = Int where 10 <= it <= 1000
