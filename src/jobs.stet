// What the instructor asks for.
import ./site { Site }
import ./trolley { Split }
import ./units { Length, Motors }

// How far off the cable may be, in percent of its length during the traverse.
pub type CableError = Int where 1 <= it <= 50

pub data Job {
  site: Site,
  motors: Motors,
  split: Split,
  clearance: Length,
  shortest_cable: Length,
  cable_error: CableError,
  lift: Length? = none,  // from where the pane stands at the pickup, or none to have one found
}
