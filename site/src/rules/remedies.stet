// What a riders' group might demand. A remedy's name is the one that links use.
import ./town { Stop }

pub table Remedy | title: Str {
  trips          | "Run every trip"
  bridge         | "Bridge down at the rush"
  lane           | "Bus lane to North Bank"
  doors          | "Board at all doors"
  hold           | "Hold buses at Library"
}

// The hours in which the bridge stays down.
const rushes = [(7.0, 9.0), (16.0, 19.0)]

pub const holding_stop = Stop.library

// A held bus leaves this many seconds after the one in front, unless that would take too long.
const held_spacing = 360.0
const longest_hold = 180.0

// Whether the times that riders take from a stop say if the remedies help them. Waits go by
// arrivals, so where buses are held they count a rider as missing one that's standing there.
pub fn can_judge(remedies: [Remedy], from: Stop) -> Bool {
  not (remedies.has(:hold) and from == holding_stop)
}

// Whether any of the time between two seconds is in a rush.
pub fn overlaps_a_rush(from: F64, to: F64) -> Bool {
  rushes.any(((start, end)) => from < end * 3600.0 and to > start * 3600.0)
}

// When a held bus leaves, if it's `ready` at one second and the bus in front leaves at another.
pub fn held_until(ready: F64, front_leaves: F64) -> F64 {
  // No bus is sent off early, kept for over three minutes, or kept once it's six behind.
  spec are_times = ready.is_finite() and front_leaves.is_finite()
  claim if are_times { ready <= result <= ready + 180.0 }
  claim if are_times and result > ready { result <= front_leaves + 360.0 }

  // It leaves closer than six minutes behind only if its three are up.
  claim if are_times and result < front_leaves + 360.0 { result == ready + 180.0 }

  max(ready, min(front_leaves + held_spacing, ready + longest_hold))
}
