// The time to allow for a trip, from reaching the first stop to stepping off at the second.
//
// Each rider's wait is added to the ride of the very bus that they board. That matters, because the
// bus that ends a long gap is the full one, and so the slow one.
import ./gaps { Gap }
import ./hours { Hours, Second, latest_second }
import ./waits { all_riders, crowd, ratio, riders }

pub type Percent = Int where 1 <= it <= 100

// How many of a gap's riders have arrived within `allowed` seconds of turning up.
fn on_time_in(gap: Gap, hours: Hours, allowed: Int) -> Int {
  spec people = crowd(gap, hours)
  claim every second in people.from..people.to {
    (gap.next.at_destination - second <= allowed) == (second >= people.to - result)
  }

  claim 0 <= result <= riders(gap, hours)

  found = crowd(gap, hours)
  found.to - (gap.next.at_destination - allowed).clamp(found.from, found.to)
}

fn on_time(gaps: [Gap], hours: Hours, allowed: Int) -> Int {
  gaps.sum(gap => on_time_in(gap, hours, allowed))
}

spec fn is_enough(allowed: Int, gaps: [Gap], hours: Hours, percent: Int) -> Bool {
  100 * gaps.sum(gap => on_time_in(gap, hours, allowed))
    >= percent * gaps.sum(gap => Int(riders(gap, hours)))
}

// The shortest time that's enough for `percent` of the riders.
pub fn time_to_allow(gaps: [Gap], hours: Hours, percent: Percent) -> Second? {
  claim (result is none) == (all_riders(gaps, hours) == 0)
  claim if result is some(allowed) { is_enough(allowed, gaps, hours, percent) }
  claim if result is some(allowed) {
    allowed == 0 or not is_enough(allowed - 1, gaps, hours, percent)
  }

  everyone = all_riders(gaps, hours)
  if everyone == 0 { return none }

  var too_short = -1, enough: Second = latest_second
  while enough - too_short > 1 {
    middle = (too_short + enough) / 2
    if on_time(gaps, hours, middle) * 100 >= everyone * percent {
      enough = middle
    } else {
      too_short = middle
    }
  }

  enough
}

// The share of riders for whom `allowed` seconds aren't enough.
pub fn share_late(gaps: [Gap], hours: Hours, allowed: Second) -> F64? {
  everyone = all_riders(gaps, hours)
  ratio(everyone - on_time(gaps, hours, allowed), everyone)
}
