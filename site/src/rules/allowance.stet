// The time to allow for a trip, from reaching the first stop to stepping off at the second.
//
// Each rider's wait is added to the ride of the very bus that they board. That matters, because the
// bus that ends a long gap is the full one, and so the slow one.
import ./gaps { Gap, brushed, falls_in }
import ./hours { Hours, Second, latest_second }
import ./ratio { is_quotient, ratio }
import ./waits {
  all_riders, crowd, earliest_take_longest, halves_until, head_count, riders, turning_up,
}

pub type Percent = Int where 1 <= it <= 100

// How sure the reader wants to be of arriving on time.
pub table Certainty | label: Str | percent: Percent {
  fair              | "4 in 5"   | 80
  good              | "9 in 10"  | 90
  high              | "19 in 20" | 95
}

// How many of a gap's riders take longer than `allowed` seconds, counted one at a time. The code
// has a formula of its own.
spec fn late_in(gap: Gap, hours: Hours, allowed: Int) -> Int {
  turning_up(gap, hours).count(rider => halves_until(gap.next.at_destination, rider) > 2 * allowed)
}

spec fn late(gaps: [Gap], hours: Hours, allowed: Int) -> Int {
  gaps.sum(gap => late_in(gap, hours, allowed))
}

spec fn is_enough(allowed: Int, gaps: [Gap], hours: Hours, percent: Int) -> Bool {
  100 * late(gaps, hours, allowed) <= (100 - percent) * head_count(gaps, hours)
}

// How many of a gap's riders have arrived within `allowed` seconds of turning up.
fn on_time_in(gap: Gap, hours: Hours, allowed: Int) -> Int {
  spec people = crowd(gap, hours)
  claim every second in people.from..people.to {
    (gap.next.at_destination - second <= allowed) == (second >= people.to - result)
  }

  claim 0 <= result <= riders(gap, hours)
  claim result == turning_up(gap, hours).size - late_in(gap, hours, allowed)

  found = crowd(gap, hours)
  proof earliest_take_longest(found.from, found.to, gap.next.at_destination, allowed)
  found.to - (gap.next.at_destination - allowed).clamp(found.from, found.to)
}

fn on_time(gaps: [Gap], hours: Hours, allowed: Int) -> Int {
  claim result == head_count(gaps, hours) - late(gaps, hours, allowed)

  gaps.sum(gap => on_time_in(gap, hours, allowed))
}

// The shortest time that's enough for `percent` of the riders.
fn time_to_allow(gaps: [Gap], hours: Hours, percent: Percent) -> Second? {
  claim (result is none) == (head_count(gaps, hours) == 0)
  claim if result is some(allowed) { is_enough(allowed, gaps, hours, percent) }
  claim if result is some(allowed) {
    allowed == 0 or not is_enough(allowed - 1, gaps, hours, percent)
  }

  everyone = all_riders(gaps, hours)
  if everyone == 0 { return none }

  var too_short = -1, enough: Second = latest_second
  while enough - too_short > 1 {
    middle = (too_short + enough) / 2
    if on_time(gaps, hours, middle) * 100 >= everyone * percent {
      enough = middle
    } else {
      too_short = middle
    }
  }

  enough
}

// The advice that the page gives: the fewest whole minutes that are enough.
pub fn minutes_to_allow(gaps: [Gap], hours: Hours, percent: Percent) -> Int? {
  claim (result is none) == (head_count(gaps, hours) == 0)
  claim if result is some(minutes) {
    minutes >= 0 and is_enough(minutes * 60, gaps, hours, percent)
  }

  claim if result is some(minutes) {
    every fewer in 0..minutes { not is_enough(fewer * 60, gaps, hours, percent) }
  }

  picked = brushed(gaps, hours)
  seconds = try time_to_allow(picked, hours, percent)
  minutes = seconds.ceil_div(60)
  proof brush_keeps_the_late(gaps, hours, minutes * 60)
  proof longer_leaves_fewer_late(picked, hours, seconds, minutes * 60)
  prove every fewer in 0..minutes { not is_enough(fewer * 60, gaps, hours, percent) } by {
    brush_keeps_the_late(gaps, hours, fewer * 60)
    longer_leaves_fewer_late(picked, hours, fewer * 60, seconds - 1)
  }

  minutes
}

proof fn brush_keeps_the_late(gaps: [Gap], hours: Hours, allowed: Int) {
  spec picked = gaps.filter(gap => falls_in(gap, hours))
  claim head_count(picked, hours) == head_count(gaps, hours)
  claim late(picked, hours, allowed) == late(gaps, hours, allowed)
}

proof fn longer_leaves_fewer_late(gaps: [Gap], hours: Hours, shorter: Int, longer: Int) {
  require shorter <= longer
  claim late(gaps, hours, longer) <= late(gaps, hours, shorter)
}

// Someone who wants to be surer of being on time is never told to allow less.
pub proof fn surer_takes_no_less(gaps: [Gap], hours: Hours, lower: Percent, higher: Percent) {
  require lower <= higher
  claim (minutes_to_allow(gaps, hours, lower) else 0)
    <= (minutes_to_allow(gaps, hours, higher) else 0)
}

// The share of riders for whom `allowed` seconds aren't enough.
pub fn share_late(gaps: [Gap], hours: Hours, allowed: Second) -> F64? {
  claim is_quotient(result, late(gaps, hours, allowed), head_count(gaps, hours))
  claim if result is some(share) { 0.0 <= share <= 1.0 }

  everyone = all_riders(gaps, hours)
  ratio(everyone - on_time(gaps, hours, allowed), everyone)
}
