// Waiting, as riders meet it. People reach the stop at a steady rate, so a gap that's twice as long
// catches twice as many, and keeps each of them twice as long.
//
// To keep the sums exact, one rider turns up in the middle of every second of the chosen hours.
import ./gaps { Gap, brushed, day_gaps }
import ./hours { Hours, Second }
import ./journey { Service }
import ./ratio { is_quotient, ratio }
import ./trips { Day }

// A gap's riders, each known by the second in which they turn up. The claims go through these one
// at a time, where the code has a formula.
pub spec fn turning_up(gap: Gap, hours: Hours) -> [Int] {
  range_list(max(gap.missed.at, hours.from * 3600), min(gap.next.at, hours.to * 3600))
}

// The half seconds from a rider's turning up until a later time.
pub spec fn halves_until(time: Int, rider: Int) -> Int { 2 * time - (2 * rider + 1) }

pub spec fn head_count(gaps: [Gap], hours: Hours) -> Int {
  gaps.sum(gap => turning_up(gap, hours).size)
}

// The seconds in which a gap's riders turn up: `from` and on, but not `to`.
pub data Crowd { from: Second, to: Second } where from <= to

// The brush picks which riders count. It has no say in when their bus comes.
pub fn crowd(gap: Gap, hours: Hours) -> Crowd {
  claim every second: Int {
    (result.from <= second < result.to)
      == (gap.missed.at <= second < gap.next.at and hours.from * 3600 <= second < hours.to * 3600)
  }

  from = hours.start().clamp(gap.missed.at, gap.next.at)
  Crowd { from, to: hours.end().clamp(from, gap.next.at) }
}

pub fn riders(gap: Gap, hours: Hours) -> Second {
  claim result == max(min(gap.next.at, hours.to * 3600) - max(gap.missed.at, hours.from * 3600), 0)

  found = crowd(gap, hours)
  found.to - found.from
}

// The waits of the riders who turn up in these seconds add up to a difference of two squares.
proof fn waits_are_squares(from: Int, to: Int, bus: Int) {
  require from <= to
  decreases to - from
  claim range_list(from, to).sum(rider => halves_until(bus, rider))
    == (bus - from) * (bus - from) - (bus - to) * (bus - to)

  if from < to { waits_are_squares(from, to - 1, bus) }
}

// All the waiting that a gap's riders do, in half seconds.
fn total_wait(gap: Gap, hours: Hours) -> Int {
  // The promise: it's their waits, added one at a time.
  claim result == turning_up(gap, hours).sum(rider => halves_until(gap.next.at, rider))

  // That covers the brief's own rule, which is kept in its words: more people arrive during a long
  // gap, so the waiting in a whole one goes by the square of its length.
  spec length = gap.next.at - gap.missed.at
  claim if hours.from * 3600 <= gap.missed.at and gap.next.at <= hours.to * 3600 {
    result == length * length
  }

  found = crowd(gap, hours)
  proof waits_are_squares(found.from, found.to, gap.next.at)
  longest: Int = gap.next.at - found.from
  shortest: Int = gap.next.at - found.to
  longest * longest - shortest * shortest
}

// The averages are in seconds, and are none if there's nothing to average.
pub fn average_wait(gaps: [Gap], hours: Hours) -> F64? {
  spec waited =
    gaps.sum(gap => turning_up(gap, hours).sum(rider => halves_until(gap.next.at, rider)))

  claim is_quotient(result, waited, 2 * head_count(gaps, hours))

  ratio(gaps.sum(gap => total_wait(gap, hours)), 2 * all_riders(gaps, hours))
}

// A rider's trip is their wait, and then the ride of the very bus that they board.
pub fn average_trip(gaps: [Gap], hours: Hours) -> F64? {
  spec traveled = gaps.sum(
    gap => turning_up(gap, hours).sum(rider => halves_until(gap.next.at_destination, rider))
  )

  claim is_quotient(result, traveled, 2 * head_count(gaps, hours))

  ratio(gaps.sum(gap => total_trip(gap, hours)), 2 * all_riders(gaps, hours))
}

// All the time that a gap's riders take to reach the destination, in half seconds.
fn total_trip(gap: Gap, hours: Hours) -> Int {
  claim result == turning_up(gap, hours).sum(rider => halves_until(gap.next.at_destination, rider))

  ride: Int = gap.next.at_destination - gap.next.at
  total_wait(gap, hours) + 2 * ride * riders(gap, hours)
}

// A brush loses no rider and no waiting, so the headline, which is given the brushed gaps, agrees
// with the bars for hours and days, which are given all of them.
pub proof fn brush_keeps_the_wait(gaps: [Gap], hours: Hours) {
  claim head_count(brushed(gaps, hours), hours) == head_count(gaps, hours)
  claim identical(average_wait(brushed(gaps, hours), hours), average_wait(gaps, hours))
}

// Everyone who turns up in the hours is counted, and once. A day that's run again is like this, and
// by `strict_meets_lenient` so is one that's invented.
pub proof fn counts_every_rider(day: Day, service: Service, hours: Hours) {
  require day.has_early_and_late_buses(:lenient)
  require service.routes.size > 0

  spec gaps = day_gaps(day, service, service.journey.from, :street)
  claim head_count(gaps, hours) == (hours.to - hours.from) * 3600

  prove gaps.size > 0
  prove gaps[0].missed.at <= 6 * 3600
  prove gaps[gaps.size - 1].next.at >= 22 * 3600
  riders_follow_on(gaps, hours)
}

proof fn riders_follow_on(gaps: [Gap], hours: Hours) {
  require gaps.size > 0, every i in 1..gaps.size { gaps[i].missed == gaps[i - 1].next }

  spec (start, end) = (hours.from * 3600, hours.to * 3600)
  claim head_count(gaps, hours)
    == gaps[gaps.size - 1].next.at.clamp(start, end) - gaps[0].missed.at.clamp(start, end)

  if gaps.size > 1 { riders_follow_on(gaps[..gaps.size - 1], hours) }
}

pub fn all_riders(gaps: [Gap], hours: Hours) -> Int {
  claim result == head_count(gaps, hours)

  gaps.sum(gap => Int(riders(gap, hours)))
}

// The share of riders who wait for longer than `limit` seconds.
pub fn share_waiting_over(limit: Second, gaps: [Gap], hours: Hours) -> F64? {
  spec kept_waiting = gaps.sum(gap => {
    turning_up(gap, hours).count(rider => halves_until(gap.next.at, rider) > 2 * limit)
  })

  claim is_quotient(result, kept_waiting, head_count(gaps, hours))
  claim if result is some(share) { 0.0 <= share <= 1.0 }

  ratio(gaps.sum(gap => waiting_over(limit, gap, hours)), all_riders(gaps, hours))
}

fn waiting_over(limit: Second, gap: Gap, hours: Hours) -> Int {
  claim result
    == turning_up(gap, hours).count(rider => halves_until(gap.next.at, rider) > 2 * limit)

  found = crowd(gap, hours)
  proof earliest_take_longest(found.from, found.to, gap.next.at, limit)
  (gap.next.at - limit).clamp(found.from, found.to) - found.from
}

// Those who turn up more than `limit` seconds before `time` are the first so many of a crowd.
pub proof fn earliest_take_longest(from: Int, to: Int, time: Int, limit: Int) {
  decreases max(to - from, 0)
  claim range_list(from, to).count(rider => halves_until(time, rider) > 2 * limit)
    == max(min(time - limit, to) - from, 0)

  if from < to { earliest_take_longest(from, to - 1, time, limit) }
}
