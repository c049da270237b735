// The gaps between buses. They're always measured over a whole day, and only then picked by the
// hour, so that the edge of a brush can't make or cut one.
import ./hours { Hours, Second }
import ./journey { Service }
import ./town { Route, Stop }
import ./trips { Day, Source, Trip }

// A bus at a stop, with the time at which it will reach the end of the rider's journey.
pub data Arrival { trip: Int, route: Route, at: Second, at_destination: Second }

// Someone who reaches the stop during a gap has missed one bus, and boards the next.
pub data Gap { missed: Arrival, next: Arrival } where missed.at <= next.at

pub fn Gap.length(self) -> Second { @next.at - @missed.at }

// Whether any of the gap lies in the hours. A gap of no length lies where its two buses arrived.
pub fn Gap.touches(self, hours: Hours) -> Bool {
  @missed.at < hours.end() and (@next.at > hours.start() or @missed.at >= hours.start())
}

// A trip's arrival at a stop, if it's one that the rider could use.
fn arrival_of(day: Day, index: Int, service: Service, stop: Stop, source: Source) -> Arrival? {
  claim (result is not none)
    == (0 <= index < day.trips.size and calls(day.trips[index], service, stop, source))

  claim if result is some(bus) {
    bus.trip == index and is_real(bus, day, service, stop, source)
  }

  trip = try day.trips.get(index)
  if not service.routes.has(trip.route) { return none }
  Arrival {
    trip: index,
    route: trip.route,
    at: try trip.time_at(stop, source),
    at_destination: try trip.time_at(service.journey.to, source),
  }
}

// Whether one bus is before the other at a stop. If they're level both there and at the
// destination, they go by the order of the day's record.
pub spec fn is_ahead(one: Arrival, other: Arrival) -> Bool {
  if one.at != other.at { return one.at < other.at }
  if one.at_destination != other.at_destination { return one.at_destination < other.at_destination }
  one.trip < other.trip
}

// The buses in the order in which they reached the stop, whatever order they set out in. Of two
// that come at the same second, the one that gets the rider there sooner is first.
pub fn arrivals(day: Day, service: Service, stop: Stop, source: Source) -> List<Arrival> {
  // The promise: just the buses that the rider could use, each once and in that order.
  claim every i in 0..result.size {
    every j in i + 1..result.size { is_ahead(result[i], result[j]) }
  }

  claim every bus in result { arrival_of(day, bus.trip, service, stop, source) == bus }
  claim every index in 0..day.trips.size {
    if arrival_of(day, index, service, stop, source) is some(bus) { result.has(bus) }
  }

  // The proof of `sightings` leans on this, which says the same of just their times.
  claim is_permutation(result.map(bus => bus.at), times_seen(day, service, stop, source))

  var found = List<Arrival>()
  for index in 0..day.trips.size {
    invariant found.all_distinct(bus => bus.trip) and every bus in found { bus.trip < index }

    if arrival_of(day, index, service, stop, source) is some(bus) { found.push(bus) }
  }

  found.sort_by(bus => (bus.at, bus.at_destination, bus.trip))
  found
}

// Whether the day's record has this bus at both stops at these times, on one of the service's
// routes.
spec fn is_real(bus: Arrival, day: Day, service: Service, stop: Stop, source: Source) -> Bool {
  trip = day.trips.get(bus.trip) else return false
  trip.time_at(stop, source) == bus.at
    and trip.time_at(service.journey.to, source) == bus.at_destination
    and trip.route == bus.route
    and service.routes.has(bus.route)
}

// Whether the trip is one of the service's, and came both to the stop and to the destination.
spec fn calls(trip: Trip, service: Service, stop: Stop, source: Source) -> Bool {
  service.routes.has(trip.route)
    and trip.time_at(stop, source) is not none
    and trip.time_at(service.journey.to, source) is not none
}

// When each of those trips came to the stop, in the order of the day's record.
pub spec fn times_seen(day: Day, service: Service, stop: Stop, source: Source) -> [Second] {
  day.trips
    .filter(trip => calls(trip, service, stop, source))
    .filter_map(trip => trip.time_at(stop, source))
}

// Whether the day's record has these two buses at the stop, one right behind the other.
pub spec fn is_gap_of(gap: Gap, day: Day, service: Service, stop: Stop, source: Source) -> Bool {
  is_real(gap.missed, day, service, stop, source)
    and is_real(gap.next, day, service, stop, source)
    and is_ahead(gap.missed, gap.next)
    and every bus: Arrival {
      not (is_real(bus, day, service, stop, source)
        and is_ahead(gap.missed, bus)
        and is_ahead(bus, gap.next))
    }
}

// Every gap at one stop on one day. There's none before the first bus, or after the last.
pub fn day_gaps(day: Day, service: Service, stop: Stop, source: Source) -> List<Gap> {
  // The promise: just the day's gaps, each once and in order, one for every bus but the first.
  claim every gap: Gap {
    result.has(gap) == is_gap_of(gap, day, service, stop, source)
  }

  claim result.all_distinct(gap => gap.next.trip)
  claim every i in 1..result.size { result[i].missed == result[i - 1].next }
  claim result.size == max(day.trips.count(trip => calls(trip, service, stop, source)) - 1, 0)

  // That covers the brief's own two rules, which are kept in its words. Canceled trips lengthen
  // gaps, since both ends are buses that came.
  claim every gap in result {
    is_real(gap.missed, day, service, stop, source)
      and is_real(gap.next, day, service, stop, source)
  }

  // And gaps go by the actual order of arrival, so no bus that a rider could take came during one.
  claim every gap in result {
    every trip in day.trips {
      if calls(trip, service, stop, source) and trip.time_at(stop, source) is some(at) {
        at <= gap.missed.at or gap.next.at <= at
      }
    }
  }

  // The promise covers this too, but the proof of `counts_every_rider` leans on it: the gaps run
  // from the day's first bus to its last.
  claim every trip in day.trips {
    if result.size > 0
        and calls(trip, service, stop, source)
        and trip.time_at(stop, source) is some(at) {
      result[0].missed.at <= at <= result[result.size - 1].next.at
    }
  }

  buses = arrivals(day, service, stop, source)
  gaps = List.filled_by(max(buses.size - 1, 0), i => Gap { missed: buses[i], next: buses[i + 1] })

  // Two real buses with none between them stand next to each other in the list.
  prove every gap: Gap {
    if is_gap_of(gap, day, service, stop, source) { gaps.has(gap) }
  } by {
    spec (ahead, behind) = (buses.find(gap.missed) else 0, buses.find(gap.next) else 0)
    prove buses.has(gap.missed) and buses.has(gap.next)
    prove ahead < behind
    prove is_real(buses[ahead + 1], day, service, stop, source)
    prove behind == ahead + 1
    prove gaps[ahead] == gap
  }

  gaps
}

// The gaps at a stop on all the days. None runs overnight.
pub fn all_gaps(days: [Day], service: Service, stop: Stop, source: Source) -> List<Gap> {
  claim result.size
    == days.sum(day => max(day.trips.count(trip => calls(trip, service, stop, source)) - 1, 0))

  claim every gap: Gap {
    result.has(gap) == any day in days { is_gap_of(gap, day, service, stop, source) }
  }

  days.flat_map(day => day_gaps(day, service, stop, source))
}

// Whether someone was waiting in the gap during the hours. Nobody waits between two buses that come
// in the same second, so their gap falls in the hours if that second does.
pub spec fn falls_in(gap: Gap, hours: Hours) -> Bool {
  if gap.missed.at == gap.next.at { return hours.from * 3600 <= gap.next.at < hours.to * 3600 }
  max(gap.missed.at, hours.from * 3600) < min(gap.next.at, hours.to * 3600)
}

// The gaps that a brush picks. One that crosses an edge is kept whole.
pub fn brushed(gaps: [Gap], hours: Hours) -> List<Gap> {
  // The promise: just the gaps that fall in the hours, as they were given.
  claim result == gaps.filter(gap => falls_in(gap, hours))

  // That covers the brief's own rule, which is kept in its words: no gap is invented or shortened.
  claim every gap in result { gaps.has(gap) }

  gaps.filter(gap => gap.touches(hours))
}

// A brush never gives one of a day's gaps twice.
pub proof fn no_gap_twice(day: Day, service: Service, stop: Stop, source: Source, hours: Hours) {
  claim brushed(day_gaps(day, service, stop, source), hours).all_distinct(gap => gap.next.trip)
}

// The bus for someone who turns up at that second, if they do so in one of a day's gaps.
pub fn next_bus(gaps: [Gap], second: Int) -> Arrival? {
  claim (result is none) == every gap in gaps { second < gap.missed.at or gap.next.at <= second }
  claim if result is some(bus) {
    any gap in gaps { gap.missed.at <= second < gap.next.at and gap.next == bus }
  }

  gaps.first_where(gap => gap.missed.at <= second < gap.next.at)?.next
}

// The length of the longest gap, or 0 if there are none.
pub fn longest(gaps: [Gap]) -> Second {
  claim every gap in gaps { gap.next.at - gap.missed.at <= result }
  claim result == 0 or any gap in gaps { gap.next.at - gap.missed.at == result }

  gaps.map(gap => gap.length()).max() else 0
}

// When the service's canceled trips were due at the journey's first stop.
pub fn cancellations(day: Day, service: Service) -> List<Second> {
  claim every due: Second {
    result.has(due) == any trip in day.trips {
      trip.actual is none
        and service.routes.has(trip.route)
        and trip.scheduled.get(service.journey.from) == due
    }
  }

  day.trips
    .filter(trip => trip.actual is none and service.routes.has(trip.route))
    .filter_map(trip => trip.time_at(service.journey.from, :timetable))
}
