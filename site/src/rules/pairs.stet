// Finds the pairs of buses that a rider would see come bunched, and traces each.
import ./bunching { is_bunched }
import ./gaps { Gap, brushed, day_gaps, falls_in, is_gap_of }
import ./hours { Hours }
import ./journey { Service }
import ./town { Stop }
import ./tracing { Trace, are_spacings_of, spacings, trace_back }
import ./trips { Day }

// `trips` are two of the day's, with the lower first.
pub data Pair { day: Int, trips: (Int, Int), trace: Trace }

// Whether the gap is a short one in the hours, between these two trips.
spec fn shows_pair(gap: Gap, trips: (Int, Int), hours: Hours) -> Bool {
  gap.next.at - gap.missed.at <= 120
    and falls_in(gap, hours)
    and trips.0 < trips.1
    and (trips == (gap.missed.trip, gap.next.trip) or trips == (gap.next.trip, gap.missed.trip))
}

spec fn is_seen_at(
  stop: Stop,
  trips: (Int, Int),
  day: Day,
  service: Service,
  hours: Hours,
) -> Bool {
  opaque

  any gap: Gap {
    is_gap_of(gap, day, service, stop, :street) and shows_pair(gap, trips, hours)
  }
}

// Whether the two trips came bunched, one right behind the other, at a stop on the journey.
spec fn is_seen_bunched(trips: (Int, Int), day: Day, service: Service, hours: Hours) -> Bool {
  any stop: Stop {
    service.passes(stop) and is_seen_at(stop, trips, day, service, hours)
  }
}

// Each pair that came one right behind the other at a stop on the journey, in the chosen hours. The
// brushes only pick the pairs. Each is traced over all of its stops, even those outside them.
pub fn bunched_pairs(days: [Day], service: Service, hours: Hours) -> List<Pair> {
  // The pairs are just those that were seen, and none is there twice.
  claim every pair in result {
    0 <= pair.day < days.size and is_seen_bunched(pair.trips, days[pair.day], service, hours)
  }

  claim every index, day in days {
    every trips: (Int, Int) {
      if is_seen_bunched(trips, day, service, hours) {
        any pair in result { pair.day == index and pair.trips == trips }
      }
    }
  }

  claim result.all_distinct(pair => (pair.day, pair.trips))

  // Each is traced from its own two buses' times.
  claim every pair in result { is_traced(pair, days) }

  var pairs = List<Pair>()
  for index, day in days {
    invariant pairs.all_distinct(pair => (pair.day, pair.trips))
    invariant every pair in pairs { pair.day < index }

    for trips in bunched_trips(day, service, hours) {
      trace = trace_back(spacings(day.trips[trips.0], day.trips[trips.1]))
        else panic("a bunched pair was bunched at one of its stops")
      pairs.push(Pair { day: index, trips, trace })
    }
  }

  pairs
}

spec fn is_traced(pair: Pair, days: [Day]) -> Bool {
  day = days.get(pair.day) else return false
  one = day.trips.get(pair.trips.0) else return false
  other = day.trips.get(pair.trips.1) else return false
  are_spacings_of(pair.trace.spacings, one, other)
}

// A pair counts once, however many stops it's seen at, and even if its buses change places.
fn bunched_trips(day: Day, service: Service, hours: Hours) -> List<(Int, Int)> {
  claim every trips: (Int, Int) {
    result.has(trips) == is_seen_bunched(trips, day, service, hours)
  }

  claim result.all_distinct(trips => trips)

  var found = service.stops().flat_map(stop => bunched_at(stop, day, service, hours))
  prove every trips: (Int, Int) {
    found.has(trips) == is_seen_bunched(trips, day, service, hours)
  }

  found.sort()
  found.dedup()
  found
}

fn bunched_at(stop: Stop, day: Day, service: Service, hours: Hours) -> List<(Int, Int)> {
  claim every trips: (Int, Int) {
    result.has(trips) == is_seen_at(stop, trips, day, service, hours)
  }

  gaps = day_gaps(day, service, stop, :street)
  picked = brushed(gaps, hours)
  short = picked.filter(is_bunched)
  found = short.map(trips_of)
  prove every trips: (Int, Int) {
    every gap in gaps {
      if shows_pair(gap, trips, hours) {
        picked.has(gap) and short.has(gap) and trips_of(gap) == trips and found.has(trips)
      }
    }
  }

  found
}

fn trips_of(gap: Gap) -> (Int, Int) {
  (min(gap.missed.trip, gap.next.trip), max(gap.missed.trip, gap.next.trip))
}
