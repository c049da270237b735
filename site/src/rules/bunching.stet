// Counts the buses that come to a stop, and those of them that come bunched.
import ./gaps { Gap, arrivals, times_seen }
import ./hours { Hours, Second, is_in_hours }
import ./journey { Service }
import ./ratio { is_quotient, ratio }
import ./town { Stop }
import ./tracing { bunched_within }
import ./trips { Day }

pub fn is_bunched(gap: Gap) -> Bool { gap.length() <= bunched_within }

// A bus at a stop, as someone who stands there would note it down.
pub data Sighting { at: Second, is_bunched: Bool }

// Every bus at one stop on one day. Each is judged before any hours are picked, so the one in front
// may have come before them.
pub fn sightings(day: Day, service: Service, stop: Stop) -> List<Sighting> {
  claim is_permutation(result.map(bus => bus.at), times_seen(day, service, stop, :street))
  claim every i in 1..result.size { result[i - 1].at <= result[i].at }
  claim every i, bus in result {
    bus.is_bunched == (i > 0 and bus.at - result[i - 1].at <= 120)
  }

  buses = arrivals(day, service, stop, :street)
  List.filled_by(buses.size, i => Sighting {
    at: buses[i].at,
    is_bunched: i > 0 and is_bunched(Gap { missed: buses[i - 1], next: buses[i] }),
  })
}

pub fn all_sightings(days: [Day], service: Service, stop: Stop) -> List<Sighting> {
  // In any hours, the month's counts are its days' counts added up.
  claim every hours: Hours {
    result.count(bus => is_in_hours(bus.at, hours))
      == days.sum(day => sightings(day, service, stop).count(bus => is_in_hours(bus.at, hours)))
  }

  claim every hours: Hours {
    result.count(bus => bus.is_bunched and is_in_hours(bus.at, hours)) == days.sum(
      day => sightings(day, service, stop)
        .count(bus => bus.is_bunched and is_in_hours(bus.at, hours))
    )
  }

  days.flat_map(day => sightings(day, service, stop))
}

// How many buses came to a stop, and how many of those came right behind another.
pub data BusCount { came: Int, bunched: Int }

pub fn count_buses(seen: [Sighting], hours: Hours) -> BusCount {
  claim result.came == seen.count(bus => is_in_hours(bus.at, hours))
  claim result.bunched == seen.count(bus => bus.is_bunched and is_in_hours(bus.at, hours))

  picked = seen.filter(bus => hours.has_second(bus.at))
  BusCount { came: picked.size, bunched: picked.count(bus => bus.is_bunched) }
}

pub fn BusCount.share_bunched(self) -> F64? {
  claim is_quotient(result, @bunched, @came)

  ratio(@bunched, @came)
}

// The count is the one that someone would get by standing at the stop for those hours.
pub proof fn counts_the_buses_that_came(day: Day, service: Service, stop: Stop, hours: Hours) {
  claim count_buses(sightings(day, service, stop), hours).came
    == times_seen(day, service, stop, :street).count(at => is_in_hours(at, hours))

  spec times = sightings(day, service, stop).map(bus => bus.at)
  prove count_buses(sightings(day, service, stop), hours).came
    == times.count(at => is_in_hours(at, hours))
}

// Where one range of hours ends and the next begins, no bus is counted twice or missed.
pub proof fn counts_add_up(seen: [Sighting], early: Hours, late: Hours, both: Hours) {
  require both.from == early.from and early.to == late.from and late.to == both.to

  spec (one, other) = (count_buses(seen, early), count_buses(seen, late))
  claim count_buses(seen, both).came == one.came + other.came
  claim count_buses(seen, both).bunched == one.bunched + other.bunched
}
