// Counts the buses that come bunched, finds the pairs that a rider meets, and adds up where they
// came from.
import ./gaps { Gap, arrivals, brushed, day_gaps, falls_in, is_gap_of, times_seen }
import ./hours { Hours, Second }
import ./journey { Service }
import ./town { Stop }
import ./tracing { Stretch, Trace, are_spacings_of, bunched_within, spacings, trace_back }
import ./trips { Day }
import ./waits { is_quotient, ratio }

pub fn is_bunched(gap: Gap) -> Bool { gap.length() <= bunched_within }

// A bus at a stop, as someone who stands there would note it down.
pub data Sighting { at: Second, is_bunched: Bool }

// Every bus at one stop on one day. Each is judged before any hours are picked, so the one in front
// may have come before them.
pub fn sightings(day: Day, service: Service, stop: Stop) -> List<Sighting> {
  claim is_permutation(result.map(bus => bus.at), times_seen(day, service, stop, :street))
  claim every i in 1..result.size { result[i - 1].at <= result[i].at }
  claim every i, bus in result {
    bus.is_bunched == (i > 0 and bus.at - result[i - 1].at <= 120)
  }

  buses = arrivals(day, service, stop, :street)
  List.filled_by(buses.size, i => Sighting {
    at: buses[i].at,
    is_bunched: i > 0 and is_bunched(Gap { missed: buses[i - 1], next: buses[i] }),
  })
}

spec fn came_in(bus: Sighting, hours: Hours) -> Bool {
  hours.from * 3600 <= bus.at < hours.to * 3600
}

pub fn all_sightings(days: [Day], service: Service, stop: Stop) -> List<Sighting> {
  // In any hours, the month's counts are its days' counts added up.
  claim every hours: Hours {
    result.count(bus => came_in(bus, hours))
      == days.sum(day => sightings(day, service, stop).count(bus => came_in(bus, hours)))
  }

  claim every hours: Hours {
    result.count(bus => bus.is_bunched and came_in(bus, hours)) == days.sum(
      day => sightings(day, service, stop).count(bus => bus.is_bunched and came_in(bus, hours))
    )
  }

  days.flat_map(day => sightings(day, service, stop))
}

// How many buses came to a stop, and how many of those came right behind another.
pub data BusCount { came: Int, bunched: Int }

pub fn count_buses(seen: [Sighting], hours: Hours) -> BusCount {
  claim result.came == seen.count(bus => hours.from * 3600 <= bus.at < hours.to * 3600)
  claim result.bunched
    == seen.count(bus => bus.is_bunched and hours.from * 3600 <= bus.at < hours.to * 3600)

  picked = seen.filter(bus => hours.start() <= bus.at < hours.end())
  BusCount { came: picked.size, bunched: picked.count(bus => bus.is_bunched) }
}

pub fn BusCount.share_bunched(self) -> F64? {
  claim is_quotient(result, @bunched, @came)

  ratio(@bunched, @came)
}

// The count is the one that someone would get by standing at the stop for those hours.
pub proof fn counts_the_buses_that_came(day: Day, service: Service, stop: Stop, hours: Hours) {
  claim count_buses(sightings(day, service, stop), hours).came
    == times_seen(day, service, stop, :street)
      .count(at => hours.from * 3600 <= at < hours.to * 3600)

  spec times = sightings(day, service, stop).map(bus => bus.at)
  prove count_buses(sightings(day, service, stop), hours).came
    == times.count(at => hours.from * 3600 <= at < hours.to * 3600)
}

// Where one range of hours ends and the next begins, no bus is counted twice or missed.
pub proof fn counts_add_up(seen: [Sighting], early: Hours, late: Hours, both: Hours) {
  require both.from == early.from and early.to == late.from and late.to == both.to

  spec (one, other) = (count_buses(seen, early), count_buses(seen, late))
  claim count_buses(seen, both).came == one.came + other.came
  claim count_buses(seen, both).bunched == one.bunched + other.bunched
}

// `trips` are two of the day's, with the lower first.
pub data Pair { day: Int, trips: (Int, Int), trace: Trace }

// Whether the gap is a short one in the hours, between these two trips.
spec fn shows_pair(gap: Gap, trips: (Int, Int), hours: Hours) -> Bool {
  gap.next.at - gap.missed.at <= 120
    and falls_in(gap, hours)
    and trips.0 < trips.1
    and (trips == (gap.missed.trip, gap.next.trip) or trips == (gap.next.trip, gap.missed.trip))
}

spec fn is_seen_at(
  stop: Stop,
  trips: (Int, Int),
  day: Day,
  service: Service,
  hours: Hours,
) -> Bool {
  opaque

  any gap: Gap {
    is_gap_of(gap, day, service, stop, :street) and shows_pair(gap, trips, hours)
  }
}

// Whether the two trips came bunched, one right behind the other, at a stop on the journey.
spec fn is_seen_bunched(trips: (Int, Int), day: Day, service: Service, hours: Hours) -> Bool {
  any stop: Stop {
    service.passes(stop) and is_seen_at(stop, trips, day, service, hours)
  }
}

// Each pair that came one right behind the other at a stop on the journey, in the chosen hours. The
// brushes only pick the pairs. Each is traced over all of its stops, even those outside them.
pub fn bunched_pairs(days: [Day], service: Service, hours: Hours) -> List<Pair> {
  // The pairs are just those that were seen, and none is there twice.
  claim every pair in result {
    0 <= pair.day < days.size and is_seen_bunched(pair.trips, days[pair.day], service, hours)
  }

  claim every index, day in days {
    every trips: (Int, Int) {
      if is_seen_bunched(trips, day, service, hours) {
        any pair in result { pair.day == index and pair.trips == trips }
      }
    }
  }

  claim result.all_distinct(pair => (pair.day, pair.trips))

  // Each is traced from its own two buses' times.
  claim every pair in result { is_traced(pair, days) }

  var pairs = List<Pair>()
  for index, day in days {
    invariant pairs.all_distinct(pair => (pair.day, pair.trips))
    invariant every pair in pairs { pair.day < index }

    for trips in bunched_trips(day, service, hours) {
      trace = trace_back(spacings(day.trips[trips.0], day.trips[trips.1]))
        else panic("a bunched pair was bunched at one of its stops")
      pairs.push(Pair { day: index, trips, trace })
    }
  }

  pairs
}

spec fn is_traced(pair: Pair, days: [Day]) -> Bool {
  day = days.get(pair.day) else return false
  one = day.trips.get(pair.trips.0) else return false
  other = day.trips.get(pair.trips.1) else return false
  are_spacings_of(pair.trace.spacings, one, other)
}

// A pair counts once, however many stops it's seen at, and even if its buses change places.
fn bunched_trips(day: Day, service: Service, hours: Hours) -> List<(Int, Int)> {
  claim every trips: (Int, Int) {
    result.has(trips) == is_seen_bunched(trips, day, service, hours)
  }

  claim result.all_distinct(trips => trips)

  var found = service.stops().flat_map(stop => bunched_at(stop, day, service, hours))
  prove every trips: (Int, Int) {
    found.has(trips) == is_seen_bunched(trips, day, service, hours)
  }

  found.sort()
  found.dedup()
  found
}

fn bunched_at(stop: Stop, day: Day, service: Service, hours: Hours) -> List<(Int, Int)> {
  claim every trips: (Int, Int) {
    result.has(trips) == is_seen_at(stop, trips, day, service, hours)
  }

  gaps = day_gaps(day, service, stop, :street)
  picked = brushed(gaps, hours)
  short = picked.filter(is_bunched)
  found = short.map(trips_of)
  prove every trips: (Int, Int) {
    every gap in gaps {
      if shows_pair(gap, trips, hours) {
        picked.has(gap) and short.has(gap) and trips_of(gap) == trips and found.has(trips)
      }
    }
  }

  found
}

fn trips_of(gap: Gap) -> (Int, Int) {
  (min(gap.missed.trip, gap.next.trip), max(gap.missed.trip, gap.next.trip))
}

// How many pairs stayed together to their last shared stop, and how many came apart again. Of
// both kinds, `together_at_last` were bunched at that stop.
pub data Fates { stayed: Int, parted: Int, together_at_last: Int }

pub fn fates(pairs: [Pair]) -> Fates {
  claim result.stayed == pairs.count(pair => pair.trace.has_stayed())
  claim result.parted == pairs.count(pair => pair.trace.has_parted())
  claim result.together_at_last == pairs.count(pair => pair.trace.ends_together())
  claim result.stayed <= result.together_at_last <= result.stayed + result.parted

  Fates {
    stayed: pairs.count(pair => pair.trace.fate() == :stayed),
    parted: pairs.count(pair => pair.trace.fate() == :parted),
    together_at_last: pairs.count(pair => pair.trace.ends_together()),
  }
}

pub fn Fates.share_stayed(self) -> F64? {
  claim is_quotient(result, @stayed, @stayed + @parted)

  ratio(@stayed, @stayed + @parted)
}

pub fn Fates.share_together_at_last(self) -> F64? {
  claim is_quotient(result, @together_at_last, @stayed + @parted)

  ratio(@together_at_last, @stayed + @parted)
}

// The share together at the last stop is never below the share that stayed.
pub proof fn no_fewer_end_together(pairs: [Pair]) {
  claim if fates(pairs).share_stayed() is some(stayed) {
    fates(pairs).share_together_at_last() is some(at_last) and stayed <= at_last
  }
}

// How many pairs began closing up on a stretch, how many lost the most on it, how many met on it,
// and what became of those that met.
pub data Origin { stretch: Stretch, began: Int, lost_most: Int, met: Int, fates: Fates }

spec fn Pair.has_begun_on(self, stretch: Stretch) -> Bool {
  stretch.leads_to(@trace.spacings, @trace.began)
}

spec fn Pair.has_lost_most_on(self, stretch: Stretch) -> Bool {
  stretch.leads_to(@trace.spacings, @trace.lost_most())
}

spec fn Pair.has_met_on(self, stretch: Stretch) -> Bool {
  stretch.leads_to(@trace.spacings, @trace.met)
}

// Whether the row's counts are those of the pairs that began, lost the most and met on its stretch.
spec fn Origin.is_true_of(self, pairs: [Pair]) -> Bool {
  met = pairs.filter(pair => pair.has_met_on(@stretch))
  @began == pairs.count(pair => pair.has_begun_on(@stretch))
    and @lost_most == pairs.count(pair => pair.has_lost_most_on(@stretch))
    and @met == met.size
    and @fates.stayed == met.count(pair => pair.trace.has_stayed())
    and @fates.parted == met.count(pair => pair.trace.has_parted())
}

// Every stretch on which a pair began closing up, lost the most or met, in order down the line.
pub fn origins(pairs: [Pair]) -> List<Origin> {
  claim result.all_distinct(row => row.stretch)
  claim every row in result {
    row.is_true_of(pairs) and row.began + row.lost_most + row.met > 0
  }

  // No pair is lost or counted twice, in any column.
  claim result.sum(row => row.began) == pairs.size
  claim result.sum(row => row.lost_most) == pairs.size
  claim result.sum(row => row.met) == pairs.size

  rows = stretches_of(pairs).map(stretch => origin(pairs, stretch))
  proof each_is_counted_once(pairs, rows, pair => pair.trace.began_on(), row => row.began)
  proof each_is_counted_once(pairs, rows, pair => pair.trace.lost_most_on(), row => row.lost_most)
  proof each_is_counted_once(pairs, rows, pair => pair.trace.met_on(), row => row.met)
  rows
}

proof fn each_is_counted_once(
  pairs: [Pair],
  rows: [Origin],
  place: fn(Pair) -> Stretch,
  column: fn(Origin) -> Int,
) {
  require rows.all_distinct(row => row.stretch)
  require every pair in pairs {
    any row in rows { row.stretch == place(pair) }
  }

  require every row in rows {
    column(row) == pairs.count(pair => place(pair) == row.stretch)
  }

  claim rows.sum(column) == pairs.size

  sum_by_rows_or_columns(
    rows,
    pairs,
    (row, pair) => Int(place(pair) == row.stretch),
    column,
    pair => 1,
  )
}

fn stretches_of(pairs: [Pair]) -> List<Stretch> {
  claim result.all_distinct(stretch => stretch)
  claim every pair in pairs {
    result.has(pair.trace.began_on())
      and result.has(pair.trace.lost_most_on())
      and result.has(pair.trace.met_on())
  }

  claim every stretch in result {
    any pair in pairs {
      pair.has_begun_on(stretch) or pair.has_lost_most_on(stretch) or pair.has_met_on(stretch)
    }
  }

  var stretches = List<Stretch>()
  for pair in pairs {
    stretches.push_unique(pair.trace.began_on())
    stretches.push_unique(pair.trace.lost_most_on())
    stretches.push_unique(pair.trace.met_on())
  }

  stretches.sort_by(stretch => (Int(stretch.to), stretch.from.map(stop => Int(stop)) else -1))
  stretches
}

fn origin(pairs: [Pair], stretch: Stretch) -> Origin {
  claim result.stretch == stretch and result.is_true_of(pairs)

  met = pairs.filter(pair => pair.trace.met_on() == stretch)
  began = pairs.count(pair => pair.trace.began_on() == stretch)
  lost_most = pairs.count(pair => pair.trace.lost_most_on() == stretch)
  Origin { stretch, began, lost_most, met: met.size, fates: fates(met) }
}

// The stretch on which the most pairs began closing up. Of those that tie, it's the first.
pub fn worst_of(rows: [Origin]) -> Origin? {
  claim (result is none) == rows.is_empty()
  claim if result is some(worst) {
    rows.has(worst) and every row in rows { row.began <= worst.began }
  }

  rows.max_by(row => row.began)
}

// The stretch on which the most pairs lost the most. Of those that tie, it's the first.
pub fn costliest_of(rows: [Origin]) -> Origin? {
  claim (result is none) == rows.is_empty()
  claim if result is some(costliest) {
    rows.has(costliest) and every row in rows { row.lost_most <= costliest.lost_most }
  }

  rows.max_by(row => row.lost_most)
}

// The pairs that a reader steps through, which are the ones that the stretch's row counts.
pub fn pairs_begun_on(stretch: Stretch, pairs: [Pair]) -> List<Pair> {
  claim identical(result, pairs.filter(pair => pair.has_begun_on(stretch)))

  pairs.filter(pair => pair.trace.began_on() == stretch)
}
