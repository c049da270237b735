// Invents what happened on the street. Nothing here tells buses to bunch. A bus that's held up
// finds more people at the next stop, and so loses more time, while the one behind it finds fewer.
import random { Rng }
import ./timetable { driving_time_to, scheduled_dwell, timetable }
import ./town { Stop }
import ./trips { Day, Times, Trip }

pub const days_in_month = 20

const cancel_chance = 0.04
const door_seconds = 14.0
const boarding_seconds = 3.6

// How many people a minute come to a stop at a quiet hour, for each of the line's two ends.
table riders_a_minute(stop: Stop) -> F64 {
  :market                             => 3.4
  :central or :north_bank             => 1.5
  :university or :library or :stadium => 1.1
  else                                => 0.5
}

// The most seconds that traffic on the way to a stop adds at a quiet hour.
table worst_traffic_to(stop: Stop) -> F64 {
  :north_bank => 200.0
  :central    => 70.0
  else        => 22.0
}

// How much busier than a quiet hour the town is, with a rush in the morning and in the evening.
fn rush(second: F64) -> F64 {
  hour = second / 3600.0
  0.7 + 0.9 * bump(hour, 8.2, 1.8) + 0.3 * bump(hour, 13.0, 3.0) + 1.2 * bump(hour, 17.3, 2.6)
}

// A smooth hill that's 1 at its center, and 0 from `reach` away.
fn bump(x: F64, center: F64, reach: F64) -> F64 {
  distance = min((x - center).abs() / reach, 1.0)
  (1.0 - distance * distance).powi(2)
}

// The bridge between the two banks is raised for a boat.
data Lift { from: F64, to: F64 }

// Boats pass at any hour, and most of all as they come home in the afternoon.
fn bridge_lifts(edit rng: Rng) -> List<Lift> {
  List
    .filled_by(11, i => {
      hour = if i < 5 { 6.0 + 16.0 * rng.float() } else { 14.5 + 4.0 * rng.float() }
      Lift { from: hour * 3600.0, to: hour * 3600.0 + 360.0 + 330.0 * rng.float() }
    })
    .sorted_by(lift => lift.from.to_int_clamped())
}

// A bus on its way, and the second at which it left its latest stop or will leave its terminal.
data Running { trip: Int, clock: F64, times: Times = Times() }

type Street { rng: Rng, lifts: List<Lift>, crowding: F64 }

// The same number always gives the same month.
pub fn invent_month(number: Int) -> List<Day> {
  claim result.size == 20 and every day in result { day.has_early_and_late_buses() }

  List.filled_by(days_in_month, index => invent_day(random.stream(number, index)))
}

// Very rarely, all of a route's first or last few trips are canceled. Some riders would then have
// no bus to wait for and would go uncounted, so such a day is drawn again.
fn invent_day(start: Rng) -> Day {
  claim result.has_early_and_late_buses()

  var rng = start
  loop {
    day = draw_day(edit rng)
    if day.covers_the_hours() { return day }
  }
}

fn draw_day(edit rng: Rng) -> Day {
  lifts = bridge_lifts(edit rng)
  crowding = 0.85 + 0.35 * rng.float()
  var street = Street { rng, lifts, crowding }
  var trips = timetable()
  var buses = street.dispatch(trips)

  // A stop is listed after all that lead to it, so every bus that calls there is already on its
  // way.
  for stop in Stop.all { street.call_at(stop, edit buses, trips) }

  for bus in take buses { trips[bus.trip].actual = bus.times }
  rng = street.rng
  Day { trips }
}

// The buses that aren't canceled. Most leave nearly on time, and a few are minutes late.
fn Street.dispatch(edit self, trips: [Trip]) -> List<Running> {
  var buses = List<Running>()
  for index, trip in trips {
    if @rng.chance(cancel_chance) { continue }
    due = trip.scheduled.get(trip.route.first_stop) else panic("a trip has a first stop")
    late = 45.0 * @rng.float() + 170.0 * @rng.float().powi(8) * rush(F64(due))
    buses.push(Running { trip: index, clock: F64(due) + late })
  }

  buses
}

// Drives each bus that serves the stop up to it, and then loads them in the order that they came.
fn Street.call_at(edit self, stop: Stop, edit buses: List<Running>, trips: [Trip]) {
  for edit bus in buses {
    if not trips[bus.trip].route.serves(stop) { continue }
    if stop.step > 0 { bus.clock = @drive(bus.clock, stop) }
    bus.times[stop] = bus.clock.to_int() else panic("a bus's clock is finite")
  }

  buses.sort_by(bus => bus.times.get(stop) else 0)
  var last_bus_to = Map<Stop, F64>()
  for edit bus in buses {
    if not bus.times.has(stop) { continue }
    trip = trips[bus.trip]
    waited = bus.clock - (last_bus_to.get(trip.route.last_stop) else (bus.clock - 480.0))
    last_bus_to[trip.route.last_stop] = bus.clock
    bus.clock = max(bus.clock + @dwell(stop, bus.clock, waited), earliest_departure(trip, stop))
  }
}

// When a bus that sets off at `leaves` reaches the stop.
fn Street.drive(edit self, leaves: F64, stop: Stop) -> F64 {
  var clock = leaves
  if stop == :south_bank {
    for lift in @lifts {
      if lift.from <= clock < lift.to { clock = lift.to }
    }
  }

  traffic = worst_traffic_to(stop) * @rng.float().powi(2) * rush(leaves) * @crowding
  clock + F64(driving_time_to(stop)) * (0.85 + 0.15 * @rng.float()) + traffic
}

// How long it takes to load everyone who has come in the last `waited` seconds.
fn Street.dwell(edit self, stop: Stop, now: F64, waited: F64) -> F64 {
  boarding = riders_a_minute(stop) * rush(now) * @crowding * waited / 60.0
  door_seconds + boarding_seconds * boarding * (0.7 + 0.6 * @rng.float())
}

// A driver who is more than a minute early waits at the stop.
fn earliest_departure(trip: Trip, stop: Stop) -> F64 {
  due = trip.scheduled.get(stop) else panic("a bus calls only at its own stops")
  F64(due + scheduled_dwell - 60)
}
