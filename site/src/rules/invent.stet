// Invents what happened on the street, and runs the same days again with remedies.
//
// Nothing here tells buses to bunch. A bus that's delayed finds more people at the next stop, and
// so loses more time, while the one behind it finds fewer.
import random { Rng }
import ./remedies { Remedy, held_until, holding_stop, overlaps_a_rush }
import ./timetable { driving_time_to, scheduled_dwell, timetable }
import ./town { Stop }
import ./trips { Day, Times, Trip }

pub const days_in_month = 20

const cancel_chance = 0.04
const door_seconds = 14.0
const boarding_seconds = 3.6

// Two decide when a bus gets to a stop, even its terminal, and one how long it takes to load.
const draws_a_stop = 3

// How many people a minute come to a stop at a quiet hour, for each of the line's two ends.
table riders_a_minute(stop: Stop) -> F64 {
  :market                             => 3.4
  :central or :north_bank             => 1.5
  :university or :library or :stadium => 1.1
  else                                => 0.5
}

// The most seconds that traffic on the way to a stop adds at a quiet hour.
table worst_traffic_to(stop: Stop, has_lane: Bool) -> F64 {
  :north_bank | false => 200.0
  :central    | _     => 70.0
  _           | _     => 22.0
}

// How much busier than a quiet hour the town is, with a rush in the morning and in the evening.
fn rush(second: F64) -> F64 {
  hour = second / 3600.0
  0.7 + 0.9 * bump(hour, 8.2, 1.8) + 0.3 * bump(hour, 13.0, 3.0) + 1.2 * bump(hour, 17.3, 2.6)
}

// A smooth hill that's 1 at its center, and 0 from `reach` away.
fn bump(x: F64, center: F64, reach: F64) -> F64 {
  distance = min((x - center).abs() / reach, 1.0)
  (1.0 - distance * distance).powi(2)
}

// The bridge between the two banks is raised for a boat.
data Lift { from: F64, to: F64 }

// Boats pass at any hour, and most of all as they come home in the afternoon.
fn bridge_lifts(edit rng: Rng) -> List<Lift> {
  List
    .filled_by(11, i => {
      hour = if i < 5 { 6.0 + 16.0 * rng.float() } else { 14.5 + 4.0 * rng.float() }
      Lift { from: hour * 3600.0, to: hour * 3600.0 + 360.0 + 330.0 * rng.float() }
    })
    .sorted_by(lift => lift.from.to_int_clamped())
}

// All that chance decided on one day. Each trip's random draws are kept by themselves, in the order
// that it needed them, so they stay its own even if the buses later come in another order. A
// canceled trip has none.
data Luck { lifts: List<Lift>, crowding: F64, draws: List<List<F64>?> }

// A bus on its way, and the second at which it left its latest stop or will leave its terminal.
data Running {
  trip: Int,
  draws: List<F64>,
  draws_used: Int = 0,
  clock: F64 = 0.0,
  times: Times = Times(),
}

// There's an `rng` only while a day is first invented. One that's run again can draw nothing new.
type Street { rng: Rng?, lifts: List<Lift>, crowding: F64, remedies: List<Remedy> = [] }

// The days as they ran, and the luck that each one had.
pub type Month { pub readonly days: List<Day>, luck: List<Luck> }
  claim @luck.size == @days.size

// The same number always gives the same month.
pub fn invent_month(number: Int) -> Month {
  claim result.days.size == 20
    and every day in result.days { day.has_early_and_late_buses(:strict) }

  var month = Month { days: [], luck: [] }
  for index in 0..days_in_month {
    (day, luck) = invent_day(random.stream(number, index))
    month.days.push(day)
    month.luck.push(luck)
  }

  month
}

// Very rarely, all of a route's first or last few trips are canceled. Some riders would then have
// no bus to wait for and would go uncounted, so such a day is drawn again.
fn invent_day(start: Rng) -> (Day, Luck) {
  claim result.0.has_early_and_late_buses(:strict)

  var rng = start
  loop {
    (day, luck) = draw_day(edit rng)
    if day.meets(:strict) { return (day, luck) }
  }
}

fn draw_day(edit rng: Rng) -> (Day, Luck) {
  lifts = bridge_lifts(edit rng)
  crowding = 0.85 + 0.35 * rng.float()
  var street = Street { rng, lifts, crowding }
  trips = timetable()
  var buses = List<Running>()
  for index, trip in trips {
    if street.draws_a_cancellation() { continue }
    buses.push(street.dispatch(index, trip, []))
  }

  day = street.run(edit buses, trips)
  var draws: List<List<F64>?> = List.filled(day.trips.size, none)
  for bus in take buses { draws[bus.trip] = bus.draws }
  rng = street.rng else panic("a day that's being invented has an rng")
  (day, Luck { lifts, crowding, draws })
}

fn Street.draws_a_cancellation(edit self) -> Bool {
  edit @rng is some(rng) and rng.chance(cancel_chance)
}

// The same days, with the same luck.
pub fn Month.run_again(self, remedies: [Remedy]) -> List<Day> {
  claim result.size == @days.size and every day in result { day.has_early_and_late_buses(:lenient) }

  @luck.map(luck => luck.run_again(remedies))
}

// If a route's first few trips were canceled, holding could keep its next from a stop until after
// 6 am. The riders who were there by then would go uncounted, so that day runs without it.
fn Luck.run_again(self, remedies: [Remedy]) -> Day {
  claim result.has_early_and_late_buses(:lenient)

  day = @run_with(remedies)
  if day.meets(:lenient) { return day }
  unheld = @run_with(remedies.filter(remedy => remedy != :hold))
  if not unheld.meets(:lenient) { panic("only holding delays a bus for that long") }
  unheld
}

fn Luck.run_with(self, remedies: [Remedy]) -> Day {
  lifts = @lifts.filter(lift => not (remedies.has(:bridge) and overlaps_a_rush(lift.from, lift.to)))
  var street = Street { rng: none, lifts, crowding: @crowding, remedies }
  trips = timetable()
  var buses = List<Running>()
  for index, trip in trips {
    if @draws[index] is some(draws) {
      buses.push(street.dispatch(index, trip, draws))
    } else if remedies.has(:trips) {
      buses.push(street.dispatch(index, trip, List.filled(draws_a_stop * trip.scheduled.size, 0.5)))
    }
  }

  street.run(edit buses, trips)
}

// The bus's next piece of luck, from 0 to 1.
fn Street.draw(edit self, edit bus: Running) -> F64 {
  if edit @rng is some(rng) { bus.draws.push(rng.float()) }
  bus.draws_used += 1
  bus.draws[bus.draws_used - 1]
}

// Most buses leave nearly on time, and a few are minutes late.
fn Street.dispatch(edit self, index: Int, trip: Trip, take draws: List<F64>) -> Running {
  var bus = Running { trip: index, draws }
  due = trip.scheduled.get(trip.route.first_stop) else panic("a trip has a first stop")
  late = 45.0 * @draw(edit bus) + 170.0 * @draw(edit bus).powi(8) * rush(F64(due))
  bus.clock = F64(due) + late
  bus
}

fn Street.run(edit self, edit buses: List<Running>, take trips: List<Trip>) -> Day {
  // A stop is listed after all that lead to it, so every bus that calls there is already on its
  // way.
  for stop in Stop.all { @call_at(stop, edit buses, trips) }

  for edit bus in buses { trips[bus.trip].actual = replace(edit bus.times, Times()) }
  Day { trips }
}

// Drives each bus that serves the stop up to it, and then loads them in the order that they came.
fn Street.call_at(edit self, stop: Stop, edit buses: List<Running>, trips: [Trip]) {
  for edit bus in buses {
    if not trips[bus.trip].route.serves(stop) { continue }
    if stop.step > 0 { bus.clock = @drive(edit bus, stop) }
    bus.times[stop] = bus.clock.to_int() else panic("a bus's clock is finite")
  }

  buses.sort_by(bus => bus.times.get(stop) else 0)
  var last_bus_to = Map<Stop, F64>(), last_departure_to = Map<Stop, F64>()
  for edit bus in buses {
    if not bus.times.has(stop) { continue }
    trip = trips[bus.trip]
    came = bus.clock
    waited = came - (last_bus_to.get(trip.route.last_stop) else (came - 480.0))
    last_bus_to[trip.route.last_stop] = came
    bus.clock = max(came + @dwell(edit bus, stop, waited), earliest_departure(trip, stop))
    if stop == holding_stop and @remedies.has(:hold) {
      if last_departure_to.get(trip.route.last_stop) is some(front_leaves) {
        bus.clock = held_until(bus.clock, front_leaves)
      }

      last_departure_to[trip.route.last_stop] = bus.clock
    }
  }
}

// When the bus reaches the stop.
fn Street.drive(edit self, edit bus: Running, stop: Stop) -> F64 {
  leaves = bus.clock
  var clock = leaves
  if stop == :south_bank {
    for lift in @lifts {
      if lift.from <= clock < lift.to { clock = lift.to }
    }
  }

  worst = worst_traffic_to(stop, @remedies.has(:lane))
  traffic = worst * @draw(edit bus).powi(2) * rush(leaves) * @crowding
  clock + F64(driving_time_to(stop)) * (0.85 + 0.15 * @draw(edit bus)) + traffic
}

// How long the bus takes to load everyone who has come in the last `waited` seconds.
fn Street.dwell(edit self, edit bus: Running, stop: Stop, waited: F64) -> F64 {
  boarding = riders_a_minute(stop) * rush(bus.clock) * @crowding * waited / 60.0
  each_rider = if @remedies.has(:doors) { boarding_seconds / 2.0 } else { boarding_seconds }
  door_seconds + each_rider * boarding * (0.7 + 0.6 * @draw(edit bus))
}

// A driver who is more than a minute early waits at the stop.
fn earliest_departure(trip: Trip, stop: Stop) -> F64 {
  due = trip.scheduled.get(stop) else panic("a bus calls only at its own stops")
  F64(due + scheduled_dwell - 60)
}
