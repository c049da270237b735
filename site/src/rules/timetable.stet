// The published timetable, which is the same every weekday. It's perfectly even: routes 4 and 9
// take turns every eight minutes, and route 22 runs halfway between them.
import ./town { Route, Stop }
import ./trips { Times, Trip }

// Buses run for well over the hours that can be brushed, so every rider has a bus to wait for.
const first_departure = 4 * 3600 + 30 * 60
const last_departure = 23 * 3600

// The seconds allowed for standing at a stop.
pub const scheduled_dwell = 40

// The seconds that it takes to drive to a stop from the one before, on a clear road.
pub table driving_time_to(stop: Stop) -> Int {
  :northgate or :westfield => 0
  :market or :library      => 90
  :south_bank              => 150
  :university or :stadium  => 160
  :harbor or :airport      => 180
  else                     => 120
}

table minutes_after_first(route: Route) -> Int {
  :four       => 0
  :twenty_two => 4
  :nine       => 8
}

// Every trip of the day, none of which has run yet.
pub fn timetable() -> List<Trip> {
  var trips = List<Trip>()
  for route in Route.all {
    var leaves = first_departure + minutes_after_first(route) * 60
    while leaves <= last_departure {
      trips.push(Trip { route, scheduled: scheduled_times(route, leaves), actual: none })
      leaves += route.minutes_apart * 60
    }
  }

  trips
}

fn scheduled_times(route: Route, leaves: Int) -> Times {
  var times = Times(), at = leaves
  for stop in route.stops() {
    at += driving_time_to(stop)
    times[stop] = at
    at += scheduled_dwell
  }

  times
}
