// The record of what the buses were meant to do, and what they did.
import ./hours { Second, latest_second, whole_day }
import ./town { Route, Stop, is_listed }

pub type Times = Map<Stop, Second>

// A canceled trip has no actual times.
pub data Trip { route: Route, scheduled: Times, actual: Times? }

// A trip is known by its position in its day.
pub data Day { trips: List<Trip> }

pub type Source = timetable | street

pub fn Trip.time_at(self, stop: Stop, source: Source) -> Second? {
  claim if source == :timetable { result == @scheduled.get(stop) }
  claim if source == :street { result == @actual?.get(stop) }

  match source {
    :timetable => @scheduled.get(stop)
    :street => (try @actual).get(stop)
  }
}

// Whether the bus came to all of its route's stops, and to each between these two seconds.
spec fn Trip.ran_between(self, from: Int, to: Int) -> Bool {
  every stop: Stop {
    if is_listed(@route, stop) { @actual?.get(stop) is some(at) and from <= at <= to }
  }
}

// Whether each route ran a whole trip by 6 am, and another from 10 pm on.
pub spec fn Day.has_early_and_late_buses(self) -> Bool {
  every route: Route {
    (any trip in @trips { trip.route == route and trip.ran_between(0, 6 * 3600) })
      and (any trip in @trips {
        trip.route == route and trip.ran_between(22 * 3600, 48 * 3600)
      })
  }
}

// Whether everyone who turns up in the hours that can be brushed is between two buses.
pub fn Day.covers_the_hours(self) -> Bool {
  claim result == @has_early_and_late_buses()

  Route.all.all(route => {
    @has_run(route, 0, whole_day.start()) and @has_run(route, whole_day.end(), latest_second)
  })
}

fn Day.has_run(self, route: Route, from: Int, to: Int) -> Bool {
  claim result == any trip in @trips { trip.route == route and trip.ran_between(from, to) }

  @trips.any(trip => trip.route == route and trip.is_within(from, to))
}

fn Trip.is_within(self, from: Int, to: Int) -> Bool {
  claim result == @ran_between(from, to)

  Stop.all.all(stop => {
    not @route.serves(stop) or (@time_at(stop, :street) is some(at) and from <= at <= to)
  })
}

// Whether the bus ran a whole trip, and had come by 6 am to each stop where a rider could board it.
spec fn Trip.ran_ahead_of_riders(self) -> Bool {
  every stop: Stop {
    if is_listed(@route, stop) {
      @actual?.get(stop) is some(at) and (at <= 6 * 3600 or stop == @route.last_stop)
    }
  }
}

// This asks a little less than `has_early_and_late_buses`, since a remedy can keep a route's early
// bus from its last stop until after 6 am, and nobody waits there.
pub spec fn Day.has_every_rider_in_a_gap(self) -> Bool {
  every route: Route {
    (any trip in @trips { trip.route == route and trip.ran_ahead_of_riders() })
      and (any trip in @trips {
        trip.route == route and trip.ran_between(22 * 3600, 48 * 3600)
      })
  }
}

pub fn Day.leaves_nobody_out(self) -> Bool {
  claim result == @has_every_rider_in_a_gap()

  Route.all.all(route => {
    @trips.any(trip => trip.route == route and trip.is_ahead_of_riders())
      and @has_run(route, whole_day.end(), latest_second)
  })
}

fn Trip.is_ahead_of_riders(self) -> Bool {
  claim result == @ran_ahead_of_riders()

  @route.stops().all(stop => {
    @time_at(stop, :street) is some(at) and (at <= whole_day.start() or stop == @route.last_stop)
  })
}

// A bus is this fraction of the way from one stop to the next.
pub data Whereabouts { from: Stop, to: Stop, fraction: F64 }

// None if the bus isn't on the road at that second.
pub fn Trip.whereabouts(self, second: Int) -> Whereabouts? {
  stops = @route.stops()
  for i in 1..stops.size {
    (left, reaches) = (try @time_at(stops[i - 1], :street), try @time_at(stops[i], :street))
    if left <= second < reaches {
      return Whereabouts {
        from: stops[i - 1],
        to: stops[i],
        fraction: F64(second - left) / F64(reaches - left),
      }
    }
  }

  none
}
