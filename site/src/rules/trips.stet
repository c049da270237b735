// The record of what the buses were meant to do, and what they did.
import ./hours { Second, whole_day }
import ./town { Route, Stop, is_listed }

pub type Times = Map<Stop, Second>

// A canceled trip has no actual times.
pub data Trip { route: Route, scheduled: Times, actual: Times? }

// A trip is known by its position in its day.
pub data Day { trips: List<Trip> }

pub type Source = timetable | street

pub fn Trip.time_at(self, stop: Stop, source: Source) -> Second? {
  claim if source == :timetable { result == @scheduled.get(stop) }
  claim if source == :street { result == @actual?.get(stop) }

  match source {
    :timetable => @scheduled.get(stop)
    :street => (try @actual).get(stop)
  }
}

// Everyone who turns up from 6 am to 10 pm is between two buses if each route runs an early trip
// ahead of them and a late one behind. The two standards differ only at the early trip's last stop.
// - `lenient` lets it get there after 6 am, since nobody boards there. That's all that riders need,
//   and it's all that is asked of a day that's run again, whose early bus a remedy may delay.
// - `strict` doesn't. A day is invented again until it meets this one, so asking less would change
//   which days a month has, and so the figures that links to it show.
pub type Standard = strict | lenient

// Whether the bus came to all of its route's stops, and to each by 6 am unless it's let off.
spec fn Trip.ran_before_the_hours(self, standard: Standard) -> Bool {
  every stop: Stop {
    if is_listed(@route, stop) {
      @actual?.get(stop) is some(at)
        and (at <= 6 * 3600 or (standard == :lenient and stop == @route.last_stop))
    }
  }
}

// Whether it came to all of them from 10 pm on.
spec fn Trip.ran_after_the_hours(self) -> Bool {
  every stop: Stop {
    if is_listed(@route, stop) { @actual?.get(stop) is some(at) and at >= 22 * 3600 }
  }
}

pub spec fn Day.has_early_and_late_buses(self, standard: Standard) -> Bool {
  every route: Route {
    (any trip in @trips { trip.route == route and trip.ran_before_the_hours(standard) })
      and (any trip in @trips { trip.route == route and trip.ran_after_the_hours() })
  }
}

pub proof fn strict_meets_lenient(day: Day) {
  claim if day.has_early_and_late_buses(:strict) { day.has_early_and_late_buses(:lenient) }
}

// The check that's run on each day, as it's invented or run again.
pub fn Day.meets(self, standard: Standard) -> Bool {
  claim result == @has_early_and_late_buses(standard)

  Route.all.all(route => {
    @trips.any(trip => trip.route == route and trip.is_before_the_hours(standard))
      and @trips.any(trip => trip.route == route and trip.is_after_the_hours())
  })
}

fn Trip.is_before_the_hours(self, standard: Standard) -> Bool {
  claim result == @ran_before_the_hours(standard)

  @came_to_every_stop((stop, at) => {
    at <= whole_day.start() or (standard == :lenient and stop == @route.last_stop)
  })
}

fn Trip.is_after_the_hours(self) -> Bool {
  claim result == @ran_after_the_hours()

  @came_to_every_stop((_, at) => at >= whole_day.end())
}

fn Trip.came_to_every_stop(self, is_in_time: fn(Stop, Second) -> Bool) -> Bool {
  Stop.all.all(stop => {
    not @route.serves(stop) or (@time_at(stop, :street) is some(at) and is_in_time(stop, at))
  })
}

// A bus is this fraction of the way from one stop to the next.
pub data Whereabouts { from: Stop, to: Stop, fraction: F64 }

// None if the bus isn't on the road at that second.
pub fn Trip.whereabouts(self, second: Int) -> Whereabouts? {
  stops = @route.stops()
  for i in 1..stops.size {
    (left, reaches) = (try @time_at(stops[i - 1], :street), try @time_at(stops[i], :street))
    if left <= second < reaches {
      return Whereabouts {
        from: stops[i - 1],
        to: stops[i],
        fraction: F64(second - left) / F64(reaches - left),
      }
    }
  }

  none
}
