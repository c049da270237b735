// The record of what the buses were meant to do, and what they did.
import ./hours { Second }
import ./town { Route, Stop }

pub type Times = Map<Stop, Second>

// A canceled trip has no actual times.
pub data Trip { route: Route, scheduled: Times, actual: Times? }

// A trip is known by its position in its day.
pub data Day { trips: List<Trip> }

pub type Source = timetable | street

pub fn Trip.time_at(self, stop: Stop, source: Source) -> Second? {
  claim if source == :timetable { result == @scheduled.get(stop) }
  claim if source == :street { result == @actual?.get(stop) }

  match source {
    :timetable => @scheduled.get(stop)
    :street => (try @actual).get(stop)
  }
}

// A bus is this fraction of the way from one stop to the next.
pub data Whereabouts { from: Stop, to: Stop, fraction: F64 }

// None if the bus isn't on the road at that second.
pub fn Trip.whereabouts(self, second: Int) -> Whereabouts? {
  stops = @route.stops()
  for i in 1..stops.size {
    (left, reaches) = (try @time_at(stops[i - 1], :street), try @time_at(stops[i], :street))
    if left <= second < reaches {
      return Whereabouts {
        from: stops[i - 1],
        to: stops[i],
        fraction: F64(second - left) / F64(reaches - left),
      }
    }
  }

  none
}
