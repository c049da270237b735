// The record of what the buses were meant to do, and what they did.
import ./hours { Second }
import ./town { Route, Stop }

pub type Times = Map<Stop, Second>

// A canceled trip has no actual times.
pub data Trip { route: Route, scheduled: Times, actual: Times? }

// A trip is known by its position in its day.
pub data Day { trips: List<Trip> }

pub type Source = timetable | street

pub fn Trip.time_at(self, stop: Stop, source: Source) -> Second? {
  claim if source == :timetable { result == @scheduled.get(stop) }
  claim if source == :street { result == @actual?.get(stop) }

  match source {
    :timetable => @scheduled.get(stop)
    :street => (try @actual).get(stop)
  }
}
