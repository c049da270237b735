// Small days that are written by hand, for the rules' tests.
import ./gaps { Gap, day_gaps }
import ./hours { Hours, Second }
import ./journey { Journey, Service }
import ./town { Route }
import ./trips { Day, Times, Trip }

pub const eight_to_nine = Hours { from: 8, to: 9 }

// A time that's so many minutes after 8:00.
pub fn after_eight(minutes: Int) -> Second { 8 * 3600 + minutes * 60 }

pub fn market_to_hospital() -> Service {
  Service(Journey { from: :market, to: :hospital }, Route.all)
}

fn times(at_market: Int, ride: Int) -> Times {
  var calls = Times()
  calls[:market] = after_eight(at_market)
  calls[:hospital] = after_eight(at_market + ride)
  calls
}

// A trip that's due at Market and comes there, both in minutes after 8:00.
pub fn bus(due: Int, came: Int, route: Route = :four, ride: Int = 20) -> Trip {
  Trip { route, scheduled: times(due, 20), actual: times(came, ride) }
}

pub fn canceled(due: Int) -> Trip {
  Trip { route: :four, scheduled: times(due, 20), actual: none }
}

pub fn gaps_of(take trips: List<Trip>) -> List<Gap> {
  day_gaps(Day { trips }, market_to_hospital(), :market, :street)
}

// The gaps between buses that come at these minutes after 8:00.
pub fn gaps_at(minutes: [Int]) -> List<Gap> { gaps_of(minutes.map(minute => bus(minute, minute))) }
