// Small days that are written by hand, for the rules' tests.
import ./gaps { Gap, day_gaps }
import ./hours { Hours, Second }
import ./journey { Journey, Service }
import ./pairs { Pair, bunched_pairs }
import ./town { Route }
import ./trips { Day, Times, Trip }

pub const eight_to_nine = Hours { from: 8, to: 9 }

// A time that's so many minutes after 8:00.
pub fn after_eight(minutes: Int) -> Second { 8 * 3600 + minutes * 60 }

pub fn market_to_hospital() -> Service {
  Service(Journey { from: :market, to: :hospital }, Route.all)
}

fn times(at_market: Int, ride: Int) -> Times {
  var calls = Times()
  calls[:market] = after_eight(at_market)
  calls[:hospital] = after_eight(at_market + ride)
  calls
}

// A trip that's due at Market and comes there, both in minutes after 8:00.
pub fn bus(due: Int, came: Int, route: Route = :four, ride: Int = 20) -> Trip {
  Trip { route, scheduled: times(due, 20), actual: times(came, ride) }
}

pub fn canceled(due: Int) -> Trip {
  Trip { route: :four, scheduled: times(due, 20), actual: none }
}

pub fn gaps_of(take trips: List<Trip>) -> List<Gap> {
  day_gaps(Day { trips }, market_to_hospital(), :market, :street)
}

// The gaps between buses that come at these minutes after 8:00.
pub fn gaps_at(minutes: [Int]) -> List<Gap> { gaps_of(minutes.map(minute => bus(minute, minute))) }

// A trip that takes two minutes a stop, and is so many minutes late at each of its twelve.
pub fn whole_trip(route: Route, leaves: Int, late: [Int]) -> Trip {
  var scheduled = Times(), actual = Times()
  for i, stop in route.stops() {
    scheduled[stop] = after_eight(leaves + 2 * i)
    actual[stop] = after_eight(leaves + 2 * i + late[i])
  }

  Trip { route, scheduled, actual }
}

// The first bus slows from Market on, and the second catches it over the bridge and passes it. The
// third is stuck at the bridge, and gets away from the fourth again.
pub fn morning() -> Day {
  Day {
    trips: [
      whole_trip(:four, 0, [0, 0, 0, 0, 0, 3, 7, 8, 9, 9, 9, 9]),
      whole_trip(:nine, 8, [0; 12]),
      whole_trip(:four, 16, [0, 0, 0, 0, 0, 0, 7, 7, 4, 4, 4, 4]),
      whole_trip(:nine, 24, [0; 12]),
    ],
  }
}

pub fn pairs_from(journey: Journey, hours: Hours = eight_to_nine) -> List<Pair> {
  bunched_pairs([morning()], Service(journey, Route.all), hours)
}
