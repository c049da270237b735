// The two stops that a rider chooses, and the routes that may be combined between them.
import ./town { Route, Stop, is_listed }

pub data Journey { from: Stop, to: Stop } where from.step < to.step

// The journey between two stops, whichever was picked first. Stops that are level have none.
pub fn Journey.between(one: Stop, other: Stop) -> Journey? {
  if one.step < other.step { return Journey { from: one, to: other } }
  if other.step < one.step { return Journey { from: other, to: one } }
  none
}

// Moves whichever end is nearer to the stop. Halfway between them, it moves the start.
pub fn Journey.with_nearer_end_at(self, stop: Stop) -> Journey {
  claim result.from == stop or result.to == stop

  if stop.step - @from.step <= @to.step - stop.step {
    Journey { from: stop, to: @to }
  } else {
    Journey { from: @from, to: stop }
  }
}

// Moves the start. If that passes the destination, the journey runs to the end of the line instead.
pub fn Journey.starting_at(self, stop: Stop) -> Journey? {
  to = if stop.step < @to.step { @to } else if stop.side < 0 { Stop.airport } else { Stop.harbor }
  Journey.between(stop, to)
}

// The first of the two stops that the route doesn't call at.
pub fn Journey.stop_missed_by(self, route: Route) -> Stop? {
  claim (result is none) == (is_listed(route, @from) and is_listed(route, @to))
  claim if result is some(stop) {
    (stop == @from or stop == @to) and not is_listed(route, stop)
  }

  if not route.serves(@from) { return @from }
  if not route.serves(@to) { return @to }
  none
}

// The buses that a rider would board. Every figure on the page is worked out from one of these, so
// none can count a route that misses either stop.
pub type Service { pub readonly journey: Journey, pub readonly routes: List<Route> }
  claim every route in @routes {
    is_listed(route, @journey.from) and is_listed(route, @journey.to)
  }

pub fn Service.new(journey: Journey, wanted: [Route]) -> Service {
  claim result.journey == journey
  claim every route: Route {
    result.routes.has(route)
      == (wanted.has(route) and is_listed(route, journey.from) and is_listed(route, journey.to))
  }

  routes = Route.all.filter(route => wanted.has(route) and journey.stop_missed_by(route) is none)
  Service { journey, routes }
}

// The stops at which all of the routes call, up and down the line from the journey too.
pub fn Service.shared_stops(self) -> List<Stop> {
  claim every stop: Stop {
    result.has(stop) == (@routes.size > 0 and every route in @routes { is_listed(route, stop) })
  }

  if @routes.is_empty() { return [] }
  Stop.all.filter(stop => @routes.all(route => route.serves(stop)))
}

// Whether a rider could pass the stop on the journey, on any one of the routes.
pub spec fn Service.passes(self, stop: Stop) -> Bool {
  @journey.from.step <= stop.step <= @journey.to.step
    and any route in @routes { is_listed(route, stop) }
}

// The stops that the rider passes, with both ends. There are none if no route makes the journey.
pub fn Service.stops(self) -> List<Stop> {
  claim every stop: Stop { result.has(stop) == @passes(stop) }

  @shared_stops().filter(stop => @journey.from.step <= stop.step <= @journey.to.step)
}
