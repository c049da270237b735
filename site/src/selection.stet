// What the reader has chosen.
import ./rules/hours { Hours }
import ./rules/journey { Journey, Service }
import ./rules/town { Route }

pub var journey = Journey { from: :south_bank, to: :hospital }
pub var hours = Hours { from: 16, to: 19 }
pub var month_number = 1

// A route stays wanted while it misses the journey's stops, and comes back when it serves them.
pub var wanted_routes: List<Route> = Route.all.list()

pub live service = Service(@journey, @wanted_routes)

pub fn set_journey(chosen: Journey?) {
  if chosen is some(found) { @journey = found }
}

pub fn set_hours(chosen: Hours) { @hours = chosen }

pub fn toggle_route(route: Route) {
  if @wanted_routes.has(route) {
    @wanted_routes.retain(other => other != route)
  } else {
    @wanted_routes.push(route)
  }
}

pub fn want_every_route() { @wanted_routes = Route.all.list() }
