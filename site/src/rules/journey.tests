fn routes_between(from: Stop, to: Stop, wanted: [Route] = Route.all) -> List<Int> {
  Service(Journey { from, to }, wanted).routes.map(route => route.number)
}

test "each route runs from its first stop to its last, one step at a time" {
  route = each(Route.four, Route.nine, Route.twenty_two)
  stops = route.stops()
  expect stops.first() == route.first_stop and stops.last() == route.last_stop
  expect stops.map(stop => stop.step) == List.filled_by(12, i => i)
}

test "routes are combined only if they serve both stops" {
  expect routes_between(:market, :central) == [4, 9, 22]
  expect routes_between(:market, :hospital) == [4, 9]
  expect routes_between(:mill_road, :market) == [4, 22]
  expect routes_between(:mill_road, :hospital) == [4]
  expect routes_between(:cannery, :airport) == []
  expect routes_between(:market, :hospital, wanted: [:twenty_two, :nine]) == [9]
}

test "a journey runs down the line, whichever stop is picked first" {
  expect Journey.between(:harbor, :market) == Journey { from: :market, to: :harbor }
  expect Journey.between(:market, :market) is none
  expect Journey.between(:airport, :harbor) is none
}

test "picking one stop moves the nearer end" {
  journey = Journey { from: :market, to: :hospital }
  expect journey.with_nearer_end_at(:cannery) == Journey { from: :cannery, to: :hospital }
  expect journey.with_nearer_end_at(:library) == Journey { from: :library, to: :hospital }
  expect journey.with_nearer_end_at(:central) == Journey { from: :market, to: :central }
  expect journey.with_nearer_end_at(:fairground) == Journey { from: :market, to: :fairground }
}

test "a service passes the stops between its ends" {
  service = Service(Journey { from: :library, to: :hospital }, Route.all)
  expect service.stops() == [:library, :central, :university, :hospital]
}

test "a start that passes the destination runs on to the end of its own branch" {
  journey = Journey { from: :market, to: :library }
  expect journey.starting_at(:cannery) == Journey { from: :cannery, to: :library }
  expect journey.starting_at(:library) == Journey { from: :library, to: :harbor }
  expect journey.starting_at(:stadium) == Journey { from: :stadium, to: :airport }
}
