// Writes the reader's choices for a link, and reads them from one, which may have been cut short or
// edited by hand.
import ./allowance { Certainty }
import ./hours { Hours, first_hour, last_hour }
import ./journey { Journey }
import ./remedies { Remedy }
import ./town { Route, Stop }

pub fn read_journey(from: Str?, to: Str?) -> Journey? {
  Journey.between(try Stop.from_name(try from), try Stop.from_name(try to))
}

pub fn write_hours(hours: Hours) -> Text { "{hours.from}-{hours.to}" }

pub fn read_hours(text: Str?) -> Hours? {
  (start, end) = (try text).cut('-')
  (from, to) = (try start.to_int(), try (try end).to_int())
  if first_hour <= from < to <= last_hour { Hours { from, to } } else { none }
}

pub fn write_routes(routes: [Route]) -> Text {
  if routes.is_empty() { return "none" }
  Route.all.filter(route => routes.has(route)).map(route => "{route.number}").join("-")
}

pub fn read_routes(text: Str?) -> List<Route>? {
  if text == "none" { return List<Route>() }
  numbers = (try text).split('-').list()
  routes = Route.all.filter(route => numbers.any(number => number == "{route.number}"))
  if routes.is_empty() { none } else { routes }
}

pub fn write_remedies(remedies: [Remedy]) -> Text { remedies.map(remedy => remedy.name).join("-") }

// They come back in their usual order, without any name that's unknown or repeated.
pub fn read_remedies(text: Str?) -> List<Remedy> {
  claim every i in 1..result.size { Int(result[i - 1]) < Int(result[i]) }

  names = (text else "").split('-').list()
  Remedy.all.filter(remedy => names.has(remedy.name))
}

pub fn write_certainty(certainty: Certainty) -> Text { "{certainty.percent}" }

pub fn read_certainty(text: Str?) -> Certainty? {
  Certainty.all.first_where(certainty => text == write_certainty(certainty))
}

pub fn read_month(text: Str?) -> u32? { u32.of(try (try text).to_int()) }
