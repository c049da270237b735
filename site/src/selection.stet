// What the reader has chosen. It's all kept in the address, so that a link shows the same figures.
import router
import ./rules/allowance { Certainty }
import ./rules/hours { Hours }
import ./rules/journey { Journey, Service }
import ./rules/link
import ./rules/remedies { Remedy }
import ./rules/town { Route }

pub var journey = link.read_journey(router.query("from"), router.query("to"))
  else Journey { from: :south_bank, to: :hospital }

pub var hours = link.read_hours(router.query("hours")) else Hours { from: 16, to: 19 }
pub var month_number = link.read_month(router.query("month")) else 1

// A route stays wanted while it misses the journey's stops, and comes back when it serves them.
pub var wanted_routes: List<Route> = link.read_routes(router.query("routes")) else Route.all.list()

// The remedies that are switched on, in their usual order.
pub var remedies = link.read_remedies(router.query("try"))

// The address leaves this one out.
const usual_certainty = Certainty.good

pub var certainty = link.read_certainty(router.query("sure")) else usual_certainty

pub live is_what_if = not @remedies.is_empty()
pub live service = Service(@journey, @wanted_routes)

pub fn set_journey(chosen: Journey?) {
  if chosen is some(found) { @journey = found }
}

pub fn set_hours(chosen: Hours) { @hours = chosen }

pub fn set_certainty(chosen: Certainty) { @certainty = chosen }

pub fn toggle_route(route: Route) {
  if @wanted_routes.has(route) {
    @wanted_routes.retain(other => other != route)
  } else {
    @wanted_routes.push(route)
  }
}

pub fn want_every_route() { @wanted_routes = Route.all.list() }

pub fn switch_remedy(switched: Remedy, is_on: Bool) {
  @remedies =
    Remedy.all.filter(remedy => if remedy == switched { is_on } else { @remedies.has(remedy) })
}

pub fn drop_remedies() { @remedies = [] }

pub fn next_month() { @month_number = @month_number +% 1 }

// The query for the choices as they are now. The browser's address follows it a moment later.
pub fn query() -> Href {
  (range, routes) = (link.write_hours(@hours), link.write_routes(@wanted_routes))
  var found: Href = "?from={@journey.from.name}&to={@journey.to.name}&hours={range}&routes={routes}&month={@month_number}"
  if @is_what_if { found = "{found}&try={link.write_remedies(@remedies)}" }
  if @certainty != usual_certainty { found = "{found}&sure={link.write_certainty(@certainty)}" }
  found
}

task keep_in_address {
  restart on query()

  // Browsers limit how often the address may change, and a drag changes the choices very often.
  await sleep(300ms)
  router.replace(query())
}
