// The column of controls, which stays beside the charts.
import ../rules/journey { Journey }
import ../rules/town { Route, Stop }
import ../selection
import ./hour_brush { HourBrush }
import ./line_map { LineMap }

pub view Controls() {
  <aside aria-label="Choose a trip">
    <section>
      <h2>
        "Stops"
        <small class="for-mouse">"Drag from one to another"</small>
        <small class="for-touch">"Tap one to move the nearer end"</small>
      </h2>
      <LineMap/>
      <StopFields/>
    </section>
    <section>
      <h2>"Routes" <small>"Click to leave one out"</small></h2>
      <div class="routes">
        for route in Route.all { <RouteButton route={route}/> }
      </div>
    </section>
    <section>
      <h2>"Hours" <small>"Drag across the average waits"</small></h2>
      <HourBrush/>
    </section>
  </aside>
}

view StopFields() {
  live journey = selection.journey

  <div class="stop-fields">
    <label>
      "From"
      <select value={@journey.from} on.change={selection.set_journey(@journey.starting_at(value))}>
        for stop in Stop.all if stop.step < Stop.harbor.step {
          <option value={stop.name}>{stop.title}</option>
        }
      </select>
    </label>
    <label>
      "To"
      <select
        value={@journey.to}
        on.change={selection.set_journey(Journey.between(@journey.from, value))}
      >
        for stop in Stop.all if stop.step > @journey.from.step {
          <option value={stop.name}>{stop.title}</option>
        }
      </select>
    </label>
  </div>
}

view RouteButton(route: Route) {
  live missed = selection.journey.stop_missed_by(route)
  live is_counted = selection.service.routes.has(route)

  <button
    class="plain route route-{route.number}"
    aria-pressed={@is_counted}
    disabled={@missed is not none}
    on.click={selection.toggle_route(route)}
  >
    <span class="sr-only">"Route "</span>
    <span class="route-badge">"{route.number}"</span>
    <small>
      if @missed is some(stop) {
        "Misses {stop.title}"
      } else if @is_counted {
        "Every {route.minutes_apart}\u{a0}min"
      } else {
        "Left out"
      }
    </small>
  </button>
}
