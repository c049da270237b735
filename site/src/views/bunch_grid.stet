// How much bunching there is at each stop in each hour. A drag across it brushes both at once.
import ../figures
import ../rules/bunching { all_sightings, count_buses }
import ../rules/hours { Hours, each_hour, first_hour, hour_count, last_hour }
import ../rules/journey { Journey }
import ../rules/town { Stop }
import ../selection
import ../words { hour_name, hours_name, percent }
import ./drag { Drag, hour_under }

// The color is at its fullest from this share up. It's fixed, so that selections can be compared.
const fullest_share = 0.4

data Cell { row: Int, hour: Int }
data Corners { anchor: Cell, latest: Cell }

// New stops can change the routes, and so the rows. So a drag here only moves the outline until
// it's released, and there's nothing to put back if it's canceled.
var drag = Drag<Corners>()

live stops = selection.service.shared_stops()
live seen_by_stop = @stops.map(stop => all_sightings(figures.days, selection.service, stop))

live shares =
  @seen_by_stop.map(seen => each_hour().map(hour => count_buses(seen, hour).share_bunched()))

live marked_hours =
  @drag.state.map(it => Hours.spanning(it.anchor.hour, it.latest.hour)) else selection.hours

live marked_journey = dragged_journey() else selection.journey

// A drag along a single row has none, and changes only the hours.
fn dragged_journey() -> Journey? {
  corners = try @drag.state
  Journey.between(try @stops.get(corners.anchor.row), try @stops.get(corners.latest.row))
}

// The rows can change under a drag, by the keyboard or another finger.
task drop_stale_drag {
  restart on @stops

  cancel_drag()
}

fn cell_under(event: PointerEvent) -> Cell {
  row = (event.y / event.height * F64(@stops.size)).to_int_clamped(0, @stops.size - 1)
  Cell { row, hour: hour_under(event) }
}

fn press(event: PointerEvent) {
  _ = @drag.start(event, Corners { anchor: cell_under(event), latest: cell_under(event) })
}

fn move(event: PointerEvent) {
  corners = @drag.made_by(event) else return
  @drag.update(Corners { ..corners, latest: cell_under(event) })
}

fn release(event: PointerEvent) {
  if @drag.made_by(event) is none { return }
  selection.set_hours(@marked_hours)
  selection.set_journey(@marked_journey)
  _ = @drag.end()
}

pub fn cancel_drag() { _ = @drag.end() }

fn row_of(stop: Stop) -> Int {
  @stops.find(stop) else panic("the routes serve both of the stops")
}

fn share_at(stop: Stop) -> F64? {
  count_buses(@seen_by_stop[row_of(stop)], selection.hours).share_bunched()
}

pub view BunchGrid() {
  live journey = selection.journey

  <section class="panel bunch-grid">
    <h2>"Where and when buses come in pairs"</h2>
    <p class="finding">
      "From {hours_name(selection.hours)}, "
      <strong class="felt">{percent(share_at(@journey.from))}</strong>
      " of buses reach {@journey.from.title} within two minutes of the one in front. At {@journey.to.title} it’s "
      <strong class="felt">{percent(share_at(@journey.to))}</strong> "."
    </p>
    <div class="chart">
      <div class="stop-names">
        for stop in @stops { <span>{stop.title}</span> }
      </div>
      <Cells/>
      <div class="hour-names">
        for hour in first_hour..last_hour by 2 { <span>{hour_name(hour)}</span> }
      </div>
    </div>
    <p class="caption">
      "Of the buses that reach each stop in each hour, the percentage that are bunched. Drag across the grid to pick stops and hours together."
    </p>
  </section>
}

view Cells() {
  live top = row_of(@marked_journey.from)
  live rows = row_of(@marked_journey.to) - @top + 1

  <div
    class="cells"
    role="img"
    aria-label="Bunching by stop and hour"
    on.pointerdown={press(event)}
    on.pointermove={move(event)}
    on.pointerup={release(event)}
    on.pointercancel={cancel_drag()}
  >
    for i, row in @shares key i {
      <div class="shares">
        for j, share in row key j { <Share share={share else 0.0}/> }
      </div>
    }
    <div
      class="marked"
      style.left="{F64(@marked_hours.from - first_hour) / F64(hour_count) * 100.0}%"
      style.width="{F64(@marked_hours.to - @marked_hours.from) / F64(hour_count) * 100.0}%"
      style.top="{F64(@top) / F64(@stops.size) * 100.0}%"
      style.height="{F64(@rows) / F64(@stops.size) * 100.0}%"
    ></div>
  </div>
}

view Share(share: F64) {
  <span class.is-zero={share < 0.005} style.--heat="{min(share / fullest_share, 1.0) * 100.0}%">
    {(share * 100.0).to_fixed(0)}
  </span>
}
