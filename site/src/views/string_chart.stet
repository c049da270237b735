// Every bus as a line down the stops. Lines that run side by side are a bunch.
import ../bunches
import ../figures
import ../one_day
import ../rules/pairs { Pair }
import ../rules/town { Stop }
import ../rules/tracing { bunched_within }
import ../rules/trips { Source, Trip }
import ../selection
import ./day_plot { DayPlot }
import ./plot { Scale, Tick }

live stops = selection.service.shared_stops()
live down = Scale { low: F64(@stops.first()?.step else 0), high: F64(@stops.last()?.step else 1) }

fn point(stop: Stop, second: Int) -> Text { "{day_plot.time.at(second)},{@down.at(stop.step)}" }

// A canceled trip is drawn where it would have run.
fn source_for(trip: Trip) -> Source {
  if trip.actual is none { :timetable } else { :street }
}

fn line(trip: Trip, along: [Stop]) -> Text {
  along.filter_map(stop => point(stop, try trip.time_at(stop, source_for(trip)))).join(" ")
}

fn is_in_view(trip: Trip) -> Bool {
  times = @stops.filter_map(stop => trip.time_at(stop, source_for(trip)))
  selection.service.routes.has(trip.route)
    and times.any(time => time >= one_day.start)
    and times.any(time => time <= one_day.end)
}

fn is_followed(index: Int) -> Bool {
  pair = bunches.followed else return false
  pair.day == one_day.index and (pair.trips.0 == index or pair.trips.1 == index)
}

pub view StringChart() {
  live names = @stops.map(stop => Tick { at: @down.at(stop.step), label: stop.title })

  <div class="strings" class.is-crowded={one_day.is_crowded}>
    <DayPlot label="Each bus’s progress down the line" down={@names}>
      <path class="boarding" d="M 0 {@down.at(selection.journey.from.step)} h 100"/>
      for pair in figures.pairs if pair.day == one_day.index key pair.trips { <Glow pair={pair}/> }
      for i, trip in one_day.day.trips if is_in_view(trip) key i {
        <polyline
          class="bus route-{trip.route.number}"
          class.is-canceled={trip.actual is none}
          class.is-followed={is_followed(i)}
          points={line(trip, @stops)}
        />
      }
    </DayPlot>
  </div>
}

// Each run of stops at which the pair was bunched, outlined down one bus's line and up the other's.
view Glow(pair: Pair) {
  (one, other) = (one_day.day.trips[pair.trips.0], one_day.day.trips[pair.trips.1])
  shown = pair.trace.spacings.filter(spacing => @stops.has(spacing.stop))

  for i, run in shown.split_where(spacing => spacing.apart > bunched_within)
      if not run.is_empty()
      key i {
    along = run.map(spacing => spacing.stop)
    <polygon class="glow" points="{line(one, along)} {line(other, along.reversed())}"/>
  }
}
