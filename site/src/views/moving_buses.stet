// The counted buses on the map, where they were at the moment that the reader is looking at.
import ../one_day
import ../rules/trips { Trip }
import ../selection
import ../words { clock_time }
import ./map_layout { lane, place }

pub view MovingBuses() {
  <g class="moving-buses" class.is-playing={one_day.is_playing}>
    <text class="clock" x="0" y={place(:central).y}>{clock_time(one_day.moment)}</text>
    for i, trip in one_day.day.trips if selection.service.routes.has(trip.route) key i {
      <Bus trip={trip}/>
    }
  </g>
}

view Bus(trip: Trip) {
  found = trip.whereabouts(one_day.moment) else return
  (from, to) = (place(found.from), place(found.to))
  x = from.x + (to.x - from.x) * found.fraction + lane(trip.route) * 1.4
  y = from.y + (to.y - from.y) * found.fraction

  <g class="bus route-{trip.route.number}" style.translate="{x.round_to(1)}px {y.round_to(1)}px">
    <circle r="8"/>
    <text y="3">"{trip.route.number}"</text>
  </g>
}
