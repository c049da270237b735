// The map of the routes, on which the reader brushes a run of stops.
import page
import ../bunches
import ../one_day
import ../rules/journey { Journey }
import ../rules/town { Route, Stop }
import ../selection
import ./drag { Drag }
import ./map_layout { Point, height, lane, line_through, nearest_stop, place, width }
import ./moving_buses { MovingBuses }

// The trip follows the drag once that reaches another stop, and `before` is put back if it's
// canceled. One that never makes a trip is a click, which moves the nearer end.
//
// `top` is where the map was when it was pressed or last scrolled, since in a narrow window the
// answer above it changes height during the drag.
data Stroke { top: F64, anchor: Stop, before: Journey, has_moved: Bool = false }

var drag = Drag<Stroke>()

fn stop_under(event: PointerEvent, top: F64) -> Stop {
  scale = width / event.width
  nearest_stop(Point { x: event.x * scale, y: (event.client_y - top) * scale })
}

fn press(event: PointerEvent) {
  top = event.client_y - event.y
  _ = @drag.start(event, Stroke { top, anchor: stop_under(event, top), before: selection.journey })
}

fn move(event: PointerEvent) {
  stroke = @drag.made_by(event) else return
  journey = Journey.between(stroke.anchor, stop_under(event, stroke.top)) else return
  @drag.update(Stroke { ..stroke, has_moved: true })
  selection.set_journey(journey)
}

fn release(event: PointerEvent) {
  // The map may have scrolled since the last move.
  move(event)
  stroke = @drag.made_by(event) else return
  _ = @drag.end()
  if not stroke.has_moved {
    selection.set_journey(stroke.before.with_nearer_end_at(stroke.anchor))
  }
}

pub fn cancel_drag() { selection.set_journey(@drag.end()?.before) }

// The controls scroll by themselves in a wide window, and with the whole page in a narrow one.
pub fn follow_scroll() {
  stroke = @drag.state else return
  top = page.rect(".line-map")?.y else panic("the map is always drawn")
  @drag.update(Stroke { ..stroke, top })
}

task follow_window {
  run while @drag.state is not none

  loop {
    await Window.wait_for(["scroll"])
    follow_scroll()
  }
}

pub view LineMap() {
  <svg
    class="line-map"
    viewBox="0 0 {width} {height}"
    role="img"
    aria-label="Map of the routes"
    on.pointerdown={press(event)}
    on.pointermove={move(event)}
    on.pointerup={release(event)}
    on.pointercancel={cancel_drag()}
  >
    <River/>
    <polyline class="brushed" points={line_through(selection.service.stops())}/>
    <FocusedStretch/>
    for route in Route.all {
      <polyline
        class="line route-{route.number}"
        class.is-counted={selection.service.routes.has(route)}
        points={line_through(route.stops(), shift: lane(route))}
      />
    }
    for stop in Stop.all { <StopMark stop={stop}/> }
    if one_day.has_moment { <MovingBuses/> }
  </svg>
}

view River() {
  live y = (place(:north_bank).y + place(:south_bank).y) / 2.0

  <path class="river" d="M 6 {@y + 5.0} q 36 -14 72 -5 t 72 0 t 72 0 t 72 0"/>
  <text class="river-name" x="238" y={@y + 1.0}>"drawbridge"</text>
}

view FocusedStretch() {
  origin = bunches.focus else return
  (from, to) = (origin.stretch.from else origin.stretch.to, origin.stretch.to)

  <polyline class="focused" points={line_through([from, to])}/>

  // Only the shared road has room beside it for a note.
  if from.side == 0 and to.side == 0 {
    y = (place(from).y + place(to).y) / 2.0
    pairs = origin.began.with_noun("pair", "pairs")

    // Pairs that merge here did their closing up on their own branches.
    (verb, rest) = if origin.stretch.from is none {
      ("came", "here together")
    } else {
      ("began", "closing up here")
    }

    <text class="note" x={place(to).x - 19.0} y={y - 2.0}>"{pairs} {verb}"</text>
    <text class="note" x={place(to).x - 19.0} y={y + 10.0}>{rest}</text>
  }
}

view StopMark(stop: Stop) {
  live at = place(stop)
  live lanes = Route.all.filter(route => route.serves(stop)).map(lane)
  live left = @at.x + (@lanes.min() else 0.0) - 4.5
  live right = @at.x + (@lanes.max() else 0.0) + 4.5

  <g
    class="stop"
    class.is-end={stop == selection.journey.from or stop == selection.journey.to}
    class.is-passed={selection.service.stops().has(stop)}
  >
    <rect x={@left} y={@at.y - 4.5} width={@right - @left} height="9" rx="4.5"/>
    <text
      x={@at.x + (if stop.side < 0 { -19.0 } else { 19.0 })}
      y={@at.y + 4.0}
      text-anchor={if stop.side < 0 { "end" } else { "start" }}
    >
      {stop.title}
    </text>
  </g>
}
