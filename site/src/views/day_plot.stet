// A plot of the day that's shown close up. It's as wide as the chosen hours and the whole gaps at
// their edges, and goes back further if the followed pair met before them.
import ../one_day
import ../selection
import ./plot { Plot, Scale, Tick, hour_ticks }

pub live time = Scale { low: F64(one_day.start), high: F64(one_day.end) }

fn look(event: PointerEvent) {
  one_day.look_at(@time.value_at(event.x / event.width * 100.0).to_int_clamped())
}

pub view DayPlot(label: Str, down: [Tick], children: view(), marks: view() = view() {}) {
  <Plot
    label={label}
    across={hour_ticks(@time)}
    down={down}
    on.pointerdown={look(event)}
    on.pointermove={if not one_day.is_playing { look(event) }}
  >
    view notes() { marks() }
    children()
    <path
      class="edges"
      d="M {@time.at(selection.hours.start())} 0 v 100 M {@time.at(selection.hours.end())} 0 v 100"
    />
    <path class="moment" d="M {@time.at(one_day.moment)} 0 v 100"/>
  </Plot>
}
