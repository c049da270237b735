// The average wait in each hour of the day, on which the reader brushes a range of hours.
import widgets/range_slider { Range, Slider }
import ../figures
import ../rules/hours { Hours, each_hour, first_hour, last_hour, whole_day }
import ../rules/waits { average_wait }
import ../selection
import ../words { hour_name, hours_name, minutes }
import ./drag { Drag, hour_under }

// The hours follow the drag from the moment of the press. `before` is put back if it's canceled.
data Sweep { anchor: Int, before: Hours }

var drag = Drag<Sweep>()

fn press(event: PointerEvent) {
  if @drag.start(event, Sweep { anchor: hour_under(event), before: selection.hours }) {
    move(event)
  }
}

fn move(event: PointerEvent) {
  sweep = @drag.made_by(event) else return
  selection.set_hours(Hours.spanning(sweep.anchor, hour_under(event)))
}

fn release(event: PointerEvent) {
  if @drag.made_by(event) is not none { _ = @drag.end() }
}

pub fn cancel_drag() {
  if @drag.end() is some(sweep) { selection.set_hours(sweep.before) }
}

pub view HourBrush() {
  <div class="hour-brush">
    <HourBars/>
    <HourSlider/>
    <p>
      <output>{hours_name(selection.hours)}</output>
      <button
        class="link"
        disabled={selection.hours == whole_day}
        on.click={selection.set_hours(whole_day)}
      >
        "All day"
      </button>
    </p>
  </div>
}

view HourBars() {
  live waits = each_hour().map(hour => average_wait(figures.remedied_gaps_all_day, hour))
  live longest = @waits.filter_map(wait => wait).max() else 1.0

  <div
    class="hour-bars"
    role="img"
    aria-label="Average wait by hour"
    on.pointerdown={press(event)}
    on.pointermove={move(event)}
    on.pointerup={release(event)}
    on.pointercancel={cancel_drag()}
  >
    for i, hour in each_hour() key i {
      <div class="hour" class.is-chosen={selection.hours.has_hour(hour.from)}>
        <span class="wait" class.is-longest={@waits[i] == @longest}>{minutes(@waits[i])}</span>
        <span class="bar" style.height="{(@waits[i] else 0.0) / @longest * 46.0}px"></span>
        <span class="name">
          if hour.from % 3 == 0 { {hour_name(hour.from)} }
        </span>
      </div>
    }
  </div>
}

// The slider's thumbs may meet, but a range has at least an hour in it. So the thumb that moves
// stops an hour short of the other.
view HourSlider() {
  var range = thumbs_for(selection.hours)

  task follow_selection {
    restart on selection.hours

    @range = thumbs_for(selection.hours)
  }

  fn apply() {
    first = min(@range.low, selection.hours.to - 1)
    last = max(@range.high - 1, selection.hours.from)
    selection.set_hours(Hours.spanning(first, last))
    @range = thumbs_for(selection.hours)
  }

  <Slider
    aria-label="Hours"
    low_label="Start hour"
    high_label="End hour"
    min={first_hour}
    max={last_hour}
    value={edit @range}
    on.input={apply()}
  />
}

fn thumbs_for(hours: Hours) -> Range { Range { low: hours.from, high: hours.to } }
