// A frame with axes, for a chart that's drawn from 0 to 100 each way. The drawing stretches to fit,
// and the labels are HTML, so that they stay readable at any width.
import ../words { hour_name }

// `low` is drawn at 0, and `high` at 100. An axis that runs upward has the larger value as `low`.
pub data Scale { low: F64, high: F64 }

pub fn Scale.at(self, value: Int) -> F64 {
  ((F64(value) - @low) / (@high - @low) * 100.0).round_to(2)
}

pub fn Scale.value_at(self, percent: F64) -> F64 { @low + (@high - @low) * percent / 100.0 }

pub data Tick { at: F64, label: Text }

// An axis of seconds that runs upward from zero, and is marked in round numbers of minutes.
pub data MinutesAxis { scale: Scale, ticks: List<Tick> }

pub fn MinutesAxis.new(most_seconds: Int) -> MinutesAxis {
  step = [1, 2, 5, 10, 20].first_where(minutes => minutes * 60 * 6 >= most_seconds) else 60
  count = max(most_seconds.ceil_div(step * 60), 1)
  scale = Scale { low: F64(count * step * 60), high: 0.0 }
  ticks = List.filled_by(count + 1, i => {
    Tick {
      at: scale.at(i * step * 60),
      label: if i == count { "{i * step} min" } else { "{i * step}" },
    }
  })

  MinutesAxis { scale, ticks }
}

// The same axis, laid along the bottom.
pub fn MinutesAxis.rightward(self) -> MinutesAxis {
  MinutesAxis {
    scale: Scale { low: @scale.high, high: @scale.low },
    ticks: @ticks.map(tick => Tick { ..tick, at: 100.0 - tick.at }),
  }
}

// Marks for the hours on a scale of seconds, thinned out if there are many.
pub fn hour_ticks(scale: Scale) -> List<Tick> {
  step = ((scale.high - scale.low) / 3600.0 / 6.0).ceil().to_int_clamped(1, 24)
  List
    .filled_by(24 / step + 1, i => Tick {
      at: scale.at(i * step * 3600),
      label: hour_name(i * step),
    })
    .filter(tick => 0.0 <= tick.at <= 100.0)
}

// `notes` is for HTML that's placed over the drawing, by percentages.
pub view Plot(
  label: Str,
  across: [Tick],
  down: [Tick],
  children: view(),
  notes: view() = view() {},
  ...div,
) {
  <div class="plot">
    <div class="area" ...>
      <svg viewBox="0 0 100 100" preserveAspectRatio="none" role="img" aria-label={label}>
        children()
      </svg>
      for i, tick in down key i {
        <span class="rule" style.top="{tick.at}%"></span>
        <span class="y-label" style.top="{tick.at}%">{tick.label}</span>
      }
      for i, tick in across key i {
        <span class="x-label" style.left="{tick.at}%">{tick.label}</span>
      }
      notes()
    </div>
  </div>
}

expect MinutesAxis(1260).ticks.map(tick => tick.label) == ["0", "5", "10", "15", "20", "25 min"]
expect MinutesAxis(1260).scale.at(300) == 80.0 and MinutesAxis(0).scale.at(0) == 100.0

expect hour_ticks(Scale { low: 27_000.0, high: 34_200.0 })
  == [Tick { at: 25.0, label: "8 am" }, Tick { at: 75.0, label: "9 am" }]
