// The time to allow for the trip, in the chosen hours and in each hour of the day.
import ../figures { Allowance, allowance_in }
import ../rules/allowance { Certainty, share_late }
import ../rules/hours { each_hour, whole_day }
import ../selection
import ../words { hours_name, percent }
import ./plot { MinutesAxis, Plot, Scale, hour_ticks }

pub view AllowanceChart() {
  <section class="panel allowance">
    <header>
      <h2>"Time to allow"</h2>
      <div class="segmented" role="group" aria-label="Trips on time">
        for choice in Certainty.all {
          <button
            class="small"
            aria-pressed={choice == selection.certainty}
            on.click={selection.set_certainty(choice)}
          >
            {choice.label}
          </button>
        }
      </div>
    </header>
    <Advice/>
    <ul class="legend">
      <li><i class="key felt"></i>"Enough for {selection.certainty.label}"</li>
      <li><i class="key typical"></i>"Enough for half"</li>
      <li><i class="key timetable"></i>"{selection.certainty.label} by the timetable"</li>
    </ul>
    <ByHour/>
    <p class="caption">"The wait and the ride together, by the hour that you reach the stop"</p>
  </section>
}

view Advice() {
  allowance = figures.allowance
  late = share_late(figures.remedied_gaps_in_hours, selection.hours, allowance.by_timetable * 60)

  <p class="finding">
    "Allow " <strong class="felt">"{allowance.needed} minutes"</strong>
    " to reach {selection.journey.to.title} on time on {selection.certainty.label} trips. "
    "The timetable suggests {allowance.by_timetable}, which would make you late on "
    <strong>{percent(late)}</strong> " of them."
  </p>
}

const time = Scale { low: F64(whole_day.start()), high: F64(whole_day.end()) }

view ByHour() {
  live allowances = each_hour().map(hour => allowance_in(hour))
  live axis =
    MinutesAxis(60 * (@allowances.map(it => max(it.needed, it.by_timetable)).max() else 0))

  <Plot label="Minutes to allow, by hour" across={hour_ticks(time)} down={@axis.ticks}>
    for allowance in @allowances key allowance.hours.from {
      <HourColumn allowance={allowance} up={@axis.scale}/>
    }
  </Plot>
}

view HourColumn(allowance: Allowance, up: Scale) {
  (left, right) = (time.at(allowance.hours.start()), time.at(allowance.hours.end()))
  (needed, typical) = (up.at(allowance.needed * 60), up.at(allowance.typical * 60))
  summary = "{hours_name(allowance.hours)}: allow {allowance.needed} min, and half take {allowance.typical} or less"

  <g
    class="hour"
    class.is-chosen={selection.hours.has_hour(allowance.hours.from)}
    role="img"
    tabindex="0"
    aria-label={summary}
    data-tip={summary}
  >
    <rect
      class="needed"
      x={left + 0.6}
      width={right - left - 1.2}
      y={needed}
      height={100.0 - needed}
    />
    <rect
      class="typical"
      x={left + 0.6}
      width={right - left - 1.2}
      y={typical}
      height={100.0 - typical}
    />
    <path class="timetable" d="M {left} {up.at(allowance.by_timetable * 60)} H {right}"/>
  </g>
}
