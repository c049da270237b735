// One pair's spacing, stop by stop, over the others that began closing up on the same stretch.
import icons { Icon }
import ../bunches { buses, meeting_time }
import ../one_day
import ../rules/pairs { Pair }
import ../rules/tracing { Spacing, Trace, bunched_within }
import ../words { clock_time, day_name, minutes, stretch_phrase }
import ./plot { MinutesAxis, Plot, Scale, Tick }

// Most pairs are never further apart than this many seconds, so most are drawn to the same scale.
const least_width = 12 * 60

// Any more would be a solid smear, so they're thinned evenly.
const most_faint_lines = 80

pub view PairTracer() {
  live count = bunches.focused_pairs.size

  pair = bunches.followed else return

  <div class="stack tracer">
    <header>
      <h3>"Pair {bunches.position + 1} of {@count}"</h3>
      <button
        class="small icon"
        aria-label="Previous pair"
        disabled={@count == 1}
        on.click={bunches.step_pair(-1)}
      >
        <Icon name={icons.chevron_left}/>
      </button>
      <button
        class="small icon"
        aria-label="Next pair"
        disabled={@count == 1}
        on.click={bunches.step_pair(1)}
      >
        <Icon name={icons.chevron_right}/>
      </button>
      <button class="small" on.click={show_day(pair)}>"See that day"</button>
    </header>
    <p class="pair-story">{story(pair)}</p>
    <SpacingPlot trace={pair.trace}/>
    <p class="caption">
      "Minutes between the two buses. The faint lines are others that began on this stretch."
    </p>
  </div>
}

fn show_day(pair: Pair) {
  one_day.choose(pair.day)
  one_day.look_at(meeting_time(pair))
  Window.scroll_to("day")
}

fn story(pair: Pair) -> Text {
  (one, other) = buses(pair)
  who = if one.route == other.route {
    "two {one.route.number}s"
  } else {
    "a {one.route.number} and a {other.route.number}"
  }

  "On {day_name(pair.day)}, {who} {closing(pair.trace)} at {clock_time(meeting_time(pair))}. {losing(pair.trace)}{ending(pair.trace)}"
}

fn closing(trace: Trace) -> Text {
  met_at = trace.met_on().to.title
  before = trace.spacings.get(trace.began - 1) else return "were already together at {met_at}"
  "were {minutes(F64(before.apart))} minutes apart at {before.stop.title}. They began closing up there, and had met by {met_at}"
}

fn losing(trace: Trace) -> Text {
  loss = trace.largest_loss() else return ""
  "They lost the most, {minutes(F64(loss))} minutes, {stretch_phrase(trace.lost_most_on())}. "
}

fn ending(trace: Trace) -> Text {
  if trace.parted_at() is some(stop) {
    reunion = trace.rejoined_at().map(later => ", and were back together by {later.title}") else ""
    return "They had come apart again by {stop.title}{reunion}."
  }

  if trace.fate() == :unknown { return "That was the last stop that they shared." }
  "They stayed together all the way to {trace.spacings[trace.spacings.size - 1].stop.title}."
}

view SpacingPlot(trace: Trace) {
  live widest = trace.spacings.map(it => it.apart).max() else 0
  live axis = MinutesAxis(max(@widest, least_width)).rightward()
  live down = Scale {
    low: F64(trace.spacings[0].stop.step),
    high: F64(trace.spacings[trace.spacings.size - 1].stop.step),
  }

  live stride = max(bunches.focused_pairs.size.ceil_div(most_faint_lines), 1)
  live stops = trace.spacings.map(it => Tick { at: @down.at(it.stop.step), label: it.stop.title })

  <Plot label="The pair’s spacing at each stop" across={@axis.ticks} down={@stops}>
    view notes() {
      for i, spacing in trace.spacings key i {
        summary = "{minutes(F64(spacing.apart))} min apart at {spacing.stop.title}"
        <span
          class="dot"
          class.is-bunched={spacing.apart <= bunched_within}
          role="img"
          tabindex="0"
          aria-label={summary}
          data-tip={summary}
          style.left="{@axis.scale.at(spacing.apart)}%"
          style.top="{@down.at(spacing.stop.step)}%"
        ></span>
      }
    }
    <rect class="bunched" width={@axis.scale.at(bunched_within)} height="100"/>
    for i, other in bunches.focused_pairs if i % @stride == 0 key i {
      // A pair on another branch is level with rows that aren't its stops.
      shared = other.trace.spacings.filter(it => trace.spacings.any(row => row.stop == it.stop))
      <polyline class="other" points={line(shared, @axis.scale, @down)}/>
    }
    <polyline class="followed" points={line(trace.spacings, @axis.scale, @down)}/>
    <polyline
      class="closing"
      points={line(trace.spacings[max(trace.began - 1, 0)..trace.met + 1], @axis.scale, @down)}
    />
  </Plot>
}

fn line(spacings: [Spacing], across: Scale, down: Scale) -> Text {
  spacings.map(it => "{across.at(it.apart)},{down.at(it.stop.step)}").join(" ")
}
