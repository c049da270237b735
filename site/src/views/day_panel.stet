// One day close up, with a strip for choosing which.
import icons { Icon }
import ../bunches
import ../figures
import ../one_day
import ../rules/gaps { next_bus }
import ../rules/waits { average_wait }
import ../selection
import ../words { clock_time, day_name, minutes }
import ./string_chart { StringChart }
import ./wait_teeth { WaitTeeth }

pub view DayPanel() {
  <section class="panel day-panel" id="day">
    <header>
      <h2>"{day_name(one_day.index)}, bus by bus"</h2>
      <DayStrip/>
    </header>
    <Player/>
    <RiderStory/>
    if one_day.early_pair is some(pair) {
      <p class="meeting">
        "The bold pair had met by {pair.trace.met_on().to.title} at "
        "{clock_time(bunches.meeting_time(pair))}, before your hours."
      </p>
    }
    <WaitTeeth/>
    <ul class="legend">
      <li><i class="key felt"></i>"The wait, for someone who turns up then"</li>
      <li><i class="key felt faint"></i>"The rest of a gap that crosses the edge of your hours"</li>
      <li><b class="cross">"✕"</b>"Canceled"</li>
    </ul>
    <StringChart/>
    <ul class="legend">
      <li>
        "Each line is a bus"
        if bunches.followed?.day == one_day.index {
          ", and the bold pair is followed further down the page"
        }
      </li>
      <li><i class="key felt faint"></i>"Pairs that were bunched at your stops in your hours"</li>
      <li><i class="key dotted"></i>"Canceled"</li>
    </ul>
  </section>
}

view DayStrip() {
  live waits = figures.remedied_gaps_by_day.map(gaps => average_wait(gaps, selection.hours))
  live longest = @waits.filter_map(wait => wait).max() else 1.0

  <div class="day-strip" role="group" aria-label="Day">
    for i, wait in @waits key i {
      <button
        class="plain"
        aria-pressed={i == one_day.index}
        aria-label={day_name(i)}
        data-tip="{day_name(i)}: riders waited {minutes(wait)} min"
        on.click={one_day.choose(i)}
      >
        <span class="bar" style.height="{(wait else 0.0) / @longest * 24.0}px"></span>
        {day_name(i).first_bytes(1)}
      </button>
    }
  </div>
}

view Player() {
  <div class="player">
    <button class="small" on.click={one_day.play_or_pause()}>
      if one_day.is_playing {
        <Icon name={icons.pause}/>"Pause"
      } else {
        <Icon name={icons.play}/>"Play the day"
      }
    </button>
    <label class="scrubber">
      "Turn up at"
      <input
        type="range"
        min={selection.hours.start()}
        max={selection.hours.end() - 60}
        step="60"
        aria-valuetext={clock_time(one_day.moment)}
        value={one_day.moment}
        on.input={one_day.look_at(value)}
      />
    </label>
  </div>
}

view RiderStory() {
  moment = one_day.moment
  bus = next_bus(one_day.gaps, moment) else panic("everyone in the hours has a bus to wait for")

  <p class="finding story">
    "Reach {selection.journey.from.title} at " <strong>{clock_time(moment)}</strong>
    " and you wait " <strong class="felt">"{minutes(F64(bus.at - moment))} minutes"</strong>
    " for the {bus.route.number}. It gets to {selection.journey.to.title} at {clock_time(bus.at_destination)}."
  </p>
}
