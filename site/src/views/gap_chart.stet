// The same gaps counted twice: once for each bus, and once for each rider.
import ../figures
import ../rules/lengths { bin_count, bin_minutes, shares_by_length, shares_over }
import ../selection
import ../words { percent }

// The sentence above the chart is about gaps that are half as long again as the timetable's
// longest.
const long_gap_factor = 1.5

pub view GapChart() {
  live gaps = figures.remedied_gaps_in_hours
  live bins = shares_by_length(@gaps, selection.hours)
  live tallest = @bins.map(bin => max(bin.of_gaps else 0.0, bin.of_riders else 0.0)).max() else 1.0
  live first_long = (
    F64(figures.longest_by_timetable) * long_gap_factor / F64(bin_minutes * 60)
  ).to_int_clamped(0, bin_count - 1)
  live long = shares_over(@first_long * bin_minutes * 60, @gaps, selection.hours)

  <section class="panel gap-chart">
    <h2>"Long gaps catch the crowds"</h2>
    <p class="finding">
      "Gaps of over {@first_long * bin_minutes} minutes are "
      <strong>"{percent(@long.of_gaps)} of the {@gaps.size.with_commas()} gaps"</strong>
      ", and they catch "
      <strong class="felt">"{percent(@long.of_riders)} of the riders"</strong>
      "."
      if prints_lower(@long.of_riders, @long.of_gaps) {
        " That’s less than their share because some cross an edge of your hours, and only the riders "
        "within those hours count."
      }
    </p>
    <ul class="legend">
      <li><i class="key planned"></i>"% of gaps"</li>
      <li><i class="key felt"></i>"% of riders"</li>
    </ul>
    <div class="bins" role="list" aria-label="Gaps by length">
      for i, bin in @bins key i {
        <Column
          index={i}
          gaps={bin.of_gaps else 0.0}
          riders={bin.of_riders else 0.0}
          tallest={@tallest}
          is_long={i >= @first_long}
        />
      }
    </div>
    <p class="caption">"Minutes between buses at {selection.journey.from.title}"</p>
  </section>
}

view Column(index: Int, gaps: F64, riders: F64, tallest: F64, is_long: Bool) {
  live summary = "{bin_name(index)}: {percent(gaps)} of gaps, {percent(riders)} of riders"

  <div
    class="bin"
    class.is-long={is_long}
    role="listitem"
    aria-label={@summary}
    data-tip={@summary}
  >
    <span class="bar gaps" style.height="{gaps / tallest * 92.0}%">
      <b>{whole_percent(gaps)}</b>
    </span>
    <span class="bar riders" style.height="{riders / tallest * 92.0}%">
      <b>{whole_percent(riders)}</b>
    </span>
    <span class="edge">
      "{index * bin_minutes}" if index == bin_count - 1 { "+" }
    </span>
  </div>
}

fn prints_lower(share: F64?, other: F64?) -> Bool {
  (some(low), some(high)) = (share, other) else return false
  low < high and percent(low) != percent(high)
}

fn whole_percent(share: F64) -> Text {
  if share < 0.005 { "" } else { (share * 100.0).to_fixed(0) }
}

fn bin_name(index: Int) -> Text {
  low = index * bin_minutes
  if index == bin_count - 1 { "Over {low} min" } else { "{low} to {low + bin_minutes} min" }
}
