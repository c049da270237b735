// The wait at each moment of a day. It jumps as a bus leaves and runs down to the next, so each gap
// is a triangle, and its area is all the waiting done in it.
import ../one_day
import ../rules/bunching { is_bunched }
import ../rules/gaps { Gap, cancellations, longest }
import ../rules/waits { crowd }
import ../selection
import ./day_plot { DayPlot }
import ./plot { MinutesAxis, Scale }

pub view WaitTeeth() {
  live axis = MinutesAxis(longest(one_day.gaps))
  live canceled = cancellations(one_day.day, selection.service)
    .filter(due => one_day.gaps_start <= due <= one_day.end)

  <div class="teeth" class.is-crowded={one_day.is_crowded}>
    <DayPlot label="The wait at {selection.journey.from.title} through the day" down={@axis.ticks}>
      view marks() {
        for i, gap in one_day.gaps key i {
          <span
            class="bus route-{gap.next.route.number}"
            style.--ahead="{buses_just_ahead(one_day.gaps, i)}"
            style.left="{day_plot.time.at(gap.next.at)}%"
          >
            "{gap.next.route.number}"
          </span>
        }
        for i, due in @canceled key i {
          <span class="canceled" style.left="{day_plot.time.at(due)}%">"✕"</span>
        }
      }
      for i, gap in one_day.gaps key i { <Tooth gap={gap} wait={@axis.scale}/> }
    </DayPlot>
  </div>
}

// The buses of a bunch are stacked, so that none hides another.
fn buses_just_ahead(gaps: [Gap], index: Int) -> Int {
  index - (gaps[..index + 1].find_last_where(gap => not is_bunched(gap)) else -1)
}

view Tooth(gap: Gap, wait: Scale) {
  live counted = crowd(gap, selection.hours)

  <polygon class="whole" points={outline(gap, gap.missed.at, gap.next.at, day_plot.time, wait)}/>
  <polygon class="counted" points={outline(gap, @counted.from, @counted.to, day_plot.time, wait)}/>
}

// The part of a gap's triangle that lies between two times.
fn outline(gap: Gap, from: Int, to: Int, time: Scale, wait: Scale) -> Text {
  (left, right) = (time.at(from), time.at(to))
  "{left},100 {left},{wait.at(gap.next.at - from)} {right},{wait.at(gap.next.at - to)} {right},100"
}
