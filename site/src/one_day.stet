// The day that's shown close up, and the moment in it that the reader is looking at.
import ./figures
import ./rules/gaps { brushed }
import ./selection

pub var index = 0

var chosen_moment: Int? = none

pub live day = figures.days[@index]
pub live gaps = brushed(figures.gaps_by_day[@index], selection.hours)

// The charts run past the chosen hours far enough to show the gaps at their edges whole.
pub live start: Int =
  min(selection.hours.start(), @gaps.first()?.missed.at else selection.hours.start())

pub live end: Int = max(selection.hours.end(), @gaps.last()?.next.at else selection.hours.end())

// Until the reader picks a moment, it's that of someone who has just missed a bus, and has the
// longest gap ahead of them. It's always a whole minute, within the chosen hours.
pub live moment = (@chosen_moment else (@longest_gap_start + 60)).clamp(
  selection.hours.start(),
  selection.hours.end() - 1,
) / 60 * 60

live longest_gap_start = @gaps
    .filter(gap => gap.missed.at >= selection.hours.start())
    .max_by(gap => gap.length())?.missed.at
  else selection.hours.start()

pub fn choose(day_index: Int) {
  @index = day_index
  @chosen_moment = none
}

pub fn look_at(second: Int) { @chosen_moment = second }
