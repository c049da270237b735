// The day that's shown close up, and the moment in it that the reader is looking at.
import ./bunches { meeting_time }
import ./figures
import ./rules/gaps { brushed }
import ./selection

pub var index = 0

var chosen_moment: Int? = none
pub var is_playing = false

// The map shows the buses once the reader has picked a moment.
pub live has_moment = @chosen_moment is not none

pub live day = figures.days[@index]
pub live gaps = brushed(figures.remedied_gaps_by_day[@index], selection.hours)

// With this many buses, the charts have no room to number them or to draw them boldly.
pub live is_crowded = @gaps.size > 32

// The followed pair, if this is its day and it met before the hours.
pub live early_pair = if bunches.followed is some(pair)
    and pair.day == @index
    and meeting_time(pair) < selection.hours.start() {
  some(pair)
} else {
  none
}

// The charts run past the chosen hours far enough to show the gaps at their edges whole.
pub live gaps_start: Int =
  min(selection.hours.start(), @gaps.first()?.missed.at else selection.hours.start())

// They go back to an early meeting too, and a little further, to keep it off their very edge.
pub live start: Int =
  min(@gaps_start, @early_pair.map(pair => meeting_time(pair) - 120) else @gaps_start)

pub live end: Int = max(selection.hours.end(), @gaps.last()?.next.at else selection.hours.end())

pub live moment = whole_minute_in_hours(@chosen_moment else unluckiest_moment())

fn whole_minute_in_hours(second: Int) -> Int {
  second.clamp(selection.hours.start(), selection.hours.end() - 1) / 60 * 60
}

// That of someone who has just missed a bus, and has the longest gap ahead of them.
fn unluckiest_moment() -> Int {
  inside = @gaps.filter(gap => gap.missed.at >= selection.hours.start())
  longest = inside.max_by(gap => gap.length()) else return selection.hours.start()
  longest.missed.at + 60
}

pub fn choose(day_index: Int) {
  @index = day_index
  @chosen_moment = none
  @is_playing = false
}

pub fn look_at(second: Int) { @chosen_moment = second }

// The first play runs from the start of the hours, and so does one that follows the end.
pub fn play_or_pause() {
  @is_playing = not @is_playing
  if @is_playing and (not @has_moment or @is_at_end) { look_at(selection.hours.start()) }
}

live is_at_end = @moment + 60 >= selection.hours.end()

task play {
  run while @is_playing

  while not @is_at_end and not selection.service.routes.is_empty() {
    await sleep(125ms)
    look_at(@moment + 60)
  }

  @is_playing = false
}
