// The bunched pairs that the reader's choices pick, and the one that they're following.
import ./figures
import ./rules/bunching { Pair, bunched_pairs, costliest_of, origins, pairs_begun_on, worst_of }
import ./rules/tracing { Stretch }
import ./rules/trips { Trip }
import ./selection

var chosen_stretch: Stretch? = none

// A pair is remembered by its day and its trips, so that it outlasts a change to the brushes.
var chosen_pair: (Int, (Int, Int))? = none

pub live pairs = bunched_pairs(figures.days, selection.service, selection.hours)
pub live by_stretch = origins(@pairs)

// The stretch on which the most pairs began closing up.
pub live worst = worst_of(@by_stretch)

// The stretch on which the most pairs lost the most.
pub live costliest = costliest_of(@by_stretch)

// The reader's choice holds for as long as some pair began there.
pub live focus = @by_stretch.first_where(
  origin => origin.stretch == @chosen_stretch and origin.began > 0
) else @worst

pub live focused_pairs = @focus.map(origin => pairs_begun_on(origin.stretch, @pairs)) else []

// The pair that's followed stop by stop, and its place among the focused ones.
pub live position = @focused_pairs.find_where(pair => (pair.day, pair.trips) == @chosen_pair) else 0
pub live followed = @focused_pairs.get(@position)

pub fn step_pair(step: Int) {
  if @focused_pairs.is_empty() { return }
  pair = @focused_pairs[(@position + step).floor_mod(@focused_pairs.size)]
  @chosen_pair = (pair.day, pair.trips)
}

pub fn choose_stretch(stretch: Stretch) { @chosen_stretch = stretch }

pub fn buses(pair: Pair) -> (Trip, Trip) {
  trips = figures.days[pair.day].trips
  (trips[pair.trips.0], trips[pair.trips.1])
}

// When the first of the two reached the stop where they met.
pub fn meeting_time(pair: Pair) -> Int {
  (one, other) = buses(pair)
  [one, other].filter_map(trip => trip.time_at(pair.trace.met_on().to, :street)).min()
    else panic("both buses came to the stop where they met")
}
