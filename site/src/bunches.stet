// The stretch that the reader is looking into, and the bunched pair from it that they're following.
import ./figures
import ./rules/origins { pairs_begun_on, worst_under }
import ./rules/pairs { Pair }
import ./rules/tracing { Stretch }
import ./rules/trips { Trip }

var chosen_stretch: Stretch? = none

// A pair is remembered by its day and its trips, so that it outlasts a change to the brushes.
var chosen_pair: (Int, (Int, Int))? = none

// The reader's choice lasts for as long as some pair began there. Otherwise it's where most did.
pub live focus = figures.by_stretch.first_where(
  origin => origin.stretch == @chosen_stretch and origin.began > 0
) else worst_under(:began, figures.by_stretch)

pub live focused_pairs = @focus.map(origin => pairs_begun_on(origin.stretch, figures.pairs)) else []

// The pair that's followed stop by stop, and its place among the focused ones.
pub live position = @focused_pairs.find_where(pair => (pair.day, pair.trips) == @chosen_pair) else 0
pub live followed = @focused_pairs.get(@position)

pub fn step_pair(step: Int) {
  if @focused_pairs.is_empty() { return }
  pair = @focused_pairs[(@position + step).floor_mod(@focused_pairs.size)]
  @chosen_pair = (pair.day, pair.trips)
}

pub fn choose_stretch(stretch: Stretch) { @chosen_stretch = stretch }

pub fn buses(pair: Pair) -> (Trip, Trip) {
  trips = figures.days[pair.day].trips
  (trips[pair.trips.0], trips[pair.trips.1])
}

// When the first of the two reached the stop where they met.
pub fn meeting_time(pair: Pair) -> Int {
  (one, other) = buses(pair)
  [one, other].filter_map(trip => trip.time_at(pair.trace.met_on().to, :street)).min()
    else panic("both buses came to the stop where they met")
}
