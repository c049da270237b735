// The bunched pairs that the reader's choices pick, and the stretch that they're looking into.
import ./figures
import ./rules/bunching { bunched_pairs, origins }
import ./rules/tracing { Stretch }
import ./selection

var chosen_stretch: Stretch? = none

pub live pairs = bunched_pairs(figures.days, selection.service, selection.hours)
pub live by_stretch = origins(@pairs)

// The stretch on which the most pairs began closing up.
pub live worst = @by_stretch.max_by(origin => origin.began)

// The reader's choice holds for as long as some pair began there.
pub live focus = @by_stretch.first_where(origin => origin.stretch == @chosen_stretch and origin.began > 0) else @worst

pub fn choose_stretch(stretch: Stretch) { @chosen_stretch = stretch }
