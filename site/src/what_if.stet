// What the month comes to for the reader's trip, as it ran and with remedies.
import ./figures { known }
import ./rules/hours { Hours }
import ./rules/journey { Service }
import ./rules/remedies { Remedy, can_judge }
import ./rules/savings { Outcome, outcome }
import ./rules/trips { Day }
import ./selection

// These runs depend on the month alone, so no brush has to wait for one.
live runs = Remedy.all.map(remedy => (remedy, figures.month.run_again([remedy])))

data Brushes { service: Service, hours: Hours }

live chosen = Brushes { service: selection.service, hours: selection.hours }

// Measuring six or seven months at every step of a drag would make it stutter. So while a pointer
// is down on the controls, the outcomes keep these brushes, and catch up when it rests or lifts.
var frozen: Brushes? = none

live brushes = if @frozen is some(frozen) and not frozen.service.routes.is_empty() {
  frozen
} else {
  @chosen
}

pub live is_behind = @brushes != @chosen

pub fn freeze_brushes() { @frozen = @chosen }
pub fn thaw_brushes() { @frozen = none }

task catch_up {
  run while @frozen is not none
  restart on @chosen

  await sleep(250ms)
  freeze_brushes()
}

// An outcome, and whether its wait, trip and time to allow are a fair test of its remedies.
pub data Measured { outcome: Outcome, are_times_judged: Bool }

// Both go by the same brushes, so a verdict is about the trip whose figures are beside it, even
// while those are behind a drag.
fn measure(days: [Day], remedies: [Remedy]) -> Measured {
  Measured {
    outcome: known(outcome(days, @brushes.service, @brushes.hours, selection.certainty.percent)),
    are_times_judged: can_judge(remedies, @brushes.service.journey.from),
  }
}

pub live as_ran = measure(figures.month.days, [])
pub live alone = @runs.map(((remedy, days)) => (remedy, measure(days, [remedy])))

// Savings don't add up, so this is the one run with them all that the rest of the page shows.
pub live together = if selection.remedies.size >= 2 {
  some(measure(figures.days, selection.remedies))
} else {
  none
}
