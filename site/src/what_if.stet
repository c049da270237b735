// What the month comes to for the reader's trip, as it ran and with remedies.
import ./figures
import ./rules/hours { Hours }
import ./rules/journey { Service }
import ./rules/remedies { Remedy }
import ./rules/savings { Outcome, outcome }
import ./rules/trips { Day }
import ./selection

// These runs depend on the month alone, so no brush has to wait for one.
live runs = Remedy.all.map(remedy => (remedy, figures.month.run_again([remedy])))

data Brushes { service: Service, hours: Hours }

live chosen = Brushes { service: selection.service, hours: selection.hours }

// Measuring six or seven months at every step of a drag would make it stutter. So while a pointer
// is down on the controls, the outcomes keep these brushes, and catch up when it rests or lifts.
var held: Brushes? = none

live brushes = if @held is some(held) and not held.service.routes.is_empty() {
  held
} else {
  @chosen
}

pub live is_behind = @brushes != @chosen

// The stop that the outcomes are measured from.
pub live from = @brushes.service.journey.from

pub fn hold_brushes() { @held = @chosen }
pub fn follow_brushes() { @held = none }

task catch_up {
  run while @held is not none
  restart on @chosen

  await sleep(250ms)
  hold_brushes()
}

fn outcome_of(days: [Day]) -> Outcome {
  outcome(days, @brushes.service, @brushes.hours, selection.certainty.percent)
    else panic("a route that's chosen has riders in every hour")
}

pub live as_ran = outcome_of(figures.month.days)
pub live alone = @runs.map(((remedy, days)) => (remedy, outcome_of(days)))

// Savings don't add up, so this is the one run with them all that the rest of the page shows.
pub live together = if selection.remedies.size >= 2 { some(outcome_of(figures.days)) } else { none }
