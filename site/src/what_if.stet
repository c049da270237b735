// What the month comes to for the reader's trip, as it ran and with remedies.
import ./figures
import ./rules/remedies { Remedy }
import ./rules/savings { Outcome, outcome }
import ./rules/trips { Day }
import ./selection

// These runs depend on the month alone, so no brush has to wait for one.
live runs = Remedy.all.map(remedy => (remedy, figures.month.run_again([remedy])))

fn outcome_of(days: [Day]) -> Outcome {
  outcome(days, selection.service, selection.hours, selection.certainty.percent)
    else panic("a route that's chosen has riders in every hour")
}

pub live as_ran = outcome_of(figures.month.days)
pub live alone = @runs.map(((remedy, days)) => (remedy, outcome_of(days)))

// Savings don't add up, so this is the one run with them all that the rest of the page shows.
pub live together = if selection.remedies.size >= 2 { some(outcome_of(figures.days)) } else { none }
