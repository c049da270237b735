// The page's main figures as five lines of plain text, to paste into a letter.
//
// A letter has no notice, and may quote one line alone. So under a what-if, each line says so.
import browser
import ./figures
import ./selection
import ./words {
  holding_caveat, hours_name, minutes, percent, remedies_name, routes_name, stretch_phrase,
}

pub fn text() -> Text {
  [trip_line(), wait_line(), allowance_line(), bunches_line(), whole_address()].join("\n")
}

fn trip_line() -> Text {
  stops = "{selection.journey.from.title} to {selection.journey.to.title}"
  routes = routes_name(selection.service.routes)
  trip = "{stops}, {routes}, weekdays from {hours_name(selection.hours)}, in an invented town."
  if selection.is_what_if { "{trip} What if: {remedies_name(selection.remedies)}." } else { trip }
}

fn wait_line() -> Text {
  (gap, wait) = (minutes(figures.gap), minutes(figures.wait))
  if selection.is_what_if {
    line = "A bus would come every {gap} minutes on average, and riders would wait {wait} minutes, "
      + "against {minutes(figures.wait_as_ran)} as it ran."
    return if figures.are_times_judged { line } else { "{line} {holding_caveat}" }
  }

  "A bus comes every {gap} minutes on average, and riders wait {wait} minutes."
}

fn allowance_line() -> Text {
  allow = if selection.is_what_if { "Riders would allow" } else { "Allow" }
  "{allow} {figures.allowance.needed} minutes to be on time on {selection.certainty.label} trips."
}

fn bunches_line() -> Text {
  (bunched, began) = if selection.is_what_if {
    ("would bunch", "would begin")
  } else {
    ("bunched", "began")
  }

  worst = figures.worst(:began) else return "No buses {bunched} at these stops in these hours."
  count = figures.pairs.size
  pairs = count.with_noun("pair", "pairs")
  share = if count == 1 { "it" } else { percent(worst.share) }
  "{pairs} of buses {bunched}, and {share} {began} closing up {stretch_phrase(worst.stretch)}."
}

// The query in the browser's own address may still be that of earlier choices.
fn whole_address() -> Text {
  "{window.location.origin}{window.location.pathname}{selection.query()}"
}
