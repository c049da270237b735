// What several of the charts draw from. The month's gaps don't depend on the hours.
import ./rules/gaps { all_gaps, brushed, day_gaps, longest }
import ./rules/hours { Second }
import ./rules/invent { invent_month }
import ./rules/waits { average_gap, average_wait, gaps_to_average }
import ./selection

pub live month = invent_month(selection.month_number)

// The days that the page shows, with whatever remedies are on.
pub live days = if selection.is_what_if {
  @month.run_again(selection.remedies)
} else {
  @month.days
}

pub live gaps_by_day =
  @days.map(day => day_gaps(day, selection.service, selection.journey.from, :street))

pub live street_gaps = @gaps_by_day.flatten()
live gaps_as_ran = all_gaps(@month.days, selection.service, selection.journey.from, :street)
pub live timetable_gaps = all_gaps(@days, selection.service, selection.journey.from, :timetable)

pub live chosen_gaps = brushed(@street_gaps, selection.hours)
pub live promised_gaps = brushed(@timetable_gaps, selection.hours)

// The headline's averages, in seconds.
pub live gap = average_gap(gaps_to_average(@street_gaps, selection.hours))
pub live wait = average_wait(@chosen_gaps, selection.hours)
pub live wait_as_ran = average_wait(@gaps_as_ran, selection.hours)

// By the timetable, nobody waits longer than this many seconds.
pub live longest_promised: Second = longest(@promised_gaps)
