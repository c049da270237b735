// The figures for the reader's choices. Any that both the page and its summary give is worked out
// here, once, so that the two can't differ.
import ./rules/allowance { minutes_to_allow }
import ./rules/average_gap { average_gap, gaps_to_average }
import ./rules/gaps { all_gaps, brushed, day_gaps, longest }
import ./rules/hours { Hours, Second }
import ./rules/invent { invent_month }
import ./rules/origins { Blame, origins, worst_under }
import ./rules/pairs { bunched_pairs }
import ./rules/ratio { ratio }
import ./rules/remedies { can_judge }
import ./rules/tracing { Stretch }
import ./rules/waits { average_wait }
import ./selection

// The rules give no figure if there are no riders or buses. But a route always has both, and the
// panels that ask for such a figure are drawn only while some route makes the trip.
pub fn known<T>(take figure: T?) -> T {
  figure else panic("a route that's chosen has riders and buses in every hour")
}

pub live month = invent_month(selection.month_number)

// The days that the page shows, with whatever remedies are on.
pub live days = if selection.is_what_if {
  @month.run_again(selection.remedies)
} else {
  @month.days
}

// The month's gaps at the trip's first stop. Each name starts with whose buses they are:
// - `remedied`: those on the street, with whatever remedies are on, which may be none
// - `as_ran`: those on the street with no remedy, whatever is switched on
// - `timetable`: those that were promised, which no remedy changes
//
// A name that ends with `in_hours` has just the gaps that reach into the chosen hours, each whole.
pub live remedied_gaps_by_day =
  @days.map(day => day_gaps(day, selection.service, selection.journey.from, :street))

pub live remedied_gaps_all_day = @remedied_gaps_by_day.flatten()
pub live remedied_gaps_in_hours = brushed(@remedied_gaps_all_day, selection.hours)
live as_ran_gaps_all_day = all_gaps(@month.days, selection.service, selection.journey.from, :street)
live timetable_gaps_all_day = all_gaps(@days, selection.service, selection.journey.from, :timetable)
live timetable_gaps_in_hours = brushed(@timetable_gaps_all_day, selection.hours)

// The headline's averages, in seconds.
pub live gap = known(average_gap(gaps_to_average(@remedied_gaps_all_day, selection.hours)))
pub live wait = known(average_wait(@remedied_gaps_in_hours, selection.hours))
pub live wait_as_ran = known(average_wait(@as_ran_gaps_all_day, selection.hours))
pub live wait_by_timetable = known(average_wait(@timetable_gaps_in_hours, selection.hours))

// By the timetable, nobody waits longer than this many seconds.
pub live longest_by_timetable: Second = longest(@timetable_gaps_in_hours)

// Whether the waits and the times here are a fair test of the remedies that are on. They follow
// the reader's trip at once. what_if.stet may be behind it, and so judges its own.
pub live are_times_judged = can_judge(selection.remedies, selection.journey.from)

// Each is in whole minutes, rounded up so that it's always enough.
pub data Allowance { hours: Hours, typical: Int, needed: Int, by_timetable: Int }

pub live allowance = allowance_in(selection.hours)

pub fn allowance_in(hours: Hours) -> Allowance {
  percent = selection.certainty.percent
  Allowance {
    hours,
    typical: known(minutes_to_allow(@remedied_gaps_all_day, hours, 50)),
    needed: known(minutes_to_allow(@remedied_gaps_all_day, hours, percent)),
    by_timetable: known(minutes_to_allow(@timetable_gaps_all_day, hours, percent)),
  }
}

pub live pairs = bunched_pairs(@days, selection.service, selection.hours)
pub live by_stretch = origins(@pairs)

// A stretch that the page names as the worst, and its share of all the pairs.
pub data Worst { stretch: Stretch, share: F64? }

// It's none if no buses bunched.
pub fn worst(blame: Blame) -> Worst? {
  row = try worst_under(blame, @by_stretch)
  Worst { stretch: row.stretch, share: ratio(row.count_under(blame), @pairs.size) }
}
