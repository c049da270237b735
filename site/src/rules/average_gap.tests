import ./bunching { all_sightings, count_buses }
import ./gaps { all_gaps }
import ./invent { invent_month }
import ./journey { Journey, Service }
import ./samples { eight_to_nine, gaps_at }
import ./town { Route }

test "a gap is averaged whole, in the hour that its bus came, even on the hour" {
  gaps = gaps_at([-20, -9, 0, 0, 45, 60, 67])
  expect gaps_to_average(gaps, eight_to_nine).map(gap => gap.length() / 60) == [9, 0, 45]
  expect gaps_to_average(gaps_at([-10, 70]), eight_to_nine).is_empty()
}

test "a month has one gap to average for each bus that the grid counts" {
  (days, service) =
    (invent_month(1).days, Service(Journey { from: :hospital, to: :harbor }, Route.all))
  for (from, to, count) in [(16, 17, 130), (17, 18, 145), (16, 18, 275)] {
    hours = Hours { from, to }
    expect gaps_to_average(all_gaps(days, service, :hospital, :street), hours).size == count
    expect count_buses(all_sightings(days, service, :hospital), hours).came == count
  }
}
