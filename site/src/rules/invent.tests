import ./bunching { bunched_pairs, origins }
import ./gaps { all_gaps, brushed, day_gaps }
import ./hours { whole_day }
import ./journey { Journey, Service }
import ./town { Route }
import ./waits { all_riders, average_gap, average_wait }

fn to_hospital() -> Service {
  Service(Journey { from: :south_bank, to: :hospital }, Route.all)
}

test "the same number gives the same month, and another gives another" {
  expect invent_month(1).days == invent_month(1).days
    and invent_month(1).days != invent_month(2).days
}

test "a bus that runs calls at all of its stops in order, and some don't run" (seed: u32) {
  (day, _) = invent_day(random.new(seed))
  for trip in day.trips {
    times = trip.actual else continue
    expect times.keys() == trip.route.stops() and times.values().is_sorted()
  }

  expect day.trips.count(trip => trip.actual is none) < day.trips.size / 5
}

test "every rider from 6 to 10 has a bus to wait for, on any one route" (seed: u32, route: Route) {
  (day, _) = invent_day(random.new(seed))
  service = Service(Journey { from: route.first_stop, to: route.last_stop }, [route])
  for stop in route.stops() {
    expect all_riders(day_gaps(day, service, stop, :street), whole_day) == 16 * 3600
  }
}

test "no rider is left without a bus in the months that once canceled a route's last few" {
  (month, index, route) = each((268, 1, Route.nine), (5425, 1, Route.four))
  service = Service(Journey { from: route.first_stop, to: route.last_stop }, [route])
  gaps = day_gaps(invent_month(month).days[index], service, route.first_stop, :street)
  expect all_riders(gaps, whole_day) == 16 * 3600
}

test "the timetable has a bus every eight minutes, and riders wait well over four" {
  month = invent_month(each(1, 2, 3)).days
  promised = brushed(all_gaps(month, to_hospital(), :south_bank, :timetable), whole_day)
  expect promised.all(gap => gap.length() == 480)

  actual = brushed(all_gaps(month, to_hospital(), :south_bank, :street), whole_day)
  expect 480.0 < (average_gap(actual) else 0.0) < 520.0
  expect (average_wait(actual, whole_day) else 0.0) > 290.0
}

test "tracing finds the trouble that was planted, on the way to the bridge" {
  pairs = bunched_pairs(invent_month(each(1, 2, 3)).days, to_hospital(), whole_day)
  expect origins(pairs).max_by(origin => origin.began)?.stretch.to
    is some(:north_bank | :south_bank)
}

// Every arrival goes into this, so a draw that's taken out of turn would change it.
fn fingerprint(days: [Day]) -> Int {
  runs = days.flat_map(day => day.trips).filter_map(trip => trip.actual)
  runs.sum(times => times.values().sum(at => Int(at) * at % 1_000_003))
}

test "a month is the one that links to it have always shown" {
  (number, expected) = each((1, 31_983_860_580), (2, 32_051_995_203), (268, 31_996_544_226))
  expect fingerprint(invent_month(number).days) == expected
}

test "a day that's run again from its luck is the same, to the second" (seed: u32) {
  (day, luck) = invent_day(random.new(seed))
  expect luck.run_again() == day
}

test "the luck of a day that was invented again is that of the one that was kept" {
  month = invent_month(268)
  expect month.run_again() == month.days
}
