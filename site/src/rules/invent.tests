import ./average_gap { average_gap }
import ./gaps { all_gaps, brushed, day_gaps }
import ./hours { whole_day }
import ./journey { Journey, Service }
import ./origins { origins }
import ./pairs { bunched_pairs }
import ./town { Route }
import ./waits { all_riders, average_wait }

fn to_hospital() -> Service {
  Service(Journey { from: :south_bank, to: :hospital }, Route.all)
}

test "the same number gives the same month, and another gives another" {
  expect invent_month(1).days == invent_month(1).days
    and invent_month(1).days != invent_month(2).days
}

test "a bus that runs calls at all of its stops in order, and some don't run" (seed: u32) {
  (day, _) = invent_day(random.new(seed))
  for trip in day.trips {
    times = trip.actual else continue
    expect times.keys() == trip.route.stops() and times.values().is_sorted()
  }

  expect day.trips.count(trip => trip.actual is none) < day.trips.size / 5
}

test "every rider from 6 to 10 has a bus to wait for, on any one route" (seed: u32, route: Route) {
  (day, _) = invent_day(random.new(seed))
  service = Service(Journey { from: route.first_stop, to: route.last_stop }, [route])
  for stop in route.stops() {
    expect all_riders(day_gaps(day, service, stop, :street), whole_day) == 16 * 3600
  }
}

test "no rider is left without a bus in the months that once canceled a route's last few" {
  (month, index, route) = each((268, 1, Route.nine), (5425, 1, Route.four))
  service = Service(Journey { from: route.first_stop, to: route.last_stop }, [route])
  gaps = day_gaps(invent_month(month).days[index], service, route.first_stop, :street)
  expect all_riders(gaps, whole_day) == 16 * 3600
}

test "the timetable has a bus every eight minutes, and riders wait well over four" {
  month = invent_month(each(1, 2, 3)).days
  promised = brushed(all_gaps(month, to_hospital(), :south_bank, :timetable), whole_day)
  expect promised.all(gap => gap.length() == 480)

  actual = brushed(all_gaps(month, to_hospital(), :south_bank, :street), whole_day)
  expect 480.0 < (average_gap(actual) else 0.0) < 520.0
  expect (average_wait(actual, whole_day) else 0.0) > 290.0
}

test "tracing finds the trouble that was planted, on the way to the bridge" {
  pairs = bunched_pairs(invent_month(each(1, 2, 3)).days, to_hospital(), whole_day)
  expect origins(pairs).max_by(origin => origin.began)?.stretch.to
    is some(:north_bank | :south_bank)
}

// Every arrival goes into this, so a draw that's taken out of turn would change it.
fn fingerprint(days: [Day]) -> Int {
  runs = days.flat_map(day => day.trips).filter_map(trip => trip.actual)
  runs.sum(times => times.values().sum(at => Int(at) * at % 1_000_003))
}

test "a month is the one that links to it have always shown" {
  (number, expected) = each((1, 31_983_860_580), (2, 32_051_995_203), (268, 31_996_544_226))
  expect fingerprint(invent_month(number).days) == expected
}

test "a day that's run again from its luck is the same, to the second" (seed: u32) {
  (day, luck) = invent_day(random.new(seed))
  expect luck.run_again([]) == day
}

test "the luck of a day that was invented again is that of the one that was kept" {
  month = invent_month(268)
  expect month.run_again([]) == month.days
}

// The last stop that a remedy can't make a bus reach at another time.
table last_stop_before(remedy: Remedy) -> Stop {
  :trips or :doors => :northgate
  :lane            => :market
  :bridge          => :north_bank
  :hold            => :library
}

test "no remedy changes an arrival upstream of where it acts" (seed: u32, remedies: List<Remedy>) {
  (day, luck) = invent_day(random.new(seed))
  untouched = remedies.map(remedy => last_stop_before(remedy).step).min() else Stop.harbor.step
  for i, trip in luck.run_again(remedies).trips {
    as_ran = day.trips[i].actual else continue
    for stop, at in as_ran {
      if stop.step <= untouched { expect trip.time_at(stop, :street) == at }
    }
  }
}

test "each remedy that acts at one place changes arrivals at the very next stop" {
  (remedy, next) = each(
    (Remedy.lane, Stop.north_bank),
    (Remedy.bridge, Stop.south_bank),
    (Remedy.hold, Stop.central),
  )
  month = invent_month(1)
  (as_ran, remedied) = (month.days[0].trips, month.run_again([remedy])[0].trips)
  expect as_ran.map(trip => trip.time_at(next, :street))
    != remedied.map(trip => trip.time_at(next, :street))
}

test "only running every trip changes which are canceled" (seed: u32, remedies: List<Remedy>) {
  (day, luck) = invent_day(random.new(seed))
  for i, trip in luck.run_again(remedies).trips {
    expect (trip.actual is none) == (day.trips[i].actual is none and not remedies.has(:trips))
    times = trip.actual else continue
    expect times.keys() == trip.route.stops() and times.values().is_sorted()
  }
}

test "month 1 has the same 225 canceled trips under the other remedies" {
  days = invent_month(1).run_again(Remedy.all[1..])
  expect days.sum(day => day.trips.count(trip => trip.actual is none)) == 225
}

test "a restored trip leaves its terminal with middling luck" {
  month = invent_month(1)
  for i, trip in month.run_again([:trips])[0].trips {
    if month.days[0].trips[i].actual is not none { continue }

    // That's half of 45 seconds, and under 1½ more at the height of the rush.
    terminal = trip.route.first_stop
    left = trip.time_at(terminal, :street) else panic("it was restored")
    expect left - trip.scheduled[terminal] is 22 | 23
  }
}

test "the remedies act on the day that was kept, in a month where one was invented again" {
  month = invent_month(268)
  runs = Remedy.all.map(remedy => month.run_again([remedy]))
  expect runs.map(days => bunched_pairs(days, to_hospital(), whole_day).size)
    == [306, 280, 267, 155, 209]
}

fn riders_at_hospital(day: Day) -> Int {
  service = Service(Journey { from: :hospital, to: :harbor }, [:nine])
  all_riders(day_gaps(day, service, :hospital, :street), whole_day)
}

test "a day isn't invented afresh when holding makes its first 9 finish after 6 am" {
  (number, index) = each((48_600, 18), (138_914_403, 6))
  (_, luck) = invent_day(random.stream(number, index))
  day = luck.run_again([:hold])
  expect day == luck.run_with([:hold]) and not day.meets(:strict)
  expect riders_at_hospital(day) == 16 * 3600
}

test "no bus is held on a day when that would leave riders uncounted" {
  // Holding brings this day's first 9 to Hospital at 5:59:54, so it takes only a few more riders.
  (_, close_call) = invent_day(random.stream(138_914_403, 6))
  luck = Luck { ..close_call, crowding: close_call.crowding + 0.05 }
  expect riders_at_hospital(luck.run_with([:bridge, :hold])) < 16 * 3600
  expect luck.run_again([:bridge, :hold]) == luck.run_with([:bridge])
  expect riders_at_hospital(luck.run_again([:bridge, :hold])) == 16 * 3600
}
