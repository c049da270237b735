import ./samples { after_eight, bus, canceled, eight_to_nine, gaps_at, gaps_of, market_to_hospital }

fn minutes(gaps: [Gap]) -> List<Int> { gaps.map(gap => gap.length() / 60) }

test "gaps follow the order of arrival when one bus overtakes another" {
  gaps = gaps_of([bus(0, 0), bus(8, 19), bus(16, 17), bus(24, 24)])
  expect minutes(gaps) == [17, 2, 5]
  expect gaps.map(gap => gap.next.trip) == [2, 1, 3]
}

test "a canceled trip lengthens a gap on the street, but not in the timetable" {
  day = Day { trips: [bus(0, 0), canceled(8), bus(16, 16), bus(24, 24)] }
  expect minutes(day_gaps(day, market_to_hospital(), :market, :street)) == [16, 8]
  expect minutes(day_gaps(day, market_to_hospital(), :market, :timetable)) == [8, 8, 8]
}

test "a bus that doesn't go to the rider's stop doesn't end a gap" {
  trips = [bus(0, 0), bus(4, 4, route: :twenty_two), bus(8, 8, route: :nine)]
  expect minutes(gaps_of(trips.list())) == [8]
}

test "of two buses that come together, riders board the quicker" {
  gaps = gaps_of([bus(0, 0), bus(8, 10, ride: 30), bus(16, 10, ride: 20)])
  expect minutes(gaps) == [10, 0]
  expect gaps[0].next.trip == 2
}

test "there are no gaps without two buses, or overnight" {
  expect gaps_of([]).is_empty() and gaps_of([bus(0, 0), canceled(8)]).is_empty()
  days = [Day { trips: [bus(0, 0), bus(8, 8)] }, Day { trips: [bus(30, 30), bus(35, 35)] }]
  expect minutes(all_gaps(days, market_to_hospital(), :market, :street)) == [8, 5]
}

test "a brush keeps the gaps at its edges whole" {
  expect minutes(brushed(gaps_at([-30, -12, 5, 50, 75, 90]), eight_to_nine)) == [17, 45, 25]
  expect minutes(brushed(gaps_at([-10, 70]), eight_to_nine)) == [80]
}

test "a brush adds no gap between its edge and the first or last bus" {
  expect minutes(brushed(gaps_at([20, 30]), eight_to_nine)) == [10]
}

test "a bus that comes on the hour ends one hour's gap and begins the next one's" {
  expect minutes(brushed(gaps_at([-9, 0, 0, 60, 60, 67]), eight_to_nine)) == [0, 60]
}

test "buses that come in the same second leave one gap of no length for each but the first" {
  picked = brushed(gaps_at([-5, -5, 30, 30, 30, 65, 65]), eight_to_nine)
  expect minutes(picked) == [35, 0, 0, 35]
  expect picked.map(gap => gap.next.trip) == [2, 3, 4, 5]
}

test "two days' gaps both count, even if they're just alike" {
  day = Day { trips: [bus(0, 0), bus(8, 8), bus(16, 8)] }
  gaps = all_gaps([day, day], market_to_hospital(), :market, :street)
  expect minutes(brushed(gaps, eight_to_nine)) == [8, 0, 8, 0]
}

test "canceling a trip joins its two gaps and leaves the rest" (came: List<u8>, pick: u8) {
  if came.size < 3 { return }
  sorted = came.sorted().map(minute => Int(minute))
  lost = 1 + Int(pick) % (sorted.size - 2)
  var trips = sorted.map(minute => bus(minute, minute))
  trips[lost].actual = none

  before = minutes(gaps_at(sorted))
  joined = before[lost - 1] + before[lost]
  expect minutes(gaps_of(trips.reversed())) == before[..lost - 1] + [joined] + before[lost + 1..]
}

test "only the service's own cancellations are listed" {
  other = Trip { ..canceled(4), route: :twenty_two }
  day = Day { trips: [bus(0, 0), other, canceled(8)] }
  expect cancellations(day, market_to_hospital()) == [8 * 3600 + 8 * 60]
}

test "someone who turns up as a bus comes has missed it, and boards the quicker of the next two" {
  gaps = gaps_of([bus(0, 0), bus(8, 10, ride: 30), bus(16, 10, ride: 20), bus(24, 24)])
  expect next_bus(gaps, after_eight(0))?.trip == 2
  expect next_bus(gaps, after_eight(10) - 1)?.trip == 2
  expect next_bus(gaps, after_eight(10))?.trip == 3
  expect next_bus(gaps, after_eight(24)) is none
}
