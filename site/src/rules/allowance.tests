import ./samples { bus, eight_to_nine, gaps_at, gaps_of }

test "with even buses, the time to allow is the ride and a share of the gap" {
  gaps = gaps_at([0, 10, 20])
  expect time_to_allow(gaps, eight_to_nine, 50) == 25 * 60
  expect time_to_allow(gaps, eight_to_nine, 90) == 29 * 60
  expect time_to_allow(gaps, eight_to_nine, 100) == 30 * 60
}

test "a rider's wait goes with the ride of the bus that they board" {
  // Eighteen minutes' riders take 30 to 48 minutes, and two minutes' riders take 10 to 12.
  gaps = gaps_of([bus(0, 0), bus(10, 18, ride: 30), bus(20, 20, ride: 10)])
  expect time_to_allow(gaps, eight_to_nine, 10) == 12 * 60
  expect time_to_allow(gaps, eight_to_nine, 50) == 38 * 60
  expect time_to_allow(gaps, eight_to_nine, 95) == 47 * 60
  expect share_late(gaps, eight_to_nine, 40 * 60) == 0.4
}

test "the trip of a rider at the edge of the hours isn't cut short" {
  // They turn up from 8:50 to 9:00, for a bus that comes at 9:20 and takes 20 minutes.
  expect time_to_allow(gaps_at([50, 80]), eight_to_nine, 100) == 50 * 60
  expect time_to_allow(gaps_at([50, 80]), eight_to_nine, 50) == 45 * 60
}

test "the advice is rounded up to a minute, unless it's a whole one already" {
  // Riders take 20 to 30 minutes, and each percent of them takes six seconds more.
  gaps = gaps_at([0, 10])
  expect minutes_to_allow(gaps, eight_to_nine, 50) == 25
  expect minutes_to_allow(gaps, eight_to_nine, 51) == 26
  expect minutes_to_allow(gaps, Hours { from: 9, to: 10 }, 50) is none
}

test "there's no time to allow without riders" {
  expect time_to_allow([], eight_to_nine, 90) is none
  expect share_late([], eight_to_nine, 600) is none
}
