import ./average_gap { average_gap }
import ./samples { bus, eight_to_nine, gaps_at, gaps_of }

test "evenly spaced buses keep riders for half a gap" {
  gaps = gaps_at([0, 8, 16, 24])
  expect average_gap(gaps) == 480.0 and average_wait(gaps, eight_to_nine) == 240.0
}

test "the same buses keep riders longer when they come in pairs" {
  // Fourteen riders in sixteen wait 7 minutes, and the other two wait 1.
  gaps = gaps_at([0, 14, 16, 30, 32])
  expect average_gap(gaps) == 480.0
  expect average_wait(gaps, eight_to_nine) == 6.25 * 60.0
  expect share_waiting_over(480, gaps, eight_to_nine) == 6.0 / 16.0
}

test "riders at the end of the hours wait for a bus that comes after them" {
  // They turn up from 8:50 to 9:00, for a bus at 9:20.
  expect average_wait(gaps_at([50, 80]), eight_to_nine) == 25.0 * 60.0
  expect share_waiting_over(1320, gaps_at([50, 80]), eight_to_nine) == 0.8
}

test "riders who came before the hours don't count" {
  expect average_wait(gaps_at([-20, 10]), eight_to_nine) == 5.0 * 60.0
}

test "a rider's trip is their wait and the ride of the bus that they board" {
  // In the hours, 10 minutes' riders wait 5 and ride for 30, and 5 minutes' wait 2½ and ride
  // for 15.
  gaps = gaps_of([bus(-20, -20, ride: 99), bus(10, 10, ride: 30), bus(15, 15, ride: 15)])
  expect average_trip(gaps, eight_to_nine) == (10.0 * 35.0 + 5.0 * 17.5) * 60.0 / 15.0
  expect average_trip([], eight_to_nine) is none
}

test "there's no average without riders" {
  expect average_gap([]) is none
  expect average_wait(gaps_at([5, 5]), eight_to_nine) is none
  expect average_wait(gaps_at([70, 80]), eight_to_nine) is none
}

test "uneven buses never beat half the average gap" (came: List<u8>) {
  gaps = gaps_at(came.map(minute => Int(minute)))
  wait = average_wait(gaps, Hours { from: 6, to: 22 }) else return
  expect 2.0 * wait >= (average_gap(gaps) else panic("there are riders, so there are gaps"))
}
