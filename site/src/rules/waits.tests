import ./bunching { all_sightings, count_buses }
import ./gaps { all_gaps }
import ./invent { invent_month }
import ./journey { Journey }
import ./samples { bus, eight_to_nine, gaps_at, gaps_of }
import ./town { Route }

test "evenly spaced buses keep riders for half a gap" {
  gaps = gaps_at([0, 8, 16, 24])
  expect average_gap(gaps) == 480.0 and average_wait(gaps, eight_to_nine) == 240.0
}

test "the same buses keep riders longer when they come in pairs" {
  // Fourteen riders in sixteen wait 7 minutes, and the other two wait 1.
  gaps = gaps_at([0, 14, 16, 30, 32])
  expect average_gap(gaps) == 480.0
  expect average_wait(gaps, eight_to_nine) == 6.25 * 60.0
  expect share_waiting_over(480, gaps, eight_to_nine) == 6.0 / 16.0
}

test "riders at the end of the hours wait for a bus that comes after them" {
  // They turn up from 8:50 to 9:00, for a bus at 9:20.
  expect average_wait(gaps_at([50, 80]), eight_to_nine) == 25.0 * 60.0
  expect share_waiting_over(1320, gaps_at([50, 80]), eight_to_nine) == 0.8
}

test "riders who came before the hours don't count" {
  expect average_wait(gaps_at([-20, 10]), eight_to_nine) == 5.0 * 60.0
}

test "a rider's trip is their wait and the ride of the bus that they board" {
  // In the hours, 10 minutes' riders wait 5 and ride for 30, and 5 minutes' wait 2½ and ride
  // for 15.
  gaps = gaps_of([bus(-20, -20, ride: 99), bus(10, 10, ride: 30), bus(15, 15, ride: 15)])
  expect average_trip(gaps, eight_to_nine) == (10.0 * 35.0 + 5.0 * 17.5) * 60.0 / 15.0
  expect average_trip([], eight_to_nine) is none
}

test "a gap is averaged whole, in the hour that its bus came, even on the hour" {
  gaps = gaps_at([-20, -9, 0, 0, 45, 60, 67])
  expect gaps_to_average(gaps, eight_to_nine).map(gap => gap.length() / 60) == [9, 0, 45]
  expect gaps_to_average(gaps_at([-10, 70]), eight_to_nine).is_empty()
}

test "a month has one gap to average for each bus that the grid counts" {
  (days, service) =
    (invent_month(1).days, Service(Journey { from: :hospital, to: :harbor }, Route.all))
  for (from, to, count) in [(16, 17, 130), (17, 18, 145), (16, 18, 275)] {
    hours = Hours { from, to }
    expect gaps_to_average(all_gaps(days, service, :hospital, :street), hours).size == count
    expect count_buses(all_sightings(days, service, :hospital), hours).came == count
  }
}

test "there's no average without riders" {
  expect average_gap([]) is none
  expect average_wait(gaps_at([5, 5]), eight_to_nine) is none
  expect average_wait(gaps_at([70, 80]), eight_to_nine) is none
}

test "uneven buses never beat half the average gap" (came: List<u8>) {
  gaps = gaps_at(came.map(minute => Int(minute)))
  wait = average_wait(gaps, Hours { from: 6, to: 22 }) else return
  expect 2.0 * wait >= (average_gap(gaps) else panic("there are riders, so there are gaps"))
}
