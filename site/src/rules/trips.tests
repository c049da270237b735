test "a bus is somewhere only between its first stop and its last" {
  var times = Times()
  for i, stop in Route.nine.stops() { times[stop] = 1000 + 100 * i }
  trip = Trip { route: :nine, scheduled: times, actual: times }

  expect trip.whereabouts(1225)
    == Whereabouts { from: :brick_lane, to: :union_square, fraction: 0.25 }
  expect trip.whereabouts(999) is none and trip.whereabouts(2100) is none
  expect Trip { ..trip, actual: none }.whereabouts(1225) is none
}
