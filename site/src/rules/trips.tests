test "a bus is somewhere only between its first stop and its last" {
  var times = Times()
  for i, stop in Route.nine.stops() { times[stop] = 1000 + 100 * i }
  trip = Trip { route: :nine, scheduled: times, actual: times }

  expect trip.whereabouts(1225)
    == Whereabouts { from: :brick_lane, to: :union_square, fraction: 0.25 }
  expect trip.whereabouts(999) is none and trip.whereabouts(2100) is none
  expect Trip { ..trip, actual: none }.whereabouts(1225) is none
}

// A trip that takes 100 seconds a stop, and so 1,100 in all.
fn leaving_at(second: Int, route: Route) -> Trip {
  times = Map.of(route.stops(), stop => (stop, Second(second + 100 * stop.step)))
  Trip { route, scheduled: times, actual: times }
}

fn standards_met(trips: [Trip]) -> List<Standard> {
  Standard.all.filter(standard => Day { trips }.meets(standard))
}

test "a day covers the hours only if every route runs a trip before them and one after" {
  (early, late) = (6 * 3600 - 1100, 22 * 3600)
  trips = Route.all.flat_map(route => [leaving_at(early, route), leaving_at(late, route)])
  expect standards_met(trips) == [:strict, :lenient]

  for i, trip in trips {
    var changed = copy trips
    changed[i].actual = none
    expect standards_met(changed).is_empty()
    if i % 2 == 1 {
      changed[i] = leaving_at(late - 1, trip.route)
      expect standards_met(changed).is_empty()
      continue
    }

    // The early bus is after 6 am at just its last stop, and then at the one before too.
    for delay in [1, 100] {
      changed[i] = leaving_at(early + delay, trip.route)
      expect standards_met(changed) == [:lenient]
    }

    changed[i] = leaving_at(early + 101, trip.route)
    expect standards_met(changed).is_empty()
  }
}
