import ./invent { invent_month }
import ./journey { Journey }
import ./samples { bus, eight_to_nine, market_to_hospital }
import ./town { Route }

// The count in the hours, of buses that come to Market at these minutes after 8:00.
fn count_among(minutes: [Int], hours: Hours) -> BusCount {
  day = Day { trips: minutes.map(minute => bus(minute, minute)) }
  count_buses(sightings(day, market_to_hospital(), :market), hours)
}

test "the share bunched counts the buses that come within two minutes of another" {
  expect count_among([-10, 0, 2, 5, 5], eight_to_nine).share_bunched() == 0.5
  expect count_among([], eight_to_nine).share_bunched() is none
}

test "a bus counts only in the hour that it came, even if the one in front came before" {
  // They come at 4:50, 5:20, 5:59, 6:00, 6:30 and 7:10 pm.
  evening = [530, 560, 599, 600, 630, 670]
  expect count_among(evening, Hours { from: 17, to: 18 }) == BusCount { came: 2, bunched: 0 }
  expect count_among(evening, Hours { from: 18, to: 19 }) == BusCount { came: 2, bunched: 1 }
}

test "the day's first bus counts, though it has none in front" {
  expect count_among([10, 11], eight_to_nine) == BusCount { came: 2, bunched: 1 }
  expect count_among([10], eight_to_nine) == BusCount { came: 1, bunched: 0 }
}

test "the month's counts are the ones made at the stop" {
  service = Service(Journey { from: :south_bank, to: :hospital }, Route.all)
  for (stop, from, to, came, bunched) in [
    (Stop.south_bank, 16, 19, 440, 69),
    (:hospital, 16, 19, 427, 120),
    (:south_bank, 17, 18, 144, 30),
    (:hospital, 17, 18, 145, 49),
  ] {
    seen = all_sightings(invent_month(1).days, service, stop)
    expect count_buses(seen, Hours { from, to }) == BusCount { came, bunched }
  }
}
