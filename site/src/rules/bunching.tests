import ../model { Question }
import ./hours { whole_day }
import ./invent { invent_month }
import ./journey { Journey }
import ./samples { after_eight, bus, canceled, eight_to_nine, market_to_hospital }
import ./town { Route }
import ./tracing { Stretch }
import ./trips { Times, Trip }

const bridge = Stretch { from: :north_bank, to: :south_bank }
const market_street = Stretch { from: :market, to: :north_bank }

// A trip that takes two minutes a stop, and is so many minutes late at each of its twelve.
fn trip(route: Route, leaves: Int, late: [Int]) -> Trip {
  var scheduled = Times(), actual = Times()
  for i, stop in route.stops() {
    scheduled[stop] = after_eight(leaves + 2 * i)
    actual[stop] = after_eight(leaves + 2 * i + late[i])
  }

  Trip { route, scheduled, actual }
}

// The first bus slows from Market on, and the second catches it over the bridge and passes it. The
// third is stuck at the bridge, and gets away from the fourth again.
fn morning() -> Day {
  Day {
    trips: [
      trip(:four, 0, [0, 0, 0, 0, 0, 3, 7, 8, 9, 9, 9, 9]),
      trip(:nine, 8, [0; 12]),
      trip(:four, 16, [0, 0, 0, 0, 0, 0, 7, 7, 4, 4, 4, 4]),
      trip(:nine, 24, [0; 12]),
    ],
  }
}

fn pairs_from(journey: Journey, hours: Hours = eight_to_nine) -> List<Pair> {
  bunched_pairs([morning()], Service(journey, Route.all), hours)
}

test "pairs are counted once, and traced to stretches above the chosen stops" {
  pairs = pairs_from(Journey { from: :library, to: :hospital })
  expect pairs.map(pair => pair.trips) == [(0, 1), (2, 3)]
  expect origins(pairs) == [
    Origin {
      stretch: market_street,
      began: 1,
      lost_most: 0,
      met: 0,
      fates: Fates { stayed: 0, parted: 0, together_at_last: 0 },
    },
    Origin {
      stretch: bridge,
      began: 1,
      lost_most: 2,
      met: 2,
      fates: Fates { stayed: 1, parted: 1, together_at_last: 1 },
    },
  ]
  expect fates(pairs).share_stayed() == 0.5
}

test "of two stretches that tie, the one further up the line is the worst" {
  pairs = pairs_from(Journey { from: :library, to: :hospital })
  expect worst_of(origins(pairs.reversed()))?.stretch == market_street
  expect pairs_begun_on(market_street, pairs).map(pair => pair.trips) == [(0, 1)]
  expect pairs_begun_on(bridge, pairs).map(pair => pair.trips) == [(2, 3)]
  expect worst_of(origins([])) is none
}

test "a pair counts only if it's bunched at the chosen stops, in the chosen hours" {
  expect pairs_from(Journey { from: :central, to: :harbor }).map(pair => pair.trips) == [(0, 1)]
  expect pairs_from(Journey { from: :union_square, to: :north_bank }).is_empty()
  expect pairs_from(Journey { from: :library, to: :harbor }, Hours { from: 9, to: 10 }).is_empty()
}

test "buses from two branches are compared only at the stops that they share" {
  day = Day { trips: [trip(:four, 0, [7; 12]), trip(:nine, 8, [0; 12])] }
  service = Service(Journey { from: :market, to: :central }, Route.all)
  expect bunched_pairs([day], service, eight_to_nine).map(pair => pair.trace.began_on())
    == [Stretch { from: none, to: :union_square }]
}

fn trips_paired(take trips: List<Trip>) -> List<(Int, Int)> {
  bunched_pairs([Day { trips }], market_to_hospital(), eight_to_nine).map(pair => pair.trips)
}

test "three buses in a bunch make two pairs, even in the same second" {
  expect trips_paired([bus(0, 10), bus(8, 12), bus(16, 11)]) == [(0, 2), (1, 2)]
  expect trips_paired([bus(0, 10), bus(8, 10), bus(16, 10)]) == [(0, 1), (1, 2)]
}

test "neither a canceled trip nor another route's bus comes between a pair" {
  expect trips_paired([bus(0, 10), canceled(11), bus(4, 11, route: :twenty_two), bus(8, 12)])
    == [(0, 3)]
}

test "the same two trips on another day are another pair" {
  service = Service(Journey { from: :central, to: :harbor }, Route.all)
  pairs = bunched_pairs([morning(), Day { trips: [] }, morning()], service, eight_to_nine)
  expect pairs.map(pair => (pair.day, pair.trips)) == [(0, (0, 1)), (2, (0, 1))]
}

// The count in the hours, of buses that come to Market at these minutes after 8:00.
fn count_among(minutes: [Int], hours: Hours) -> BusCount {
  day = Day { trips: minutes.map(minute => bus(minute, minute)) }
  count_buses(sightings(day, market_to_hospital(), :market), hours)
}

test "the share bunched counts the buses that come within two minutes of another" {
  expect count_among([-10, 0, 2, 5, 5], eight_to_nine).share_bunched() == 0.5
  expect count_among([], eight_to_nine).share_bunched() is none and fates([]).share_stayed() is none
}

test "a bus counts only in the hour that it came, even if the one in front came before" {
  // They come at 4:50, 5:20, 5:59, 6:00, 6:30 and 7:10 pm.
  evening = [530, 560, 599, 600, 630, 670]
  expect count_among(evening, Hours { from: 17, to: 18 }) == BusCount { came: 2, bunched: 0 }
  expect count_among(evening, Hours { from: 18, to: 19 }) == BusCount { came: 2, bunched: 1 }
}

test "the day's first bus counts, though it has none in front" {
  expect count_among([10, 11], eight_to_nine) == BusCount { came: 2, bunched: 1 }
  expect count_among([10], eight_to_nine) == BusCount { came: 1, bunched: 0 }
}

test "the month's counts are the ones made at the stop" {
  service = Service(Journey { from: :south_bank, to: :hospital }, Route.all)
  for (stop, from, to, came, bunched) in [
    (Stop.south_bank, 16, 19, 440, 69),
    (:hospital, 16, 19, 427, 120),
    (:south_bank, 17, 18, 144, 30),
    (:hospital, 17, 18, 145, 49),
  ] {
    seen = all_sightings(invent_month(1).days, service, stop)
    expect count_buses(seen, Hours { from, to }) == BusCount { came, bunched }
  }
}

test "a whole day's pairs on three routes are the model's, ties and all" {
  set_time_limit(2m)
  service = Service(Journey { from: :market, to: :central }, Route.all)
  pairs = bunched_pairs(invent_month(1).days, service, whole_day)
  question = Question {
    from: :market,
    to: :central,
    routes: Route.all.list(),
    first_hour: 6,
    end_hour: 22,
  }

  expected = question.bunches()
  expect pairs.size == expected.size
  expect pairs.map(pair => (Int(pair.trace.began_on().to), Int(pair.trace.met_on().to))).sorted()
    == expected.map(bunch => (Int(bunch.began), Int(bunch.met))).sorted()
  expect pairs
      .map(pair => (Int(pair.trace.began_on().to), Int(pair.trace.lost_most_on().to)))
      .sorted()
    == expected.map(bunch => (Int(bunch.began), Int(bunch.lost_most))).sorted()
  expect fates(pairs) == Fates {
    stayed: expected.count(bunch => bunch.stayed == true),
    parted: expected.count(bunch => bunch.stayed == false),
    together_at_last: expected.count(bunch => bunch.stayed is not none and bunch.ends_together),
  }
}

test "as the page opens, most of the pairs that parted were bunched again further on" {
  service = Service(Journey { from: :south_bank, to: :hospital }, Route.all)
  pairs = bunched_pairs(invent_month(1).days, service, Hours { from: 16, to: 19 })
  expect fates(pairs) == Fates { stayed: 107, parted: 49, together_at_last: 148 }
  expect pairs.count(pair => pair.trace.rejoined_at() is not none) == 42
}

test "pairs that met at their last stop are in neither share" {
  service = Service(Journey { from: :library, to: :central }, Route.all)
  pairs = bunched_pairs(invent_month(1).days, service, Hours { from: 17, to: 18 })
  expect pairs.size == 191
  expect fates(pairs) == Fates { stayed: 111, parted: 70, together_at_last: 153 }
}
