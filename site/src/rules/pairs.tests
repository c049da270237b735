import ../model { Question }
import ./hours { whole_day }
import ./invent { invent_month }
import ./journey { Journey }
import ./origins { Fates, fates }
import ./samples {
  bus, canceled, eight_to_nine, market_to_hospital, morning, pairs_from, whole_trip,
}
import ./town { Route }
import ./tracing { Stretch }
import ./trips { Trip }

test "a pair counts only if it's bunched at the chosen stops, in the chosen hours" {
  expect pairs_from(Journey { from: :central, to: :harbor }).map(pair => pair.trips) == [(0, 1)]
  expect pairs_from(Journey { from: :union_square, to: :north_bank }).is_empty()
  expect pairs_from(Journey { from: :library, to: :harbor }, Hours { from: 9, to: 10 }).is_empty()
}

test "buses from two branches are compared only at the stops that they share" {
  day = Day { trips: [whole_trip(:four, 0, [7; 12]), whole_trip(:nine, 8, [0; 12])] }
  service = Service(Journey { from: :market, to: :central }, Route.all)
  expect bunched_pairs([day], service, eight_to_nine).map(pair => pair.trace.began_on())
    == [Stretch { from: none, to: :union_square }]
}

fn trips_paired(take trips: List<Trip>) -> List<(Int, Int)> {
  bunched_pairs([Day { trips }], market_to_hospital(), eight_to_nine).map(pair => pair.trips)
}

test "three buses in a bunch make two pairs, even in the same second" {
  expect trips_paired([bus(0, 10), bus(8, 12), bus(16, 11)]) == [(0, 2), (1, 2)]
  expect trips_paired([bus(0, 10), bus(8, 10), bus(16, 10)]) == [(0, 1), (1, 2)]
}

test "neither a canceled trip nor another route's bus comes between a pair" {
  expect trips_paired([bus(0, 10), canceled(11), bus(4, 11, route: :twenty_two), bus(8, 12)])
    == [(0, 3)]
}

test "the same two trips on another day are another pair" {
  service = Service(Journey { from: :central, to: :harbor }, Route.all)
  pairs = bunched_pairs([morning(), Day { trips: [] }, morning()], service, eight_to_nine)
  expect pairs.map(pair => (pair.day, pair.trips)) == [(0, (0, 1)), (2, (0, 1))]
}

test "a whole day's pairs on three routes are the model's, ties and all" {
  set_time_limit(2m)
  service = Service(Journey { from: :market, to: :central }, Route.all)
  pairs = bunched_pairs(invent_month(1).days, service, whole_day)
  question = Question {
    from: :market,
    to: :central,
    routes: Route.all.list(),
    first_hour: 6,
    end_hour: 22,
  }

  expected = question.bunches()
  expect pairs.size == expected.size
  expect pairs.map(pair => (Int(pair.trace.began_on().to), Int(pair.trace.met_on().to))).sorted()
    == expected.map(bunch => (Int(bunch.began), Int(bunch.met))).sorted()
  expect pairs
      .map(pair => (Int(pair.trace.began_on().to), Int(pair.trace.lost_most_on().to)))
      .sorted()
    == expected.map(bunch => (Int(bunch.began), Int(bunch.lost_most))).sorted()
  expect fates(pairs) == Fates {
    stayed: expected.count(bunch => bunch.stayed == true),
    parted: expected.count(bunch => bunch.stayed == false),
    together_at_last: expected.count(bunch => bunch.stayed is not none and bunch.ends_together),
  }
}
