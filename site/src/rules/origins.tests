import ./hours { Hours }
import ./invent { invent_month }
import ./journey { Journey, Service }
import ./pairs { bunched_pairs }
import ./samples { pairs_from }
import ./town { Route }

const bridge = Stretch { from: :north_bank, to: :south_bank }
const market_street = Stretch { from: :market, to: :north_bank }

test "pairs are counted once, and traced to stretches above the chosen stops" {
  pairs = pairs_from(Journey { from: :library, to: :hospital })
  expect pairs.map(pair => pair.trips) == [(0, 1), (2, 3)]
  expect origins(pairs) == [
    Origin {
      stretch: market_street,
      began: 1,
      lost_most: 0,
      met: 0,
      fates: Fates { stayed: 0, parted: 0, together_at_last: 0 },
    },
    Origin {
      stretch: bridge,
      began: 1,
      lost_most: 2,
      met: 2,
      fates: Fates { stayed: 1, parted: 1, together_at_last: 1 },
    },
  ]
  expect fates(pairs).share_stayed() == 0.5 and fates([]).share_stayed() is none
}

test "of two stretches that tie, the one further up the line is the worst" {
  pairs = pairs_from(Journey { from: :library, to: :hospital })
  expect worst_under(:began, origins(pairs.reversed()))?.stretch == market_street
  expect worst_under(:lost_most, origins(pairs))?.stretch == bridge
  expect pairs_begun_on(market_street, pairs).map(pair => pair.trips) == [(0, 1)]
  expect pairs_begun_on(bridge, pairs).map(pair => pair.trips) == [(2, 3)]
  expect worst_under(:began, origins([])) is none
}

test "as the page opens, most of the pairs that parted were bunched again further on" {
  service = Service(Journey { from: :south_bank, to: :hospital }, Route.all)
  pairs = bunched_pairs(invent_month(1).days, service, Hours { from: 16, to: 19 })
  expect fates(pairs) == Fates { stayed: 107, parted: 49, together_at_last: 148 }
  expect pairs.count(pair => pair.trace.rejoined_at() is not none) == 42
}

test "pairs that met at their last stop are in neither share" {
  service = Service(Journey { from: :library, to: :central }, Route.all)
  pairs = bunched_pairs(invent_month(1).days, service, Hours { from: 17, to: 18 })
  expect pairs.size == 191
  expect fates(pairs) == Fates { stayed: 111, parted: 70, together_at_last: 153 }
}
