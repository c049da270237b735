import ./samples { bus, canceled }
import ./town { Route }

// A pair's trace, from its spacing in seconds at route 4's stops from Northgate on.
fn traced(apart: [Second]) -> Trace? {
  stops = Route.four.stops()
  trace_back(List.filled_by(apart.size, i => Spacing { stop: stops[i], apart: apart[i] }))
}

test "a pair is traced back past where it met, to where it began closing up" {
  found = traced([480, 400, 410, 330, 200, 100, 40]) else panic("they bunch")
  expect found.began_on() == Stretch { from: :northgate, to: :alder_park }
  expect found.met_on() == Stretch { from: :market, to: :north_bank }
  expect found.fate() == :stayed
}

test "a drift of less than half a minute isn't closing up" {
  expect traced([480, 451, 100])?.began == 2
  expect traced([480, 450, 100])?.began == 1
}

test "two minutes apart is bunched, and a second more isn't" {
  expect traced([480, 120])?.met == 1
  expect traced([480, 121]) is none and traced([]) is none
}

test "a pair that parts and meets again is traced to its first meeting" {
  found = traced([480, 60, 200, 30]) else panic("they bunch")
  expect found.met == 1 and found.fate() == :parted and found.parted_at() == :mill_road
}

test "a pair is back together at the first stop after it parted where it's bunched" {
  found = traced([480, 60, 90, 200, 121, 120, 300, 30]) else panic("they bunch")
  expect found.parted_at() == :union_square and found.rejoined_at() == :north_bank
  expect found.fate() == :parted
  expect traced([60, 200, 30])?.rejoined_at() == :mill_road
}

test "a pair that never parts, or parts for good, isn't back together" {
  expect traced([480, 60, 30])?.rejoined_at() is none
  expect traced([480, 60, 30, 200, 121])?.rejoined_at() is none
}

test "a pair that had stops to go ends together by its last stop alone" {
  expect traced([480, 60, 30])?.ends_together() == true
  expect traced([480, 60, 300, 120])?.ends_together() == true
  expect traced([480, 60, 300, 30, 121])?.ends_together() == false
  expect traced([480, 300, 60])?.ends_together() == false
}

test "a pair that sets out together has no stretch to blame" {
  expect traced([90, 60])?.began_on() == Stretch { from: none, to: :northgate }
}

test "a pair that meets at its last stop neither stays nor parts" {
  expect traced([480, 300, 60])?.fate() == :unknown
}

test "a pair that closes up, holds steady and then meets began where it first closed up" {
  expect traced([454, 461, 478, 150, 143, 78])?.began == 3
  expect traced([480, 450, 450, 100])?.began == 1
}

test "a loss that's mostly won back isn't where a pair began" {
  expect traced([480, 440, 470, 300, 100])?.began == 3
  expect traced([480, 440, 450, 300, 100])?.began == 1
  expect traced([480, 440, 451, 300, 100])?.began == 3
}

test "small losses don't add up, and a pair that only drifts began where it met" {
  expect traced([480, 451, 450, 100])?.began == 3
  expect traced([160, 140, 120])?.began == 2
}

test "what a pair does after it meets has no say in where it began" {
  expect traced([480, 300, 300, 100, 600])?.began == 1
}

test "a pair can lose the most on a later stretch than the one where it began" {
  found = traced([476, 445, 22]) else panic("they bunch")
  expect found.began_on() == Stretch { from: :northgate, to: :alder_park }
  expect found.lost_most_on() == Stretch { from: :alder_park, to: :mill_road }
  expect found.largest_loss() == 423
}

test "of two equal losses the earlier is the most, and a second more decides it" {
  expect traced([235, 202, 166, 135, 99])?.lost_most() == 2
  expect traced([235, 202, 166, 135, 98])?.lost_most() == 4
}

test "a loss before a pair began or after it met doesn't count" {
  expect traced([172, 143, 118])?.largest_loss() == 25
  expect traced([400, 130, 400, 250, 100])?.lost_most() == 3
  expect traced([200, 100, 600, 10])?.largest_loss() == 100
}

test "a gain isn't a loss, however large" {
  expect traced([600, 500, 400, 300, 550, 400, 250, 100])?.lost_most() == 5
}

test "a pair that sets out together has no loss, and goes under leaving" {
  found = traced([90, 300, 10]) else panic("they bunch")
  expect found.lost_most_on() == Stretch { from: none, to: :northgate }
  expect found.largest_loss() is none
}

test "a pair's spacing is the same whichever bus is in front, and a canceled one has none" {
  // The bus that's three minutes ahead at Market is two behind at Hospital.
  (slow, quick) = (bus(0, 0, ride: 25), bus(8, 3))
  expected = [Spacing { stop: :market, apart: 180 }, Spacing { stop: :hospital, apart: 120 }]
  expect spacings(slow, quick) == expected and spacings(quick, slow) == expected
  expect spacings(slow, canceled(0)).is_empty()
}
