import test_tabs { css, open_tab }
import ../model { Question, as_minutes }
import ../rules/invent { invent_month }
import ../rules/town { Route }
import ../rules/trips { Times }

with test_tabs

// The actual times of Monday's bus that reached North Bank in one of these minutes after 4 pm.
fn bus_at_north_bank(route: Route, minutes: [Int]) -> Times {
  invent_month(1)[0].trips
      .filter(trip => trip.route == route)
      .filter_map(trip => trip.actual)
      .first_where(times => minutes.has(times[:north_bank] / 60 - 16 * 60))
    else panic("there's one")
}

test "a pair's story and its dots are its two buses' own times" {
  tab = open_tab("/")
  tab.click("Next pair")
  (four, nine) = (bus_at_north_bank(:four, [3, 4, 5]), bus_at_north_bank(:nine, [3, 4, 5]))
  stops = Route.four.stops()[3..].list()
  apart = stops.map(stop => F64((four[stop] - nine[stop]).abs()))
  expect tab.texts(css(".pair-story")) == [
    "On Monday of week 1, a 4 and a 9 were {as_minutes(apart[1])} minutes apart at Market. "
      + "They began closing up there, and had met by North Bank at 4:03 pm. "
      + "They had come apart again by Hospital.",
  ]
  expect apart[2..7].all(it => it <= 120.0) and apart[7] > 120.0

  // The axis is twelve minutes wide, and has nine stops down it.
  points = List.filled_by(9, i => "{(apart[i] / 720.0 * 100.0).round_to(2)},{F64(i) * 12.5}")
  expect tab.attribute(css(".tracer .followed"), "points") == points.join(" ")
  expect tab.attribute(css(".tracer .closing"), "points") == points[1..3].join(" ")
}

test "the buttons go round the pairs that began on the chosen stretch" {
  tab = open_tab("/")
  tab.click("North Bank → South Bank")
  count = Question {}.bunches().count(bunch => bunch.began == :south_bank)
  expect tab.is_visible("Pair 1 of {count}") and tab.count(css(".tracer .other")) == count
  tab.click("Previous pair")
  expect tab.is_visible("Pair {count} of {count}")
  expect tab.has_text(css(".pair-story"), "minutes apart at North Bank")
  tab.click("Next pair")
  expect tab.is_visible("Pair 1 of {count}")
}

test "the pair that's followed outlasts a wider brush, and leads to its day" {
  tab = open_tab("/")
  tab.click("Previous pair")
  told = tab.texts(css(".pair-story"))
  tab.click("All day")
  expect tab.texts(css(".pair-story")) == told
  tab.click("See that day")
  (day, _) = tab.texts(css(".day-panel h2"))[0].cut(',')
  expect day != "Monday of week 1" and told[0].starts_with("On {day},")
}

test "a pair that came in together from two branches isn't blamed on a stretch" {
  tab = open_tab("/")
  tab.click("Merging at Union Square")
  expect tab.has_text(css(".pair-story"), "a 4 and a 9 were already together at Union Square")
}

test "a pair that closed up at the drawbridge and met two stops later is blamed on the bridge" {
  tab = open_tab("/")
  tab.click("North Bank → South Bank")
  story = "On Friday of week 1, a 4 and a 9 were 8.0 minutes apart at North Bank. "
    + "They began closing up there, and had met by Central Station at 4:18 pm."
  for _ in 0..30 {
    if not tab.has_text(css(".pair-story"), story) { tab.click("Next pair") }
  }

  expect tab.has_text(css(".pair-story"), story)

  // Its line is bold from North Bank to Central Station, the third to the sixth of nine stops.
  apart = [454.0, 461.0, 478.0, 150.0, 143.0, 78.0]
  points = List.filled_by(6, i => "{(apart[i] / 720.0 * 100.0).round_to(2)},{F64(i) * 12.5}")
  expect (tab.attribute(css(".tracer .followed"), "points") else "").starts_with(points.join(" "))
  expect tab.attribute(css(".tracer .closing"), "points") == points[2..].join(" ")
}

test "two 9s aren't drawn at Northgate, where they never call" {
  tab = open_tab("/?from=market&to=central&hours=17-18&routes=4-9")
  tab.click("North Bank → South Bank")
  for _ in 0..3 { tab.click("Next pair") }
  expect tab.has_text(css(".pair-story"), "two 4s")

  // Of the other seven pairs, one is two 9s, and the rest are a 4 and a 9.
  expect tab.count(css(".tracer .other")) == 8
  expect tab.count(css(".tracer .other[points*=',0 ']")) == 1
}
