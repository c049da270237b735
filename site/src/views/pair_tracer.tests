import test_tabs { BrowserTab, css, open_tab }
import ../helpers { number }
import ../model { Question, as_minutes }
import ../rules/hours { Hours }
import ../rules/invent { invent_month }
import ../rules/journey { Journey, Service }
import ../rules/link { write_routes }
import ../rules/pairs { bunched_pairs }
import ../rules/town { Route, Stop }
import ../rules/trips { Times }

with test_tabs

// The actual times of Monday's bus that reached North Bank in one of these minutes after 4 pm.
fn bus_at_north_bank(route: Route, minutes: [Int]) -> Times {
  invent_month(1).days[0].trips
      .filter(trip => trip.route == route)
      .filter_map(trip => trip.actual)
      .first_where(times => minutes.has(times[:north_bank] / 60 - 16 * 60))
    else panic("there's one")
}

test "a pair's story and its dots are its two buses' own times" {
  tab = open_tab("/")
  tab.click("Next pair")
  (four, nine) = (bus_at_north_bank(:four, [3, 4, 5]), bus_at_north_bank(:nine, [3, 4, 5]))
  stops = Route.four.stops()[3..].list()
  apart = stops.map(stop => F64((four[stop] - nine[stop]).abs()))
  expect tab.texts(css(".pair-story")) == [
    "On Monday of week 1, a 4 and a 9 were {as_minutes(apart[1])} minutes apart at Market. "
      + "They began closing up there, and had met by North Bank at 4:03 pm. "
      + "They lost the most, {as_minutes(apart[1] - apart[2])} minutes, between Market and North Bank. "
      + "They had come apart again by Hospital, and were back together by Harbor.",
  ]
  expect apart[2..7].all(it => it <= 120.0) and apart[7] > 120.0 and apart[8] <= 120.0

  // The axis is twelve minutes wide, and has nine stops down it.
  points = List.filled_by(9, i => "{(apart[i] / 720.0 * 100.0).round_to(2)},{F64(i) * 12.5}")
  expect tab.attribute(css(".tracer .followed"), "points") == points.join(" ")
  expect tab.attribute(css(".tracer .closing"), "points") == points[1..3].join(" ")
}

test "the buttons go round the pairs that began on the chosen stretch" {
  tab = open_tab("/")
  tab.click("North Bank → South Bank")
  count = Question {}.bunches().count(bunch => bunch.began == :south_bank)
  expect tab.is_visible("Pair 1 of {count}") and tab.count(css(".tracer .other")) == count
  tab.click("Previous pair")
  expect tab.is_visible("Pair {count} of {count}")
  expect tab.has_text(css(".pair-story"), "minutes apart at North Bank")
  tab.click("Next pair")
  expect tab.is_visible("Pair 1 of {count}")
}

test "the pair that's followed outlasts a wider brush, and leads to its day" {
  tab = open_tab("/")
  tab.click("Previous pair")
  told = tab.texts(css(".pair-story"))
  tab.click("All day")
  expect tab.texts(css(".pair-story")) == told
  tab.click("See that day")
  (day, _) = tab.texts(css(".day-panel h2"))[0].cut(',')
  expect day != "Monday of week 1" and told[0].starts_with("On {day},")
}

test "a pair that came in together from two branches isn't blamed on a stretch" {
  tab = open_tab("/")
  tab.click("Merging at Union Square")
  expect tab.has_text(css(".pair-story"), "a 4 and a 9 were already together at Union Square")
  expect not tab.has_text(css(".pair-story"), "lost")
}

test "a pair that closed up at the drawbridge and met two stops later is blamed on the bridge" {
  tab = open_tab("/")
  tab.click("North Bank → South Bank")
  story = "On Friday of week 1, a 4 and a 9 were 8.0 minutes apart at North Bank. "
    + "They began closing up there, and had met by Central Station at 4:18 pm."
  for _ in 0..30 {
    if not tab.has_text(css(".pair-story"), story) { tab.click("Next pair") }
  }

  expect tab.has_text(css(".pair-story"), story)

  // Its line is bold from North Bank to Central Station, the third to the sixth of nine stops.
  apart = [454.0, 461.0, 478.0, 150.0, 143.0, 78.0]
  points = List.filled_by(6, i => "{(apart[i] / 720.0 * 100.0).round_to(2)},{F64(i) * 12.5}")
  expect (tab.attribute(css(".tracer .followed"), "points") else "").starts_with(points.join(" "))
  expect tab.attribute(css(".tracer .closing"), "points") == points[2..].join(" ")
}

// Steps to the pair that began on the stretch and has these spacings at its first stops.
fn story_of(tab: BrowserTab, stretch: Str, apart: [Int]) -> Text {
  tab.click(stretch)
  first = tab.texts(css(".tracer h3"))
  while not read_line(tab, ".followed").map(point => point.1).starts_with(apart) {
    tab.click("Next pair")
    if tab.texts(css(".tracer h3")) == first { panic("no such pair began there") }
  }

  tab.texts(css(".pair-story"))[0]
}

test "a pair that began at Market lost the most at the drawbridge, parted and met again" {
  expect story_of(open_tab("/"), "Market → North Bank", [485, 459, 390, 17, 14, 145, 83, 4, 68])
    == "On Monday of week 1, a 4 and a 9 were 7.7 minutes apart at Market. "
      + "They began closing up there, and had met by South Bank at 5:25 pm. "
      + "They lost the most, 6.2 minutes, between North Bank and South Bank. "
      + "They had come apart again by Central Station, and were back together by University."
}

test "a story names the earlier of two equal losses, and none from before the pair began" {
  tab = open_tab("/?from=union_square&to=market&hours=16-19")
  tied = story_of(tab, "Northgate → Alder Park", [235, 202, 166, 135, 99])
  expect tied.starts_with("On Tuesday of week 2, two 22s")
  expect tied.contains("They lost the most, 0.6 minutes, between Alder Park and Mill Road.")

  drifting = story_of(tab, "Alder Park → Mill Road", [172, 143, 118])
  expect drifting.starts_with("On Tuesday of week 1, a 4 and a 22")
  expect drifting.contains("They lost the most, 0.4 minutes, between Alder Park and Mill Road.")
}

test "just the pairs that came together again are told so, and none as having stayed" {
  set_time_limit(2m)
  tab = open_tab("/")
  tab.click("Union Square → Market")
  found = Question {}.bunches().filter(bunch => bunch.began == :market)
  var told = List<Text>()
  for _ in found {
    story = tab.texts(css(".pair-story"))[0]
    if not story.contains("stayed together") {
      told.push(story.cut_text("back together by ").1 else "apart")
    }

    tab.click("Next pair")
  }

  expected = found
    .filter(bunch => bunch.stayed == false)
    .map(bunch => bunch.rejoined.map(stop => "{stop.title}.") else "apart")
  expect told.sorted() == expected.sorted()
  expect 0 < told.count(it => it == "apart") < told.size
}

test "two 9s aren't drawn at Northgate, where they never call" {
  tab = open_tab("/?from=market&to=central&hours=17-18&routes=4-9")
  tab.click("North Bank → South Bank")
  for _ in 0..3 { tab.click("Next pair") }
  expect tab.has_text(css(".pair-story"), "two 4s")

  // Of the other seven pairs, one is two 9s, and the rest are a 4 and a 9.
  expect tab.count(css(".tracer .other")) == 8
  expect tab.count(css(".tracer .other[points*=',0 ']")) == 1
}

// What a reader would take from one of the lines: the name of each row that it has a point on, and
// the seconds that the axis gives there.
fn read_line(tab: BrowserTab, selector: Str) -> List<(Text, Int)> {
  rows = tab.texts(css(".tracer .y-label"))
  width = 60.0 * number(tab.texts(css(".tracer .x-label")).last()?.cut(' ').0)
  points = tab.attribute(css(".tracer {selector}"), "points") else panic("it's drawn")
  points.words().list().filter_map(point => {
    (x, y) = point.cut(',')
    row = (number(y) / 100.0 * F64(rows.size - 1)).round().to_int_clamped()
    (Text(try rows.get(row)), (number(x) / 100.0 * width).round().to_int_clamped())
  })
}

test "each faint line gives its own pair's spacing at the stops that name the rows" {
  set_time_limit(2m)
  routes = each([Route.four, Route.nine], [Route.four, Route.twenty_two])
  service = Service(Journey { from: :market, to: :central }, routes)
  pairs = bunched_pairs(invent_month(1).days, service, Hours { from: 17, to: 18 })
    .filter(pair => pair.trace.began_on().to == :south_bank)
  tab = open_tab("/?from=market&to=central&hours=17-18&routes={write_routes(routes)}")
  tab.click("North Bank → South Bank")

  var rows_tried = Set<List<Text>>()
  for _ in pairs {
    rows = tab.texts(css(".tracer .y-label"))
    if not rows_tried.has(rows) {
      for i, pair in pairs {
        spacings = pair.trace.spacings.map(it => (Text(it.stop.title), Int(it.apart)))
        expect read_line(tab, ".other:nth-of-type({i + 1})")
          == spacings.filter(it => rows.has(it.0))
      }
    }

    rows_tried.add(rows)
    tab.click("Next pair")
  }

  // Two buses of the one route have been followed, two of the other, and one of each.
  expect rows_tried.size == 3
}

test "the chart keeps its place under stories of different lengths" {
  set_time_limit(2m)
  tab = open_tab("/")
  tab.resize(each(360, 1024, 1280, 1440), 900)
  height = tab.bounding_box(css(".pair-story")).height
  for _ in 0..12 {
    tab.click("Next pair")
    expect tab.bounding_box(css(".pair-story")).height == height
  }
}
