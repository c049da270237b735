import test_tabs { css, open_tab }
import ../model { Question }
import ../rules/invent { invent_month }

with test_tabs

test "each bus's line crosses the boarding stop under its tooth" {
  tab = open_tab("/")
  day = invent_month(1).days[0]
  buses = Question {}.buses(day).map(bus => bus.0)
  start = buses.last_where(at => at <= 16 * 3600) else panic("a bus came before")
  end = buses.first_where(at => at >= 19 * 3600) else panic("a bus came after")

  // South Bank is the fourth of nine stops.
  for at in buses {
    if at < start or at > end { continue }
    x = (F64(at - start) / F64(end - start) * 100.0).round_to(2)
    expect tab.count(css(".strings .bus[points*=' {x},37.5 ']")) >= 1
  }

  expect tab.count(css(".strings .route-22")) == 0 and tab.count(css(".strings .route-9")) > 0
}

test "the followed pair is bold only on its own day" {
  tab = open_tab("/")
  expect tab.count(css(".is-followed")) == 2 and tab.count(css(".glow")) > 0
  tab.click("Friday of week 4")
  expect tab.count(css(".is-followed")) == 0
}

test "canceled trips are dotted" {
  tab = open_tab("/")
  tab.click("All day")
  lost = invent_month(1).days[0].trips.count(trip => {
    trip.actual is none
      and trip.route != :twenty_two
      and trip.scheduled[:harbor] >= 6 * 3600
      and trip.scheduled[:union_square] <= 22 * 3600
  })

  expect lost > 0 and tab.count(css(".strings .is-canceled")) == lost
}

test "a pair glows at just the stops where it was bunched" {
  // Monday's first pair is together for the last three stops. The second is together from North
  // Bank to University, and again at Harbor.
  tab = open_tab("/")
  rows = [1, 2, 3].map(nth => {
    points = tab.attribute(css(".glow:nth-of-type({nth})"), "points") else panic("it's drawn")
    Set.of(points.words().list().map(point => Text(point.cut(',').1 else ""))).size
  })

  expect rows == [3, 5, 1]
}
