import test_tabs { BrowserTab, css, open_tab, wait }
import ../rules/invent { invent_month }

with test_tabs

fn clock(tab: BrowserTab) -> Text { tab.texts(css(".moving-buses .clock")).join("") }

test "the replay runs eight minutes a second, and pauses" {
  tab = open_tab("/")
  expect clock(tab) == ""
  tab.click("Play the day")
  wait(1010ms)
  expect clock(tab) == "4:08 pm" and tab.has_text(css(".story"), "at 4:08 pm")
  tab.click("Pause")
  wait(1s)
  tab.click("Play the day")
  expect clock(tab) == "4:08 pm"
}

test "the replay stops at the end of the hours, and then starts over" {
  tab = open_tab("/")
  tab.type("Start hour", "18")
  tab.click("Play the day")
  wait(10s)
  expect clock(tab) == "6:59 pm"
  tab.click("Play the day")
  expect clock(tab) == "6:00 pm"
}

test "the map has the counted buses that were on the road" {
  tab = open_tab("/")
  now = 17 * 3600 + 30 * 60
  tab.type("Turn up at", "{now}")
  running = invent_month(1).days[0].trips.filter(trip => {
    times = trip.actual else return false
    trip.route != :twenty_two and times[trip.route.first_stop] <= now < times[:harbor]
  })

  expect tab.texts(css(".moving-buses .bus")) == running.map(trip => "{trip.route.number}")

  // The first is between two of its stops, which are 29 apart down the map from 13.
  times = (running[0].actual else panic("it ran")).values()
  step = times.count(time => time <= now) - 1
  y = 13.0 + 29.0 * (F64(step) + F64(now - times[step]) / F64(times[step + 1] - times[step]))
  style = tab.attribute(css(".moving-buses .bus:first-of-type"), "style") else panic("it's placed")
  expect style.contains(" {y.round_to(1)}px")
}
