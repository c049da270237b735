import test_tabs { BrowserTab, css, open_tab, wait }
import ../rules/invent { invent_month }

with test_tabs

fn clock(tab: BrowserTab) -> Text { tab.texts(css(".moving-buses .clock")).join("") }

test "the replay runs eight minutes a second, and pauses" {
  tab = open_tab("/")
  expect clock(tab) == ""
  tab.click("Play on the map")
  wait(1010ms)
  expect clock(tab) == "4:08 pm" and tab.has_text(css(".story"), "at 4:08 pm")
  tab.click("Pause")
  wait(1s)
  tab.click("Play on the map")
  expect clock(tab) == "4:08 pm"
}

test "the replay stops at the end of the hours, and then starts over" {
  tab = open_tab("/")
  tab.type("Start hour", "18")
  tab.click("Play on the map")
  wait(10s)
  expect clock(tab) == "6:59 pm"
  tab.click("Play on the map")
  expect clock(tab) == "6:00 pm"
}

test "the map has the counted buses that were on the road" {
  tab = open_tab("/")
  now = 17 * 3600 + 30 * 60
  tab.type("Turn up at", "{now}")
  running = invent_month(1)[0].trips.filter(trip => {
    times = trip.actual else return false
    trip.route != :twenty_two and times[trip.route.first_stop] <= now < times[:harbor]
  })

  expect tab.texts(css(".moving-buses .bus")) == running.map(trip => "{trip.route.number}")
}
