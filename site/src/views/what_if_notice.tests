import test_tabs { BrowserTab, css, open_tab, role, wait }

with test_tabs

test "going back to as it ran brings back every figure, and the address" {
  tab = open_tab("/")
  wait(1s)
  (screen, address) = (tab.screen(), tab.address())
  expect not tab.is_visible("Back to as it ran")

  tab.visit("/?try=trips-bridge-lane-doors-hold")
  expect tab.has_text(css(".what-if-notice"), "A what-if, and not what happened.")
  tab.click("Back to as it ran")
  wait(1s)
  expect (tab.screen(), tab.address()) == (screen, address)
}

test "the notice stays when no bus makes the trip, since the remedies do" {
  tab = open_tab("/?from=cannery&to=airport&try=hold")
  expect tab.is_visible("No bus goes from Cannery to Airport")
    and tab.is_visible("Back to as it ran")
}

test "the notice is in view at any scroll position, and leaves the end of the page clear" {
  (width, height) = each((1280, 800), (360, 740))
  tab = open_tab("/?try=trips-bridge-lane-doors-hold")
  tab.resize(width, height)
  expect not tab.overflows_horizontally(css("html"))
  for distance in [0.0, 1500.0, 1500.0, 20_000.0] {
    tab.scroll_by(css("html"), 0.0, distance)
    notice = tab.bounding_box(css(".what-if-notice"))
    expect notice.y >= 0.0 and notice.y + notice.height <= F64(height)
    expect notice.x >= 0.0 and notice.x + notice.width <= F64(width)
  }

  last = tab.bounding_box(css(".method"))
  expect 0.0 < last.y + last.height <= tab.bounding_box(css(".what-if-notice")).y
}

fn top_of(tab: BrowserTab, label: Str) -> F64 { tab.bounding_box(role(:switch, label)).y }

// The headline and the table of bunches change height above it.
test "a switch stays under the finger that flips it" {
  (width, height) = each((1280, 800), (360, 740))
  tab = open_tab("/")
  tab.resize(width, height)
  tab.scroll_by(css("html"), 0.0, top_of(tab, "Board at all doors") - 650.0)
  for label in ["Board at all doors", "Bus lane to North Bank", "Run every trip"] {
    before = top_of(tab, label)
    tab.click(role(:switch, label))
    expect top_of(tab, label).is_near(before, 1.0)
  }

  // The button goes with the notice, and losing it doesn't send the reader elsewhere on the page.
  tab.click("Back to as it ran")
  expect 0.0 < top_of(tab, "Run every trip") < F64(height)
}
