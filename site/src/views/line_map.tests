import test_tabs { BrowserTab, css, open_tab, wait }
import ../helpers { point_at_stop }

with test_tabs

fn ends(tab: BrowserTab) -> (Text, Text) { (tab.value("From"), tab.value("To")) }

test "dragging up or down the map brushes stops, and the page follows as it goes" {
  tab = open_tab("/")
  point_at_stop(tab, :library)
  tab.pointer_down()
  point_at_stop(tab, :stadium)
  expect tab.has_text(css(".trip"), "Library to Stadium · route 22")
  point_at_stop(tab, :brick_lane)
  tab.pointer_up()
  point_at_stop(tab, :harbor)
  expect ends(tab) == ("brick_lane", "library")
  expect tab.texts(css(".is-passed"))
    == ["Brick Lane", "Union Square", "Market", "North Bank", "South Bank", "Library"]
  expect tab.count(css(".is-counted")) == 1 and tab.count(css(".is-counted.route-9")) == 1
}

test "clicking a stop's name moves the nearer end to it" {
  tab = open_tab("/")
  tab.click(css(".stop text", text: "Market"))
  tab.click(css(".stop text", text: "Harbor"))
  expect tab.texts(css(".is-end")) == ["Market", "Harbor"]
}

test "Escape gives up a drag" {
  tab = open_tab("/")
  point_at_stop(tab, :market)
  tab.pointer_down()
  point_at_stop(tab, :central)
  tab.press("escape")
  point_at_stop(tab, :airport)
  tab.pointer_up()
  expect ends(tab) == ("south_bank", "hospital")
}

test "a touch that's interrupted changes nothing" {
  tab = open_tab("/")
  tab.finger_down(css(".line-map"), place(:market).x, place(:market).y)
  tab.cancel_touch()
  expect ends(tab) == ("south_bank", "hospital")
  tab.tap(css(".stop text", text: "Cannery"))
  expect ends(tab) == ("cannery", "hospital")
}

test "a second finger's tap is ignored, and the first one's still counts" {
  tab = open_tab("/")
  tab.finger_down(css(".line-map"), place(:market).x, place(:market).y)
  tab.finger_down(css(".line-map"), place(:harbor).x, place(:harbor).y, finger: 2)
  tab.finger_up(finger: 2)
  expect ends(tab) == ("south_bank", "hospital")
  tab.finger_up()
  expect ends(tab) == ("market", "hospital")
}

test "a drag isn't thrown when the answer above the map changes height" {
  tab = open_tab("/?from=cannery&to=harbor")
  tab.resize(420, 1200)
  top = tab.bounding_box(css(".line-map")).y
  point_at_stop(tab, :cannery)
  tab.pointer_down()
  point_at_stop(tab, :stadium)
  shift =
    (top - tab.bounding_box(css(".line-map")).y) * width / tab.bounding_box(css(".line-map")).width
  expect shift > 29.0

  // The hand moves a little, and is still where Stadium was on the screen.
  tab.point_at(css(".line-map"), place(:stadium).x - 2.0, place(:stadium).y + shift)
  tab.pointer_up()
  expect ends(tab) == ("cannery", "stadium")
}

test "a drag ends at the stop under the pointer, after scrolling down to it" {
  tab = open_tab("/")
  tab.resize(1280, 320)
  point_at_stop(tab, :market)
  tab.pointer_down()
  tab.scroll_by(css(".line-map"), 0.0, 90.0)
  wait(1s)
  point_at_stop(tab, :harbor)
  tab.pointer_up()
  expect ends(tab) == ("market", "harbor")
}

test "whatever scrolls during a drag, and whichever way, the drag keeps up" {
  set_time_limit(2m)
  tab = open_tab("/?from=market&to=central")
  tab.resize(each(1280, 420), 400)
  (anchor, rows) = each((Stop.union_square, 1), (Stop.central, -1))
  tab.scroll_by(css(".line-map"), 0.0, tab.bounding_box(css(".line-map")).y)
  wait(1s)

  // The hand stays where South Bank was while a row scrolls past it.
  point_at_stop(tab, anchor)
  tab.pointer_down()
  point_at_stop(tab, :south_bank)
  row_height = 29.0 * tab.bounding_box(css(".line-map")).width / width
  tab.scroll_by(css(".line-map"), 0.0, F64(rows) * row_height)
  wait(1s)
  tab.pointer_up()
  expect ends(tab) == if rows > 0 { ("union_square", "library") } else { ("north_bank", "central") }
}
