import test_tabs { BrowserTab, css, open_tab }
import ../model { Question }

with test_tabs

// The page opens with nine rows, from Union Square to Harbor.
fn position(tab: BrowserTab, row: F64, hour: F64) -> (F64, F64) {
  box = tab.bounding_box(css(".cells"))
  (box.width * (hour - 6.0) / 16.0, box.height * (row + 0.5) / 9.0)
}

fn point_at(tab: BrowserTab, row: F64, hour: F64) {
  (x, y) = position(tab, row, hour)
  tab.point_at(css(".cells"), x, y)
}

test "the grid has the share of bunched buses at each stop that the routes share" {
  tab = open_tab("/")
  names = tab.texts(css(".stop-names span"))
  expect names.size == 9 and names[0] == "Union Square" and names[5] == "Central Station"
  expect tab.texts(css(".shares:nth-child(6) span")).map(cell => "{cell}%") == List.filled_by(
    16,
    i => Question { from: :central, first_hour: 6 + i, end_hour: 7 + i }.bunched(),
  )

  expect tab.texts(css(".bunch-grid .finding strong"))
    == [Question {}.bunched(), Question { from: :hospital }.bunched()]
}

test "a drag across the grid picks stops and hours when it ends" {
  tab = open_tab("/")
  point_at(tab, 5.0, 9.5)
  tab.pointer_down()
  point_at(tab, 1.0, 7.5)
  expect tab.has_text(css(".trip"), "South Bank to Hospital")
  tab.pointer_up()
  expect tab.is_visible("Market to Central Station · routes 4, 9 and 22 · weekdays, 7 am to 10 am")

  (grid, marked) = (tab.bounding_box(css(".cells")), tab.bounding_box(css(".marked")))
  expect marked.width.is_near(grid.width * 3.0 / 16.0, 1.0)
  expect marked.height.is_near(grid.height * 5.0 / 6.0, 1.0)
}

test "a click picks just an hour, and Escape gives up a drag" {
  tab = open_tab("/")
  point_at(tab, 0.0, 8.5)
  tab.pointer_down()
  tab.pointer_up()
  tab.pointer_down()
  point_at(tab, 3.0, 12.5)
  tab.press("escape")
  tab.pointer_up()
  expect tab.is_visible("South Bank to Hospital · routes 4 and 9 · weekdays, 8 am to 9 am")
}

// The hours at the left and right edges of the outline.
fn outlined_hours(tab: BrowserTab) -> List<F64> {
  (grid, marked) = (tab.bounding_box(css(".cells")), tab.bounding_box(css(".marked")))
  [marked.x, marked.x + marked.width].map(x => (6.0 + (x - grid.x) / grid.width * 16.0).round())
}

test "a second finger leaves a drag alone, which counts only if its own finger lifts" {
  tab = open_tab("/")
  (start, end, other) = (position(tab, 2.0, 7.5), position(tab, 2.0, 9.5), position(tab, 5.0, 12.5))
  tab.finger_down(css(".cells"), start.0, start.1)
  tab.finger_move(css(".cells"), end.0, end.1)
  tab.finger_down(css(".cells"), other.0, other.1, finger: 2)
  tab.finger_up(finger: 2)
  unchanged = "South Bank to Hospital · routes 4 and 9 · weekdays, 4 pm to 7 pm"
  expect tab.is_visible(unchanged) and outlined_hours(tab) == [7.0, 10.0]

  is_interrupted = each(false, true)
  if is_interrupted {
    tab.cancel_touch()
    expect tab.is_visible(unchanged) and outlined_hours(tab) == [16.0, 19.0]
  } else {
    tab.finger_up()
    expect tab.is_visible("South Bank to Hospital · routes 4 and 9 · weekdays, 7 am to 10 am")
    expect tab.texts(css(".headline em")) == ["5.3 minutes"]
    expect tab.texts(css(".origins > .finding strong"))[0] == "81 pairs"
  }
}

test "a drag is dropped if its rows change under it" {
  tab = open_tab("/")
  point_at(tab, 8.0, 8.5)
  tab.pointer_down()
  point_at(tab, 6.0, 9.5)
  tab.type("To", "Library")
  tab.pointer_up()
  expect tab.is_visible("South Bank to Library · routes 4, 9 and 22 · weekdays, 4 pm to 7 pm")
}

test "the sentence and the cells give what someone counting at the stop would" {
  expect open_tab("/").texts(css(".bunch-grid .finding strong")) == ["16%", "28%"]

  // South Bank and Hospital are the fourth and eighth rows, and 5 pm is the twelfth column.
  tab = open_tab("/?hours=17-18")
  expect tab.texts(css(".bunch-grid .finding strong")) == ["21%", "34%"]
  expect tab.texts(css(".shares:is(:nth-child(4), :nth-child(8)) :nth-child(12)")) == ["21", "34"]
}
