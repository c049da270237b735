import test_tabs { BrowserTab, css, open_tab }
import ../model { Question }

with test_tabs

// The page opens with nine rows, from Union Square to Harbor.
fn point_at(tab: BrowserTab, row: F64, hour: F64) {
  box = tab.bounding_box(css(".cells"))
  tab.point_at(css(".cells"), box.width * (hour - 6.0) / 16.0, box.height * (row + 0.5) / 9.0)
}

test "the grid has the share of bunched buses at each stop that the routes share" {
  tab = open_tab("/")
  names = tab.texts(css(".stop-names span"))
  expect names.size == 9 and names[0] == "Union Square" and names[5] == "Central Station"
  expect tab.texts(css(".shares:nth-child(6) span")).map(cell => "{cell}%") == List.filled_by(
    16,
    i => Question { from: :central, first_hour: 6 + i, end_hour: 7 + i }.bunched(),
  )

  expect tab.texts(css(".bunch-grid .finding strong"))
    == [Question {}.bunched(), Question { from: :hospital }.bunched()]
}

test "a drag across the grid picks stops and hours when it ends" {
  tab = open_tab("/")
  point_at(tab, 5.0, 9.5)
  tab.pointer_down()
  point_at(tab, 1.0, 7.5)
  expect tab.has_text(css(".trip"), "South Bank to Hospital")
  tab.pointer_up()
  expect tab.is_visible("Market to Central Station · routes 4, 9 and 22 · weekdays, 7 am to 10 am")

  (grid, marked) = (tab.bounding_box(css(".cells")), tab.bounding_box(css(".marked")))
  expect marked.width.is_near(grid.width * 3.0 / 16.0, 1.0)
  expect marked.height.is_near(grid.height * 5.0 / 6.0, 1.0)
}

test "a click picks just an hour, and Escape gives up a drag" {
  tab = open_tab("/")
  point_at(tab, 0.0, 8.5)
  tab.pointer_down()
  tab.pointer_up()
  tab.pointer_down()
  point_at(tab, 3.0, 12.5)
  tab.press("escape")
  tab.pointer_up()
  expect tab.is_visible("South Bank to Hospital · routes 4 and 9 · weekdays, 8 am to 9 am")
}

test "a drag is dropped if its rows change under it" {
  tab = open_tab("/")
  point_at(tab, 8.0, 8.5)
  tab.pointer_down()
  point_at(tab, 6.0, 9.5)
  tab.type("To", "Library")
  tab.pointer_up()
  expect tab.is_visible("South Bank to Library · routes 4, 9 and 22 · weekdays, 4 pm to 7 pm")
}

test "the sentence and the cells give what someone counting at the stop would" {
  expect open_tab("/").texts(css(".bunch-grid .finding strong")) == ["16%", "28%"]

  // South Bank and Hospital are the fourth and eighth rows, and 5 pm is the twelfth column.
  tab = open_tab("/?hours=17-18")
  expect tab.texts(css(".bunch-grid .finding strong")) == ["21%", "34%"]
  expect tab.texts(css(".shares:is(:nth-child(4), :nth-child(8)) :nth-child(12)")) == ["21", "34"]
}
