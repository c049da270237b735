import test_tabs { css, open_tab }

with test_tabs

const if_lower = "Riders wait less than half the average gap because that average counts the whole "
  + "of each gap that crosses an edge of your hours, while the wait counts only the riders within them."

test "a wait that's under half the average gap is put down to the edges of the hours" {
  tab = open_tab("/?from=westfield&to=cannery&hours=17-18&routes=9&month=1")
  expect tab.has_text(css(".headline h2"), "sounds like a wait of 8.7.")
  expect tab.texts(css(".headline em")) == ["8.4 minutes"]
  expect tab.texts(css(".because")) == [
    "{if_lower} Here 6% of riders wait more than 16 minutes, which by the timetable nobody should.",
  ]
}
