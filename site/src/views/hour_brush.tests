import random
import test_tabs { BrowserTab, css, open_tab }
import ../model { Question, as_minutes }

with test_tabs

fn across(tab: BrowserTab, hour: F64) -> F64 {
  tab.bounding_box(css(".hour-bars")).width * (hour - 6.0) / 16.0
}

fn point_at(tab: BrowserTab, hour: F64) { tab.point_at(css(".hour-bars"), across(tab, hour), 30.0) }

fn chosen(tab: BrowserTab) -> Text { tab.texts(css("output")).join("") }

test "each bar is its hour's average wait" {
  tab = open_tab("/")
  expect tab.texts(css(".hour .wait")) == List.filled_by(16, i => {
    as_minutes(Question { first_hour: 6 + i, end_hour: 7 + i }.average_wait())
  })
}

test "dragging either way brushes hours, and the figures and the slider follow" {
  tab = open_tab("/")
  point_at(tab, 9.5)
  tab.pointer_down()
  expect chosen(tab) == "9 am to 10 am"
  point_at(tab, 7.2)
  tab.pointer_up()
  point_at(tab, 15.0)
  expect chosen(tab) == "7 am to 10 am" and tab.count(css(".hour-bars .is-chosen")) == 3
  expect (tab.value("Start hour"), tab.value("End hour")) == ("7", "10")

  wait = Question { first_hour: 7, end_hour: 10 }.average_wait()
  expect tab.texts(css(".headline em")) == ["{as_minutes(wait)} minutes"]
}

test "a drag that runs off the end stops at the last hour, and Escape gives it up" {
  tab = open_tab("/")
  point_at(tab, 20.5)
  tab.pointer_down()
  point_at(tab, 30.0)
  expect chosen(tab) == "8 pm to 10 pm"
  tab.press("escape")
  tab.pointer_up()
  expect chosen(tab) == "4 pm to 7 pm"
}

test "a second finger doesn't take over, and an interrupted touch is undone" {
  tab = open_tab("/")
  tab.finger_down(css(".hour-bars"), across(tab, 8.5), 30.0)
  tab.finger_down(css(".hour-bars"), across(tab, 12.5), 30.0, finger: 2)
  expect chosen(tab) == "8 am to 9 am"
  tab.cancel_touch()
  expect chosen(tab) == "4 pm to 7 pm"
}

test "the slider picks hours, but never none" {
  tab = open_tab("/")
  tab.type("Start hour", "18")
  expect chosen(tab) == "6 pm to 7 pm"
  tab.type("End hour", "18")
  expect chosen(tab) == "6 pm to 7 pm" and tab.value("End hour") == "19"
  tab.click("All day")
  expect chosen(tab) == "6 am to 10 pm" and tab.value("Start hour") == "6"
}

test "a thumb that's sent to its far end stops an hour short of the other" {
  tab = open_tab("/?hours=8-12")
  tab.press_in("Start hour", "end")
  expect chosen(tab) == "11 am to 12 pm"
}

test "a thumb that jumps ends up where one that went an hour at a time would" {
  set_time_limit(2m)
  tab = open_tab("/?from=westfield&to=cannery&hours=8-12")
  var rng = random.new(1), start = 8, end = 12
  for _ in 0..30 {
    // The slider itself lets a thumb go as far as the other, and no further.
    goal = 6 + rng.below(17)
    if rng.chance(0.5) {
      tab.type("Start hour", "{min(goal, end)}")
      while start > goal { start -= 1 }
      while start < goal and end - start > 1 { start += 1 }
    } else {
      tab.type("End hour", "{max(goal, start)}")
      while end < goal { end += 1 }
      while end > goal and end - start > 1 { end -= 1 }
    }

    expect (tab.value("Start hour"), tab.value("End hour")) == ("{start}", "{end}")
    expect chosen(tab) == hours_name(Hours { from: start, to: end })
  }
}
