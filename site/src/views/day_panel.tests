import test_tabs { BrowserTab, css, open_tab, wait }
import ../model { Question, as_minutes }
import ../rules/invent { invent_month }

with test_tabs

// The corners of the nth gap's shape, in percentages of the plot.
fn corners(tab: BrowserTab, nth: Int, is_whole: Bool) -> List<(F64, F64)> {
  target = css(".teeth polygon:nth-of-type({2 * nth + (if is_whole { 1 } else { 2 })})")
  points = tab.attribute(target, "points") else panic("a polygon has points")
  points.split(' ').list().map(point => {
    (x, y) = point.cut(',')
    (x.to_float() else panic("x is a number"), (y else "").to_float() else panic("y is a number"))
  })
}

test "every gap is drawn at its whole length, even at the edges of the hours" {
  set_time_limit(2m)
  tab = open_tab("/")
  index = each(0, 8)
  tab.click(day_name(index))
  gaps = Question {}.gaps_on(invent_month(1).days[index])
  top_label = tab.texts(css(".teeth .y-label")).last() else panic("the axis has labels")
  top = 60.0 * (top_label.cut(' ').0.to_float() else panic("it's a number of minutes"))

  expect tab.count(css(".teeth .whole")) == gaps.size
  for i, gap in gaps {
    [bottom_left, peak, _, bottom_right] =
      corners(tab, i, is_whole: true) else panic("four corners")
    expect (100.0 - peak.1).is_near(F64(gap) / top * 100.0, 0.02)
    expect (bottom_right.0 - bottom_left.0).is_near(F64(gap) / F64(gaps.sum()) * 100.0, 0.02)
  }

  // The solid parts, which are the riders who count, take up just the three hours.
  width = corners(tab, gaps.size - 1, is_whole: false)[3].0 - corners(tab, 0, is_whole: false)[0].0
  expect width.is_near(3.0 * 3600.0 / F64(gaps.sum()) * 100.0, 0.02)
}

test "the crosses are the day's canceled trips on the counted routes" {
  tab = open_tab("/")
  tab.click("All day")
  lost = invent_month(1).days[0].trips.count(trip => {
    trip.actual is none
      and trip.route != :twenty_two
      and 6 * 3600 <= trip.scheduled[:south_bank] <= 22 * 3600
  })

  expect lost > 0 and tab.count(css(".teeth .canceled")) == lost
}

test "someone who turns up in the last minute waits for a bus after the hours" {
  tab = open_tab("/")
  tab.click("Tuesday of week 2")
  came = 18 * 3600 + 59 * 60
  tab.type("Turn up at", "{came}")
  (boards, alights) = Question {}.buses(invent_month(1).days[6]).first_where(bus => bus.0 > came)
    else panic("a bus comes")
  expect tab.texts(css(".story strong")) == ["6:59 pm", "{as_minutes(F64(boards - came))} minutes"]
  expect tab.has_text(css(".story"), "gets to Hospital at 7:{(alights / 60 % 60).zero_pad(2)} pm")
}

test "the moment follows the pointer, and stays within the hours" {
  tab = open_tab("/")
  tab.point_at(css(".teeth .area"), 0.5, 50.0)
  expect tab.has_text(css(".story"), "at 4:00 pm and")
  tab.type("Start hour", "18")
  expect tab.has_text(css(".story"), "at 6:00 pm and")
}

test "picking another day stops the replay, and starts over at that day's unluckiest rider" {
  tab = open_tab("/")
  expect tab.texts(css(".story")) == [
    "Reach South Bank at 4:19 pm and you wait 16.6 minutes for the 9. It gets to Hospital at 4:52 pm.",
  ]

  tab.click("Play the day")
  wait(1s)
  expect tab.count(css(".moving-buses .bus")) > 0
  tab.click("Tuesday of week 1")
  wait(1s)
  expect tab.is_visible("Play the day") and tab.count(css(".moving-buses .bus")) == 0
  expect tab.texts(css(".story")) == [
    "Reach South Bank at 5:07 pm and you wait 17.3 minutes for the 9. It gets to Hospital at 5:40 pm.",
  ]
}

test "each day in the strip has its own average wait" {
  tab = open_tab("/")
  riders = Question {}.riders().chunk(7, 3 * 3600).list()
  wait = as_minutes(riders.sum(rider => rider.wait) / F64(riders.size))
  expect tab.attribute("Wednesday of week 2", "data-tip")
    == "Wednesday of week 2: riders waited {wait} min"
}

test "each bus's number stands at the end of its gap" {
  tab = open_tab("/")
  for i in 0..Question {}.gaps_on(invent_month(1).days[0]).size {
    style =
      tab.attribute(css(".teeth :nth-child({i + 1} of .bus)"), "style") else panic("it's placed")
    expect style.contains("left: {corners(tab, i, is_whole: true)[3].0}%")
  }
}
