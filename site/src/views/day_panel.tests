import test_tabs { BrowserTab, css, open_tab, wait }
import ../helpers { number, switch }
import ../model { Question, as_minutes }
import ../rules/gaps { cancellations }
import ../rules/hours { Hours }
import ../rules/invent { invent_month }
import ../rules/journey { Journey, Service }
import ../rules/remedies { Remedy }
import ../rules/town { Route, Stop }
import ../rules/trips { Day }

with test_tabs

// The corners of the nth gap's shape, in percentages of the plot.
fn corners(tab: BrowserTab, nth: Int, is_whole: Bool) -> List<(F64, F64)> {
  target = css(".teeth polygon:nth-of-type({2 * nth + (if is_whole { 1 } else { 2 })})")
  points = tab.attribute(target, "points") else panic("a polygon has points")
  points.split(' ').list().map(point => {
    (x, y) = point.cut(',')
    (x.to_float() else panic("x is a number"), (y else "").to_float() else panic("y is a number"))
  })
}

test "every gap is drawn at its whole length, even at the edges of the hours" {
  set_time_limit(2m)
  tab = open_tab("/")
  index = each(0, 8)
  tab.click(day_name(index))
  gaps = Question {}.gaps_on(invent_month(1).days[index])
  top_label = tab.texts(css(".teeth .y-label")).last() else panic("the axis has labels")
  top = 60.0 * (top_label.cut(' ').0.to_float() else panic("it's a number of minutes"))

  expect tab.count(css(".teeth .whole")) == gaps.size
  for i, gap in gaps {
    [bottom_left, peak, _, bottom_right] =
      corners(tab, i, is_whole: true) else panic("four corners")
    expect (100.0 - peak.1).is_near(F64(gap) / top * 100.0, 0.02)
    expect (bottom_right.0 - bottom_left.0).is_near(F64(gap) / F64(gaps.sum()) * 100.0, 0.02)
  }

  // The solid parts, which are the riders who count, take up just the three hours.
  width = corners(tab, gaps.size - 1, is_whole: false)[3].0 - corners(tab, 0, is_whole: false)[0].0
  expect width.is_near(3.0 * 3600.0 / F64(gaps.sum()) * 100.0, 0.02)
}

test "the crosses are the day's canceled trips on the counted routes" {
  tab = open_tab("/")
  tab.click("All day")
  lost = invent_month(1).days[0].trips.count(trip => {
    trip.actual is none
      and trip.route != :twenty_two
      and 6 * 3600 <= trip.scheduled[:south_bank] <= 22 * 3600
  })

  expect lost > 0 and tab.count(css(".teeth .canceled")) == lost
}

test "someone who turns up in the last minute waits for a bus after the hours" {
  tab = open_tab("/")
  tab.click("Tuesday of week 2")
  came = 18 * 3600 + 59 * 60
  tab.type("Turn up at", "{came}")
  (boards, alights) = Question {}.buses(invent_month(1).days[6]).first_where(bus => bus.0 > came)
    else panic("a bus comes")
  expect tab.texts(css(".story strong")) == ["6:59 pm", "{as_minutes(F64(boards - came))} minutes"]
  expect tab.has_text(css(".story"), "gets to Hospital at 7:{(alights / 60 % 60).zero_pad(2)} pm")
}

test "the moment follows the pointer, and stays within the hours" {
  tab = open_tab("/")
  tab.point_at(css(".teeth .area"), 0.5, 50.0)
  expect tab.has_text(css(".story"), "at 4:00 pm and")
  tab.type("Start hour", "18")
  expect tab.has_text(css(".story"), "at 6:00 pm and")
}

test "picking another day stops the replay, and starts over at that day's unluckiest rider" {
  tab = open_tab("/")
  expect tab.texts(css(".story")) == [
    "Reach South Bank at 4:19 pm and you wait 16.6 minutes for the 9. It gets to Hospital at 4:52 pm.",
  ]

  tab.click("Play the day")
  wait(1s)
  expect tab.count(css(".moving-buses .bus")) > 0
  tab.click("Tuesday of week 1")
  wait(1s)
  expect tab.is_visible("Play the day") and tab.count(css(".moving-buses .bus")) == 0
  expect tab.texts(css(".story")) == [
    "Reach South Bank at 5:07 pm and you wait 17.3 minutes for the 9. It gets to Hospital at 5:40 pm.",
  ]
}

test "each day in the strip has its own average wait" {
  tab = open_tab("/")
  riders = Question {}.riders().chunk(7, 3 * 3600).list()
  wait = as_minutes(riders.sum(rider => rider.wait) / F64(riders.size))
  expect tab.attribute("Wednesday of week 2", "data-tip")
    == "Wednesday of week 2: riders waited {wait} min"
}

test "each bus's number stands at the end of its gap" {
  tab = open_tab("/")
  for i in 0..Question {}.gaps_on(invent_month(1).days[0]).size {
    style =
      tab.attribute(css(".teeth :nth-child({i + 1} of .bus)"), "style") else panic("it's placed")
    expect style.contains("left: {corners(tab, i, is_whole: true)[3].0}%")
  }
}

test "with all five on, no day shows a canceled trip" {
  set_time_limit(2m)
  tab = open_tab("/?hours=6-22")
  expect tab.count(css(".canceled")) > 0 and tab.count(css(".is-canceled")) > 0
  for remedy in Remedy.all { switch(tab, remedy) }
  for index in 0..20 {
    tab.click(day_name(index))
    expect tab.count(css(".canceled, .is-canceled")) == 0
  }
}

test "the chosen day stays, and its story and the map's buses are the remedied ones" {
  // The reader turns up just before a bus that was canceled was due.
  as_ran = invent_month(1).days[6]
  due = cancellations(as_ran, Service(Journey { from: :south_bank, to: :hospital }, Route.all))
  now = (due.first_where(second => second > 7 * 3600) else panic("one was canceled")) / 60 * 60 - 60

  tab = open_tab("/?hours=6-22")
  tab.click("Tuesday of week 2")
  tab.type("Turn up at", "{now}")
  switch(tab, :trips)
  switch(tab, :doors)
  expect tab.texts(css(".day-panel h2")) == ["Tuesday of week 2, bus by bus"]

  day = invent_month(1).run_again([:trips, :doors])[6]
  (boards, _) = Question {}.buses(day).first_where(bus => bus.0 > now) else panic("a bus comes")
  expect tab.texts(css(".story strong"))
    == [clock_time(now), "{as_minutes(F64(boards - now))} minutes"]
  running = on_the_road(day, now)
  expect running != on_the_road(as_ran, now)
  expect tab.texts(css(".moving-buses .bus")) == running
}

fn on_the_road(day: Day, now: Int) -> List<Text> {
  day.trips
    .filter(trip => trip.route != :twenty_two and trip.whereabouts(now) is not none)
    .map(trip => "{trip.route.number}")
}

// Whether both of the day's charts have the whole of a minute, going by where they mark the hours.
fn charts_include(tab: BrowserTab, hours: Hours, minute: Int) -> Bool {
  [".teeth", ".strings"].all(chart => {
    path = tab.attribute(css("{chart} .edges"), "d") else panic("the hours are marked")
    (left, right) = (number(path.words().list()[1]), number(path.words().list()[6]))
    width = (right - left) / F64((hours.to - hours.from) * 60)
    x = left + width * F64(minute - hours.from * 60)
    x >= 0.0 and x + width <= 100.01
  })
}

fn meeting_note(tab: BrowserTab) -> List<Text> { tab.texts(css(".day-panel .meeting")) }

fn rider_time(tab: BrowserTab) -> Text { tab.texts(css(".story strong"))[0] }

test "a meeting before the hours is on its day's charts, and the panel says when it was" {
  tab = open_tab("/?from=library&to=central&hours=17-18")
  tab.click("Merging at Union Square")
  for _ in 0..2 { tab.click("Next pair") }
  tab.click("See that day")
  expect tab.texts(css(".day-panel h2")) == ["Monday of week 3, bus by bus"]
  expect charts_include(tab, Hours { from: 17, to: 18 }, 16 * 60 + 33)
  expect meeting_note(tab)
    == ["The bold pair had met by Union Square at 4:33 pm, before your hours."]
  expect rider_time(tab) == "5:00 pm" and tab.has_text(css(".trip"), "5 pm to 6 pm")
  expect tab.texts(css(".origins > .finding strong"))[0] == "191 pairs"

  // Pointing at the meeting doesn't take the rider there.
  tab.point_at(css(".strings .area"), 10.0, 50.0)
  expect rider_time(tab) == "5:00 pm"

  tab.click("Tuesday of week 3")
  expect meeting_note(tab).is_empty()
  expect not charts_include(tab, Hours { from: 17, to: 18 }, 16 * 60 + 33)
}

test "the opening pair met before the hours, which fits a phone, and the next stretch's didn't" {
  tab = open_tab("/")
  tab.resize(360, 740)
  expect meeting_note(tab) == ["The bold pair had met by University at 3:57 pm, before your hours."]
  expect not tab.overflows_horizontally(css("html, .day-panel, .day-panel .meeting"))

  tab.click("North Bank → South Bank")
  expect meeting_note(tab).is_empty()
  tab.click("See that day")
  expect tab.texts(css(".day-panel h2")) == ["Monday of week 1, bus by bus"]
  expect rider_time(tab) == "5:07 pm" and meeting_note(tab).is_empty()
}

// The stop and the minute of the day at which the story says that its pair met.
fn told_meeting(tab: BrowserTab) -> (Stop, Int) {
  story = tab.texts(css(".pair-story"))[0]
  minute = List
      .filled_by(24 * 60, i => i)
      .first_where(i => story.contains(" at {clock_time(i * 60)}."))
    else panic("the story gives a time")
  stop = Stop.all.first_where(stop => story.contains("{stop.title} at {clock_time(minute * 60)}."))
    else panic("the story gives a stop")
  (stop, minute)
}

test "whenever a story's pair met, its day has that time, and says why if the rider isn't there" {
  set_time_limit(2m)
  (query, hours, stretch) = each(
    ("from=library&to=central", Hours { from: 17, to: 18 }, "Merging at Union Square"),
    ("from=hospital&to=harbor&month=2&try=hold", Hours { from: 8, to: 9 }, "Market → North Bank"),
    ("from=fairground&to=airport&month=3", Hours { from: 17, to: 19 }, "Market → North Bank"),
  )
  tab = open_tab("/?{query}&hours={hours.from}-{hours.to}")
  tab.click(stretch)
  var seen = Set<Bool>()
  for _ in 0..8 {
    (stop, minute) = told_meeting(tab)
    is_early = minute < hours.from * 60
    tab.click("See that day")
    expect charts_include(tab, hours, minute)
    expect rider_time(tab) == clock_time(max(minute * 60, hours.start()))
    note = "The bold pair had met by {stop.title} at {clock_time(minute * 60)}, before your hours."
    expect meeting_note(tab).join("") == if is_early { note } else { "" }
    seen.add(is_early)
    tab.click("Next pair")
  }

  // Some met before the hours, and some in them.
  expect seen.size == 2
}

test "a chart of waits that goes back to a meeting still has just the hours' gaps" {
  // The pair left Northgate together at 6:40 am, and a bus that was due at 6:44 was canceled.
  tab = open_tab("/?from=library&to=central&hours=7-8&month=2")
  tab.click("Leaving Northgate")
  tab.click("See that day")
  expect meeting_note(tab) == ["The bold pair had met by Northgate at 6:40 am, before your hours."]
  expect charts_include(tab, Hours { from: 7, to: 8 }, 6 * 60 + 40)
  question = Question {
    from: :library,
    to: :central,
    routes: Route.all.list(),
    first_hour: 7,
    end_hour: 8,
  }

  expect tab.count(css(".teeth .whole")) == question.gaps_on(invent_month(2).days[10]).size
  expect tab.count(css(".teeth .canceled")) == 0 and tab.count(css(".strings .is-canceled")) > 0
}

test "the buttons keep their place as the day's panel gains and loses its sentence" {
  tab = open_tab("/")
  tab.resize(each(360, 1280), 800)
  tab.click("Next pair")
  wait(1s)
  expect meeting_note(tab).is_empty()
  top = tab.bounding_box("Previous pair").y
  tab.click("Previous pair")
  expect meeting_note(tab).size == 1 and tab.bounding_box("Previous pair").y.is_near(top, 1.0)
}
