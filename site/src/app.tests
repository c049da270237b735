import test_tabs { BrowserTab, css, open_tab, wait }
import ./helpers {
  between, expect_allowance, expect_long_gaps, opening_address, switch, switched_on,
}
import ./model { Question, as_minutes, as_percent, enough_for }
import ./rules/town { Stop }

with test_tabs

fn expect_headline(tab: BrowserTab, question: Question, scheduled_gap: Int) {
  (riders, gap) = (question.riders(), question.average_gap())
  wait = as_minutes(question.average_wait())
  promised = as_minutes(Question { ..question, is_by_timetable: true }.average_wait())
  expect tab.has_text(css(".headline h2"), "every {as_minutes(gap)} minutes")
  expect tab.texts(css(".headline em")) == ["{wait} minutes"]
  expect tab.texts(css(".waits dd"))
    == ["{promised} min", "{as_minutes(gap / 2.0)} min", "{wait} min"]

  share = as_percent(riders.count(rider => rider.wait > F64(scheduled_gap * 60)), riders.size)
  expect tab.texts(css(".because strong"))
    == ["Here {share} of riders wait more than {scheduled_gap} minutes"]
}

test "the page opens on two routes that are due every eight minutes between them" {
  tab = open_tab("/")
  expect tab.is_visible("South Bank to Hospital · routes 4 and 9 · weekdays, 4 pm to 7 pm")
  expect tab.has_text(css(".headline h2"), "A bus every 8.4 minutes")
  expect tab.texts(css(".headline em")) == ["6.2 minutes"]
  expect_headline(tab, Question {}, 8)
}

test "the README's example runs as shown" {
  tab = open_tab("/?from=south_bank&to=hospital&hours=16-19")
  opening = "A bus every 8.4 minutes sounds like a wait of 4.2."
  expect tab.texts(css(".headline h2")) == ["{opening} Riders wait 6.2 minutes."]
  switch(tab, :bridge)
  expect tab.texts(css(".headline h2"))
    == ["{opening} Riders would wait 5.5 minutes, against 6.2 as it ran."]
  tab.click("Copy summary")
  expect tab.copied()
    == [
      "South Bank to Hospital, routes 4 and 9, weekdays from 4 pm to 7 pm, in an invented town. What if: Bridge down at the rush.",
      "A bus would come every 8.4 minutes on average, and riders would wait 5.5 minutes, against 6.2 as it ran.",
      "Riders would allow 28 minutes to be on time on 9 in 10 trips.",
      "125 pairs of buses would bunch, and 64% would begin closing up between Market and North Bank.",
      "https://page.test{opening_address}&try=bridge",
    ].join("\n")
}

test "a route joins in only once it serves both stops" {
  tab = open_tab("/")
  expect tab.is_disabled(css("button.route-22")) and tab.is_visible("Misses Hospital")
  tab.type("To", "Central Station")
  expect tab.attribute(css("button.route-22"), "aria-pressed") == "true"
  expect_headline(tab, Question { to: :central, routes: Route.all.list() }, 4)
}

test "clicking a route leaves it out, and clicking it again brings it back" {
  tab = open_tab("/")
  tab.click(css("button.route-4"))
  expect tab.is_visible("Left out")
  expect_headline(tab, Question { routes: [:nine] }, 16)
  tab.click(css("button.route-4"))
  expect_headline(tab, Question {}, 8)
}

test "with every route left out, the page says so and offers them back" {
  tab = open_tab("/")
  tab.click(css("button.route-4"))
  tab.click(css("button.route-9"))
  expect tab.texts(css("main > :not(.method) h2"))
    == ["Every route from South Bank to Hospital is left out"]
  tab.click("Count every route")
  expect tab.has_text(css(".trip"), "routes 4 and 9")
}

test "two stops that share no route get no figures" {
  tab = open_tab("/")
  tab.type("From", "Cannery")
  tab.type("To", "Airport")
  expect tab.texts(css("main > :not(.method) h2")) == ["No bus goes from Cannery to Airport"]
}

test "a start beyond the destination moves the destination too" {
  tab = open_tab("/")
  tab.type("From", "Fairground")
  expect tab.has_text(css(".trip"), "Fairground to Airport · route 22")
  expect tab.value("To") == "airport"
}

// The average gap, the riders' wait and the number of pairs, as they're printed.
fn main_figures(tab: BrowserTab) -> List<Text> {
  [
    between(tab.texts(css(".headline h2"))[0], "every ", " "),
    tab.texts(css(".headline em"))[0].cut(' ').0,
    tab.texts(css(".origins > .finding strong"))[0].cut(' ').0,
  ]
}

test "a route that's left out still is after a trip that it misses" {
  tab = open_tab("/?from=market&to=central")
  tab.click(css("button.route-22"))
  expect main_figures(tab) == ["8.3", "4.6", "113"]
  tab.type("To", "Hospital")
  expect tab.texts(css("button.route-22 small")) == ["Misses Hospital"]
  tab.type("To", "Central Station")
  expect tab.texts(css("button.route-22 small")) == ["Left out"]
  expect main_figures(tab) == ["8.3", "4.6", "113"]
}

test "another month has figures of its own" {
  tab = open_tab("/")
  tab.click("Invent another month")
  expect_headline(tab, Question { month: 2 }, 8)
}

test "the month after the last is month 0" {
  tab = open_tab("/?month=4294967295")
  expect main_figures(tab) == ["8.2", "6.3", "173"]
  tab.click("Invent another month")
  wait(1s)
  expect tab.address().ends_with("&month=0") and main_figures(tab) == ["8.4", "6.1", "135"]
}

test "the address keeps the choices through a reload" {
  tab = open_tab("/?from=market&to=library&hours=7-9&routes=4-9&month=3")
  tab.click(css("button.route-9"))
  wait(1s)
  expect tab.address() == "/?from=market&to=library&hours=7-9&routes=4&month=3"
  tab.reload()
  question = Question {
    from: :market,
    to: :library,
    routes: [:four],
    first_hour: 7,
    end_hour: 9,
    month: 3,
  }

  expect_headline(tab, question, 16)
}

fn expect_bunches(tab: BrowserTab, question: Question) {
  expect tab.texts(css(".bunch-grid .finding strong"))
    == [question.bunched(), Question { ..question, from: question.to }.bunched()]

  // The model knows a stretch by its last stop, so the roads into Union Square are added together.
  found = question.bunches()
  rows = tab.texts(css(".origins td"))
  for stop in Stop.all {
    ending_here = rows.chunks(5).filter(row => row[0].ends_with(stop.title))
    total = [1, 2, 3].map(
      column => ending_here.sum(row => row[column].to_int() else panic("it's a count"))
    )
    expect total == [
      found.count(bunch => bunch.began == stop),
      found.count(bunch => bunch.lost_most == stop),
      found.count(bunch => bunch.met == stop),
    ]
  }

  // A pair that didn't stay isn't left to be taken for one that ended apart.
  going_on = found.filter(bunch => bunch.stayed is not none)
  stayed = as_percent(going_on.count(bunch => bunch.stayed == true), going_on.size)
  at_last = as_percent(going_on.count(bunch => bunch.ends_together), going_on.size)
  expect tab.has_text(
    css(".origins"),
    " {stayed} stayed together at every one, and {at_last} were together at the last.",
  ) == not going_on.is_empty()
}

// It names the routes and the remedies only if it has to, as a link that's written by hand might.
fn link_to(question: Question) -> Text {
  var link = "/?from={question.from.name}&to={question.to.name}"
    + "&hours={question.first_hour}-{question.end_hour}&month={question.month}"
  if question.routes != Route.all.list() {
    link += "&routes={question.routes.map(route => "{route.number}").join("-")}"
  }

  if not question.remedies.is_empty() {
    link += "&try={question.remedies.map(remedy => remedy.name).join("-")}"
  }

  link
}

// The proofs stop at the rules, so this checks that each panel gives them the reader's own choices.
test "every panel follows the stops, hours, routes, month and remedies that are chosen" {
  set_time_limit(2m)
  all = Question { routes: Route.all.list() }
  (chosen, scheduled_gap) = each(
    (
      Question { ..all, from: :union_square, to: :central, first_hour: 8, end_hour: 9, month: 2 },
      4,
    ),
    (Question { ..all, from: :northgate, to: :airport, first_hour: 6, end_hour: 7, month: 3 }, 8),
    (Question { from: :mill_road, to: :library, first_hour: 17, end_hour: 18, month: 4 }, 16),
    (
      Question { ..all, from: :westfield, to: :harbor, first_hour: 21, end_hour: 22, month: 268 },
      16,
    ),
    (
      Question {
        ..all,
        from: :market,
        to: :central,
        first_hour: 17,
        end_hour: 18,
        month: 5,
        remedies: [:trips, :doors, :hold],
      },
      4,
    ),
  )

  tab = open_tab(link_to(chosen))
  question = chosen.without_routes_that_miss_a_stop()
  expect_headline(tab, question, scheduled_gap)
  expect_long_gaps(tab, question, scheduled_gap * 3 / 2)
  expect tab.texts(css(".allowance .finding .felt")) == ["{enough_for(question, 90)} minutes"]
  expect_bunches(tab, question)
}

test "remedies outlast a change of stops, hours, routes and month" {
  tab = open_tab("/?try=doors-hold")
  tab.type("From", "Market")
  tab.type("Start hour", "17")
  tab.click(css("button.route-9"))
  tab.click("Invent another month")
  wait(1s)
  expect tab.address() == "/?from=market&to=hospital&hours=17-19&routes=4-22&month=2&try=doors-hold"
  expect switched_on(tab) == [:doors, :hold]
}

test "a link opens at its certainty, or else at 9 in 10" {
  (query, certainty, minutes, ending) = each(
    ("sure=80", "4 in 5", 25, "&sure=80"),
    ("try=hold&sure=95", "19 in 20", 35, "&try=hold&sure=95"),
    ("sure=90", "9 in 10", 29, ""),
    ("sure=7", "9 in 10", 29, ""),
    ("sure=", "9 in 10", 29, ""),
  )
  tab = open_tab("/?{query}")
  expect_allowance(tab, certainty, minutes)
  wait(1s)
  expect tab.address() == "{opening_address}{ending}"
}

test "a link can't combine a route that misses a stop, and its nonsense is ignored" {
  tab = open_tab("/?from=south_bank&to=hospital&routes=9-22&hours=23-2&month=x")
  expect tab.is_visible("South Bank to Hospital · route 9 · weekdays, 4 pm to 7 pm")
}

test "a link whose stops are the wrong way round opens on the trip down the line" {
  tab = open_tab("/?from=hospital&to=market&hours=7-9")
  expect tab.has_text(css(".trip"), "Market to Hospital")
  expect main_figures(tab) == ["8.4", "4.5", "62"]
  expect tab.texts(css(".allowance .finding .felt")) == ["36 minutes"]
  wait(1s)
  expect tab.address() == "/?from=market&to=hospital&hours=7-9&routes=4-9-22&month=1"
}

test "a link with two stops that are level, or with just one, opens on the usual trip" {
  tab = open_tab(each("/?from=stadium&to=university", "/?from=market"))
  expect tab.has_text(css(".trip"), "South Bank to Hospital")
}

test "a right click on a chart that can be dragged changes neither the stops nor the hours" {
  tab = open_tab("/")
  tab.right_click(each(css(".stop text", text: "Market"), css(".hour-bars"), css(".cells")))
  expect tab.is_visible("South Bank to Hospital · routes 4 and 9 · weekdays, 4 pm to 7 pm")
}

test "the page fits a phone, with the answer above the controls" {
  tab = open_tab("/")
  tab.resize(360, 740)
  expect not tab.overflows_horizontally(css("html"))
  expect tab.bounding_box(css(".headline")).y < tab.bounding_box(css(".line-map")).y
}

test "nothing that a reader does at random breaks the page" {
  set_time_limit(2m)
  open_tab("/").run_random_steps(60)
}

test "the three waits are drawn to one scale" {
  tab = open_tab("/")
  widths = tab.bounding_boxes(css(".waits .bar")).map(box => box.width)
  felt = Question {}.average_wait()
  expect (widths[0] / widths[2]).is_near(
    Question { is_by_timetable: true }.average_wait() / felt,
    0.01,
  )
  expect (widths[1] / widths[2]).is_near(Question {}.average_gap() / 2.0 / felt, 0.01)
}

// The chart of gaps is left out, since it prints its tooltips' figures over its bars.
test "Tab reaches everything that has a tooltip" {
  set_time_limit(2m)
  tab = open_tab("/")
  tab.focus("Invent another month")
  tab.press("tab")
  var reached = 0
  while not tab.is_focused("Invent another month") {
    reached += tab.count(css("[data-tip]:focus"))
    tab.press("tab")
  }

  expect reached > 0 and reached == tab.count(css("[data-tip]:not(.bin)"))
}
