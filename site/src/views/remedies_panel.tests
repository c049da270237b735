import test_tabs { BrowserTab, css, in_row, open_tab, role, wait }
import ../helpers { caveat, opening_address, point_at_stop, switched_on }
import ../model { Question, as_minutes, enough_for }
import ../rules/remedies { Remedy }

with test_tabs

// Each row's name, and then its wait, trip, time to allow and pairs.
pub fn table_rows(tab: BrowserTab) -> List<Text> {
  figures = tab.texts(css(".remedies .figure")).chunks(4).map(row => row.join(" "))
  names = tab.texts(css(".remedies .name"))
  List.filled_by(names.size, i => "{names[i]}: {figures[i]}")
}

fn column(tab: BrowserTab, nth: Int) -> Text {
  tab.texts(css(".remedies td:nth-child({nth + 1}) .figure")).join(" ")
}

pub const opening_rows: List<Text> = [
  "As it ran: 6.2 20.2 29 156",
  "Run every trip: 5.8 19.4 27 156",
  "Bridge down at the rush: 5.5 19.6 28 125",
  "Bus lane to North Bank: 5.9 19.8 28 138",
  "Board at all doors: 5.9 17.7 25 106",
  "Hold buses at Library: 6.2 21.0 30 118",
]

pub const opening_finding =
  "“Bridge down at the rush” cuts the wait most, from 6.2 to 5.5 minutes. "
    + "“Board at all doors” cuts the trip most, from 20.2 to 17.7 minutes. "
    + "“Hold buses at Library” makes the trip longer, from 20.2 to 21.0 minutes."

pub fn finding(tab: BrowserTab) -> Text { tab.texts(css(".remedies .finding")).join("") }

test "the finding names the biggest cuts, and the remedy that makes the trip longer" {
  expect finding(open_tab("/")) == opening_finding
}

test "the finding compares figures as they're printed, and a tie goes to the earlier remedy" {
  tab = open_tab("/?from=central&to=hospital")
  expect tab.texts(in_row("Board at all doors", css(".figure")))[0] == "6.0"
  expect tab.texts(in_row("Hold buses at Library", css(".figure")))[1] == "14.3"
  expect finding(tab)
    == "“Run every trip” cuts the wait most, from 6.7 to 6.0 minutes. "
      + "“Board at all doors” cuts the trip most, from 14.8 to 12.6 minutes. "
      + "No single remedy makes the trip longer."
}

test "the finding says so if no remedy cuts a figure" {
  expect finding(open_tab("/?from=westfield&to=cannery&hours=10-11"))
    == "No single remedy cuts the wait. "
      + "“Board at all doors” cuts the trip most, from 10.7 to 10.5 minutes. "
      + "No single remedy makes the trip longer."
}

test "the finding names every remedy that makes the trip longer" {
  tab = open_tab("/?from=south_bank&to=central&hours=14-15&routes=4")
  expect finding(tab).ends_with(
    "“Bus lane to North Bank” makes the trip longer, from 13.6 to 13.8 minutes. "
      + "“Hold buses at Library” makes the trip longer, from 13.6 to 14.3 minutes."
  )
}

test "the table has the month as it ran and with each remedy, at the chosen certainty" {
  tab = open_tab("/")
  expect tab.texts(css("main h2"))[5..]
    == ["Where the bunches begin", "What would help", "How it’s measured"]
  expect table_rows(tab) == opening_rows
  tab.click("19 in 20")
  expect column(tab, 3) == "34 30 32 32 28 35"
  expect tab.has_text(css(".remedies .caption"), "enough for 19 in 20 trips")
}

test "an arrow shows a figure that's better or worse, by the change between the printed ones" {
  tab = open_tab("/")
  expect tab.texts(in_row("As it ran", css(".change"))).is_empty()
  expect tab.texts(in_row("Run every trip", css(".change"))) == ["▼0.4", "▼0.8", "▼2"]
  expect tab.texts(in_row("Hold buses at Library", css(".change"))) == ["▲0.8", "▲1", "▼38"]
  expect tab.attribute(css(".change", text: "▲0.8"), "aria-label") == "worse by 0.8"
  expect tab.attribute(css(".change", text: "▼38"), "aria-label") == "better by 38"
}

test "remedies that act further down the line change nothing" {
  rows = table_rows(open_tab("/?from=union_square&to=market"))
  for i in [0, 2, 3, 5] { expect rows[i].ends_with(": 2.6 4.8 8 158") }
}

test "the panel is there when no pair bunched" {
  tab = open_tab("/?from=westfield&to=cannery&hours=21-22&routes=9")
  expect table_rows(tab)[..2] == ["As it ran: 8.4 10.9 18 0", "Run every trip: 7.7 10.2 17 0"]
}

test "the table goes by the chosen month, even one with a day that was invented again" {
  tab = open_tab("/?hours=6-22&month=268")
  expect column(tab, 1) == "5.2 4.8 5.1 5.1 4.9 5.2"
  expect column(tab, 4) == "318 306 280 267 155 209"
}

test "each row is what riders would find, sent to the stop one at a time" {
  set_time_limit(2m)
  rows = table_rows(open_tab("/?from=market&to=central&hours=8-9&routes=4-22&month=2"))
  for i, remedy in Remedy.all {
    question = Question {
      from: :market,
      to: :central,
      routes: [:four, :twenty_two],
      first_hour: 8,
      end_hour: 9,
      month: 2,
      remedies: [remedy],
    }

    (wait, trip) = (as_minutes(question.average_wait()), as_minutes(question.average_trip()))
    expect rows[i + 1]
      == "{remedy.title}: {wait} {trip} {enough_for(question, 90)} {question.bunches().size}"
  }
}

test "the panel fits a phone and any wider window, even with four figures of pairs" {
  set_time_limit(2m)
  tab = open_tab("/?from=union_square&to=central&hours=6-22&try=trips-bridge-lane-doors-hold")
  for width in [360, 561, 901, 1200, 1440] {
    tab.resize(width, 740)
    expect not tab.overflows_horizontally(css("html, .remedies, .remedies :has(> table)"))
    expect tab.bounding_box(css(".remedies table")).width
      <= tab.bounding_box(css(".remedies .stack")).width
  }
}

test "a switch works by keyboard, and the address has no `try` once it's off again" {
  tab = open_tab("/?try=")
  expect switched_on(tab).is_empty()
  tab.focus(role(:switch, "Run every trip"))
  tab.press("tab")
  tab.press("space")
  wait(1s)
  expect tab.address() == "{opening_address}&try=bridge"
  tab.press("space")
  wait(1s)
  expect tab.address() == opening_address and tab.texts(css(".headline em")) == ["6.2 minutes"]
}

test "all five together are one run" {
  tab = open_tab("/?try=trips-bridge-lane-doors-hold")
  expect table_rows(tab) == opening_rows + ["Your remedies together: 4.4 16.1 21 23"]
}

pub fn is_behind(tab: BrowserTab) -> Bool { tab.attribute(css(".remedies"), "aria-busy") == "true" }

test "the panel doesn't hold up a drag, and catches up when the pointer rests or lifts" {
  tab = open_tab("/")
  point_at_stop(tab, :central)
  tab.pointer_down()
  point_at_stop(tab, :hospital)
  expect tab.texts(css(".headline em")) == ["6.7 minutes"]
  expect is_behind(tab) and table_rows(tab) == opening_rows

  wait(300ms)
  expect not is_behind(tab) and table_rows(tab)[0].starts_with("As it ran: 6.7 14.8")

  point_at_stop(tab, :market)
  expect is_behind(tab)
  tab.pointer_up()
  expect not is_behind(tab)
  expect table_rows(tab) == table_rows(open_tab("/?from=market&to=central"))
}

test "a drag may rest where no bus goes, and then go on" {
  tab = open_tab("/")
  point_at_stop(tab, :cannery)
  tab.pointer_down()
  point_at_stop(tab, :airport)
  wait(300ms)
  expect tab.is_visible("No bus goes from Cannery to Airport")
  point_at_stop(tab, :harbor)
  expect not is_behind(tab)
  expect table_rows(tab) == table_rows(open_tab("/?from=cannery&to=harbor"))
}

test "the panel doesn't hold up a drag across the hours, and is right after one that's given up" {
  tab = open_tab("/")
  tab.finger_down(css(".hour-bars"), 10.0, 30.0)
  tab.finger_move(css(".hour-bars"), 100.0, 30.0)
  expect is_behind(tab)
  tab.press("escape")
  tab.finger_up()
  expect not is_behind(tab) and table_rows(tab) == opening_rows
}

test "the panel doesn't hold up a drag of the slider" {
  tab = open_tab("/")
  tab.resize(1280, 900)

  // The thumb for 4 pm is ten sixteenths of the way along.
  (brush, thumb) = (tab.bounding_box(css(".hour-brush")), tab.bounding_box("Start hour"))
  y = thumb.y + thumb.height / 2.0 - brush.y
  tab.point_at(css(".hour-brush"), brush.width * 0.62, y)
  tab.pointer_down()
  tab.point_at(css(".hour-brush"), 9.0, y)
  expect tab.value("Start hour") == "6" and is_behind(tab)
  tab.pointer_up()
  expect not is_behind(tab)
}

fn arrows(tab: BrowserTab, row: Str) -> List<Text> { tab.texts(in_row(row, css(".change"))) }

test "from Library, the finding and the table decline to judge holding" {
  tab = open_tab("/?from=library&to=hospital&hours=16-19")
  expect finding(tab)
    == "“Bridge down at the rush” cuts the wait most, from 6.3 to 5.7 minutes. "
      + "“Board at all doors” cuts the trip most, from 18.1 to 15.8 minutes. "
      + "No single remedy makes the trip longer. {caveat}"
  expect table_rows(tab)[5] == "Hold buses at Library: 6.3 18.9 28 118"
  expect arrows(tab, "Hold buses at Library") == ["▼36"]
}

test "the row for several remedies isn't judged with holding, until the trip starts elsewhere" {
  tab = open_tab("/?from=library&to=hospital&hours=16-19&try=bridge-hold")
  expect table_rows(tab)[6] == "Your remedies together: 5.7 18.0 26 82"
  expect arrows(tab, "Your remedies together") == ["▼72"]

  tab.type("From", "South Bank")
  expect arrows(tab, "Hold buses at Library") == ["▲0.8", "▲1", "▼38"]
  expect table_rows(tab)[6] == "Your remedies together: 5.5 20.2 28 82"
  expect arrows(tab, "Your remedies together") == ["▼0.7", "▼1", "▼74"]
  expect finding(tab) == opening_finding
}

test "from Library, holding's time to allow has no arrow even where it differs" {
  tab = open_tab("/?from=library&to=hospital&try=hold&sure=95")
  expect table_rows(tab)[0] == "As it ran: 6.3 18.1 32 154"
  expect table_rows(tab)[5] == "Hold buses at Library: 6.3 18.9 33 118"
  expect arrows(tab, "Hold buses at Library") == ["▼36"]
}
