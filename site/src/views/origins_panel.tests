import test_tabs { css, in_row, open_tab }
import ../model { Question, as_percent }
import ../rules/town { Stop }
import ./map_layout { line_through }

with test_tabs

test "the finding counts the pairs, the worst stretch and those that stayed together" {
  tab = open_tab("/")
  found = Question {}.bunches()
  began = found.count(bunch => bunch.began == :north_bank)
  fates = found.filter_map(bunch => bunch.stayed)
  expect tab.texts(css(".origins > .finding strong")) == [
    "{found.size} pairs",
    "{as_percent(began, found.size)} began closing up between Market and North Bank",
    "{as_percent(fates.count(stayed => stayed), fates.size)} stayed together",
  ]
  expect tab.texts(css(".line-map .note"))[0] == "{began} pairs began"
}

test "each stretch has its own pairs, even above the chosen stops" {
  tab = open_tab("/")
  found = Question {}.bunches()
  for (from, to) in [
    (Stop.market, Stop.north_bank),
    (:north_bank, :south_bank),
    (:library, :central),
  ] {
    name = "{from.title} → {to.title}"
    met = found.filter(bunch => bunch.met == to)
    expect tab.texts(in_row(name, css("td"))) == [
      name,
      "{found.count(bunch => bunch.began == to)}",
      "{met.size}",
      "{met.count(bunch => bunch.stayed == true)} of {met.size}",
    ]
  }
}

test "a stretch stays chosen until no pair began there" {
  tab = open_tab("/")
  tab.click("North Bank → South Bank")
  expect tab.texts(css(".stretch[aria-pressed=true]")) == ["North Bank → South Bank"]
  tab.type("From", "Market")
  tab.type("To", "North Bank")
  expect tab.texts(css(".stretch[aria-pressed=true]")) == ["Market → North Bank"]
}

test "with no bunching, the panel says so" {
  tab = open_tab("/")
  tab.type("From", "Westfield")
  tab.type("To", "Cannery")
  expect tab.has_text(css(".origins"), "No two buses came within two minutes")
  expect tab.count(css(".line-map .focused")) == 0
}

test "no column of the table is cut off" {
  tab = open_tab("/?from=union_square&to=central&hours=6-22")
  for width in [360, 1024, 1280, 1440] {
    tab.resize(width, 800)
    (table, room) =
      (tab.bounding_box(css("table")), tab.bounding_box(css(".table-and-pair > :first-child")))
    expect table.width <= room.width + 1.0
  }
}

test "as the page opens, each pair is listed where it first lost half a minute for good" {
  tab = open_tab("/")
  expect tab.texts(css(".origins > .finding strong"))
    == ["156 pairs", "55% began closing up between Market and North Bank", "69% stayed together"]
  expect tab.texts(css(".line-map .note"))[0] == "86 pairs began"

  rows = tab.texts(css(".origins td")).chunks(4).map(row => "{row[0]}: {row[1]}")
  expect rows.filter(row => not row.ends_with(": 0")) == [
    "Northgate → Alder Park: 5",
    "Westfield → Cannery: 2",
    "Merging at Union Square: 1",
    "Mill Road → Union Square: 1",
    "Brick Lane → Union Square: 2",
    "Union Square → Market: 29",
    "Market → North Bank: 86",
    "North Bank → South Bank: 30",
  ]
  expect tab.texts(in_row("Library → Central Station", css("td")))
    == ["Library → Central Station", "0", "20", "15 of 20"]
}

test "the map doesn't blame Union Square for pairs that came to it together" {
  tab = open_tab("/?from=union_square&to=market&hours=16-19")
  expect tab.has_text(css(".origins"), "42% began closing up before their routes merged")
  expect tab.texts(css(".line-map .note")) == ["67 pairs came", "here together"]
}

test "whichever stretch is chosen, the map agrees with its row and with its pairs' story" {
  set_time_limit(2m)
  tab = open_tab("/?from=union_square&to=central&hours=16-19")
  var notes_read = 0
  for row in tab.texts(css(".origins td")).chunks(4) {
    (name, began) = (row[0], row[1])
    if began == "0" { continue }
    tab.click(name)

    named = Stop.all.filter(stop => name.contains(stop.title))
    expect tab.attribute(css(".line-map .focused"), "points")
      == line_through([named[0], named[named.size - 1]])

    // The branches have no room for a note.
    if named.any(stop => stop.side != 0) { continue }
    note = tab.texts(css(".line-map .note")).join(" ")
    expect note.starts_with("{began} pair")
    expect note.contains("closing up") == tab.has_text(css(".pair-story"), "closing up")
    notes_read += 1
  }

  // That's the merge, and each of the shared road's five stretches.
  expect notes_read == 6
}
