import test_tabs { BrowserTab, css, in_row, open_tab }
import ../model { Question, as_percent }
import ../rules/town { Stop }
import ./map_layout { line_through }

with test_tabs

test "the finding counts the pairs, the worst stretches and those that stayed together" {
  tab = open_tab("/")
  found = Question {}.bunches()
  began = found.count(bunch => bunch.began == :north_bank)
  lost = found.count(bunch => bunch.lost_most == :north_bank)
  fates = found.filter_map(bunch => bunch.stayed)
  at_last = found.count(bunch => bunch.stayed is not none and bunch.ends_together)
  expect tab.texts(css(".origins > .finding strong")) == [
    "{found.size} pairs",
    "{as_percent(began, found.size)} began closing up between Market and North Bank",
    "{as_percent(lost, found.size)} lost the most between Market and North Bank",
    "{as_percent(fates.count(stayed => stayed), fates.size)} stayed together",
    "{as_percent(at_last, fates.size)} were together",
  ]
  expect tab.texts(css(".line-map .note"))[0] == "{began} pairs began"
}

test "each stretch has its own pairs, even above the chosen stops" {
  tab = open_tab("/")
  found = Question {}.bunches()
  for (from, to) in [
    (Stop.market, Stop.north_bank),
    (:north_bank, :south_bank),
    (:library, :central),
  ] {
    name = "{from.title} → {to.title}"
    met = found.filter(bunch => bunch.met == to)
    expect tab.texts(in_row(name, css("td"))) == [
      name,
      "{found.count(bunch => bunch.began == to)}",
      "{found.count(bunch => bunch.lost_most == to)}",
      "{met.size}",
      "{met.count(bunch => bunch.stayed == true)} of {met.size}",
    ]
  }
}

test "a stretch stays chosen until no pair began there" {
  tab = open_tab("/")
  tab.click("North Bank → South Bank")
  expect tab.texts(css(".stretch[aria-pressed=true]")) == ["North Bank → South Bank"]
  tab.type("From", "Market")
  tab.type("To", "North Bank")
  expect tab.texts(css(".stretch[aria-pressed=true]")) == ["Market → North Bank"]
}

test "with no bunching, the panel says so" {
  tab = open_tab("/")
  tab.type("From", "Westfield")
  tab.type("To", "Cannery")
  expect tab.has_text(css(".origins"), "No two buses came within two minutes")
  expect tab.count(css(".line-map .focused")) == 0
}

test "no column of the table is cut off, whichever it's sorted by" {
  set_time_limit(2m)
  tab = open_tab("/?from=union_square&to=central&hours=6-22")
  for width in [360, 561, 641, 901, 1024, 1280, 1440] {
    tab.resize(width, 800)
    for column in ["Began", "Lost most", "Met", "Stayed", "Stretch"] {
      tab.click(css("th button", text: column))
      (table, room) = (
        tab.bounding_box(css(".origins table")),
        tab.bounding_box(css(".table-and-pair > :first-child")),
      )
      expect table.width <= room.width + 1.0
      expect not tab.overflows_horizontally(css("html, .origins :has(> table)"))
    }
  }
}

test "as the page opens, each pair is listed where it first lost half a minute for good" {
  tab = open_tab("/")
  expect tab.texts(css(".origins > .finding strong")) == [
    "156 pairs",
    "55% began closing up between Market and North Bank",
    "51% lost the most between Market and North Bank",
    "69% stayed together",
    "95% were together",
  ]
  expect tab.texts(css(".line-map .note"))[0] == "86 pairs began"

  rows = tab.texts(css(".origins td")).chunks(5).map(row => "{row[0]}: {row[1]}")
  expect rows.filter(row => not row.ends_with(": 0")) == [
    "Northgate → Alder Park: 5",
    "Westfield → Cannery: 2",
    "Merging at Union Square: 1",
    "Mill Road → Union Square: 1",
    "Brick Lane → Union Square: 2",
    "Union Square → Market: 29",
    "Market → North Bank: 86",
    "North Bank → South Bank: 30",
  ]
  expect tab.texts(in_row("Library → Central Station", css("td")))
    == ["Library → Central Station", "0", "7", "20", "15 of 20"]
}

test "the map doesn't blame Union Square for pairs that came to it together" {
  tab = open_tab("/?from=union_square&to=market&hours=16-19")
  expect tab.has_text(css(".origins"), "42% began closing up before their routes merged")
  expect tab.texts(css(".line-map .note")) == ["67 pairs came", "here together"]
}

test "whichever stretch is chosen, the map agrees with its row and with its pairs' story" {
  set_time_limit(2m)
  tab = open_tab("/?from=union_square&to=central&hours=16-19")
  var notes_read = 0
  for row in tab.texts(css(".origins td")).chunks(5) {
    (name, began) = (row[0], row[1])
    if began == "0" { continue }
    tab.click(name)

    named = Stop.all.filter(stop => name.contains(stop.title))
    expect tab.attribute(css(".line-map .focused"), "points")
      == line_through([named[0], named[named.size - 1]])

    // The branches have no room for a note.
    if named.any(stop => stop.side != 0) { continue }
    note = tab.texts(css(".line-map .note")).join(" ")
    expect note.starts_with("{began} pair")
    expect note.contains("closing up") == tab.has_text(css(".pair-story"), "closing up")
    notes_read += 1
  }

  // That's the merge, and each of the shared road's five stretches.
  expect notes_read == 6
}

// The rows in which some pair lost the most, from the top.
fn lost_most(tab: BrowserTab) -> List<Text> {
  rows = tab.texts(css(".origins td"))
  rows.chunks(5).filter(row => row[2] != "0").map(row => "{row[0]}: {row[2]}")
}

test "as the page opens, each pair is also listed where it lost the most" {
  tab = open_tab("/")
  expect tab.texts(css(".origins th")) == ["Stretch", "Began", "Lost most", "Met", "Stayed"]
  expect lost_most(tab) == [
    "Merging at Union Square: 1",
    "Union Square → Market: 2",
    "Market → North Bank: 79",
    "North Bank → South Bank: 62",
    "Library → Central Station: 7",
    "Central Station → University: 4",
    "University → Hospital: 1",
  ]
}

test "pairs that were already together lost the most in leaving or merging" {
  tab = open_tab("/?from=union_square&to=market&hours=16-19")
  expect tab.texts(css(".origins > .finding strong"))[0] == "158 pairs"
  expect tab.is_visible("42% lost the most before their routes merged at Union Square")
  expect lost_most(tab) == [
    "Leaving Northgate: 23",
    "Northgate → Alder Park: 22",
    "Alder Park → Mill Road: 17",
    "Merging at Union Square: 67",
    "Mill Road → Union Square: 12",
    "Union Square → Market: 17",
  ]
}

test "a stretch where a pair only lost the most has a row, which can't be chosen" {
  tab = open_tab("/?hours=6-7")
  name = "Library → Central Station"
  expect tab.texts(in_row(name, css("td"))) == [name, "0", "1", "0", "–"]
  expect tab.is_disabled(name)
}

test "the table sorts by Lost most, both ways" {
  tab = open_tab("/")
  rising = ["1", "1", "2", "4", "7", "62", "79"]
  tab.click(css("th button", text: "Lost most"))
  expect lost_most(tab).filter_map(row => row.cut_last(' ').1) == rising
  tab.click(css("th button", text: "Lost most"))
  expect lost_most(tab).filter_map(row => row.cut_last(' ').1) == rising.reversed()
}

test "the three counts' bars are drawn to one scale, even if Lost most has the longest" {
  tab = open_tab("/?hours=15-16")
  counts = tab.texts(css(".origins .count")).filter_map(text => text.to_float())
  expect counts.max() == 19.0
  full = tab.bounding_boxes(css(".origins .track"))[0].width
  for i, bar in tab.bounding_boxes(css(".origins .track i")) {
    expect (bar.width / full).is_near(counts[i] / 19.0, 0.01)
  }
}

test "the finding names the drawbridge too, while the map goes by where pairs began" {
  tab = open_tab("/?hours=15-16")
  expect tab.texts(css(".origins > .finding strong"))[..3] == [
    "23 pairs",
    "65% began closing up between Market and North Bank",
    "83% lost the most between North Bank and South Bank",
  ]
  expect tab.texts(css(".stretch[aria-pressed=true]")) == ["Market → North Bank"]
  expect tab.texts(css(".line-map .note"))[0] == "15 pairs began" and tab.is_visible("Pair 1 of 15")
}

test "in a tie under Lost most, the finding goes by the table's usual order" {
  tab = open_tab("/?hours=10-11")
  expect lost_most(tab) == ["Market → North Bank: 4", "North Bank → South Bank: 4"]
  named = "50% lost the most between Market and North Bank"
  expect tab.texts(css(".origins > .finding strong"))[2] == named

  tab.click(css("th button", text: "Stretch"))
  expect lost_most(tab)[0] == "North Bank → South Bank: 4"
  expect tab.texts(css(".origins > .finding strong"))[2] == named
}

test "the finding gives those that were together at the last stop, beside those that stayed" {
  (query, pairs, stayed, at_last) =
    each(("", 156, 69, 95), ("from=library&to=central&hours=17-18", 191, 61, 85))
  finding = open_tab("/?{query}").texts(css(".origins > .finding"))[0]
  expect finding.starts_with("{pairs} pairs bunched")
  expect finding.ends_with(
    ". Of those that met with stops still to go, {stayed}% stayed together at every one, and "
      + "{at_last}% were together at the last."
  )
}
