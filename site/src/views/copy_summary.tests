import test_tabs { BrowserTab, css, open_tab, role, wait }
import ../copier { Copier }
import ../helpers { between, caveat, expect_allowance, opening_address, point_at_stop }
import ../model { Question, as_minutes }

with test_tabs

const opening_lines: List<Text> = [
  "South Bank to Hospital, routes 4 and 9, weekdays from 4 pm to 7 pm, in an invented town.",
  "A bus comes every 8.4 minutes on average, and riders wait 6.2 minutes.",
  "Allow 29 minutes to be on time on 9 in 10 trips.",
  "156 pairs of buses bunched, and 55% began closing up between Market and North Bank.",
]

// Where a test's tab finds the page.
const origin = "https://page.test"

// Splitting keeps a blank line, or a line break at the end, as a line of its own.
fn five_lines(text: Str?) -> List<Text> {
  lines: List<Text> =
    (text else panic("there's no summary")).split('\n').list().map(line => "{line}")
  expect lines.size == 5
  lines
}

fn copy_lines(tab: BrowserTab) -> List<Text> {
  tab.click("Copy summary")
  expect message(tab) == "Copied."
  five_lines(tab.copied())
}

fn message(tab: BrowserTab) -> Text { tab.texts(css(".headline [role=status]")).join("") }

test "the opening page's summary is copied, and follows the certainty" {
  tab = open_tab("/")
  expect message(tab) == ""
  lines = copy_lines(tab)
  expect lines[..4] == opening_lines and lines[4] == "{origin}{opening_address}"

  tab.click("19 in 20")
  expect message(tab) == ""
  expect copy_lines(tab)[2] == "Allow 34 minutes to be on time on 19 in 20 trips."
}

test "a press just after a change has the new figures and link, before the address does" {
  tab = open_tab("/")
  wait(1s)
  tab.click("Invent another month")
  lines = copy_lines(tab)
  expect tab.address() == opening_address
  expect lines[1..4] == [
    "A bus comes every 8.4 minutes on average, and riders wait 6.4 minutes.",
    "Allow 31 minutes to be on time on 9 in 10 trips.",
    "180 pairs of buses bunched, and 56% began closing up between Market and North Bank.",
  ]

  expect lines[4].ends_with("&month=2")

  // The address catching up doesn't change the summary.
  wait(1s)
  expect lines[4] == "{origin}{tab.address()}" and message(tab) == "Copied."
}

test "the summary is worded for no pairs, merging routes, thousands of pairs and one" {
  (query, expected) = each(
    (
      "from=westfield&to=cannery&hours=21-22",
      [
        "Westfield to Cannery, route 9, weekdays from 9 pm to 10 pm, in an invented town.",
        "A bus comes every 16.3 minutes on average, and riders wait 8.4 minutes.",
        "Allow 18 minutes to be on time on 9 in 10 trips.",
        "No buses bunched at these stops in these hours.",
      ],
    ),
    (
      "from=union_square&to=market&hours=16-19",
      [
        "Union Square to Market, routes 4, 9 and 22, weekdays from 4 pm to 7 pm, in an invented town.",
        "A bus comes every 4.1 minutes on average, and riders wait 2.6 minutes.",
        "Allow 8 minutes to be on time on 9 in 10 trips.",
        "158 pairs of buses bunched, and 42% began closing up before their routes merged at Union Square.",
      ],
    ),
    (
      "from=union_square&to=central&hours=6-22",
      [
        "Union Square to Central Station, routes 4, 9 and 22, weekdays from 6 am to 10 pm, in an invented town.",
        "A bus comes every 4.2 minutes on average, and riders wait 2.4 minutes.",
        "Allow 25 minutes to be on time on 9 in 10 trips.",
        "1,902 pairs of buses bunched, and 50% began closing up between Market and North Bank.",
      ],
    ),
    (
      "from=market&to=central&hours=8-9&routes=9",
      [
        "Market to Central Station, route 9, weekdays from 8 am to 9 am, in an invented town.",
        "A bus comes every 16.9 minutes on average, and riders wait 9.4 minutes.",
        "Allow 34 minutes to be on time on 9 in 10 trips.",
        "1 pair of buses bunched, and it began closing up between Westfield and Cannery.",
      ],
    ),
  )

  expect copy_lines(open_tab("/?{query}"))[..4].join("\n") == expected.join("\n")
}

test "the link keeps the page's folder, and opens to the same summary" {
  tab = open_tab("/buses/index.html?hours=7-9&month=3&unknown=1#top")
  tab.click(css("button.route-4"))
  lines = copy_lines(tab)
  address = "/buses/index.html?from=south_bank&to=hospital&hours=7-9&routes=9-22&month=3"
  expect lines[4] == "{origin}{address}"
  wait(1s)
  expect tab.address() == address
  expect copy_lines(open_tab(address)) == lines
}

test "the link and the address keep the certainty, unless it's 9 in 10" {
  tab = open_tab("/")
  wait(1s)
  tab.click("19 in 20")
  expect copy_lines(tab)[4] == "{origin}{opening_address}&sure=95"
  wait(1s)
  expect tab.address() == "{opening_address}&sure=95"
  tab.reload()
  expect_allowance(tab, "19 in 20", 34)

  tab.click("9 in 10")
  wait(1s)
  expect tab.address() == opening_address
}

test "a what-if's summary names its remedies, and gives the wait as it ran" {
  gap = as_minutes(Question { remedies: [:bridge, :lane] }.average_gap())
  tab = open_tab("/")
  tab.click(role(:switch, "Bus lane to North Bank"))
  tab.click(role(:switch, "Bridge down at the rush"))
  expect copy_lines(tab) == [
    "{opening_lines[0]} What if: Bridge down at the rush + Bus lane to North Bank.",
    "A bus would come every {gap} minutes on average, and riders would wait 5.2 minutes, against 6.2 as it ran.",
    "Riders would allow 26 minutes to be on time on 9 in 10 trips.",
    "96 pairs of buses would bunch, and 58% would begin closing up between Market and North Bank.",
    "{origin}{opening_address}&try=bridge-lane",
  ]

  tab.click("Back to as it ran")
  lines = copy_lines(tab)
  expect lines[..4] == opening_lines and lines[4] == "{origin}{opening_address}"
}

test "a what-if with no pairs, or one, isn't put as fact either" {
  (query, expected) = each(
    (
      "from=westfield&to=cannery&hours=21-22&try=trips",
      "No buses would bunch at these stops in these hours.",
    ),
    (
      "from=market&to=central&hours=8-9&routes=9&try=hold",
      "1 pair of buses would bunch, and it would begin closing up between Westfield and Cannery.",
    ),
  )

  expect copy_lines(open_tab("/?{query}"))[3] == expected
}

test "with holding on, the summary declines to judge it, until the trip starts elsewhere" {
  tab = open_tab("/?from=library&to=hospital&hours=16-19&try=bridge-hold")
  expect copy_lines(tab)[1]
    == "A bus would come every 8.4 minutes on average, and riders would wait 5.7 minutes, "
      + "against 6.3 as it ran. {caveat}"

  tab.type("From", "South Bank")
  expect not copy_lines(tab).any(line => line.contains(caveat))
}

test "with holding from Library, the summary still gives the time to allow and the pairs" {
  expect copy_lines(open_tab("/?from=library&to=hospital&try=hold&sure=95"))[2..4] == [
    "Riders would allow 33 minutes to be on time on 19 in 20 trips.",
    "118 pairs of buses would bunch, and 53% would begin closing up between Market and North Bank.",
  ]
}

test "the summary has the headline's average gap, while the chart keeps the gaps at both edges" {
  tab = open_tab("/?from=hospital&to=harbor&hours=16-17")
  tab.click("Copy summary")
  expect (tab.copied() else "").lines()[1].starts_with("A bus comes every 8.8 minutes")
  expect tab.has_text(css(".gap-chart .finding"), "36% of the 150 gaps")
}

// Reads each figure from the panel that prints it. There have to be several pairs.
fn expect_the_pages_figures(tab: BrowserTab, lines: [Text]) {
  headline = tab.texts(css(".headline h2"))[0]
  expect between(lines[1], "every ", " ") == between(headline, "every ", " ")
  expect between(lines[1], " wait ", "\n")
    == between(headline.cut_text("Riders").1 else "", " wait ", "\n")

  advice = tab.texts(css(".allowance .finding"))[0]
  expect between(lines[2], "llow ", " ") == between(advice, "Allow ", " ")
  expect between(lines[2], "on time on ", " trips") == between(advice, "on time on ", " trips")

  finding = tab.texts(css(".origins .finding"))[0]
  expect lines[3].cut(' ').0 == finding.cut(' ').0
  expect between(lines[3], ", and ", " ") == between(finding, ", and ", " ")
  expect between(lines[3], "closing up ", ".") == between(finding, "closing up ", ".")
}

test "each figure is the page's, even while the table of remedies is behind a drag" {
  tab = open_tab(each("/", "/?month=268&try=doors-hold"))
  point_at_stop(tab, :central)
  tab.pointer_down()
  point_at_stop(tab, :hospital)
  tab.press_in("Copy summary", "enter")
  expect tab.attribute(css(".remedies"), "aria-busy") == "true"
  lines = five_lines(tab.copied())
  expect lines[0].starts_with("Central Station to Hospital,")
  expect_the_pages_figures(tab, lines)
}

type Change = start | destination | hours | route | month | remedy | certainty

fn make(tab: BrowserTab, change: Change) {
  match change {
    :start => tab.type("From", "Market")
    :destination => tab.type("To", "Library")
    :hours => tab.type("Start hour", "17")
    :route => tab.click(css("button.route-4"))
    :month => tab.click("Invent another month")
    :remedy => tab.click(role(:switch, "Board at all doors"))
    :certainty => tab.click("4 in 5")
  }
}

test "each change takes the message away, and the next summary has the page's figures and address" {
  set_time_limit(2m)
  tab = open_tab("/")
  var before = copy_lines(tab)
  for change in Change.all {
    make(tab, change)
    expect message(tab) == ""
    after = copy_lines(tab)
    expect after != before
    expect_the_pages_figures(tab, after)
    wait(1s)
    expect after[4] == "{origin}{tab.address()}"
    before = after
  }
}

test "whatever is chosen, a summary's link opens on every figure that it gives" {
  set_time_limit(2m)
  tab = open_tab("/")
  for change in each(Change.all.list(), Change.all.reversed()) {
    make(tab, change)
    lines = copy_lines(tab)
    tab.visit(lines[4].strip_prefix(origin) else panic("the link is to this page"))
    expect copy_lines(tab) == lines
  }
}

test "the message stays while the summary does, and doesn't come back once it has gone" {
  tab = open_tab("/")
  tab.click("Copy summary")
  tab.click("9 in 10")
  tab.click("North Bank → South Bank")
  wait(1m)
  expect message(tab) == "Copied."
  expect copy_lines(tab)[..4] == opening_lines

  tab.click("19 in 20")
  tab.click("9 in 10")
  expect message(tab) == ""
}

test "the button works by keyboard, and keeps the focus" {
  tab = open_tab("/")
  tab.focus("Copy summary")
  tab.press(each("enter", "space"))
  expect five_lines(tab.copied())[..4] == opening_lines
  expect message(tab) == "Copied." and tab.is_focused("Copy summary")
}

test "there's no button where no route makes the trip" {
  tab = open_tab(each("/?from=northgate&to=cannery", "/?routes=none"))
  expect tab.is_visible(css(".no-service")) and not tab.is_visible("Copy summary")
  tab.visit("/")
  expect tab.is_visible("Copy summary")
}

// It refuses all but a summary at 19 in 20.
type FussyCopier {}

FussyCopier is Copier {
  fn write(self, text: Str) -> Copier.write {
    if text.contains("19 in 20") { :copied } else { :refused }
  }
}

const refusal = "Couldn't copy. Select the text below."

test "a refused summary is shown, until it would be different" with Copier = FussyCopier {} {
  tab = open_tab("/")
  tab.resize(360, 740)
  tab.click("Copy summary")
  expect message(tab) == refusal
  expect five_lines(tab.value("Summary")) == opening_lines + ["{origin}{opening_address}"]
  expect not tab.overflows_horizontally(css("html"))
  expect not tab.overflows_horizontally("Summary")
  tab.press("tab")
  expect tab.is_focused("Summary")

  tab.type("Start hour", "17")
  expect message(tab) == "" and not tab.is_visible("Summary")
}

test "a press after a refusal may succeed" with Copier = FussyCopier {} {
  tab = open_tab("/")
  tab.click("Copy summary")
  expect message(tab) == refusal and tab.is_visible("Summary")
  tab.click("19 in 20")
  tab.click("Copy summary")
  expect message(tab) == "Copied." and not tab.is_visible("Summary")
}
