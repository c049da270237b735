import test_tabs { css, open_blank_tab, open_tab }
import ../helpers { caveat }
import ../model { Question, as_minutes }

with test_tabs

const if_higher =
  "When buses come unevenly, the long gaps catch more people, and keep each of them longer."

const if_equal = "Here riders wait about half the average gap."

const if_lower = "Riders wait less than half the average gap because that average counts the whole "
  + "of each gap that ends in your hours, while the wait counts only the riders within them."

test "a wait that's under half the average gap is put down to counting gaps whole" {
  tab = open_tab("/?from=westfield&to=cannery&hours=17-18&routes=9&month=1")
  expect tab.has_text(css(".headline h2"), "sounds like a wait of 8.5.")
  expect tab.texts(css(".headline em")) == ["8.4 minutes"]
  expect tab.texts(css(".because")) == [
    "{if_lower} Here 6% of riders wait more than 16 minutes, which by the timetable nobody should.",
  ]
}

test "the wait and half the gap are compared as they're printed" {
  // In each hour they're under three seconds apart, but at 7 am they round different ways.
  (hours, half, wait, explanation) = each(
    ("19-20", "8.4", "8.4", if_equal),
    ("12-13", "8.2", "8.2", if_equal),
    ("7-8", "8.2", "8.1", if_lower),
  )
  tab = open_tab("/?from=northgate&to=alder_park&hours={hours}&routes=4")
  expect tab.texts(css(".waits dd"))[1..] == ["{half} min", "{wait} min"]
  expect tab.texts(css(".because"))[0].starts_with("{explanation} Here ")
}

test "in every hour, the explanation agrees with the figures that are printed above it" {
  set_time_limit(2m)

  // At North Bank some waits reach 10.0, which as text would come before 8.9, and none is equal.
  (trip, kinds) = each(
    ("from=northgate&to=alder_park&routes=4", 3),
    ("from=north_bank&to=south_bank&routes=9", 2),
  )
  tab = open_blank_tab()
  var seen = Set<Text>()
  for hour in 6..22 {
    tab.visit("/?{trip}&hours={hour}-{hour + 1}")
    [_, half, wait] = tab.texts(css(".waits dd")).filter_map(text => text.cut(' ').0.to_float())
      else panic("there are three waits")
    explanation = if wait > half { if_higher } else if wait < half { if_lower } else { if_equal }
    expect tab.texts(css(".because"))[0].starts_with("{explanation} Here ")
    seen.add(explanation)
  }

  expect seen.size == kinds
}

test "a what-if names its remedies, and gives the wait as it ran" {
  tab = open_tab("/?try=lane-bridge")
  expect tab.texts(css(".headline .what-if"))
    == ["What if: Bridge down at the rush + Bus lane to North Bank"]
  expect tab.texts(css(".headline h2 span"))
    == ["Riders would wait 5.2 minutes, against 6.2 as it ran."]

  tab.type("From", "Market")
  tab.type("Start hour", "18")
  as_ran = Question { from: :market, first_hour: 18 }.average_wait()
  expect tab.has_text(css(".headline h2"), "against {as_minutes(as_ran)} as it ran.")

  tab.click("Back to as it ran")
  expect tab.count(css(".headline .what-if")) == 0
  expect tab.texts(css(".headline h2 span")) == ["Riders wait {as_minutes(as_ran)} minutes."]
}

test "the headline declines to judge holding only while it's on, and the trip is from Library" {
  tab = open_tab("/?from=library&to=hospital&hours=16-19")
  expect not tab.has_text(css(".headline"), caveat)
  tab.visit("/?from=library&to=hospital&hours=16-19&try=bridge-hold")
  expect tab.has_text(css(".headline"), caveat)
  tab.type("From", "South Bank")
  expect not tab.has_text(css("body"), caveat)
}

test "from Hospital, the average gap is the same in two hours as in each of them" {
  tab = open_tab("/?from=hospital&to=harbor&hours={each("16-17", "17-18", "16-18")}")
  expect tab.has_text(css(".headline h2"), "A bus every 8.8 minutes sounds like a wait of 4.4.")
  expect tab.texts(css(".waits dd"))[1..] == ["4.4 min", "8.3 min"]
}

test "the explanation goes by the gaps that end in the hours" {
  (hours, gap, half, wait, explanation) = each(
    ("17-18", "17.0", "8.5", "8.4", if_lower),
    ("10-11", "16.4", "8.2", "8.2", if_equal),
    ("21-22", "16.3", "8.2", "8.4", if_higher),
  )
  tab = open_tab("/?from=westfield&to=cannery&hours={hours}")
  expect tab.has_text(css(".headline h2"), "A bus every {gap} minutes")
  expect tab.texts(css(".waits dd"))[1..] == ["{half} min", "{wait} min"]
  expect tab.texts(css(".because"))[0].starts_with(explanation)
}
