import test_tabs { css, open_tab, role, wait }
import ../model { Question, as_percent, enough_for }

with test_tabs

test "the advice is enough for the chosen share of riders" {
  tab = open_tab("/")
  (label, share) = each(("4 in 5", 80), ("19 in 20", 95))
  tab.click(label)

  suggested = enough_for(Question { is_by_timetable: true }, share)
  riders = Question {}.riders()
  late = as_percent(riders.count(rider => rider.trip > F64(suggested * 60)), riders.size)
  expect tab.texts(css(".allowance .finding")) == [
    "Allow {enough_for(Question {}, share)} minutes to reach Hospital on time on {label} trips. "
      + "The timetable suggests {suggested}, which would make you late on {late} of them.",
  ]
}

test "each hour's column is drawn to its own figures" {
  tab = open_tab("/")
  hour = each(6, 17)
  question = Question { first_hour: hour, end_hour: hour + 1 }
  (needed, typical) = (enough_for(question, 90), enough_for(question, 50))
  column = ".allowance .hour:nth-of-type({hour - 5})"
  expect (tab.attribute(css(column), "data-tip") else "").ends_with(
    "allow {needed} min, and half take {typical} or less"
  )

  top_label = tab.texts(css(".allowance .y-label")).last() else panic("the axis has labels")
  top = top_label.cut(' ').0.to_float() else panic("it's a number of minutes")
  for (part, minutes) in [(".needed", needed), (".typical", typical)] {
    height = tab.attribute(css("{column} {part}"), "height")?.to_float() else panic("it's drawn")
    expect height.is_near(F64(minutes) / top * 100.0, 0.02)
  }

  suggested = enough_for(Question { ..question, is_by_timetable: true }, 90)
  path = tab.attribute(css("{column} .timetable"), "d") else panic("it's drawn")
  y = path.words().list()[2].to_float() else panic("it begins with M, x and y")
  expect (100.0 - y).is_near(F64(suggested) / top * 100.0, 0.02)
}

test "the time that's enough for half of the riders can be read without a mouse" {
  tab = open_tab("/")
  tab.focus("19 in 20")
  tab.press("tab")
  wait(1s)
  question = Question { first_hour: 6, end_hour: 7 }
  expect tab.texts(role(:tooltip)) == [
    "6 am to 7 am: allow {enough_for(question, 90)} min, and half take {enough_for(question, 50)} or less",
  ]
}
