import test_tabs { css, open_blank_tab, open_tab }
import ../helpers { expect_long_gaps }
import ../model { Question, as_percent }

with test_tabs

test "each column has its share of the gaps and of the riders" {
  tab = open_tab("/")
  (gaps, riders) = (Question {}.gaps(), Question {}.riders())
  for i in 0..12 {
    (low, high) = (if i == 0 { -1 } else { i * 120 }, (i + 1) * 120)
    of_gaps = as_percent(gaps.count(gap => low < gap <= high), gaps.size)
    of_riders = as_percent(riders.count(rider => low < rider.gap <= high), riders.size)
    expect tab.name_of(css(".bin:nth-child({i + 1})"))
      == "{i * 2} to {i * 2 + 2} min: {of_gaps} of gaps, {of_riders} of riders"
  }
}

test "the last column has all the gaps that are longer than the rest" {
  expect open_tab("/").name_of(css(".bin:last-child")) == "Over 24 min: 3% of gaps, 8% of riders"
}

test "the sentence counts the gaps that are half as long again as the timetable's" {
  tab = open_tab("/")
  tab.click(css("button.route-9"))
  expect_long_gaps(tab, Question { routes: [:four] }, 24)
}

test "the bars are drawn to one scale" {
  tab = open_tab("/")
  (gaps, riders) = (Question {}.gaps(), Question {}.riders())
  bunched = F64(gaps.count(gap => gap <= 120)) / F64(gaps.size)
  stranded = F64(riders.count(rider => rider.gap > 24 * 60)) / F64(riders.size)
  drawn = tab.bounding_box(css(".bin:last-child .riders")).height
    / tab.bounding_box(css(".bin:first-child .gaps")).height
  expect drawn.is_near(stranded / bunched, 0.02)
}

test "long gaps that catch less than their share of riders are put down to the edges" {
  tab = open_tab("/?from=library&to=central&hours=9-10&routes=4")
  expect tab.has_text(css(".gap-chart .finding"), "minutes are 7% of the")
  expect tab.texts(css(".gap-chart .finding"))[0].ends_with(
    "they catch 5% of the riders. That’s less than their share because some cross an edge of your "
      + "hours, and only the riders within those hours count."
  )
}

test "in every hour, the printed shares either bear out the heading or are explained" {
  set_time_limit(2m)
  tab = open_blank_tab()
  var seen = Set<Int>()
  for hour in 6..22 {
    tab.visit("/?from=central&to=university&routes=4&hours={hour}-{hour + 1}")
    [of_gaps, of_riders] = tab.texts(css(".gap-chart .finding strong"))
        .filter_map(text => text.cut('%').0.to_int())
      else panic("there are two shares")
    expect tab.has_text(css(".gap-chart .finding"), "less than their share")
      == (of_riders < of_gaps)
    seen.add((of_riders - of_gaps).clamp(-1, 1))
  }

  // The riders' share has been higher, the same and lower.
  expect seen.size == 3
}
