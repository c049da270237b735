// The steps and readings that more than one file of page tests uses.
import test_tabs { BrowserTab, css, role }
import ./model { Question, as_percent }
import ./rules/remedies { Remedy }
import ./rules/town { Stop }
import ./views/map_layout { place }

pub const opening_address = "/?from=south_bank&to=hospital&hours=16-19&routes=4-9-22&month=1"

pub fn point_at_stop(tab: BrowserTab, stop: Stop) {
  tab.point_at(css(".line-map"), place(stop).x, place(stop).y)
}

pub fn expect_long_gaps(tab: BrowserTab, question: Question, minutes: Int) {
  (gaps, riders) = (question.gaps(), question.riders())
  of_gaps = as_percent(gaps.count(gap => gap > minutes * 60), gaps.size)
  of_riders = as_percent(riders.count(rider => rider.gap > minutes * 60), riders.size)
  expect tab.texts(css(".gap-chart .finding")) == [
    "Gaps of over {minutes} minutes are {of_gaps} of the {gaps.size.with_commas()} gaps, and they catch {of_riders} of the riders.",
  ]
}

pub fn between(text: Str, before: Str, after: Str) -> Text {
  rest = text.cut_text(before).1 else panic("no “{before}” in “{text}”")
  rest.cut_text(after).0
}

pub fn number(text: Str?) -> F64 { text?.to_float() else panic("it's a number") }

pub fn switch(tab: BrowserTab, remedy: Remedy) { tab.click(role(:switch, remedy.title)) }

pub const caveat = "These figures can't judge holding from Library, since they let nobody board a bus while it's held."

pub fn expect_allowance(tab: BrowserTab, certainty: Str, minutes: Int) {
  expect tab.texts(css(".allowance [aria-pressed=true]")) == [certainty]
  expect tab.texts(css(".allowance .finding"))[0].starts_with("Allow {minutes} minutes")
}

pub fn switched_on(tab: BrowserTab) -> List<Remedy> {
  Remedy.all.filter(remedy => tab.is_checked(role(:switch, remedy.title)))
}
