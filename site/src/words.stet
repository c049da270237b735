// How figures are written. One that can't be worked out is shown as a dash.
import ./rules/hours { Hours }
import ./rules/remedies { Remedy }
import ./rules/town { Route }
import ./rules/tracing { Stretch }

pub fn minutes(seconds: F64?) -> Text { seconds.map(it => (it / 60.0).to_fixed(1)) else "–" }

// The tenths of a minute that a reader sees. Two figures that print alike can't be called
// different.
pub fn as_printed(seconds: F64) -> Int {
  minutes(seconds).replace(".", "").to_int() else panic("minutes are printed to one decimal")
}

pub fn from_tenths(tenths: Int) -> Text { (F64(tenths) / 10.0).to_fixed(1) }

pub fn percent(share: F64?) -> Text { share.map(it => "{(it * 100.0).to_fixed(0)}%") else "–" }

fn on_dial(hour: Int) -> Int { (hour + 11) % 12 + 1 }

fn half_of_day(hour: Int) -> Str {
  if hour % 24 < 12 { "am" } else { "pm" }
}

pub fn hour_name(hour: Int) -> Text { "{on_dial(hour)} {half_of_day(hour)}" }

pub fn hours_name(hours: Hours) -> Text { "{hour_name(hours.from)} to {hour_name(hours.to)}" }

pub fn clock_time(second: Int) -> Text {
  "{on_dial(second / 3600)}:{(second / 60 % 60).zero_pad(2)} {half_of_day(second / 3600)}"
}

const weekdays: List<Text> = ["Monday", "Tuesday", "Wednesday", "Thursday", "Friday"]

pub fn day_name(index: Int) -> Text { "{weekdays[index % 5]} of week {index / 5 + 1}" }

pub fn stretch_name(stretch: Stretch) -> Text {
  if stretch.from is some(from) { return "{from.title} → {stretch.to.title}" }
  if stretch.to.step == 0 { "Leaving {stretch.to.title}" } else { "Merging at {stretch.to.title}" }
}

// The same, for the end of a sentence.
pub fn stretch_phrase(stretch: Stretch) -> Text {
  if stretch.from is some(from) { return "between {from.title} and {stretch.to.title}" }
  if stretch.to.step == 0 {
    "before leaving {stretch.to.title}"
  } else {
    "before their routes merged at {stretch.to.title}"
  }
}

pub fn routes_name(routes: [Route]) -> Text {
  numbers = routes.map(route => "{route.number}")
  last = numbers.last() else return "no route"
  if numbers.size == 1 { return "route {last}" }
  "routes {numbers[..numbers.size - 1].join(", ")} and {last}"
}

pub fn remedies_name(remedies: [Remedy]) -> Text {
  remedies.map(remedy => remedy.title).join(" + ")
}

pub const holding_caveat = "These figures can't judge holding from Library, since they let nobody board a bus while it's held."

expect minutes(375.0 + 3.0) == "6.3" and minutes(none) == "–"
expect as_printed(375.0 + 3.0) == 63 and as_printed(2.0) == 0 and from_tenths(210) == "21.0"
expect percent(0.126) == "13%"
expect hours_name(Hours { from: 11, to: 12 }) == "11 am to 12 pm"
expect routes_name([:nine]) == "route 9" and routes_name(Route.all) == "routes 4, 9 and 22"
expect clock_time(17 * 3600 + 5 * 60 + 59) == "5:05 pm" and day_name(7) == "Wednesday of week 2"
expect stretch_name(Stretch { from: none, to: :northgate }) == "Leaving Northgate"
expect stretch_name(Stretch { from: none, to: :union_square }) == "Merging at Union Square"
