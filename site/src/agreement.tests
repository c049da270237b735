// What-ifs across the whole page: the table of remedies has to agree with the other panels.
import test_tabs { BrowserTab, css, in_row, open_tab, wait }
import ./helpers { caveat, opening_address, point_at_stop, switch, switched_on }
import ./model { Question }
import ./rules/invent { invent_month }
import ./rules/remedies { Remedy }
import ./rules/town { Route, Stop }
import ./rules/trips { Day }
import ./views/remedies_panel { finding, is_behind, opening_finding, opening_rows, table_rows }

with test_tabs

test "two remedies get a row together, and the rest of the page shows the month with both" {
  tab = open_tab(each("/", "/?try=lane-tram-bridge-lane"))
  if switched_on(tab).is_empty() {
    switch(tab, :lane)
    expect table_rows(tab) == opening_rows
    switch(tab, :bridge)
  }

  wait(1s)
  expect tab.address() == "{opening_address}&try=bridge-lane"
  expect switched_on(tab) == [:bridge, :lane]
  expect table_rows(tab) == opening_rows + ["Your remedies together: 5.2 19.0 26 96"]
  expect finding(tab) == opening_finding
  expect tab.texts(css(".headline em")) == ["5.2 minutes"]
  expect tab.has_text(css(".gap-chart .finding"), "of the 462 gaps")
  expect tab.texts(css(".bunch-grid .finding strong")) == ["7%", "20%"]
  expect tab.texts(css(".origins > .finding strong"))[0] == "96 pairs"
  expect tab.texts(in_row("Market → North Bank", css(".count")))[0] == "56"
}

test "each row agrees with the rest of the page when just its remedy is on" {
  set_time_limit(2m)
  tab = open_tab("/?from=north_bank&to=harbor&hours=7-10&month=3")
  tab.click("4 in 5")
  for remedy in Remedy.all {
    switch(tab, remedy)
    [wait, _, allow, pairs] =
      tab.texts(in_row(remedy.title, css(".figure"))) else panic("a row has four figures")
    expect tab.texts(css(".headline em")) == ["{wait} minutes"]
    expect tab.texts(css(".allowance .finding .felt")) == ["{allow} minutes"]
    expect tab.texts(css(".origins > .finding strong"))[0] == "{pairs} pairs"
    switch(tab, remedy)
  }
}

// Whether holding keeps the route's buses standing at the stop, going just by a day's arrivals:
// they come to it as they did, and yet are later at the next.
fn are_kept_at(route: Route, stop: Stop, as_ran: Day, held: Day) -> Bool {
  to_next = Question { from: stop, to: route.stops()[stop.step + 1], routes: [route] }
  (before, after) = (to_next.buses(as_ran), to_next.buses(held))
  before.map(bus => bus.0) == after.map(bus => bus.0) and before != after
}

// A row has an arrow for each figure that differs, apart from the times if it can't be judged.
fn expect_arrows(tab: BrowserTab, row: Str, is_judged: Bool) {
  as_ran = tab.texts(in_row("As it ran", css(".figure")))
  for i, figure in tab.texts(in_row(row, css(".figure"))) {
    expect tab.count(in_row(row, css("td:nth-child({i + 2}) .change")))
      == Int(figure != as_ran[i] and (is_judged or i == 3))
  }
}

test "holding is judged from every stop but one where riders would see their bus stand" {
  set_time_limit(2m)
  (route, remedies) = each((Route.four, "doors-hold"), (Route.twenty_two, "bridge-doors"))
  (as_ran, held) = (invent_month(1).days[0], invent_month(1).run_again([:hold])[0])
  tab = open_tab(
    "/?to={route.last_stop.name}&from={route.first_stop.name}&hours=17-18&try={remedies}"
  )
  var declined = 0
  for stop in route.stops().filter(stop => stop != route.last_stop) {
    tab.type("From", stop.title)
    tab.click("Copy summary")
    is_kept = are_kept_at(route, stop, as_ran, held)
    is_kept_now = is_kept and switched_on(tab).has(:hold)
    declined += Int(is_kept)

    expect finding(tab).ends_with(caveat) == is_kept
    if is_kept { expect not finding(tab).contains(Remedy.hold.title) }
    for remedy in Remedy.all {
      expect_arrows(tab, remedy.title, not is_kept or remedy != :hold)
    }

    expect_arrows(tab, "Your remedies together", not is_kept_now)
    expect tab.has_text(css(".headline"), caveat) == is_kept_now
    expect (tab.copied() else "").lines()[1].ends_with(caveat) == is_kept_now
  }

  expect declined == 1
}

test "while the panel is behind a drag, it judges holding by the trip whose figures it shows" {
  tab = open_tab("/?try=hold")
  point_at_stop(tab, :library)
  tab.pointer_down()
  point_at_stop(tab, :hospital)
  expect is_behind(tab) and tab.has_text(css(".headline"), caveat)
  expect finding(tab) == opening_finding
  expect_arrows(tab, Remedy.hold.title, true)

  wait(300ms)
  point_at_stop(tab, :market)
  expect is_behind(tab) and not tab.has_text(css(".headline"), caveat)
  expect finding(tab).ends_with(caveat)
  expect_arrows(tab, Remedy.hold.title, false)
}
