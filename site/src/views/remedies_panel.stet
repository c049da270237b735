// What each remedy would save on the reader's trip.
import fields
import extra/data_table
import ../rules/remedies { Remedy }
import ../rules/savings { Outcome, Trial, biggest_cut, setbacks }
import ../selection
import ../what_if { Measured }
import ../words { as_printed, from_tenths, holding_caveat }

pub view RemediesPanel() {
  <section class="panel remedies" aria-busy={what_if.is_behind}>
    <h2>"What would help"</h2>
    <Finding/>
    <div class="switches-and-table">
      <div class="switches" role="group" aria-label="Remedies to try">
        for remedy in Remedy.all { <Switch remedy={remedy}/> }
        <p class="caption">
          "Switch some on to see the whole page as it would have been with them."
        </p>
      </div>
      <div class="stack">
        <SavingsTable/>
        <p class="caption">
          "Wait: the riders’ average, in minutes. Trip: their average wait and ride together. Allow: the "
          "minutes that are enough for {selection.certainty.label} trips. Pairs: the bunched pairs. "
          "▼ is better than as it ran, and ▲ is worse."
        </p>
      </div>
    </div>
  </section>
}

table description(remedy: Remedy) -> Str {
  :trips  => "No trip is canceled."
  :bridge => "No lifts for boats from 7 to 9 am, or from 4 to 7 pm."
  :lane   => "Buses pass the traffic jam after Market."
  :doors  => "Riders take half as long to get on, at every stop."
  :hold   => "A bus that’s close behind another waits up to 3 minutes, to leave 6 after it."
}

view Switch(remedy: Remedy) {
  <div class="switch">
    <label>
      <input
        type="checkbox"
        role="switch"
        aria-describedby="about-{remedy.name}"
        checked={selection.remedies.has(remedy)}
        on.change={selection.switch_remedy(remedy, checked)}
      />
      {remedy.title}
    </label>
    <small id="about-{remedy.name}">{description(remedy)}</small>
  </div>
}

// A remedy that can't be judged is left out of the finding, which then says why.
fn trials(figure: fn(Outcome) -> F64) -> List<Trial> {
  what_if.alone
    .filter(((_, measured)) => measured.are_times_judged)
    .map(((remedy, measured)) => Trial { remedy, tenths: as_printed(figure(measured.outcome)) })
}

view Finding() {
  as_ran = what_if.as_ran.outcome
  (wait, waits) = (as_printed(as_ran.wait), trials(outcome => outcome.wait))
  (trip, trips) = (as_printed(as_ran.trip), trials(outcome => outcome.trip))
  longer = setbacks(trip, trips)

  <p class="finding">
    <BiggestCut figure="wait" as_ran={wait} trials={waits}/>
    <BiggestCut figure="trip" as_ran={trip} trials={trips}/>
    for trial in longer key trial.remedy {
      <strong class="felt">"“{trial.remedy.title}” makes the trip longer"</strong>
      ", {before_and_after(trip, trial)}. "
    }
    if longer.is_empty() { "No single remedy makes the trip longer. " }
    if what_if.alone.any(((_, measured)) => not measured.are_times_judged) { {holding_caveat} }
  </p>
}

view BiggestCut(figure: Str, as_ran: Int, trials: List<Trial>) {
  if biggest_cut(as_ran, trials) is some(best) {
    <strong>"“{best.remedy.title}” cuts the {figure} most"</strong>
    ", {before_and_after(as_ran, best)}. "
  } else {
    "No single remedy cuts the {figure}. "
  }
}

fn before_and_after(as_ran: Int, trial: Trial) -> Text {
  "from {from_tenths(as_ran)} to {from_tenths(trial.tenths)} minutes"
}

// The averages are in tenths of a minute, so that a change is the one between the printed figures.
data Row { name: Text, wait: Int, trip: Int, allow: Int, pairs: Int, are_times_judged: Bool }
Row is fields.Fields

fn row_for(name: Str, measured: Measured) -> Row {
  outcome = measured.outcome
  Row {
    name,
    wait: as_printed(outcome.wait),
    trip: as_printed(outcome.trip),
    allow: outcome.allow,
    pairs: outcome.pairs,
    are_times_judged: measured.are_times_judged,
  }
}

const columns = [
  data_table.column("name", "Remedy", sortable: false),
  data_table.column("wait", "Wait", sortable: false),
  data_table.column("trip", "Trip", sortable: false),
  data_table.column("allow", "Allow", sortable: false),
  data_table.column("pairs", "Pairs", sortable: false),
]

view SavingsTable() {
  live as_ran = row_for("As it ran", what_if.as_ran)
  live rows = {
    var all: List<Row> = [@as_ran]
    for (remedy, measured) in what_if.alone { all.push(row_for(remedy.title, measured)) }
    if what_if.together is some(measured) { all.push(row_for("Your remedies together", measured)) }

    all
  }

  live table = data_table.table(@rows, row => row.name, columns)

  <data_table.Table table={@table} label="What each remedy would save" cards={false}>
    view cell(row, field) {
      // A figure is compared with the one as it ran only where that's fair.
      against = if row.are_times_judged { some(@as_ran) } else { none }
      match field {
        "name" => <span class="name">{row.name}</span>
        "wait" => <Figure figure={row.wait} against={against?.wait} is_in_tenths={true}/>
        "trip" => <Figure figure={row.trip} against={against?.trip} is_in_tenths={true}/>
        "allow" => <Figure figure={row.allow} against={against?.allow}/>
        else => <Figure figure={row.pairs} against={@as_ran.pairs}/>
      }
    }
  </data_table.Table>
}

view Figure(figure: Int, against: Int?, is_in_tenths: Bool = false) {
  fn written(number: Int) -> Text {
    if is_in_tenths { from_tenths(number) } else { number.with_commas() }
  }

  <span class="figure">{written(figure)}</span>
  if against is some(as_ran) and figure != as_ran {
    (arrow, verdict) = if figure < as_ran { ("▼", "better") } else { ("▲", "worse") }
    change = written((figure - as_ran).abs())

    <small
      class="change"
      class.is-worse={figure > as_ran}
      role="img"
      aria-label="{verdict} by {change}"
    >
      "{arrow}{change}"
    </small>
  }
}
