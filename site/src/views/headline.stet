// The page's answer in a sentence, and the three waits that it compares.
import ../figures
import ../rules/waits { share_waiting_over }
import ../selection
import ../words {
  as_printed, holding_caveat, hours_name, minutes, percent, remedies_name, routes_name,
}
import ./copy_summary { CopySummary }

pub view Headline() {
  live felt = figures.wait
  live if_even = figures.gap / 2.0
  live longest = max(@felt, @if_even)

  <section class="headline">
    <p class="trip">
      "{selection.journey.from.title} to {selection.journey.to.title} · "
      "{routes_name(selection.service.routes)} · weekdays, {hours_name(selection.hours)}"
    </p>
    if selection.is_what_if {
      <p class="what-if">"What if: {remedies_name(selection.remedies)}"</p>
    }
    <h2>
      "A bus every {minutes(figures.gap)} minutes sounds like a wait of {minutes(@if_even)}. "
      if selection.is_what_if {
        <span>
          "Riders would wait "
          <em>"{minutes(@felt)} minutes"</em>
          ", against {minutes(figures.wait_as_ran)} as it ran."
        </span>
      } else {
        <span>"Riders wait " <em>"{minutes(@felt)} minutes"</em> "."</span>
      }
    </h2>
    if not figures.are_times_judged {
      <p class="caveat">{holding_caveat}</p>
    }
    <dl class="waits">
      <Wait label="Wait by the timetable" seconds={figures.wait_by_timetable} longest={@longest}/>
      <Wait label="Half the average gap" seconds={@if_even} longest={@longest}/>
      <Wait label="Riders’ average wait" seconds={@felt} longest={@longest} is_felt={true}/>
    </dl>
    <p class="because">
      <Explanation felt={as_printed(@felt)} if_even={as_printed(@if_even)}/>
      <LongWaits/>
    </p>
    <CopySummary/>
  </section>
}

view Explanation(felt: Int, if_even: Int) {
  if felt > if_even {
    "When buses come unevenly, the long gaps catch more people, and keep each of them longer. "
  } else if felt < if_even {
    "Riders wait less than half the average gap because that average counts the whole of each gap "
    "that ends in your hours, while the wait counts only the riders within them. "
  } else {
    "Here riders wait about half the average gap. "
  }
}

view Wait(label: Str, seconds: F64, longest: F64, is_felt: Bool = false) {
  <div class.felt={is_felt}>
    <dt>{label}</dt>
    <dd>
      <span class="bar" style.width="{seconds / longest * 80.0}%"></span>
      "{minutes(seconds)} min"
    </dd>
  </div>
}

view LongWaits() {
  limit = figures.longest_by_timetable
  share = share_waiting_over(limit, figures.remedied_gaps_in_hours, selection.hours)

  <strong>"Here {percent(share)} of riders wait more than {limit / 60} minutes"</strong>
  ", which by the timetable nobody should."
}
