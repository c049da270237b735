// The page's answer in a sentence, and the three waits that it compares.
import ../figures
import ../rules/waits { average_gap, average_wait, share_waiting_over }
import ../selection
import ../words { hours_name, minutes, percent, routes_name }

pub view Headline() {
  live gap = average_gap(figures.chosen_gaps)
  live felt = average_wait(figures.chosen_gaps, selection.hours)
  live promised = average_wait(figures.promised_gaps, selection.hours)
  live if_even = @gap.map(seconds => seconds / 2.0)
  live longest = max(@felt else 1.0, @if_even else 1.0)

  <section class="headline">
    <p class="trip">
      "{selection.journey.from.title} to {selection.journey.to.title} · "
      "{routes_name(selection.service.routes)} · weekdays, {hours_name(selection.hours)}"
    </p>
    <h2>
      "A bus comes every {minutes(@gap)} minutes on average. "
      <span>"So why is the average wait " <em>"{minutes(@felt)} minutes"</em> "?"</span>
    </h2>
    <dl class="waits">
      <Wait label="The timetable promises" seconds={@promised} longest={@longest}/>
      <Wait label="Half the average gap is" seconds={@if_even} longest={@longest}/>
      <Wait label="Riders really wait" seconds={@felt} longest={@longest} is_felt={true}/>
    </dl>
    <p class="because">
      "Because the buses don’t come evenly, and a long gap catches more people than a short one. "
      <LongWaits/>
    </p>
  </section>
}

view Wait(label: Str, seconds: F64?, longest: F64, is_felt: Bool = false) {
  <div class.felt={is_felt}>
    <dt>{label}</dt>
    <dd>
      <span class="bar" style.width="{(seconds else 0.0) / longest * 80.0}%"></span>
      "{minutes(seconds)} min"
    </dd>
  </div>
}

view LongWaits() {
  limit = figures.promised_gaps.map(gap => gap.length()).max() else return
  share = share_waiting_over(limit, figures.chosen_gaps, selection.hours)

  <strong>"{percent(share)} of riders wait more than {limit / 60} minutes"</strong>
  ", which by the timetable nobody should."
}
