// Where pairs of buses began closing up, lost the most and met, and how often they stayed together.
import fields
import extra/data_table
import ../bunches
import ../figures { Worst }
import ../rules/origins { Origin, fates }
import ../rules/ratio { ratio }
import ../words { percent, stretch_name, stretch_phrase }
import ./pair_tracer { PairTracer }

pub view OriginsPanel() {
  <section class="panel origins">
    <h2>"Where the bunches begin"</h2>
    if figures.worst(:began) is some(began) and figures.worst(:lost_most) is some(lost_most) {
      <Finding began={began} lost_most={lost_most}/>
      <div class="table-and-pair">
        <div class="stack">
          <OriginsTable/>
          <p class="caption">
            "Began: pairs that began closing up on the stretch. Lost most: pairs that closed up the "
            "most on it, of the stretches from where they began to where they met. Met: pairs that "
            "first came within two minutes on it. Stayed: how many of those kept that close at every "
            "later stop. Click a stretch to follow the pairs that began there."
          </p>
        </div>
        <PairTracer/>
      </div>
    } else {
      <p class="finding">
        "No two buses came within two minutes of each other at these stops in these hours."
      </p>
    }
  </section>
}

view Finding(began: Worst, lost_most: Worst) {
  live all = fates(figures.pairs)

  <p class="finding">
    <strong>{figures.pairs.size.with_noun("pair", "pairs")}</strong>
    " bunched at your stops in these hours, and "
    <strong class="felt">
      "{percent(began.share)} began closing up {stretch_phrase(began.stretch)}"
    </strong>
    ". Of all the pairs, "
    <strong class="felt">
      "{percent(lost_most.share)} lost the most {stretch_phrase(lost_most.stretch)}"
    </strong>
    ". "
    if @all.share_stayed() is some(share) {
      "Of those that met with stops still to go, "
      <strong>"{percent(share)} stayed together"</strong> " at every one, and "
      <strong>"{percent(@all.share_together_at_last())} were together"</strong> " at the last."
    }
  </p>
}

// `position` is the stretch's place among all of them, down the line.
data Row { position: Int, began: Int, lost_most: Int, met: Int, stayed: F64? }
Row is fields.Fields

const columns = [
  data_table.column("position", "Stretch", numeric: false),
  data_table.column("began", "Began"),
  data_table.column("lost_most", "Lost most"),
  data_table.column("met", "Met"),
  data_table.column("stayed", "Stayed"),
]

view OriginsTable() {
  live rows = List.filled_by(figures.by_stretch.size, position => {
    origin = figures.by_stretch[position]
    Row {
      position,
      began: origin.began,
      lost_most: origin.lost_most,
      met: origin.met,
      stayed: origin.fates.share_stayed(),
    }
  })

  live table = data_table.table(@rows, row => "{row.position}", columns, default_sort: "position")

  <data_table.Table table={@table} label="Pairs by stretch" cards={false}>
    view cell(row, field) {
      origin = figures.by_stretch.get(row.position) else return
      match field {
        "position" => <StretchButton origin={origin}/>
        "began" => <Count count={row.began} is_felt={true}/>
        "lost_most" => <Count count={row.lost_most} is_felt={true}/>
        "met" => <Count count={row.met} is_felt={false}/>
        else => <Stayed origin={origin}/>
      }
    }
  </data_table.Table>
}

view StretchButton(origin: Origin) {
  <button
    class="plain stretch"
    aria-pressed={origin.stretch == bunches.focus?.stretch}
    disabled={origin.began == 0}
    on.click={bunches.choose_stretch(origin.stretch)}
  >
    {stretch_name(origin.stretch)}
  </button>
}

view Count(count: Int, is_felt: Bool) {
  live most = figures.by_stretch
      .map(origin => max(origin.began, max(origin.lost_most, origin.met)))
      .max()
    else 0

  <span class="count" class.is-felt={is_felt}>
    <span>"{count}"</span>
    <span class="track"><i style.width="{(ratio(count, @most) else 0.0) * 100.0}%"></i></span>
  </span>
}

view Stayed(origin: Origin) {
  (stayed, parted) = (origin.fates.stayed, origin.fates.parted)

  if stayed + parted == 0 { "–" } else { "{stayed} of {stayed + parted}" }
}
