import icons { Icon }
import widgets/tooltips { Tooltips }
import ./copier { BrowserCopier, Copier }
import ./rules/town { Route }
import ./selection
import ./views/allowance_chart { AllowanceChart }
import ./views/bunch_grid { BunchGrid }
import ./views/controls { Controls }
import ./views/day_panel { DayPanel }
import ./views/gap_chart { GapChart }
import ./views/headline { Headline }
import ./views/hour_brush
import ./views/line_map
import ./views/method { Method }
import ./views/origins_panel { OriginsPanel }
import ./views/remedies_panel { RemediesPanel }
import ./views/what_if_notice { WhatIfNotice }
import ./what_if

with Copier = BrowserCopier {}

// The charts don't take the focus, so Escape is heard by the whole page.
fn cancel_drags() {
  line_map.cancel_drag()
  hour_brush.cancel_drag()
  bunch_grid.cancel_drag()
}

// The table of remedies is too slow to follow each step of a drag, so a press on the controls
// freezes the brushes that it goes by. That's wired here since it has to cover the slider too,
// whose drag is the widget's own. The pointer may lift anywhere, so the whole page thaws them.
view Page() {
  <div
    class="dashboard"
    on.keydown.escape={cancel_drags()}
    on.pointerup={what_if.thaw_brushes()}
    on.pointercancel={what_if.thaw_brushes()}
  >
    <header class="masthead">
      <h1><Icon name={icons.bus_front}/>"The Wait Riders Feel"</h1>
      <p>"Twenty invented weekdays on an invented town’s buses"</p>
      <button class="small" on.click={selection.next_month()}>
        <Icon name={icons.dices}/>"Invent another month"
      </button>
    </header>
    if selection.is_what_if { <WhatIfNotice/> }
    <div
      class="sidebar"
      on.scroll={line_map.follow_scroll()}
      on.pointerdown={what_if.freeze_brushes()}
    >
      <Controls/>
    </div>
    <main>
      if selection.service.routes.is_empty() {
        <NoService/>
      } else {
        <Headline/>
        <DayPanel/>
        <div class="side-by-side">
          <GapChart/>
          <AllowanceChart/>
        </div>
        <BunchGrid/>
        <OriginsPanel/>
        <RemediesPanel/>
      }
      <Method/>
    </main>
    <Tooltips delay={80ms}/>
  </div>
}

view NoService() {
  live journey = selection.journey
  live has_route = Route.all.any(route => @journey.stop_missed_by(route) is none)

  <section class="panel no-service" role="status">
    if @has_route {
      <h2>"Every route from {@journey.from.title} to {@journey.to.title} is left out"</h2>
      <p>"Click a route to count its buses again."</p>
      <button class="primary" on.click={selection.want_every_route()}>"Count every route"</button>
    } else {
      <h2>"No bus goes from {@journey.from.title} to {@journey.to.title}"</h2>
      <p>"A route counts only if it serves both stops. Pick two stops that share a line."</p>
    }
  </section>
}
