# The Wait Riders Feel

A bus dashboard that measures waiting as passengers meet it, and traces bunched buses back to the stretch where they began closing up. It invents twenty weekdays of scheduled and actual stop times for three routes, and runs in the browser with no server.

It's written in Stet, whose pages are experimental, and it has been tried only in Chromium.

    stet run --watch    # serves it at http://127.0.0.1:8080, and needs Node 22.15 or later
    stet test
    stet prove
    stet release        # writes the site to site/dist

## Using it

- **Stops.** Drag from one to another on the map, click one to move the nearer end, or use From and To.
- **Hours.** Drag across the bars, or use the slider. A drag across the grid of bunching picks stops and hours together. Escape gives up any drag.
- **Routes.** Click one to leave it out. One that misses either stop says which.
- **One day.** Pick a day, and point at its chart to be a rider who turns up then. Play moves the buses on the map.
- **Bunches.** Click a stretch to step through the pairs that began closing up there.

The address keeps the stops, hours, routes and month, so a link shows the same figures.

## The rules it keeps

1. A gap runs between buses in their actual order of arrival. A canceled trip never ends one, so it lengthens the gap that it was due in.
2. Routes are combined only if they serve both chosen stops.
3. Brushing hours never invents or shortens a gap. Gaps are measured over a whole day, and one that crosses an edge is kept whole.
4. Riders turn up at a steady rate, so a long gap catches more of them. Those who turn up in the chosen hours count, and each waits for the next bus, even if it comes after those hours.
5. A pair of buses *began* closing up on the first stretch where it lost half a minute for good. At the end of that stretch, and at every later stop up to and including the one where it met, it was at least 30 seconds closer than at the start of that stretch. If no stretch is like that, it began on the stretch where it met. The rule has a limit: a drift of less than half a minute on every stretch is put down to the stretch where the pair met.
6. The share of buses that come in pairs, in the grid and the sentence above it, counts just the buses that reach the stop in those hours, from their first second up to but not including their end. So each bus is in one hour's cell only. A bus is bunched if it came within two minutes of the one in front, even if that one came before the hours.

The brief left these open:

- A gap that crosses an edge counts in the hours on both sides, for the average gap, the chart of gaps and which pairs count. Long gaps are likelier to cross one, so the average gap runs a little high in a short range. The riders' wait has no such lean.
- The time to allow is a rider's wait plus the ride of the bus that they board, rounded up to a minute. No bus is ever too full to board.
- Two buses are bunched when one comes within two minutes of the other. A pair counts once, if it came one behind the other at a chosen stop in the chosen hours.
- A pair *met* on the stretch before the first stop where it was bunched. It *stayed* if it was bunched at every later stop that both buses serve. Tracing looks beyond the chosen stops and hours.
- A pair that meets at its last shared stop is left out of the share that stayed. One that's bunched at its first shared stop is listed under leaving or merging.

## What's proved, and what's tested

These are proved of the functions in site/src/rules, for any input on which they return:

- The routes that are combined are just the wanted ones that serve both stops. Which stops a route serves is only tested.
- Both ends of a day's gap are buses of those routes that really came then, and no bus that a rider could have taken came in between. The gaps follow on from each other, with one for each bus but the first.
- A brush gives only whole gaps from among those it was given. It keeps every gap that someone was waiting in during the hours, and none that was over before them or began after them.
- A gap's riders are those who turn up within both it and the hours, and its total wait equals their waits added up one by one. Dividing that into an average is only tested.
- The time to allow is enough for the chosen share of riders, and a second less isn't.
- The chart of gaps has as many gaps and riders as it was given. Which column each goes in is only tested.
- A day's count of buses at a stop is the number of those routes' buses that came there in the hours, on their way to the chosen destination. Those counted as bunched are just the ones that came within two minutes of the one in front. Where two ranges of hours meet, no bus is counted twice or missed. Joining the days and dividing into a share are only tested.
- Given a pair's spacings, the trace finds where it first met, where it began closing up and whether it stayed, as defined above. So it's never said to have begun later than a stretch where it lost half a minute for good, or on a stretch where it got no closer. Before the blamed stretch, it had closed by less than half a minute a stretch on average. Finding the pairs, measuring their spacings and counting them by stretch are only tested.

Everything else is only tested: the invented data, the links, the gestures, and what the page passes to those functions and draws from them. The page tests read back the figures and the charts, and compare them with site/src/model.tests, a slow model that sends riders to the stop one at a time.

## The code

site/src/rules has the rules, with no vars or views. The state is in selection.stet, figures.stet, one_day.stet and bunches.stet, and site/src/views has a file for each chart.

The page uses Stet's look, icons, tooltips, range slider and data table. Stet has no part for charts, so those are drawn here. It leaves extra/gestures and extra/zoomable, which pan and zoom, since these drags select. It leaves widgets/tabs too, since the strip of days is a small chart whose bars are buttons.
