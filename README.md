# The Wait Riders Feel

A riders' group hears that a bus comes every eight minutes, and yet everyone seems to wait longer than four. This page shows why. It measures waiting as riders meet it, traces bunched buses back to the stretch of road where they began closing up, and tries five remedies. Its data is invented, with twenty weekdays of scheduled and actual stop times for three routes.

## Running it

The page runs in the browser with no server. It's written in Stet, and you need Node 22.15 or later to serve it.

    stet run --watch    # serves it at http://127.0.0.1:8080
    stet test           # takes about five minutes, and needs Chromium
    stet prove
    stet release        # writes the site to site/dist

## An example

Open <http://127.0.0.1:8080/?from=south_bank&to=hospital&hours=16-19>, which is a trip from South Bank to Hospital in the evening rush. The headline says:

> A bus every 8.4 minutes sounds like a wait of 4.2. Riders wait 6.2 minutes.

Scroll down to "What would help", and switch on "Bridge down at the rush". The whole page now shows the same month without those lifts of the drawbridge, and the headline says:

> A bus every 8.4 minutes sounds like a wait of 4.2. Riders would wait 5.5 minutes, against 6.2 as it ran.

Press "Copy summary" under the headline, and you have this to paste into a letter:

    South Bank to Hospital, routes 4 and 9, weekdays from 4 pm to 7 pm, in an invented town. What if: Bridge down at the rush.
    A bus would come every 8.4 minutes on average, and riders would wait 5.5 minutes, against 6.2 as it ran.
    Riders would allow 28 minutes to be on time on 9 in 10 trips.
    125 pairs of buses would bunch, and 64% would begin closing up between Market and North Bank.
    http://127.0.0.1:8080/?from=south_bank&to=hospital&hours=16-19&routes=4-9-22&month=1&try=bridge

"Back to as it ran" switches the remedies off.

## The rules

### Choosing a trip

- To choose the stops, drag from one to another on the map, click one to move the nearer end, or use From and To.
- To choose the hours, drag across their bars or use the slider. A drag across the grid of bunching chooses stops and hours together, when it ends.
- Escape or an interrupted touch gives up a drag on the map, the bars or the grid. A right click does nothing there, and nor does a second finger on a chart that's being dragged.
- Routes are combined only if they serve both stops, and one that misses a stop says which. Click a route to leave it out.
- The address keeps the stops, hours, routes, month, remedies and certainty, so a link shows the same figures. It doesn't keep the day, the stretch or the pair.
- In a link, `&sure=80` means 4 in 5 and `&sure=95` means 19 in 20. The address leaves out 9 in 10, which is also what a missing or unknown value means. Remedies are written as in `&try=bridge-lane`, and unknown or repeated names are ignored.

### Gaps

- A *gap* runs from one bus to the next in their actual order of arrival. A canceled trip never ends a gap, so it lengthens the one that it was due in. Of two buses that come in the same second, the one that reaches the chosen destination sooner is in front.
- Choosing hours never invents or shortens a gap. Gaps are measured over a whole day, and one that crosses an edge is kept whole and is in the hours on both sides. One that ends just as the hours begin isn't in them.
- A bus *comes in the hours* if it arrives from their first second up to, but not including, their end. So each bus belongs to just one hour.
- The *average gap* is that of the whole gaps ended by the buses that come to From in the hours. Where two ranges of hours meet, each gap counts toward just one, so the average for both together lies between theirs.
- The chart of gaps has every gap that's in the hours. That's more than the average is taken over, and in a short range it leans toward long gaps, which are likelier to cross an edge. When the long gaps' share of the riders prints lower than their share of the gaps, the chart puts that down to the edges.

### Waits

- Riders turn up at a steady rate, so a long gap catches more of them. Everyone who turns up in the hours counts, and waits for the next bus even if it comes after them. No bus is too full to board.
- Every rider has a bus to wait for, since each route runs a whole trip by 6 am and another from 10 pm on. A day that lacks one, in about one month in a thousand, is invented again.
- The *time to allow* is the wait plus the ride of the bus that a rider boards. It's rounded up to a minute, and is enough for the share of trips that the reader chooses, which is the *certainty*.
- The headline's explanation compares the wait with half the average gap as both are printed, so it never contradicts them. It puts a higher wait down to the long gaps, calls an equal one about half the gap, and puts a lower one down to the average's counting each gap whole.

### Bunches

- A bus is *bunched* if it comes within two minutes of the one in front, even if that one came before the hours. The grid and its sentence give the bunched share of the buses that come in the hours.
- Two buses are a *pair* if they came bunched, one right behind the other, at a stop on the trip, with their gap in the hours. Three in a bunch make two pairs at that stop, even in a tie. A pair counts once, and is traced over every stop that its buses share, even beyond the chosen stops and hours.
- A *stretch* is the road between two stops. A pair *met* on the stretch before the first stop where it was bunched, even if it parted and met again before the chosen stops. Passing between two stops isn't meeting. The time of the meeting is when the first of the two reached that stop.
- A pair *began* closing up on the first stretch where it lost half a minute for good. That means it was at least 30 seconds closer than at the stretch's start, both at its end and at every later stop up to and including the one where it met. If no stretch is like that, as in a slow drift, it began where it met.
- A pair's *loss* on a stretch is its spacing at the start minus its spacing at the end. It *lost the most* on the stretch with the largest loss, from where it began to where it met, both included, and on the earliest in a tie.
- A pair that's already bunched at its first shared stop has no loss, and goes under leaving or merging for Began, Lost most and Met alike.
- A pair *stayed* if it was bunched at every shared stop after it met, and was *together at the last* if it was bunched at the last of them, whether or not it parted before. The page gives both shares, out of the pairs that met with stops still to go, so the second is never below the first.
- The table counts each pair once in each of Began, Lost most and Met, and a stretch has a row if any of those is above 0. The finding names the worst stretch under Began and under Lost most, each with its share of all the pairs. In a tie, it names the higher row in the table's usual order.
- Click a stretch to step through the pairs that began there. The note on the map also goes by where pairs began.
- A pair's story says where it lost the most, and gives the loss to a tenth of a minute, so a second or two reads as 0.0. If the pair parted and was bunched again, the story names the first stop where it was back together, though it doesn't count as having stayed.

### One day

- Pick a day, and point at its chart to be a rider who turns up then. The rider always stays within the hours. "Play the day" moves the buses on the map.
- The chart of buses draws all the stops that the routes share, and shades just the pairs that the chosen stops and hours pick.
- "See that day" goes to a pair's day, with the rider as near to its meeting as the hours allow.
- Whenever the day shown is the followed pair's, and the pair met before the hours, the panel says where and when, and both charts go back to two minutes before that. The hours and the figures don't change, and the chart of waits is blank until the hours' first gap.

### Remedies

| Remedy | In a link | What it does |
|-|-|-|
| Run every trip | `trips` | No trip is canceled. A restored trip has middling luck, with one half for each random draw. |
| Bridge down at the rush | `bridge` | A lift that overlaps 7 to 9 am or 4 to 7 pm at all doesn't happen. One that only touches an end of those hours still does. |
| Bus lane to North Bank | `lane` | Traffic from Market to North Bank is an ordinary street's, which adds up to 22 seconds at a quiet hour in place of 200. |
| Board at all doors | `doors` | Each rider takes half as long to board, everywhere. |
| Hold buses at Library | `hold` | A bus that's ready to leave Library is held until 6 minutes after the bus that arrived before it for the same last stop really left, but for 3 minutes at most. The day's first bus for each last stop isn't held. |

- Remedies run the same month again, and never have a day invented afresh. Apart from what they change, the lifts, crowding, cancellations and each trip's own luck are the same, and so is every arrival upstream of where they act. Knock-on effects follow, so a bus after a shorter gap loads fewer people.
- With no remedy on, every figure is the month's as it ran. With any on, all of the rules above still apply. So if holding would keep a route's first bus from a boarding stop until after 6 am, and leave riders uncounted, that day runs without it. No month is known in which that happens.
- A what-if is never shown as fact. The headline names the remedies and gives the wait as it ran, and a notice stays in view.
- Each row of "What would help" agrees with the rest of the page when just its remedies are on. Savings don't add up, so "Your remedies together" is one run with them all.
- The table's arrows and its finding compare figures as they're printed. The finding names the single remedy that cuts the wait most and the one that cuts the trip most, or says that none does, and a tie goes to the earlier remedy. It also names any that makes the trip longer.
- From Library, the page declines to judge holding, since its waits let nobody board a bus that's standing there. The finding compares the other four remedies, and ends with a sentence that says why. A row that includes holding keeps its figures, but has no arrow under Wait, Trip or Allow. With holding on, that sentence is also under the headline, and ends the summary's second line.
- During a drag of the controls, the table and its finding fade, and catch up when the pointer lifts or has rested for a quarter of a second. Until then, they judge holding by the trip whose figures they show.

### The summary

- The summary is five lines of plain text, as in the example, with ordinary spaces and no line break at the end. There's no button where no route makes the trip.
- Its figures and its link are those of the page at the moment of the press, even if a choice changed an instant before. The link opens on every figure that the summary gives.
- With a remedy on, its first line names the remedies, the next three say "would", and the second gives the wait as it ran. With none, it states the figures as fact.
- "Copied." shows beside the button, and is announced to a screen reader. If the browser refuses, the page says so and shows the text to select. The message and that text go once the summary would be different, even if only in its link, and don't come back when the choices do.

## Limits

- The savings are the invented town's, and are no forecast for a real one.
- Waits go by arrivals, so someone who turns up while a bus is held waits for the next.
- A meeting on a branch that the routes don't share has its time on the day's chart, but no row.
- A tap shows no tooltip, and with forced colors the chart of gaps and the hours' chart have no bars.
- Stet's pages are experimental. This one has been tried only in Chromium, and never with a screen reader.

## What's proved

The proofs are about the functions in site/src/rules, for any input on which they return. Each average or share that those give is one exact count divided by another in floating point, and there's none if there's nothing to divide by.

- **Routes.** Each route serves just the stops on its list, in order, and that list is written apart from the code. The combined routes are just the wanted ones that serve both stops, and a trip's stops are just theirs from one end to the other.
- **Gaps.** A day's gaps, the ones that the hours pick and the average gap all follow the rules above, and none of a day's gaps is picked twice. That two ranges' average lies between theirs is proved of the exact fractions. In the chart of gaps, each gap and its riders are in the one column that fits, and each share is out of all the chosen gaps or riders.
- **Waits.** The average wait, the average trip, and the shares who wait over a limit or would be late, are what you'd get by taking one rider for each second of the hours. Picking gaps by the hours doesn't change the wait. The time to allow is the fewest whole minutes that are enough, and being surer never means allowing less. A rider is told to take the bus that ends their gap.
- **Riders.** With any route chosen, no rider is left out or counted twice. That rests on each route's early and late bus, which are checked whenever a day is invented or run again.
- **Bunched buses.** The counts of buses and of bunched buses follow the rules above, and add up across days and across ranges of hours that meet.
- **Pairs.** The pairs are just those that the rule describes, each listed once and traced from its own buses' times. Where each met, began, lost the most, parted and was back together, and both shares of those that kept together, are as defined. No pair is blamed on a stretch where it got no closer, and before it began it had closed by under half a minute a stretch on average.
- **Stretches.** Each pair is counted on the right stretch, once in each column. No stretch has two rows, no row has three zeros, and the worst stretch has the highest count in its column. A stretch is a road on both buses' routes, provided that each called at just its route's stops.
- **Remedies.** Holding never sends a bus off early, keeps it over three minutes, or keeps it once it's six minutes behind, and lets it go closer only when the three are up. Given the printed figures, the biggest cut and the remedies that make a figure worse are picked by the rule. The remedies that are read from a link are in their usual order, and none is there twice.

Some things are checked as the page runs, wherever the compiler hasn't proved them. It checks that times, hours and trips are valid, that no sum overflows, that each figure has a rider or a bus to go by, and that a pair has a stop where it met. A failure there is a panic, and not a wrong figure.

## What's only tested

- All that the page hands to those functions, and all that it prints and draws from their answers, is only tested. That includes counting each day's gaps once in the month, halving the average gap, choosing what counts as a long gap, the worst stretches' shares, ties between stretches, the order of rows, and rounding.
- So are the explanations, the stories, the findings' words, the day's charts, the links, the gestures, the buses on the map, and fitting a phone that's 360 pixels wide.
- The timetable and the rest of the invented data are only tested, including that each bus calls at just its route's stops.
- The remedies' savings are only tested, and so is which bus is in front of a held one. On generated days, nothing changes upstream, the same trips are canceled unless all are run, and a day with no remedy is the same to the second. The effects further down are compared with figures that the owner gave, and three months' arrivals with what they've always been. Tests also check that the table agrees with the page, where holding isn't judged, and that a what-if says so.
- Every rule of the summary is only tested, with a faked refusal. A real refusal, a slow browser and a press in the very instant of a change were tried by hand.

The page tests read the figures and charts back for several choices, and compare them with site/src/model.tests, a slow model that sends riders to the stop one at a time. It takes its days from the page's own code, so it checks the measuring and not the inventing.

## The code

The program is in site/src.

- rules/ has the rules and their claims, with no vars or views.
- selection.stet keeps the reader's choices, and figures.stet works out the figures for them. what_if.stet measures each remedy, one_day.stet and bunches.stet keep the day and the pair, summary.stet words the summary, and copier.stet hands it to the clipboard.
- views/ has a file for each chart or panel, and drag.stet has what their drags share.
- A file's tests are beside it. app.tests tries the whole page and its address, and agreement.tests compares the table of remedies with the other panels. Shared helpers are in helpers.tests and rules/samples.tests.

The page uses Stet's look, icons, tooltips, range slider and data table. Stet has no part for charts, so those are drawn here. The page leaves extra/gestures and extra/zoomable, which pan and zoom, since its drags select. It leaves widgets/tabs, since the strip of days is a small chart whose bars are buttons. It leaves widgets/toasts, since the what-if's notice must stay until the remedies are off, and "Copied." belongs beside its button.
