# The Wait Riders Feel

A bus dashboard that measures waiting as passengers meet it, and traces bunched buses back to the stretch where they began closing up. It invents twenty weekdays of scheduled and actual stop times for three routes, and runs in the browser with no server.

It's written in Stet, whose pages are experimental, and it has been tried only in Chromium.

    stet run --watch    # serves it at http://127.0.0.1:8080, and needs Node 22.15 or later
    stet test
    stet prove
    stet release        # writes the site to site/dist

## Using it

- **Stops.** Drag from one to another on the map, click one to move the nearer end, or use From and To.
- **Hours.** Drag across the bars, or use the slider. A drag across the grid of bunching picks stops and hours together. Escape gives up a drag on the map, the bars or the grid.
- **Routes.** Click one to leave it out. One that misses either stop says which.
- **One day.** Pick a day, and point at its chart to be a rider who turns up then. Play moves the buses on the map.
- **Bunches.** Click a stretch to step through the pairs that began closing up there. "See that day" goes to the pair's day, with the rider as near to its meeting as the hours allow.
- **Remedies.** "What would help" shows what each would save. Switch some on, and the whole page shows the month with them, until "Back to as it ran".
- **A summary.** "Copy summary", in the headline's panel, copies the main figures and a link, to paste into a letter.

The address keeps the stops, hours, routes, month, remedies and how sure the time to allow is, so a link shows the same figures. It ends in `&sure=80` for 4 in 5, or `&sure=95` for 19 in 20. At 9 in 10 it has no such part, and a missing or unknown value means 9 in 10. It doesn't keep the day, the stretch or the pair, which start over.

## The rules it keeps

1. A gap runs between buses in their actual order of arrival. A canceled trip never ends one, so it lengthens the gap that it was due in.
2. Routes are combined only if they serve both chosen stops.
3. Brushing hours never invents or shortens a gap. Gaps are measured over a whole day, and one that crosses an edge is kept whole.
4. Riders turn up at a steady rate, so a long gap catches more of them. Those who turn up in the chosen hours count, and each waits for the next bus, even if it comes after those hours.
5. A pair of buses *began* closing up on the first stretch where it lost half a minute for good. At the end of that stretch, and at every later stop up to and including the one where it met, it was at least 30 seconds closer than at the start of that stretch. If no stretch is like that, it began on the stretch where it met. The rule has a limit: a drift of less than half a minute on every stretch is put down to the stretch where the pair met.
6. The share of buses that come in pairs, in the grid and the sentence above it, counts just the buses that reach the stop in those hours, from their first second up to but not including their end. So each bus is in one hour's cell only. A bus is bunched if it came within two minutes of the one in front, even if that one came before the hours.
7. The headline's explanation never contradicts the figures above it. It goes by the riders' wait and half the average gap, both as printed. A higher wait is put down to the long gaps, an equal one is called about half the gap, and a lower one is put down to the average's counting the whole of each gap that ends in the hours. When the long gaps' share of the riders prints lower than their share of the gaps, the chart of gaps puts that down to those that cross an edge.
8. A pair's loss on a stretch is its spacing at the start minus its spacing at the end. It *lost the most* on the stretch with the largest loss, among those from where it began to where it met, both included. In a tie, it's the earliest. So each pair is counted exactly once under Lost most, never before it began or after it met, and no stretch in that span took more from it.
9. The average gap is that of the gaps ended by rule 6's buses at From, each one whole, even if it began before the hours. So where two ranges of hours meet, each gap counts toward the average of just one, and the average for both together lies between theirs.
10. The share of pairs that stayed together is given with the share that were together at the last. Both are out of the pairs that met with stops still to go. The second counts those bunched at their last shared stop, whether or not they parted before it, so it's never below the first.
11. Whenever the day shown is the followed pair's, and it met before the hours, both of the day's charts start early enough to include that time, and the panel says where and when it was. The hours and the figures don't change, and the rider stays within the hours.

The brief left these open:

- A gap that crosses an edge counts in the hours on both sides, for the chart of gaps and which pairs count. So the chart has more gaps than the average is taken over, and in a short range it leans toward the long ones, which are likelier to cross an edge.
- The time to allow is a rider's wait plus the ride of the bus that they board, rounded up to a minute. No bus is ever too full to board.
- Two buses are bunched when one comes within two minutes of the other. A pair counts once, if it came one behind the other at a chosen stop, with its gap in the chosen hours. A gap that ends just as they begin isn't in them, though the grid counts its bus.
- Of two buses that come in the same second, the one that reaches the chosen destination sooner is in front. So three in a bunch make two pairs at that stop, even in a tie.
- A pair *met* on the stretch before the first stop where it was bunched. It *stayed* if it was bunched at every later stop that both buses serve. Tracing looks beyond the chosen stops and hours, and goes to the first meeting even if the pair parted and met again before the chosen stops. Passing between two stops isn't meeting.
- If a pair parted and was bunched again further on, its story names the first stop after the parting where it was back together. It still doesn't count as having stayed.
- A pair that meets at its last shared stop is left out of both of rule 10's shares. One that's bunched at its first shared stop is listed under leaving or merging, for Began, Lost most and Met alike, and its story names no loss. Any other pair's story names the stretch where it lost the most, and the loss in minutes to one decimal, so a loss of a second or two reads as 0.0.
- A stretch has a row in the table if any of those three counts is above 0. The finding names the stretch where the most pairs began and the one where the most lost the most, each with its share of all the pairs. In a tie, it's the higher row in the table's usual order. Clicking a stretch, and the note on the map, go by where pairs began.
- The day's chart draws all the stops that the routes share, and shades only the pairs that the chosen stops and hours pick. So a meeting on a branch that they don't share has its time on the chart, but no row.
- A pair's meeting is timed by the first of its buses to reach the stop. Charts that go back to it start two minutes earlier still, and the chart of waits is blank until the first gap of the hours.
- As it ran, every route has a whole trip by 6 am and another from 10 pm on, so every rider has a bus to wait for. A day on which all of those are canceled, in about one month in a thousand, is invented again.

## The remedies

The same month can be run again with any of these. Each has a name for links, as in `&try=bridge-lane`, where unknown and repeated names are ignored.

1. **Run every trip** (`trips`). None is canceled. A restored trip has middling luck: every random draw that it needs is one half.
2. **Bridge down at the rush** (`bridge`). A lift that overlaps 7 to 9 am or 4 to 7 pm at all doesn't happen.
3. **Bus lane to North Bank** (`lane`). Traffic from Market to North Bank is an ordinary street's: it adds up to 22 seconds at a quiet hour, in place of 200.
4. **Board at all doors** (`doors`). Each rider takes half as long to board, everywhere.
5. **Hold buses at Library** (`hold`). A bus that would otherwise leave Library is held until 6 minutes after the departure of the bus that arrived before it for the same last stop, but for 3 minutes at most.

All else is the same month: the same lifts, crowding and cancellations, and each trip's own luck at the terminal, on each stretch and at each stop. Knock-on effects follow, so a bus after a shorter gap loads fewer people. A remedy never has a day invented afresh.

These must always hold:

- With no remedy on, every figure is the month's as it ran. With any on, rules 1 to 11 still hold.
- No remedy changes the luck of a trip that ran, or any arrival upstream of where it acts.
- Each row of "What would help" agrees with the rest of the page when just its remedies are on. "Your remedies together" is one run with them all, since savings don't add up.
- A what-if is never shown as fact. The headline names the remedies and gives the wait as it ran, and a notice stays in view. A summary that's copied names them and gives that wait too.

The finding names the single remedy that cuts the wait most, the one that cuts the trip most, and any that makes the trip longer. It compares figures as they're printed, and a tie goes to the earlier remedy. If none cuts a figure, it says so.

**From Library, the page declines to judge holding,** since its waits let nobody board a bus that's standing there. The finding compares just the other four remedies, and ends with a sentence that says why. A row that includes holding keeps its figures, and has no arrow under Wait, Trip or Allow. With holding on, the sentence is also in the headline's panel, and ends the summary's second line.

These were left open:

- A lift that ends just as a rush begins, or begins just as one ends, doesn't overlap it.
- A held bus goes by when the one in front really left, with any hold of its own. The day's first bus for each last stop isn't held.
- Rule 4 outranks holding. If holding kept a route's first bus from a stop until after 6 am, the riders who were there by then would go uncounted, so that one day runs without it. No month is known in which that happens.
- An arrow in the table gives the change between the two figures as they're printed.
- While a brush is being dragged, the table and its finding fade, and catch up when the pointer lifts or has rested for a quarter of a second. Until then, whether they judge holding goes by the trip whose figures they show.

There are two limits. The savings are the invented town's, and no forecast for a real one. And waits still go by arrivals, so someone who turns up while a bus is held waits for the next.

## The summary

"Copy summary" copies five lines of plain text, with ordinary spaces and no line break at the end: the trip, the average gap and the riders' wait, the time to allow at the chosen certainty, the bunched pairs and the stretch where the most began, and the page's whole address. "Copied." then shows beside the button, and a screen reader announces it. If the browser refuses, the page says so and shows the text to select. Either message, and that text, go once the summary would be different. Where no route makes the trip, there's no button.

These must always hold:

- Each figure in a summary is the one that the page prints at the moment of the press.
- Its link is the address for the choices at that moment, even if one changed an instant before.
- Its link opens on every figure that it gives.

These were left open:

- With a remedy on, the usual words would pass a what-if off as fact, in a letter that has no notice. So the first line ends by naming the remedies as the headline does, the next three say "would", and the second gives the wait as it ran.
- The summary changes with its link too, so another month takes the message away even if the figures are alike. A message that has gone doesn't come back when the choices do.

## What's proved, and what's tested

These are proved of the functions in site/src/rules, for any input on which they return. What the page hands to those functions, and what it prints and draws from their answers, is only tested. Each average or share is proved to be one exact count divided by another in floating point, and there's none if there's nothing to divide by.

**Routes**

- Each route serves just the stops on its list, in order from its first to its last. The list, in town.stet, is written apart from the code that it checks.
- The routes that are combined are just the wanted ones that serve both stops. The stops on a trip are just those that these routes call at, from one end of it to the other.

**Gaps**

- A day's gaps run between the buses of those routes that really came one right behind the other, so a canceled trip never ends one. Every bus but the day's first ends exactly one. Of two buses in the same second, the one that reaches the destination sooner is first.
- Choosing hours picks just the gaps that someone was waiting in during them, and those between two buses that came in the same second within them. Each is kept whole, and none of a day's is picked twice.
- The average gap is the total length, over their number, of just the gaps whose bus came in the hours. Where two ranges of hours meet, each gap counts toward just one, and as an exact fraction the average for both together lies between theirs.
- In the chart of gaps, each gap and its riders are in the one column that fits its length. Each share is out of all the chosen gaps or all their riders, both in the columns and for the gaps over a given length.

**Waits**

- One rider turns up in the middle of each second of the chosen hours, and boards the bus that ends the gap they're in. The average wait, the average trip, and the share who wait longer than a limit, are what you'd get by taking those riders one at a time. The average wait is the same whether it's worked out from all the gaps or from just those that the hours pick.
- On an invented day, with or without remedies and with any route chosen, no rider is left out or counted twice. That rests on each route having an early bus and a late one, which is checked as each day is invented or run again.
- The time to allow is the fewest whole minutes that are enough for the chosen share of those riders. The share who'd be late is counted from the same riders. Wanting to be surer never means allowing less.
- Someone who turns up in a gap is told to take the bus that ends it.

**Bunches**

- A day's count of buses at a stop is the number of those routes' buses that came there in the hours, on their way to the chosen destination. Those counted as bunched are just the ones that came within two minutes of the one in front, and the share is the one count over the other. A month's counts are its days' added up. Where two ranges of hours meet, no bus is counted twice or missed.
- The pairs are just those that came one right behind the other within two minutes, at a stop on the trip, with their gap in the hours. None is listed twice.
- A pair is traced from its own two buses' times, at every stop that both reached. Where it first met, where it began closing up, whether it stayed and where it parted are all as defined above.
- A pair is never said to have begun on a stretch where it got no closer, or later than one where it lost half a minute for good. Before it began, it had closed by less than half a minute a stretch on average.
- Where a pair lost the most is as rule 8 defines it. The loss that's given is that stretch's own, and is above 0. Only a pair that was bunched at its first shared stop has no loss.
- A pair that parted is back together at the first later stop where it was bunched, if there is one. It still counts as having parted.
- The shares that stayed and that were together at the last are as rule 10 defines them, out of the same pairs, and the second is never below the first.
- A stretch between two stops is a road that both buses' routes take, provided that each bus called at just its route's stops. That the invented ones do is only tested.
- Each pair is counted once under Began, once under Lost most and once under Met, each time on the right stretch, so all three columns add up to the number of pairs. No stretch has two rows, and no row has three zeros. The counts of those that stayed and parted agree with how each pair was traced.
- The stretch that's picked as the worst under Began, or under Lost most, has the highest count in that column.

**Remedies**

Only these three small steps are proved. The savings themselves are only tested, since they come from running the month again.

- Holding never sends a bus off early, keeps it over three minutes, or keeps it once it's six minutes behind the one in front. It leaves closer than that only if its three minutes are up. Which bus is in front is only tested.
- Given the printed figures, the remedy that cuts one most has the lowest, and is the earliest in a tie. One is named if, and only if, some remedy's figure is lower than as it ran. Those said to make a figure worse are just those with a higher one.
- The remedies that are read from a link are in their usual order, and none is there twice. That they're the ones the link names is only tested.

**Checked as the page runs,** wherever the compiler hasn't proved them: that a time, a range of hours and a journey are valid, that no sum overflows, that the rider's story and the time to allow have a bus to go by, that some gap in the month ended in the hours, and that a pair which was found has a stop where it met. A failure there is a panic, and not a wrong figure.

**Only tested:**

- What the page passes to those functions and draws from them. That includes counting each day's gaps just once in the month, halving the average gap, choosing what counts as a long gap, the worst stretches' shares of the pairs, and rounding a figure to print it.
- Which explanation the headline and the chart of gaps give, the words of a pair's story, when it met and that the day's charts include that time, and that the table fits a phone 360 pixels wide.
- The order of the table's rows and the grid's, and which stretch is the worst in a tie.
- The rest of running a month again. On generated days and remedies, no arrival changes upstream of where they act, the same trips are canceled unless all are run, and a day with no remedy comes out the same to the second. What each remedy does further down is checked against figures that the owner gave, and three months' arrivals against what they were before there were remedies.
- That each row of "What would help" agrees with the rest of the page, the finding's words, where holding isn't judged, the what-if's headline and notice, and that the panel fits a phone.
- The summary: its words, that its figures and link are the page's, that the link opens on the same summary, and when its message goes. The tests fake a refusal. A real one, a browser that's slow to answer, and a press in the very same instant as a change were tried by hand. The message is a status region, and hasn't been tried with a screen reader.
- The timetable, the rest of the invented data, the links, the gestures and the buses on the map.

The page tests read back the figures and the charts, and compare them with site/src/model.tests, a slow model that sends riders to the stop one at a time. They do that for several choices of stops, hours, routes, month and remedies. The model takes its days from the page's own code, so it checks the measuring and not the inventing.

## The code

site/src/rules has the rules, with no vars or views. The state is in selection.stet, figures.stet, one_day.stet, bunches.stet and what_if.stet, and site/src/views has a file for each chart. summary.stet words the summary, and copier.stet hands it to the clipboard.

The page uses Stet's look, icons, tooltips, range slider and data table. Stet has no part for charts, so those are drawn here. It leaves extra/gestures and extra/zoomable, which pan and zoom, since these drags select. It leaves widgets/tabs too, since the strip of days is a small chart whose bars are buttons, and widgets/toasts, since the what-if's notice must stay until the remedies are off and a toast can be dismissed, and since "Copied." belongs beside its button.
