# Reviews

## 2027-01-09, of 5eceb89

**No bug found.**

### What I tried

- The built site in Chromium, at 360, 920 and 1400 pixels wide, with random clicks, drags, keys and Escapes. In 760 states I compared the page with a model that I wrote apart from its code: the headline, the sentences on gaps, time to allow and bunching, both tables, the rider's story, and in about half of them the copied summary. Nothing differed or panicked. The model took its days from the page's own code.
- Months 1 to 1,500, each run again with one of the 32 sets of remedies in turn, and none panicked. In months 1 to 12, holding, the lane and the bridge changed no arrival upstream of where they act.
- Links that are reversed, repeated, cut short or out of range, and a month past the last. Going Back, changing the month and the routes during Play, and letting go of a drag outside its chart.
- "Copy summary" twice, in the same instant as a change, by keyboard, over plain HTTP, and with copying refused at 360 pixels.
- README.md allows "No buses bunched" beside a grid that counts a bunched bus. I found no such hour between neighboring stops in months 1 to 79.

I didn't try a touch screen, a screen reader or another browser.

### For the owner to decide

README.md names each of these, so none is a bug, but each could mislead someone who quotes the page.

1. **For riders who board at Library, the verdict on holding depends on their missing a bus that's standing there.** At `?from=library&to=hospital&hours=16-19&month=1` the page says "“Hold buses at Library” makes the trip longer, from 18.1 to 18.9 minutes", with a wait of 6.3 either way. Waits go by arrivals, so nobody boards a held bus. If riders take the first bus to *leave*, on the very same runs, holding makes the trip shorter, from 17.2 to 16.7, and cuts the wait from 6.6 to 6.1. "How it's measured" gives the limit, but not that it can reverse the finding.
2. **In a short range of hours, "A bus comes every…" runs high, and the summary gives it with no caveat.** At `?from=hospital&to=harbor&hours=16-17&month=1` it's 10.3 minutes. But 130 buses came in those 20 hours, which is one every 9.2, and the gaps that they ended average 8.8. The cause is that a gap which crosses an edge counts in the hours on both sides.
3. **A summary's link may not show the summary's time to allow.** Choose 19 in 20 on the opening page, and copy. The letter says "Allow 34 minutes", and its link opens at "Allow 29 minutes", for 9 in 10, since the address doesn't keep the certainty.

## 2027-01-09, of 8623fac

**No bug found.** This second review looked where the one above didn't.

### What I tried

- The running of the buses, which the model above took from the page. I wrote an event-by-event simulation, and gave it the page's luck, constants and order for buses that come in the same second. For months 1 and 2, with all 32 sets of remedies, all 4.2 million arrivals agreed to the second.
- Emulated touch in Chromium, at 360, 820 and 1100 pixels: a tap on each stop's dot and name, a scroll that starts on a chart, two fingers and a long press.
- The drawings, in 1,480 random steps by mouse, keys and touch. After each, I read back the day's two charts, the bars for days and hours, the pair's dots and story, the sorted table and the controls, and checked them against each other and the headline. 74 times I reloaded the address, and the figures were the same.
- "See that day" for each of 566 pairs, a thumb dragged past the other and back, a tooltip whose figure changes under it, and Play through the whole day.
- Both tables at 360 pixels on the busiest trip, in 60 runs of months and remedies. The what-if's notice all down the page, in six sizes of window. Dark mode, forced colors and the accessibility tree.

I didn't try a real phone, a screen reader or another browser.

### For the owner to decide

None of these breaks SPEC.md or README.md. The first two follow from rules that README.md gives. The three above are still open.

1. **Far down the line, a quarter of the pairs are traced to an earlier meeting than the one the rider saw.** At `?from=hospital&to=harbor&hours=16-19&month=1`, the page says that 56% of 151 pairs began closing up between Market and North Bank. But 39 of the 151 had met, parted and met again. Traced from their latest parting, the share is 43%, though that stretch still leads. "How it's measured" doesn't say that tracing goes to the first meeting, and the summary gives the 56% alone.
2. **"69% stayed together" can be read as "31% recovered".** On the opening page, 49 of 156 pairs didn't stay. But 41 of those are bunched again at their last stop, and 17 never got more than 2½ minutes apart after meeting. So 95% end the line together, and the page gives no such total.
3. **"See that day" can't show a meeting that came before the chosen hours.** At `?from=library&to=central&hours=17-18&month=1`, click "Merging at Union Square", and step to pair 3, which was together there at 4:33 pm. The button goes to 5:00 pm with no word of why, and the meeting is off the chart. It goes to another time than the story's for 35 of those 191 pairs, and for 7 of the opening page's 156, including the first.
4. **Stepping through From by arrow key can change To for good.** On the opening page, press Down four times in From, and then Up four times. South Bank to Hospital has become South Bank to Airport, on route 22.
5. **Some readers lose part of a chart.** A tap shows no tooltip, so each hour's time to allow and each day's wait are given only as bars. With forced colors, the chart of gaps and the hours' chart have no bars at all.
