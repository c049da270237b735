# Reviews

## 2027-01-09, of 5eceb89

**No bug found.**

### What I tried

- The built site in Chromium, at 360, 920 and 1400 pixels wide, with random clicks, drags, keys and Escapes. In 760 states I compared the page with a model that I wrote apart from its code: the headline, the sentences on gaps, time to allow and bunching, both tables, the rider's story, and in about half of them the copied summary. Nothing differed or panicked. The model took its days from the page's own code.
- Months 1 to 1,500, each run again with one of the 32 sets of remedies in turn, and none panicked. In months 1 to 12, holding, the lane and the bridge changed no arrival upstream of where they act.
- Links that are reversed, repeated, cut short or out of range, and a month past the last. Going Back, changing the month and the routes during Play, and letting go of a drag outside its chart.
- "Copy summary" twice, in the same instant as a change, by keyboard, over plain HTTP, and with copying refused at 360 pixels.
- README.md allows "No buses bunched" beside a grid that counts a bunched bus. I found no such hour between neighboring stops in months 1 to 79.

I didn't try a touch screen, a screen reader or another browser.

### For the owner to decide

README.md names each of these, so none is a bug, but each could mislead someone who quotes the page.

1. **For riders who board at Library, the verdict on holding depends on their missing a bus that's standing there.** At `?from=library&to=hospital&hours=16-19&month=1` the page says "“Hold buses at Library” makes the trip longer, from 18.1 to 18.9 minutes", with a wait of 6.3 either way. Waits go by arrivals, so nobody boards a held bus. If riders take the first bus to *leave*, on the very same runs, holding makes the trip shorter, from 17.2 to 16.7, and cuts the wait from 6.6 to 6.1. "How it's measured" gives the limit, but not that it can reverse the finding.
2. **In a short range of hours, "A bus comes every…" runs high, and the summary gives it with no caveat.** At `?from=hospital&to=harbor&hours=16-17&month=1` it's 10.3 minutes. But 130 buses came in those 20 hours, which is one every 9.2, and the gaps that they ended average 8.8. The cause is that a gap which crosses an edge counts in the hours on both sides.
3. **A summary's link may not show the summary's time to allow.** Choose 19 in 20 on the opening page, and copy. The letter says "Allow 34 minutes", and its link opens at "Allow 29 minutes", for 9 in 10, since the address doesn't keep the certainty.
