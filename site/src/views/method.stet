// How the figures are worked out, for a reader who wants to quote them.

pub view Method() {
  <section class="panel method">
    <h2>"How it’s measured"</h2>
    <dl>
      <Note title="Gaps">
        "A gap runs from one bus to the next to arrive, whichever was due first. A canceled bus never "
        "arrives, so the gaps on either side of it become one."
      </Note>
      <Note title="Waits">
        "Riders turn up at a steady rate and board the first bus. Gaps of 2 and 14 minutes average 8, "
        "but seven riders in eight land in the long one, and the average wait is 6¼."
      </Note>
      <Note title="Routes">
        "A bus counts only if its route serves both of your stops. One that turns off early is no use "
        "to you, however soon it comes."
      </Note>
      <Note title="Hours">
        "Your hours pick the riders who turn up in them. A gap that crosses an edge is kept whole, and "
        "its riders wait for their bus even if it comes later. The average gap, and the share of buses "
        "that come in pairs, count just the buses that arrive in your hours. Each has its whole gap, "
        "even if the one in front came before."
      </Note>
      <Note title="Bunches">
        "Two buses are bunched when one arrives within two minutes of the other. They began closing "
        "up on the first stretch where they lost half a minute for good: from its end until they met, "
        "they were always at least 30 seconds closer than at its start. With no such stretch, they "
        "began on the one where they met."
      </Note>
      <Note title="Meeting and staying">
        "A pair is traced to its first meeting, even if it parted and met again before your stops. Of "
        "the pairs that met with stops still to go, one stayed if it was bunched at all of them. It was "
        "together at the last if it was bunched at its last shared stop, whether or not it parted before. "
        "If the pair that you’re following met before your hours, its day’s charts go back to that time, "
        "though waits are still drawn only for your hours."
      </Note>
      <Note title="Lost most">
        "A pair’s loss on a stretch is its spacing at the start minus its spacing at the end. It lost "
        "the most on the stretch with the largest loss, from where it began to where it met, both "
        "included, and on the earliest in a tie. A pair that was already bunched at its first shared "
        "stop goes under leaving or merging."
      </Note>
      <Note title="The data">
        "It’s all invented. Buses meet traffic, a drawbridge and the crowds at Market, and about one in "
        "25 is canceled. A late bus has more people to load, and the bunches grow by themselves."
      </Note>
      <Note title="Remedies">
        "A remedy runs the same month again: the same lifts, crowding and cancellations, and each "
        "trip’s own luck at the terminal, on each stretch and at each stop. No day is invented afresh. "
        "Knock-on effects follow, so a bus after a shorter gap loads fewer people. Savings don’t add "
        "up, so several remedies are run together."
      </Note>
      <Note title="Trips, bridge and lane">
        "With every trip run, none is canceled, and a restored one has middling luck: each of its "
        "random draws is one half. With the bridge down, a lift that overlaps 7 to 9 am or 4 to 7 pm "
        "at all doesn’t happen. With a bus lane, traffic from Market to North Bank is an ordinary "
        "street’s, which adds up to 22 seconds at a quiet hour in place of 200."
      </Note>
      <Note title="Doors and holding">
        "At all doors, each rider takes half as long to board, everywhere. With holding, a bus that "
        "would otherwise leave Library waits until 6 minutes after the departure of the bus that "
        "arrived before it for the same last stop, but for 3 minutes at most."
      </Note>
      <Note title="Two limits">
        "The savings are the invented town’s, and no forecast for a real one. And waits still go by "
        "arrivals, so someone who turns up while a bus is held waits for the next. So on a trip from "
        "Library, the page doesn’t say whether holding makes the wait or the trip better or worse."
      </Note>
    </dl>
  </section>
}

view Note(title: Str, children: view()) {
  <div><dt>{title}</dt><dd>children()</dd></div>
}
