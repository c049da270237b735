// How the figures are worked out, for a reader who wants to quote them.

pub view Method() {
  <section class="panel method">
    <h2>"How it’s measured"</h2>
    <dl>
      <Note title="Gaps">
        "A gap runs from one bus to the next to arrive, whichever was due first. A canceled bus never "
        "arrives, so the gaps on either side of it become one."
      </Note>
      <Note title="Waits">
        "Riders turn up at a steady rate and board the first bus. Gaps of 2 and 14 minutes average 8, "
        "but seven riders in eight land in the long one, and the average wait is 6¼."
      </Note>
      <Note title="Routes">
        "A bus counts only if its route serves both of your stops. One that turns off early is no use "
        "to you, however soon it comes."
      </Note>
      <Note title="Hours">
        "Your hours pick the riders who turn up in them. A gap that crosses an edge is kept whole, and "
        "its riders wait for their bus even if it comes later. The share of buses that come in pairs "
        "counts just those that arrive in your hours, even if the one in front came before."
      </Note>
      <Note title="Bunches">
        "Two buses are bunched when one arrives within two minutes of the other. They began closing "
        "up on the first stretch where they lost half a minute for good: from its end until they met, "
        "they were always at least 30 seconds closer than at its start. With no such stretch, they "
        "began on the one where they met."
      </Note>
      <Note title="Lost most">
        "A pair’s loss on a stretch is its spacing at the start minus its spacing at the end. It lost "
        "the most on the stretch with the largest loss, from where it began to where it met, both "
        "included, and on the earliest in a tie. A pair that was already bunched at its first shared "
        "stop goes under leaving or merging."
      </Note>
      <Note title="The data">
        "It’s all invented. Buses meet traffic, a drawbridge and the crowds at Market, and about one in "
        "25 is canceled. A late bus has more people to load, and the bunches grow by themselves."
      </Note>
    </dl>
  </section>
}

view Note(title: Str, children: view()) {
  <div><dt>{title}</dt><dd>children()</dd></div>
}
