.allowance { --typical: light-dark(#f3b49c, #8a4630); }

header { display: flex; flex-wrap: wrap; gap: 8px; justify-content: space-between; align-items: center; }

.needed { fill: var(--felt); }
.typical { fill: var(--typical); background: var(--typical); }
.timetable { stroke: var(--foreground); stroke-width: 2; }
.key.timetable { height: 2px; background: var(--foreground); }

.hour:not(.is-chosen, :hover, :focus-visible) { opacity: 0.45; }

/* An outline would stretch with the drawing, and a stroke doesn't. */
.hour:focus { outline: none; }
.hour:focus-visible rect { stroke: var(--foreground); stroke-width: 2; }
