.chart { display: grid; grid-template-columns: auto minmax(0, 1fr); gap: 6px 8px; font-size: 0.76rem; }

.stop-names { display: grid; grid-auto-rows: 26px; align-items: center; text-align: end; }
.hour-names { display: grid; grid-column: 2; grid-template-columns: repeat(8, minmax(0, 1fr)); white-space: nowrap; }
.stop-names, .hour-names { color: var(--muted-foreground); }

.cells { position: relative; cursor: crosshair; user-select: none; touch-action: pan-y; }

.shares { display: grid; grid-template-columns: repeat(16, minmax(0, 1fr)); height: 26px; }

.shares span {
  display: grid;
  place-items: center;
  margin: 1px;
  border-radius: 3px;
  background: color-mix(in oklab, light-dark(#f0602f, #c2431a) var(--heat), var(--muted));
}

.shares .is-zero { color: transparent; }

.marked { position: absolute; border-radius: 4px; outline: 2px solid var(--foreground); pointer-events: none; }

@media (max-width: 560px) {
  .chart { font-size: 0.62rem; }
  .shares span { margin: 0.5px; font-size: 0.56rem; }
  .hour-names span:nth-child(even) { visibility: hidden; }
}
