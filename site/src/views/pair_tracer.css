.tracer { flex: 1 1 320px; min-width: 0; container-type: inline-size; --gutter: 96px; --plot-height: 290px; --gap: 8px; }

header { display: flex; gap: 6px; align-items: center; }
h3 { flex: 1; margin: 0; font-size: 1rem; }

/* The story's length changes from pair to pair, and the chart shouldn't jump with it. */
.pair-story { min-height: 4lh; }
@container (width < 560px) { .pair-story { min-height: 6lh; } }
@container (width < 380px) { .pair-story { min-height: 7lh; } }

polyline { fill: none; stroke-linejoin: round; stroke-linecap: round; }
.bunched { fill: var(--felt); opacity: 0.12; }
.other { stroke: var(--planned); opacity: 0.22; }
.followed { stroke: var(--foreground); stroke-width: 2; }
.closing { stroke: var(--felt); stroke-width: 5; }

.dot {
  position: absolute;
  z-index: 2;
  width: 11px;
  height: 11px;
  border: 2px solid var(--foreground);
  border-radius: 50%;
  background: var(--card);
  translate: -50% -50%;
}

.dot.is-bunched { background: var(--felt); }
