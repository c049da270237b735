/* A finger still scrolls the page from here, and picks stops by tapping them. */
.line-map { width: 100%; max-width: 360px; margin-inline: auto; cursor: pointer; user-select: none; touch-action: pan-y; }

polyline, .river { fill: none; stroke-linecap: round; stroke-linejoin: round; }

.river { stroke: light-dark(#dcecf7, #1a2c3b); stroke-width: 11; }
.river-name { fill: light-dark(#3f6f94, #86b3d6); font-size: 9.5px; font-style: italic; }

.brushed { stroke: var(--brush); stroke-width: 28; }

.line { stroke: var(--route); stroke-width: 3.5; opacity: 0.25; transition: opacity 0.2s; }
.line.is-counted { opacity: 1; }

.stop rect { fill: var(--card); stroke: var(--muted-foreground); stroke-width: 1.3; }
.stop text { fill: var(--muted-foreground); font-size: 12px; }
.stop:hover text, .is-passed text, .is-end text { fill: var(--foreground); }
.is-passed rect { stroke: var(--foreground); }
.is-end rect { fill: var(--foreground); stroke: var(--foreground); }
.is-end text { font-weight: 700; }

.focused { stroke: var(--felt); stroke-width: 26; opacity: 0.35; }
.note { fill: var(--felt-text); font-size: 10.5px; font-weight: 700; text-anchor: end; }
