.strings { --plot-height: 220px; }

.boarding { stroke: var(--brush); stroke-width: 9; opacity: 0.8; }

.bus { fill: none; stroke: var(--route); stroke-width: 1.4; stroke-linejoin: round; }
.is-canceled { stroke-dasharray: 2 4; opacity: 0.8; }
.is-followed { stroke-width: 3; }

.glow { fill: var(--felt); stroke: var(--felt); stroke-width: 9; stroke-linejoin: round; opacity: 0.3; }

.is-crowded .bus:not(.is-followed) { stroke-width: 0.8; }
.is-crowded .glow { stroke-width: 5; }
