.moving-buses { pointer-events: none; }

.clock { fill: var(--foreground); font-size: 17px; font-weight: 700; font-variant-numeric: tabular-nums; }

.bus circle { fill: var(--route); stroke: var(--card); stroke-width: 1.5; }
.bus text { fill: var(--card); font-size: 9px; font-weight: 700; text-anchor: middle; }

/* The replay steps a minute at a time, and the buses glide between the steps. */
@media (prefers-reduced-motion: no-preference) {
  .is-playing .bus { transition: translate 125ms linear; }
}
