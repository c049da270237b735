.edges { stroke: var(--muted-foreground); stroke-dasharray: 2 4; }
.moment { stroke: var(--foreground); stroke-width: 1.5; }
